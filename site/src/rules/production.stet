// Everything that's recorded about one film, and each way to change it.
import json { Json }
import unicode
import ./cards { Card, CardId, Cards, Kind, has_distinct_labels, is_listed_as, marked }
import ./copies { each_take, is_to_copy, with_backups }
import ./coverage { a_spare_card_changes_no_verdict, coverage_of }
import ./mending { mend }
import ./pens { Pen, with_stroke }
import ./places { is_place }
import ./revision { are_within, speeches_lost, stay_under_heading, takes_lost, with_takes_carried }
import ./scene_pairs { pair_scenes }
import ./scenes { Scene }
import ./screenplay
import ./stretches { Stretch }
import ./takes { Backup, Slate, Take }
import ./warnings { Warnings, are_the_moves, are_the_recounts, is_silent, warnings_about }
import ./wiping { is_ready_to_wipe, why_not_wipe }

// Where a take is drawn: its scene's position in the script, and its own among that scene's takes.
pub data Lane { scene: Int, index: Int }

pub table Refusal          | message: Str {
  blank_card_label         | "Give the card a label."
  blank_drive_label        | "Give the drive a label."
  card_label_used_by_card  | "Another card has that label."
  drive_label_used_by_card | "A card already has that label."
  any_label_used_by_drive  | "A drive already has that label."
  card_in_use              | "Move this card's takes to another card first."
  drive_in_use             | "Remove the copies that this drive holds first."
  unknown_card             | "Choose the card that holds this take."
  card_wiped               | "That card is wiped. Choose another, or add one first."
  blank_setup              | "Enter the setup, such as 12A."
  unknown_drive            | "Choose the drive that the card was copied to."
  drive_lost               | "That drive is lost."
  nothing_to_copy          | "There's nothing to add. This card has no readable take that isn't already there."
  slate_in_use             | "That take is already logged on this card."
}

// `source` is the screenplay as it was typed, and `cards` has the drives too.
pub type Production {
  pub readonly title: Text,
  pub readonly source: Text,
  pub readonly script: List<Scene>,
  pub readonly cards: Cards,
}
  // Every take is on a card that's listed, never on a drive, and lines up with its scene.
  claim every scene in @script {
    every clip in scene.clips {
      is_listed_as(@cards, clip.slate.card, :card) and clip.marks.size == scene.lines.size
    }
  }
  // Each of its backups is on a drive that's listed.
  claim every scene in @script {
    every clip in scene.clips {
      every backup in clip.backups { is_listed_as(@cards, backup.drive, :drive) }
    }
  }
  claim has_distinct_labels(@cards)
  // Only a card is ever wiped, and then it isn't lost.
  claim every _, card in @cards {
    not card.is_wiped or (card.kind == :card and not card.is_lost)
  }
  // No scene has the same take twice on one card.
  // allow(slow-guard): it only compares the takes of one scene, and those are few.
  claim every scene in @script {
    every later, clip in scene.clips {
      every earlier in 0..later { not is_same_take(scene.clips[earlier].slate, clip.slate) }
    }
  }

pub Production is Json

pub fn Production.new(source: Str) -> Production {
  parsed = screenplay.parse(source)
  var first_card = Map<CardId, Card>()
  first_card[CardId(0)] = Card { label: "A001" }
  script = parsed.scenes.map(scene => Scene { ..scene, clips: [] })
  Production { title: parsed.title, source, script, cards: first_card }
}

pub fn Production.take_in(self, lane: Lane) -> read Take { @script[lane.scene].clips[lane.index] }

// Each scene has an empty lane after its takes, in which the next one is drawn.
pub fn Production.is_spare(self, lane: Lane) -> Bool {
  lane.index == @script[lane.scene].clips.size
}

// A drive holds the takes that are checked on it.
pub fn Production.takes_on(self, id: CardId) -> Int {
  @script.sum(scene => scene.clips.count(clip => clip.slate.card == id or clip.is_checked_on(id)))
}

// Each change claims one of these three, to say what it leaves alone.
spec fn differs_only_in_cards(before: Production, after: Production) -> Bool {
  identical(after.script, before.script)
    and after.title == before.title
    and after.source == before.source
}

spec fn differs_only_in_script(before: Production, after: Production) -> Bool {
  identical(after.cards, before.cards)
    and after.title == before.title
    and after.source == before.source
}

spec fn differs_only_in_takes_of(scene: Int, before: Production, after: Production) -> Bool {
  differs_only_in_script(before, after)
    and after.script.size == before.script.size
    and every at, was in before.script {
      after.script[at]
        == if at == scene { Scene { ..was, clips: after.script[at].clips } } else { was }
    }
}

pub fn Production.set_lost(edit self, id: CardId, is_lost: Bool) {
  claim fails == (is_lost and (old @cards).get(id)?.is_wiped == true)
  claim differs_only_in_cards(old self, self)
  claim @cards.keys() == (old @cards).keys()
  claim every other, card in old @cards {
    @cards.get(other) == if succeeds and other == id { Card { ..card, is_lost } } else { card }
  }

  if is_lost and @cards.get(id)?.is_wiped == true { fail Refusal.card_wiped }
  @cards = marked(@cards, id, is_lost)
}

pub fn Production.set_wiped(edit self, id: CardId, is_wiped: Bool) {
  claim succeeds == (not is_wiped or is_ready_to_wipe(old @script, old @cards, id))
  claim differs_only_in_cards(old self, self)
  claim @cards.keys() == (old @cards).keys()
  claim every other, card in old @cards {
    @cards.get(other) == if succeeds and other == id { Card { ..card, is_wiped } } else { card }
  }

  // The harms would be a line that's worse off, and a take that one more loss could take away.
  claim if is_wiped {
    every scene in @script {
      every line: Int {
        coverage_of(scene.clips, @cards, line) == coverage_of(scene.clips, old @cards, line)
      }
    }
  }

  claim if is_wiped and succeeds {
    every scene in @script {
      every clip in scene.clips { clip.slate.card != id or is_in_two_places(clip, @cards) }
    }
  }

  if is_wiped and why_not_wipe(@script, @cards, id) is some(reason) { fail reason }
  if edit @cards.get(id) is some(card) { card.is_wiped = is_wiped }
  if is_wiped {
    prove is_listed_as(old @cards, id, :card)
    prove every scene in @script {
      every clip in scene.clips { not clip.is_checked_on(id) }
    }

    prove every scene in @script {
      every line: Int {
        coverage_of(scene.clips, @cards, line) == coverage_of(scene.clips, old @cards, line)
      }
    } by {
      a_spare_card_changes_no_verdict(scene.clips, old @cards, @cards, line, id)
    }
  }
}

spec fn is_in_two_places(clip: Take, cards: Cards) -> Bool {
  any one: CardId {
    any other: CardId {
      one != other and is_place(clip, cards, one) and is_place(clip, cards, other)
    }
  }
}

pub fn Production.add_card(edit self, label: Str, kind: Kind = :card) {
  claim succeeds == is_free_label(old @cards, label, none)
  claim if fails { identical(self, old self) }
  claim differs_only_in_cards(old self, self)
  claim every id, card in old @cards { @cards.get(id) == card }
  claim if succeeds {
    @cards.values() == (old @cards).values() + [Card { label: unicode.trim(label), kind }]
  }

  @check_label(label, kind, none)

  // A card's ink goes by its id, so drives count downward, and use up none of the inks.
  step = if kind == :card { 1 } else { -1 }
  var id = min(step, 0)
  while @cards.has(CardId(id)) { id += step }
  @cards[CardId(id)] = Card { label: unicode.trim(label), kind }
}

pub fn Production.rename_card(edit self, id: CardId, label: Str) {
  claim succeeds == is_free_label(old @cards, label, id)
  claim if fails { identical(self, old self) }
  claim differs_only_in_cards(old self, self)
  claim @cards.keys() == (old @cards).keys()
  claim every other, card in old @cards {
    @cards.get(other)
      == if succeeds and other == id { Card { ..card, label: unicode.trim(label) } } else { card }
  }

  @check_label(label, @cards[id].kind, id)
  @cards[id].label = unicode.trim(label)
}

pub fn Production.remove_card(edit self, id: CardId) {
  claim fails == any scene in old @script {
    any clip in scene.clips { clip.slate.card == id or clip.is_copied_to(id) }
  }

  claim if fails { identical(self, old self) } else { not @cards.has(id) }
  claim differs_only_in_cards(old self, self)
  claim every other: CardId { other == id or @cards.get(other) == (old @cards).get(other) }

  if @script.any(scene => scene.clips.any(clip => clip.slate.card == id)) {
    fail Refusal.card_in_use
  }

  if @script.any(scene => scene.clips.any(clip => clip.is_copied_to(id))) {
    fail Refusal.drive_in_use
  }

  @cards.retain((other, _) => other != id)
}

spec fn is_free_label(cards: Cards, label: Str, own_id: CardId?) -> Bool {
  key = unicode.name_key(label)
  not key.is_blank()
    and every id, card in cards { id == own_id or unicode.name_key(card.label) != key }
}

// One card under two entries would pass for two cards, and make its lines look safe.
fn Production.check_label(self, label: Str, kind: Kind, own_id: CardId?) {
  key = unicode.name_key(label)
  if key.is_blank() {
    fail if kind == :card { Refusal.blank_card_label } else { Refusal.blank_drive_label }
  }

  for id, card in @cards {
    if id != own_id and unicode.name_key(card.label) == key { fail label_clash(kind, card.kind) }
  }
}

table label_clash(labeling: Kind, holder: Kind) -> Refusal {
  :card  | :card  => :card_label_used_by_card
  :drive | :card  => :drive_label_used_by_card
  _      | :drive => :any_label_used_by_drive
}

// The take goes beside the others of its setup, or else at the end. No drive has it yet.
pub fn Production.add_take(edit self, scene: Int, take clip: Take) {
  require clip.marks.size == @script[scene].lines.size and clip.backups.is_empty()
  spec before = (old @script)[scene].clips
  claim succeeds == is_free_slate(old self, clip.slate, scene, none)
  claim if fails { identical(self, old self) }
  claim if succeeds {
    any at in 0..=before.size {
      @script[scene].clips == before[..at] + [old clip] + before[at..]
    }
  }

  claim differs_only_in_takes_of(scene, old self, self)

  @check_slate(clip.slate, scene, none)
  edit clips = @script[scene].clips
  neighbor = clips.find_last_where(other => other.slate.setup == clip.slate.setup)
  clips.insert((neighbor else (clips.size - 1)) + 1, clip)
}

// A take that moves to another card drops out of every copy.
pub fn Production.set_slate(edit self, lane: Lane, take slate: Slate) {
  require 0 <= lane.index < @script[lane.scene].clips.size
  spec before = (old @script)[lane.scene].clips
  spec was = before[lane.index]
  spec backups = if (old slate).card == was.slate.card { was.backups } else { [] }
  claim succeeds == is_free_slate(old self, old slate, lane.scene, lane.index)
  claim if fails { identical(self, old self) }
  claim if succeeds {
    @script[lane.scene].clips
      == before.with_item_at(lane.index, Take { ..was, slate: old slate, backups })
  }

  claim differs_only_in_takes_of(lane.scene, old self, self)

  @check_slate(slate, lane.scene, lane.index)
  edit clip = @script[lane.scene].clips[lane.index]
  if slate.card != clip.slate.card { clip.backups.clear() }
  clip.slate = slate
}

spec fn is_free_slate(film: Production, slate: Slate, scene: Int, own_index: Int?) -> Bool {
  require 0 <= scene < film.script.size

  not slate.setup.is_blank()
    and is_listed_as(film.cards, slate.card, :card)
    and (not film.cards[slate.card].is_wiped or any index, clip in film.script[scene].clips {
      index == own_index and clip.slate.card == slate.card
    })
    and every index, clip in film.script[scene].clips {
      index == own_index or not is_same_take(clip.slate, slate)
    }
}

spec fn is_same_take(one: Slate, other: Slate) -> Bool {
  one.setup == other.setup and one.number == other.number and one.card == other.card
}

// Two cameras can share a slate, so it only has to be unique on its card.
fn Production.check_slate(self, slate: Slate, scene: Int, own_index: Int?) {
  if slate.setup.is_blank() { fail Refusal.blank_setup }
  if not is_listed_as(@cards, slate.card, :card) { fail Refusal.unknown_card }
  is_staying = own_index is some(own) and @script[scene].clips[own].slate.card == slate.card
  if @cards[slate.card].is_wiped and not is_staying { fail Refusal.card_wiped }
  for index, clip in @script[scene].clips {
    is_same = clip.slate.name() == slate.name() and clip.slate.card == slate.card
    if is_same and index != own_index { fail Refusal.slate_in_use }
  }
}

pub fn Production.remove_take(edit self, lane: Lane) {
  claim @script[lane.scene].clips == (old @script)[lane.scene].clips.without(lane.index)
  claim differs_only_in_takes_of(lane.scene, old self, self)

  _ = @script[lane.scene].clips.remove(lane.index)
}

pub fn Production.draw(edit self, lane: Lane, pen: Pen, stretch: Stretch) {
  spec before = (old @script)[lane.scene].clips
  claim @script[lane.scene].clips
    == before.with_item_at(lane.index, with_stroke(before[lane.index], pen, stretch))
  claim differs_only_in_takes_of(lane.scene, old self, self)

  @script[lane.scene].clips[lane.index] = with_stroke(@take_in(lane), pen, stretch)
}

pub fn Production.back_up(edit self, card: CardId, drive: CardId) {
  spec has_any = any scene in old @script {
    any clip in scene.clips { is_to_copy(clip, old @cards, card, drive) }
  }

  claim succeeds == (is_usable_drive(old @cards, drive) and has_any)
  claim if fails { identical(self, old self) }
  claim differs_only_in_script(old self, self)
  claim if succeeds {
    each_take(old @script, @script, (was, now) => {
      is_added = is_to_copy(was, @cards, card, drive)
      now.backups == was.backups + if is_added { [Backup { drive, is_checked: false }] } else { [] }
    })
  }

  // The harm would be a copy that counts before anyone has checked it.
  claim each_take(old @script, @script, (was, now) => {
    every id: CardId { now.is_checked_on(id) == was.is_checked_on(id) }
  })

  @check_drive(drive)
  if not @script.any(scene => scene.clips.any(clip => is_to_copy(clip, @cards, card, drive))) {
    fail Refusal.nothing_to_copy
  }

  @script = with_backups(@script, clip => {
    var backups = copy clip.backups
    if is_to_copy(clip, @cards, card, drive) { backups.push(Backup { drive, is_checked: false }) }
    backups
  })
}

pub fn Production.mark_checked(edit self, card: CardId, drive: CardId) {
  claim succeeds == is_usable_drive(old @cards, drive)
  claim if fails { identical(self, old self) }
  claim differs_only_in_script(old self, self)

  // It checks all that the copy holds. The harm would be to check a take that it doesn't hold.
  claim if succeeds {
    each_take(old @script, @script, (was, now) => every id: CardId {
      is_in_copy = was.slate.card == card and id == drive and was.is_copied_to(drive)
      now.is_copied_to(id) == was.is_copied_to(id)
        and now.is_checked_on(id) == (is_in_copy or was.is_checked_on(id))
    })
  }

  @check_drive(drive)
  @script = with_backups(@script, clip => clip.backups.map(backup => {
    is_in_copy = clip.slate.card == card and backup.drive == drive
    Backup { ..backup, is_checked: backup.is_checked or is_in_copy }
  }))
}

pub fn Production.remove_copy(edit self, card: CardId, drive: CardId) {
  claim differs_only_in_script(old self, self)
  claim each_take(old @script, @script, (was, now) => every backup: Backup {
    is_in_copy = was.slate.card == card and backup.drive == drive
    now.backups.has(backup) == (was.backups.has(backup) and not is_in_copy)
  })

  @script = with_backups(@script, clip => {
    clip.backups.filter(backup => clip.slate.card != card or backup.drive != drive)
  })
}

spec fn is_usable_drive(cards: Cards, id: CardId) -> Bool {
  cards.get(id) is some(drive) and drive.kind == :drive and not drive.is_lost
}

fn Production.check_drive(self, id: CardId) {
  if not is_listed_as(@cards, id, :drive) { fail Refusal.unknown_drive }
  if @cards[id].is_lost { fail Refusal.drive_lost }
}

// A scene that's cut from the script goes with its takes. The form tries this on a copy of the
// film, to show the warnings first.
pub fn Production.revise(edit self, source: Str) -> Warnings {
  spec before = mend(old @script, old @source).script
  spec pairs = pair_scenes(mend(old @script, old @source).to_pair, screenplay.parse(source).scenes)
  claim identical(@cards, old @cards)
  claim @source == source and @title == screenplay.parse(source).title
  claim @script == with_takes_carried(before, screenplay.parse(source).scenes, pairs)
  claim result.lost.clips == takes_lost(before, @script)
  claim result.lost.lined_speeches == speeches_lost(before, @script)
  claim are_the_moves(result.moves, before, pairs, @script)
  claim are_the_recounts(result.recounts, before, pairs, @script)

  // No take or mark is made up, and none goes, or moves to another heading, without a warning.
  claim are_within(@script, before)
  claim if is_silent(result) { stay_under_heading(before, @script) }

  draft = screenplay.parse(source)
  mended = mend(@script, @source)
  origins = pair_scenes(mended.to_pair, draft.scenes)
  @script = with_takes_carried(mended.script, draft.scenes, origins)
  @title = draft.title
  @source = source
  warnings_about(mended.script, origins, @script)
}
