// Decides whether the editor has a picture of a line, and how many places that rests on.
import ./cards { CardId, Cards, marked }
import ./places { has_place, is_on_two_drives, is_place, place_besides }
import ./scenes { is_shot }
import ./takes { Slate, Take }

// A line with no picture is `unseen` if its scene is shot, and otherwise `not_shot`.
pub type Coverage = not_shot | unseen | one_place(CardId) | safe

// SPEC.md's rule, with a take's places for its card.
pub spec fn is_seen(clips: [Take], cards: Cards, line: Int) -> Bool {
  any clip in clips {
    clip.shows(line) and any id: CardId { is_place(clip, cards, id) }
  }
}

// This card or drive is a place of some take that has a good picture of the line.
spec fn has_picture(clips: [Take], cards: Cards, line: Int, id: CardId) -> Bool {
  any clip in clips { clip.shows(line) and is_place(clip, cards, id) }
}

// The line has a picture, and would have none if this card or drive were lost.
pub spec fn depends_on(clips: [Take], cards: Cards, line: Int, id: CardId) -> Bool {
  is_seen(clips, cards, line) and not is_seen(clips, marked(cards, id, true), line)
}

pub fn coverage_of(clips: [Take], cards: Cards, line: Int) -> Coverage {
  claim (result is :not_shot) == not is_shot(clips)
  claim (result is :unseen) == (is_shot(clips) and not is_seen(clips, cards, line))
  claim every id: CardId {
    (result == :one_place(id)) == depends_on(clips, cards, line, id)
  }

  claim if result is :one_place(only) {
    every clip in clips {
      every id: CardId {
        if clip.shows(line) and is_place(clip, cards, id) { id == only }
      }
    }
  }

  // The harm would be a false sense of safety: a line that one bad card or drive could take away.
  claim if result is :safe {
    every id: CardId { is_seen(clips, marked(cards, id, true), line) }
  }

  prove every id: CardId {
    is_seen(clips, marked(cards, id, true), line)
      == any other: CardId { other != id and has_picture(clips, cards, line, other) }
  }

  only = source_besides(clips, cards, line, none) else {
    return if is_shot(clips) { :unseen } else { :not_shot }
  }

  if source_besides(clips, cards, line, only) is none { :one_place(only) } else { :safe }
}

// A place other than `known` that has a good picture of the line.
fn source_besides(clips: [Take], cards: Cards, line: Int, known: CardId?) -> CardId? {
  claim if result is some(id) { id != known and has_picture(clips, cards, line, id) }
  claim if result is none {
    every id: CardId { id == known or not has_picture(clips, cards, line, id) }
  }

  for clip in clips {
    if clip.shows(line) and place_besides(clip, cards, known) is some(id) { return id }
  }

  none
}

// Whether the editor could cut to this take for the line.
pub fn is_source(clip: Take, cards: Cards, line: Int) -> Bool {
  clip.shows(line) and has_place(clip, cards)
}

// Losing a card or a drive costs exactly the lines that were said to depend on it, and never gains
// one.
pub proof fn cost_of_losing_a_card(clips: [Take], cards: Cards, line: Int, id: CardId) {
  claim (coverage_of(clips, marked(cards, id, true), line) == :unseen)
    == (coverage_of(clips, cards, line) == :unseen
      or coverage_of(clips, cards, line) == :one_place(id))
}

// Marking a card or a drive lost is the same as striking out its takes, and no others.
pub proof fn a_lost_card_removes_its_own_takes(
  clips: [Take],
  cards: Cards,
  line: Int,
  id: CardId,
  left: [Take],
) {
  require left == clips.flat_map(on_each_holder).filter(clip => clip.slate.card != id)
  claim is_same_picture(
    coverage_of(clips, marked(cards, id, true), line),
    coverage_of(left, cards, line),
  )

  prove every other: CardId {
    has_picture(left, cards, line, other)
      == (other != id and has_picture(clips, cards, line, other))
  }

  same_pictures_same_verdict(clips, marked(cards, id, true), left, cards, line)
}

// The same verdict, apart from whether the scene of a line with no picture is shot.
spec fn is_same_picture(one: Coverage, other: Coverage) -> Bool {
  one == other or (one is :unseen | :not_shot and other is :unseen | :not_shot)
}

// For SPEC.md's rules a drive is one more card, as if its checked takes were logged on it too.
spec fn on_each_holder(clip: Take) -> List<Take> {
  opaque

  claim every logged in result {
    logged.marks == clip.marks
      and logged.backups.is_empty()
      and (logged.slate.card == clip.slate.card or clip.is_checked_on(logged.slate.card))
  }

  claim every id: CardId {
    if id == clip.slate.card or clip.is_checked_on(id) {
      any logged in result { logged.slate.card == id }
    }
  }

  drives = clip.backups.filter(backup => backup.is_checked).map(backup => backup.drive)
  ([clip.slate.card] + drives).map(card => Take {
    slate: Slate { ..clip.slate, card },
    marks: clip.marks,
  })
}

proof fn same_pictures_same_verdict(
  clips: [Take],
  cards: Cards,
  others: [Take],
  other_cards: Cards,
  line: Int,
) {
  require every id: CardId {
    has_picture(clips, cards, line, id) == has_picture(others, other_cards, line, id)
  }

  claim is_same_picture(coverage_of(clips, cards, line), coverage_of(others, other_cards, line))
}

// Once each of a card's takes is on two drives, no verdict depends on whether it can be read.
pub proof fn a_spare_card_changes_no_verdict(
  clips: [Take],
  before: Cards,
  after: Cards,
  line: Int,
  id: CardId,
) {
  require every other: CardId { other == id or after.get(other) == before.get(other) }
  require every clip in clips {
    not clip.is_checked_on(id) and (clip.slate.card != id or is_on_two_drives(clip, before))
  }

  claim coverage_of(clips, after, line) == coverage_of(clips, before, line)

  if any clip in clips { clip.shows(line) and clip.slate.card == id } {
    // That take's two drives make the line safe, with the card or without it.
    prove coverage_of(clips, before, line) is :safe and coverage_of(clips, after, line) is :safe
  } else {
    same_pictures_same_verdict(clips, after, clips, before, line)
  }
}
