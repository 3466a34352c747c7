// Compares a film with a slow model of backing up and wiping, which is written from README.md's
// rules. The model keeps each copy apart from the takes, and shares no code with the rules.
import json
import ./cards { CardId }
import ./copies { copies_of }
import ./fixtures { drawn }
import ./places { has_place }
import ./production { Lane, Production }
import ./reshoots { not_shot_list, reshoot_list }
import ./stretches { Stretch }
import ./tally { Tally, verdicts_in }
import ./wiping { why_not_wipe }
import ./wording { describe_copy, describe_coverage }

table Holder | label: Str | id: Int {
  a001       | "A001"     | 0
  b001       | "B001"     | 1
  raid       | "RAID"     | -1
  shuttle    | "SHUTTLE"  | -2
  spare      | "SPARE"    | -3
}

table Setup | label: Str | drawing: Str {
  wide      | "1A"       | "||"
  near      | "1B"       | "|~"
  soft      | "1C"       | "X|"
}

type OnCard = Int where 0 <= it <= 1
type OnDrive = Int where 2 <= it <= 4

type Step =
  | log(Setup, OnCard)
  | move(Setup, OnCard)
  | delete(Setup)
  | spoil(Setup)
  | revise
  | back_up(OnCard, OnDrive)
  | check(OnCard, OnDrive)
  | remove_copy(OnCard, OnDrive)
  | lose(Holder, Bool)
  | wipe(OnCard, Bool)

data Shot { setup: Setup, card: Holder, drawing: Text }

// `copied` says of each take that a drive has whether it's checked there.
data Model {
  shots: List<Shot> = [],
  copied: Map<(Setup, Holder), Bool> = Map(),
  lost: Set<Holder> = Set(),
  wiped: Set<Holder> = Set(),
}

const drives: List<Holder> = [:raid, :shuttle, :spare]

fn Model.index_of(self, setup: Setup) -> Int? { @shots.find_where(shot => shot.setup == setup) }
fn Model.shots_on(self, card: Holder) -> List<Shot> { @shots.filter(shot => shot.card == card) }

fn Model.good_drives(self, shot: Shot) -> List<Holder> {
  drives.filter(drive => not @lost.has(drive) and @copied.get((shot.setup, drive)) == true)
}

fn Model.places(self, shot: Shot) -> List<Holder> {
  var found = @good_drives(shot)
  if not @lost.has(shot.card) and not @wiped.has(shot.card) { found.push(shot.card) }
  found
}

fn Model.is_ready(self, card: Holder) -> Bool {
  not @lost.has(card)
    and not @wiped.has(card)
    and not @shots_on(card).is_empty()
    and @shots_on(card).all(shot => @good_drives(shot).size >= 2)
}

fn Model.is_shot(self) -> Bool { @shots.size > 0 }

fn Model.verdict(self, line: Int) -> Text {
  if not @is_shot() { return "Not shot" }
  good = @shots.filter(shot => shot.drawing[line] == '|')
  match Holder.all.filter(holder => good.any(shot => @places(shot).has(holder))) {
    [] => "No picture"
    [only] => "{only.label} only"
    else => "Safe"
  }
}

fn Model.copies(self, card: Holder) -> List<Text> {
  shots = @shots_on(card)
  drives.filter_map(drive => {
    states = shots.filter_map(shot => @copied.get((shot.setup, drive)))
    if states.is_empty() { return none }
    unchecked = states.count(is_checked => not is_checked)
    noun = if shots.size == 1 { "take" } else { "takes" }
    rest = if unchecked == 0 { "" } else { ", {unchecked} unchecked" }
    "{drive.label}: {states.size - unchecked} of {shots.size} {noun} checked{rest}"
  })
}

// Returns false if the step is refused.
fn Model.apply(edit self, step: Step) -> Bool {
  match step {
    :log(setup, at) => {
      if @wiped.has(Holder.all[at]) { return false }
      @shots.push(Shot { setup, card: Holder.all[at], drawing: setup.drawing })
    }
    :move(setup, at) => for edit shot in @shots {
      if shot.setup != setup or shot.card == Holder.all[at] { continue }
      if @wiped.has(Holder.all[at]) { return false }
      shot.card = Holder.all[at]
      @copied.retain((entry, _) => entry.0 != setup)
    }
    :delete(setup) => {
      @shots.retain(shot => shot.setup != setup)
      @copied.retain((entry, _) => entry.0 != setup)
    }
    :spoil(setup) => for edit shot in @shots {
      if shot.setup == setup { shot.drawing = "X{shot.drawing[1..]}" }
    }
    :revise => {}
    :back_up(at, to) => {
      drive = Holder.all[to]
      added = @shots_on(Holder.all[at])
        .filter(shot => not @places(shot).is_empty() and not @copied.has((shot.setup, drive)))
      if @lost.has(drive) or added.is_empty() { return false }
      for shot in added { @copied[(shot.setup, drive)] = false }
    }
    :check(at, to) => {
      if @lost.has(Holder.all[to]) { return false }
      for shot in @shots_on(Holder.all[at]) {
        if edit @copied.get((shot.setup, Holder.all[to])) is some(is_checked) { is_checked = true }
      }
    }
    :remove_copy(at, to) => for shot in @shots_on(Holder.all[at]) {
      _ = @copied.swap_remove((shot.setup, Holder.all[to]))
    }
    :lose(holder, true) => if @wiped.has(holder) { return false } else { _ = @lost.add(holder) }
    :lose(holder, false) => _ = @lost.swap_remove(holder)
    :wipe(at, true) => if @is_ready(Holder.all[at]) {
      _ = @wiped.add(Holder.all[at])
    } else {
      return false
    }
    :wipe(at, false) => _ = @wiped.swap_remove(Holder.all[at])
  }

  true
}

fn id_at(at: Int) -> CardId { CardId(Holder.all[at].id) }

fn lane_of(film: Production, setup: Setup) -> Lane? {
  Lane {
    scene: 0,
    index: try film.script[0].clips.find_where(clip => clip.slate.setup == setup.label),
  }
}

fn apply(edit film: Production, step: Step) {
  match step {
    :log(setup, at) => film.add_take(0, drawn(setup.drawing, card: at, setup: setup.label))
    :move(setup, at) => film.set_slate(
      lane_of(film, setup) else return,
      drawn("", card: at, setup: setup.label).slate,
    )
    :delete(setup) => film.remove_take(lane_of(film, setup) else return)
    :spoil(setup) =>
      film.draw(lane_of(film, setup) else return, :spoil(:focus), Stretch.between(0, 0))
    :revise => _ = film.revise(film.source.replace("HALL", "HALL A"))
    :back_up(at, to) => film.back_up(id_at(at), id_at(to))
    :check(at, to) => film.mark_checked(id_at(at), id_at(to))
    :remove_copy(at, to) => film.remove_copy(id_at(at), id_at(to))
    :lose(holder, is_lost) => film.set_lost(CardId(holder.id), is_lost)
    :wipe(at, is_wiped) => film.set_wiped(id_at(at), is_wiped)
  }
}

fn is_allowed(edit film: Production, step: Step) -> Bool {
  apply(edit film, step) catch _ { return false }
  true
}

fn expect_agreement(film: Production, model: Model) {
  scene = film.script[0]
  said = [0, 1].map(line => model.verdict(line))
  expect verdicts_in(scene, film.cards).map(covered => describe_coverage(covered, film.cards))
    == said
  expect reshoot_list(film.script, film.cards).sum(entry => entry.lines.size)
    == said.count(verdict => verdict == "No picture")
  expect not_shot_list(film.script, film.cards).map(entry => entry.stretch.label())
    == if model.is_shot() { [] } else { ["lines 1–2"] }
  expect scene.clips.map(clip => has_place(clip, film.cards))
    == model.shots.map(shot => not model.places(shot).is_empty())
  totals = Tally(film.script, film.cards)
  expect [totals.unseen(), totals.safe(), totals.not_shot()]
    == ["No picture", "Safe", "Not shot"].map(word => said.count(verdict => verdict == word))
  for holder in Holder.all {
    id = CardId(holder.id)
    expect (why_not_wipe(film.script, film.cards, id) is none) == model.is_ready(holder)
    expect copies_of(film.script, film.cards, id).map(counted => describe_copy(counted, film.cards))
      == model.copies(holder)
    var found = copy model
    _ = found.lost.swap_remove(holder)
    expect totals.lines_at_stake(id, film.script, film.cards)
      == [0, 1].count(line => found.verdict(line) == "{holder.label} only")
  }
}

// Random steps alone would seldom get as far as a wipe, or past it, so a run starts some way along
// these.
const way_to_a_wipe: List<Step> = [
  :log(:wide, 0), :log(:near, 0), :log(:soft, 1), :back_up(0, 2), :back_up(0, 3), :check(0, 2),
  :check(0, 3), :wipe(0, true), :delete(:soft), :remove_copy(0, 2),
]

test "a film agrees with the model after every step" (steps: List<Step>) {
  set_time_limit(120s)
  var film = Production("INT. HALL\n\nANN\nOne.\n\nBOB\nTwo."), model = Model {}
  film.add_card("B001")
  for drive in drives { film.add_card(drive.label, kind: :drive) }
  for step in way_to_a_wipe[..each(0, 5, 7, 8, 10)] + steps {
    // The model knows a take by its setup, so it has just one of each.
    if step is :log(setup, _) and model.index_of(setup) is not none { continue }
    expect is_allowed(edit film, step) == model.apply(step)
    expect_agreement(film, model)
  }

  expect json.try_decode<Production>(json.encode(film)) == film
}
