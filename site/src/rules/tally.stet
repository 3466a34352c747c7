// Counts a script's lines by their coverage.
import ./cards { CardId, Cards, marked }
import ./coverage { Coverage, cost_of_losing_a_card, coverage_of, depends_on, is_seen }
import ./scenes { Scene, is_shot }
import ./takes { Take }

// `script` and `cards` are what was counted. They're only there for the claims, and are never
// built.
pub type Tally { verdicts: List<Coverage>, script: ProofOnly<List<Scene>>, cards: ProofOnly<Cards> }
  claim @verdicts == lines_of(@script).map(spot => coverage_of(spot.clips, @cards, spot.line))

// A line's position in its scene, with that scene's takes.
data Spot { clips: List<Take>, line: Int }

spec fn lines_of(script: [Scene]) -> List<Spot> {
  script.flat_map(scene => {
    range_list(0, scene.lines.size).map(line => Spot { clips: scene.clips, line })
  })
}

pub fn Tally.new(script: [Scene], cards: Cards) -> Tally {
  claim result.is_of(script, cards)

  Tally {
    verdicts: script.flat_map(scene => verdicts_in(scene, cards)),
    script: proof_only(script),
    cards: proof_only(cards),
  }
}

pub spec fn Tally.is_of(self, script: [Scene], cards: Cards) -> Bool {
  @script == script and identical(@cards, cards)
}

pub fn verdicts_in(scene: Scene, cards: Cards) -> List<Coverage> {
  claim result == range_list(0, scene.lines.size).map(line => coverage_of(scene.clips, cards, line))

  List.filled_by(scene.lines.size, line => coverage_of(scene.clips, cards, line))
}

pub fn Tally.not_shot(self) -> Int {
  claim result == lines_of(@script).count(spot => not is_shot(spot.clips))

  @verdicts.count(verdict => verdict is :not_shot)
}

pub fn Tally.unseen(self) -> Int {
  claim result == lines_of(@script).count(spot => {
    is_shot(spot.clips) and not is_seen(spot.clips, @cards, spot.line)
  })

  @verdicts.count(verdict => verdict is :unseen)
}

pub fn Tally.in_one_place(self) -> Int {
  claim result
    == lines_of(@script).count(spot => coverage_of(spot.clips, @cards, spot.line) is :one_place(_))

  @verdicts.count(verdict => verdict is :one_place(_))
}

pub fn Tally.safe(self) -> Int {
  claim result
    == lines_of(@script).count(spot => coverage_of(spot.clips, @cards, spot.line) is :safe)

  @verdicts.count(verdict => verdict is :safe)
}

// How many lines have their only picture on this card or drive.
pub fn Tally.only_on(self, id: CardId) -> Int {
  claim result == lines_of(@script).count(spot => depends_on(spot.clips, @cards, spot.line, id))

  @verdicts.count(verdict => verdict == :one_place(id))
}

// Whether this is a card or a drive to back up first. Several can tie.
pub fn Tally.is_riskiest(self, id: CardId, cards: Cards) -> Bool {
  claim if identical(cards, @cards) {
    result == (@only_on(id) > 0 and every other: CardId { @only_on(other) <= @only_on(id) })
  }

  at_stake = @only_on(id)
  at_stake > 0 and cards.all((other, _) => @only_on(other) <= at_stake)
}

// How many lines have a picture with this card, and none without it. `script` and `cards` have to
// be those that were counted.
pub fn Tally.lines_at_stake(self, id: CardId, script: [Scene], cards: Cards) -> Int {
  claim if @is_of(script, cards) {
    result == lines_of(script).count(spot => {
      is_seen(spot.clips, marked(cards, id, false), spot.line)
        and not is_seen(spot.clips, marked(cards, id, true), spot.line)
    })
  }

  if cards.get(id)?.is_lost != true { return @only_on(id) }
  Tally(script, marked(cards, id, false)).only_on(id)
}

// No line is left out of the totals, or counted in two of them.
pub proof fn totals_add_up(totals: Tally) {
  claim totals.unseen() + totals.in_one_place() + totals.safe() + totals.not_shot()
    == totals.script.sum(scene => scene.lines.size)

  lists_each_line(totals.script)
}

proof fn lists_each_line(script: [Scene]) {
  claim lines_of(script).size == script.sum(scene => scene.lines.size)

  if script.size > 0 { lists_each_line(script[..script.size - 1]) }
}

// The harm would be a card whose loss costs more than the page said that it would.
pub proof fn a_loss_costs_what_was_said(before: Tally, after: Tally, id: CardId) {
  require after.is_of(before.script, marked(before.cards, id, true))
  claim after.unseen() == before.unseen() + before.only_on(id)
  claim after.not_shot() == before.not_shot()

  prove every spot in lines_of(before.script) {
    (coverage_of(spot.clips, after.cards, spot.line) == :unseen)
      == (coverage_of(spot.clips, before.cards, spot.line) == :unseen
        or coverage_of(spot.clips, before.cards, spot.line) == :one_place(id))
  } by {
    cost_of_losing_a_card(spot.clips, before.cards, spot.line, id)
  }
}
