// Counts a script's lines by their coverage.
import ./cards { CardId, Cards }
import ./coverage { Coverage, coverage_of }
import ./scenes { Scene }

pub type Tally { verdicts: List<Coverage> }

pub fn Tally.new(script: [Scene], held: Cards) -> Tally {
  Tally { verdicts: script.flat_map(scene => verdicts_in(scene, held)) }
}

pub fn verdicts_in(scene: Scene, held: Cards) -> List<Coverage> {
  List.filled_by(scene.lines.size, line => coverage_of(scene.clips, held, line))
}

pub fn Tally.unseen(self) -> Int { @verdicts.count(verdict => verdict is :unseen) }
pub fn Tally.on_one_card(self) -> Int { @verdicts.count(verdict => verdict is :one_card(_)) }
pub fn Tally.safe(self) -> Int { @verdicts.count(verdict => verdict is :safe) }

// How many lines have their only picture on this card.
pub fn Tally.only_on(self, id: CardId) -> Int {
  @verdicts.count(verdict => verdict == :one_card(id))
}

// Whether this is a card to back up first. Several can tie.
pub fn Tally.is_riskiest(self, id: CardId, held: Cards) -> Bool {
  at_stake = @only_on(id)
  at_stake > 0 and held.all((other, _) => @only_on(other) <= at_stake)
}
