// The coverage that the page shows: what's recorded, or what would be left if one more card or
// drive failed.
import ../rules/cards { CardId, ids_of, is_readable, marked }
import ../rules/reshoots { not_shot_list, reshoot_list }
import ../rules/tally { Tally }
import ./session

var asked_about: CardId? = none

// The card or drive that's being imagined lost, for as long as it's really there to lose.
pub live suspect: CardId? = if @asked_about is some(id) and is_readable(session.film.cards, id) {
  id
} else {
  none
}

// The film's cards and drives, with that one marked lost.
pub live cards = if @suspect is some(id) {
  marked(session.film.cards, id, true)
} else {
  session.film.cards
}

pub live totals = Tally(session.film.script, @cards)

pub live to_back_up_first =
  (ids_of(@cards, :card) + ids_of(@cards, :drive)).filter(id => @totals.is_riskiest(id, @cards))

pub live to_redo = reshoot_list(session.film.script, @cards)
pub live not_shot = not_shot_list(session.film.script, @cards)

task forget_stale_question {
  run while @asked_about != @suspect

  @asked_about = none
}

pub fn imagine_losing(id: CardId?) { @asked_about = id }

pub fn lines_at_stake(id: CardId) -> Int { @totals.lines_at_stake(id, session.film.script, @cards) }
