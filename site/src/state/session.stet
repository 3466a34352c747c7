// The production that's open.
import ../rules/reshoots { reshoot_list }
import ../rules/tally { Tally }
import ../sample/sample { sample_film }

pub var film = sample_film()
pub live cards = @film.cards
pub live totals = Tally(@film.script, @cards)
pub live to_redo = reshoot_list(@film.script, @cards)
