// The production that's open.
import ../sample/sample { sample_film }

pub var film = sample_film()
pub live cards = @film.cards
