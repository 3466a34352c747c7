// Decides whether the editor has a picture of a line, and how many cards that rests on.
import ./cards { CardId, Cards, is_readable, marked }
import ./takes { Take }

pub type Coverage = unseen | one_card(CardId) | safe

// The brief's rule, as it's worded there.
pub spec fn is_seen(clips: [Take], held: Cards, line: Int) -> Bool {
  any clip in clips { clip.shows(line) and is_readable(held, clip.slate.card) }
}

// The line has a picture, and would have none if this card were lost.
pub spec fn depends_on(clips: [Take], held: Cards, line: Int, id: CardId) -> Bool {
  is_seen(clips, held, line) and not is_seen(clips, marked(held, id, true), line)
}

pub fn coverage_of(clips: [Take], held: Cards, line: Int) -> Coverage {
  claim (result is :unseen) == not is_seen(clips, held, line)
  claim every id: CardId {
    (result == :one_card(id)) == depends_on(clips, held, line, id)
  }

  claim if result is :one_card(only) {
    every clip in clips {
      if clip.shows(line) and is_readable(held, clip.slate.card) { clip.slate.card == only }
    }
  }

  // The harm would be a false sense of safety: a line that one bad card could take away.
  claim if result is :safe {
    every id: CardId { is_seen(clips, marked(held, id, true), line) }
  }

  first = clips.first_where(clip => is_source(clip, held, line)) else return :unseen
  card = first.slate.card
  has_spare = clips.any(clip => is_source(clip, held, line) and clip.slate.card != card)
  if has_spare { :safe } else { :one_card(card) }
}

// Whether the editor could cut to this take for the line.
pub fn is_source(clip: Take, held: Cards, line: Int) -> Bool {
  clip.shows(line) and is_readable(held, clip.slate.card)
}

// Losing a card costs exactly the lines that were said to depend on it, and never gains one.
pub proof fn cost_of_losing_a_card(clips: [Take], held: Cards, line: Int, id: CardId) {
  claim (coverage_of(clips, marked(held, id, true), line) == :unseen)
    == (coverage_of(clips, held, line) == :unseen
      or coverage_of(clips, held, line) == :one_card(id))
}

// Marking a card lost is the same as striking out its takes, and no others.
pub proof fn a_lost_card_removes_its_own_takes(clips: [Take], held: Cards, line: Int, id: CardId) {
  claim coverage_of(clips, marked(held, id, true), line)
    == coverage_of(clips.filter(clip => clip.slate.card != id), held, line)
}
