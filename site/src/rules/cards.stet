// The memory cards that takes are recorded on.
import json { Json }

pub type CardId = distinct Int
pub data Card is Json { label: Text, is_lost: Bool = false }
pub type Cards = Map<CardId, Card>

pub CardId is Json

pub fn is_readable(cards: Cards, id: CardId) -> Bool {
  claim result == (cards.has(id) and not cards[id].is_lost)

  cards.get(id) is some(card) and not card.is_lost
}

// The same cards, except that one has been lost or recovered.
pub fn marked(take cards: Cards, id: CardId, is_lost: Bool) -> Cards {
  if edit cards.get(id) is some(card) { card.is_lost = is_lost }
  cards
}

// Which of the style sheets' inks a card and its takes are drawn in.
pub fn ink(id: CardId) -> Int { Int(id).floor_mod(6) }
