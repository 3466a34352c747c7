// The memory cards that takes are recorded on, and the drives that they're backed up to. A drive is
// labeled, lost and counted as one more card, so a Card stands for either, and one list has both.
import json { Json }
import unicode

pub type CardId = distinct Int

pub table Kind | title: Str {
  card         | "Card"
  drive        | "Drive"
}

pub data Card is Json {
  label: Text,
  is_lost: Bool = false,
  is_wiped: Bool = false,
  kind: Kind = :card,
}

pub type Cards = Map<CardId, Card>

pub CardId is Json
pub Kind is Json

pub fn is_listed_as(cards: Cards, id: CardId, kind: Kind) -> Bool {
  claim result == (cards.has(id) and cards[id].kind == kind)

  cards.get(id) is some(card) and card.kind == kind
}

// Just the cards, or just the drives, in the order that they were added.
pub fn ids_of(cards: Cards, kind: Kind) -> List<CardId> {
  cards.keys().filter(id => is_listed_as(cards, id, kind))
}

pub fn is_readable(cards: Cards, id: CardId) -> Bool {
  claim result == (cards.has(id) and not cards[id].is_lost and not cards[id].is_wiped)

  cards.get(id) is some(card) and not card.is_lost and not card.is_wiped
}

// Labels are the same if they differ only in case, in the spaces around them, or in how an accent
// was typed. This is tested whenever a film is read, so it works out each key just once.
pub spec fn has_distinct_labels(cards: Cards) -> Bool {
  keys = cards.values().map(card => unicode.name_key(card.label))
  every later in 0..keys.size {
    every earlier in 0..later { keys[earlier] != keys[later] }
  }
}

// The same cards, except that one has been lost or recovered.
pub fn marked(take cards: Cards, id: CardId, is_lost: Bool) -> Cards {
  claim result.keys() == (old cards).keys()
  claim every other, card in old cards {
    result.get(other) == if other == id { Card { ..card, is_lost } } else { card }
  }

  if edit cards.get(id) is some(card) { card.is_lost = is_lost }
  cards
}

// Which of the style sheets' inks a card and its takes are drawn in.
pub fn ink(id: CardId) -> Int { Int(id).floor_mod(6) }

// Cameras number their cards, so the next is likely to count on from the last.
pub fn next_label(cards: Cards) -> Text {
  last = cards.values().last_where(card => card.kind == :card)?.label else return "A001"
  digits_from = (last.bytes.find_last_where(byte => not byte.is_digit()) else -1) + 1
  number = last[digits_from..].to_int()?.checked_add(1) else return ""
  last[..digits_from] + number.zero_pad(last.size - digits_from)
}
