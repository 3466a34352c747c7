// Where the editor could get a take from: its card, and the drives that it's backed up to.
import ./cards { CardId, Cards, is_readable }
import ./takes { Backup, Take }

// A take's places are its card, unless that's lost or wiped, and each drive that isn't lost and has
// it checked.
pub spec fn is_place(clip: Take, cards: Cards, id: CardId) -> Bool {
  is_readable(cards, id)
    and (id == clip.slate.card or clip.backups.has(Backup { drive: id, is_checked: true }))
}

pub fn has_place(clip: Take, cards: Cards) -> Bool {
  claim result == any id: CardId { is_place(clip, cards, id) }

  place_besides(clip, cards, none) is not none
}

// One of the take's places, other than `known`.
pub fn place_besides(clip: Take, cards: Cards, known: CardId?) -> CardId? {
  claim if result is some(id) { id != known and is_place(clip, cards, id) }
  claim if result is none {
    every id: CardId { id == known or not is_place(clip, cards, id) }
  }

  card = clip.slate.card
  if card != known and is_readable(cards, card) { card } else { drive_besides(clip, cards, known) }
}

pub fn is_on_two_drives(clip: Take, cards: Cards) -> Bool {
  claim result == any one: CardId {
    any other: CardId {
      one != other
        and clip.is_checked_on(one)
        and is_readable(cards, one)
        and clip.is_checked_on(other)
        and is_readable(cards, other)
    }
  }

  first = drive_besides(clip, cards, none) else return false
  drive_besides(clip, cards, first) is not none
}

// A drive other than `known` that isn't lost, and has the take checked.
fn drive_besides(clip: Take, cards: Cards, known: CardId?) -> CardId? {
  for backup in clip.backups {
    if backup.is_checked and backup.drive != known and is_readable(cards, backup.drive) {
      return backup.drive
    }
  }

  none
}
