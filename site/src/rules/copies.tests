import json
import ./fixtures { add_checked_copy, drawn }
import ./production { Lane, Production }
import ./refusals { Refusal }
import ./stretches { Stretch }
import ./wording { describe_copy }

const source = "INT. HALL\n\nANN\nOne.\n\nBOB\nTwo."
const a001 = CardId(0)
const b001 = CardId(1)
const raid = CardId(-1)
const shuttle = CardId(-2)
const first_lane = Lane { scene: 0, index: 0 }

// A001 has two takes, of which the second is spoiled, and B001 has one.
fn unbacked_film() -> Production {
  var film = Production(source)
  film.add_card("B001")
  for label in ["RAID", "SHUTTLE"] { film.add_card(label, kind: :drive) }
  film.add_take(0, drawn("|~"))
  film.add_take(0, drawn("XX", setup: "1B"))
  film.add_take(0, drawn("~|", card: 1, setup: "1C"))
  film
}

fn checked_on(drives: [CardId]) -> Production {
  var film = unbacked_film()
  for drive in drives { add_checked_copy(edit film, a001, drive) }
  film
}

fn listed(film: Production, card: CardId) -> List<Text> {
  copies_of(film.script, film.cards, card).map(counted => describe_copy(counted, film.cards))
}

test "checking or removing a copy leaves the card's others, and the drive's others, alone" {
  var film = unbacked_film()
  for (card, drive) in [(a001, shuttle), (a001, raid), (b001, raid)] { film.back_up(card, drive) }
  film.mark_checked(a001, raid)
  expect listed(film, a001)
    == ["RAID: 2 of 2 takes checked", "SHUTTLE: 0 of 2 takes checked, 2 unchecked"]
  expect film.takes_on(raid) == 2 and film.takes_on(shuttle) == 0
  film.remove_copy(a001, raid)
  expect listed(film, a001) == ["SHUTTLE: 0 of 2 takes checked, 2 unchecked"]
  expect listed(film, b001) == ["RAID: 0 of 1 take checked, 1 unchecked"]
}

test "a copy is only made to a drive that isn't lost, and only checked on one" {
  var film = unbacked_film()
  expect film.back_up(a001, each(b001, CardId(9))) fails Refusal.unknown_drive
  film.back_up(a001, raid)
  film.set_lost(raid, true)
  expect film.back_up(b001, raid) fails Refusal.drive_lost
  expect film.mark_checked(a001, raid) fails Refusal.drive_lost
}

test "a lost card is copied from its backups, without the takes that have no place" {
  var film = checked_on([raid])
  film.add_take(0, drawn("||", setup: "1D"))
  film.back_up(a001, raid)
  film.set_lost(a001, true)
  film.back_up(a001, shuttle)
  expect listed(film, a001)
    == ["RAID: 2 of 3 takes checked, 1 unchecked", "SHUTTLE: 0 of 3 takes checked, 2 unchecked"]
  expect film.back_up(a001, shuttle) fails Refusal.nothing_to_copy
}

test "a take keeps its copies through a stroke, a new slate and a revision" {
  var film = checked_on([raid])
  film.draw(first_lane, :erase, Stretch.between(0, 1))
  film.set_slate(first_lane, drawn("", setup: "1Z").slate)
  _ = film.revise("EXT. YARD\n\nCY\nNew.\n\n{source.replace("Two", "Three")}")
  expect listed(film, a001) == ["RAID: 2 of 2 takes checked"]
}

test "a take that's deleted and logged again isn't in the copy" {
  var film = checked_on([raid])
  film.remove_take(first_lane)
  film.add_take(0, drawn("|~"))
  expect listed(film, a001) == ["RAID: 1 of 2 takes checked"]
}

test "a drive can be removed once the last take has dropped out of its copy" {
  var film = unbacked_film()
  film.back_up(b001, raid)
  expect film.remove_card(raid) fails Refusal.drive_in_use
  film.set_slate(Lane { scene: 0, index: 2 }, drawn("", setup: "1C").slate)
  expect listed(film, a001).is_empty() and listed(film, b001).is_empty()
  film.remove_card(raid)
}

test "a wiped card can't be lost or given a take, though its own can be changed or moved off it" {
  var film = checked_on([raid, shuttle])
  film.set_wiped(a001, true)
  expect film.set_lost(a001, true) fails Refusal.card_wiped
  late = drawn("||", setup: "1Z")
  expect film.add_take(0, late) fails Refusal.card_wiped
  expect film.set_slate(Lane { scene: 0, index: 2 }, late.slate) fails Refusal.card_wiped
  film.set_slate(first_lane, late.slate)
  film.set_slate(first_lane, drawn("", card: 1).slate)
  expect film.takes_on(a001) == 1 and listed(film, b001).is_empty()
}

test "saved text is refused if a drive is wiped, or a card is both wiped and lost" {
  (label, is_lost, is_read) =
    each(("A001", false, true), ("A001", true, false), ("RAID", false, false))
  saved = json.encode(unbacked_film()).replace(
    label + `","is_lost":false,"is_wiped":false`,
    "{label}\",\"is_lost\":{is_lost},\"is_wiped\":true",
  )
  expect (json.try_decode<Production>(saved) is not none) == is_read
}

test "saved text is refused if a backup is on a card, or on a drive that isn't listed" {
  saved = json.encode(checked_on([raid]))
  expect json.try_decode<Production>(saved) == checked_on([raid])
  damaged = saved.replace(`"drive":-1`, each(`"drive":1`, `"drive":-3`))
  expect json.try_decode<Production>(damaged) is none
}
