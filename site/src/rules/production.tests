import ./fixtures { drawn }

fn two_cards() -> Production {
  var film = Production("INT. HALL\n\nANN\nOne.\n\nBOB\nTwo.")
  film.add_card(" B001 ")
  film.add_take(0, drawn("|~"))
  film.add_take(0, drawn("X.", card: 1, setup: "1B"))
  film
}

test "a card needs a label of its own" {
  var film = two_cards()
  expect film.add_card("  ") fails Refusal.blank_card_label
  expect film.add_card("b001 ") fails Refusal.card_label_used_by_card
  expect film.rename_card(CardId(0), "B001") fails Refusal.card_label_used_by_card
  film.rename_card(CardId(0), "a001")
  expect film.cards.map((_, card) => card.label) == ["a001", "B001"]
}

test "a card can only be removed once it's empty" {
  var film = two_cards()
  expect film.remove_card(CardId(0)) fails Refusal.card_in_use
  film.remove_take(Lane { scene: 0, index: 0 })
  film.remove_card(CardId(0))
  film.add_card("C001")
  expect film.cards.map((id, card) => "{card.label} {film.takes_on(id)}") == ["B001 1", "C001 0"]
}

test "a slate is logged once for each card, beside its setup" {
  var film = two_cards()
  expect film.add_take(0, drawn("||")) fails Refusal.slate_in_use
  expect film.add_take(0, drawn("||", card: 7)) fails Refusal.unknown_card
  expect film.add_take(0, drawn("||", setup: "")) fails Refusal.blank_setup
  film.add_take(0, drawn("||", card: 1))
  expect film.script[0].clips.map(clip => clip.slate.name()) == ["1A-1", "1A-1", "1B-1"]
  expect film.set_slate(Lane { scene: 0, index: 1 }, drawn("").slate) fails Refusal.slate_in_use
}

test "recovering a card brings everything back" {
  var film = two_cards()
  film.set_lost(CardId(1), true)
  expect film != two_cards()
  film.set_lost(CardId(1), false)
  expect film == two_cards()
}

test "saved text is refused if a take doesn't fit its scene or its card" {
  saved = json.encode(two_cards())
  expect json.try_decode<Production>(saved) == two_cards()
  expect json.try_decode<Production>(saved.replace(`"card":1`, `"card":5`)) is none
  expect json.try_decode<Production>(saved.replace(",null]", "]")) is none
}

test "saved text is refused if two cards share a label, however it's typed" {
  saved = json.encode(two_cards()).replace("A001", "C000")
  expect json.try_decode<Production>(saved.replace("B001", "C001")) is not none
  expect json.try_decode<Production>(saved.replace("B001", each("C000", "c000", " C000 "))) is none
}

test "saved text is refused if two cards share an id" {
  var film = two_cards()
  film.add_card("C001")
  expect json.try_decode<Production>(json.encode(film).replace("[2,", "[1,")) is none
}

test "saved text is refused if a scene has the same take twice on one card" {
  copied = json.encode(two_cards()).replace("1B", "1A")
  expect json.try_decode<Production>(copied) is not none
  expect json.try_decode<Production>(copied.replace(`"card":1`, `"card":0`)) is none
}

test "a take that runs on into the next scene is logged in both, and reads back" {
  var film = Production("INT. HALL\n\nANN\nOne.\n\nEXT. YARD\n\nBOB\nTwo.")
  for scene in 0..2 { film.add_take(scene, drawn("|")) }
  expect json.try_decode<Production>(json.encode(film)) == film
}

test "no take is logged on a drive, moved to one, or read from a file as being on one" {
  var film = two_cards()
  film.add_card("RAID", kind: :drive)
  on_drive = drawn("||", card: -1)
  expect film.cards[on_drive.slate.card].label == "RAID"
  expect film.add_take(0, on_drive) fails Refusal.unknown_card
  expect film.set_slate(Lane { scene: 0, index: 0 }, on_drive.slate) fails Refusal.unknown_card
  expect json.try_decode<Production>(json.encode(film)) == film
  expect json.try_decode<Production>(json.encode(film).replace(`"card":1`, `"card":-1`)) is none
}
