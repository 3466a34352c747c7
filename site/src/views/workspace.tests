import json
import test_tabs { BrowserTab, css, open_tab, wait }
import ../rules/cards { CardId, ids_of }
import ../rules/fixtures { add_checked_copy, drawn }
import ../rules/production { Production }
import ../steps {
  back_up_and_check, exported, not_shot_titles, open_project, reshoot_titles, totals,
}

with test_tabs

// 120 scenes of ten lines, with ten takes of each, on 40 cards.
fn feature_film() -> Production {
  speeches =
    "ANN\nWe should have left an hour ago.\n\nBOB\nYou said that an hour ago.\n\n".repeat(5)
  var film = Production("INT. HALL\n\nThey wait.\n\n{speeches}".repeat(120))
  for card in 1..40 { film.add_card("B{card.zero_pad(3)}") }
  for scene in 0..120 {
    for setup in 0..9 {
      film.add_take(scene, drawn("|~|~|~|~X~", card: scene % 20, setup: "{setup}"))
    }

    film.add_take(scene, drawn("||||||....", card: 20 + scene % 20))
  }

  film
}

fn open_film(film: Production) -> BrowserTab {
  tab = open_tab("/")
  tab.resize(1440, 900)
  open_project(tab, json.encode(film))
  tab
}

test "a feature film can be worked on" {
  set_time_limit(120s)
  tab = open_film(feature_film())
  expect totals(tab) == "360 480 360"
  tab.click("Scene 100, lines 8–10")
  wait(100ms)
  expect 180.0 < tab.bounding_box(css("#line-99-7")).y < 800.0
  tab.click(css("#segment-99-0-7"))
  expect totals(tab) == "359 481 360"
  tab.click("What if B039 is unreadable?")
  expect totals(tab) == "377 481 342"
}

test "a feature film can be backed up and wiped" {
  set_time_limit(120s)
  var film = feature_film()
  for label in ["RAID", "SHUTTLE"] { film.add_card(label, kind: :drive) }
  for card in 0..39 {
    for drive in ids_of(film.cards, :drive) { add_checked_copy(edit film, CardId(card), drive) }
    film.set_wiped(CardId(card), true)
  }

  tab = open_film(film)
  expect totals(tab) == "360 18 822"
  for drive in ["RAID", "SHUTTLE"] { back_up_and_check(tab, "B039", drive) }
  tab.click("B039 is wiped")
  expect totals(tab) == "360 0 840"
  tab.click("What if RAID is unreadable?")
  expect totals(tab) == "360 840 0"
}

test "with 12 of 90 scenes shot, only the four real reshoots are listed as such" {
  set_time_limit(120s)
  var film = Production("INT. HALL\n\n{"ANN\nHi.\n\n".repeat(13)}".repeat(90))
  for scene in 9..21 {
    film.add_take(scene, drawn(if scene % 3 == 0 { "||||||||||||~" } else { "|||||||||||||" }))
  }

  tab = open_film(film)
  expect totals(tab) == "4 152 0 1014"
  expect reshoot_titles(tab) == [10, 13, 16, 19].map(number => "Scene {number}, line 13")
  expect not_shot_titles(tab).size == 78
  expect exported(tab, "Lined script, to print (HTML)").contains("Not shot yet: 78 scenes")
  expect exported(tab, "Reshoot list (CSV)").split_text("Not shot yet").list().size - 1 == 78
}

test "a label of 12 characters stays on one row, even with a count of over 1,000 takes" {
  set_time_limit(120s)
  var film = Production("INT. HALL\n\nANN\nHi.\n\n".repeat(86))
  for scene in 0..86 {
    for setup in 0..12 { film.add_take(scene, drawn("|", setup: "{setup}")) }
  }

  film.rename_card(CardId(0), "A001_0108_R2")
  film.add_card("SHUTTLE WEST", kind: :drive)
  add_checked_copy(edit film, CardId(0), CardId(-1))
  tab = open_film(film)
  for width in [1440, 1024, 390] {
    tab.resize(width, 900)
    if width == 390 { tab.click("Cards") }
    expect tab.texts(css(".take-count")) == ["1,032 takes", "1,032 takes"]
    for tile in [".drive", ".memory-card:not(.drive)"] {
      expect tab.bounding_box(css("{tile} h3")).height < 30.0
      for part in ["h3", ".take-count", "button"] { expect fits_in_tile(tab, tile, part) }
    }
  }
}

fn fits_in_tile(tab: BrowserTab, tile: Str, part: Str) -> Bool {
  outer = tab.bounding_box(css(tile))
  inner = tab.bounding_box(css("{tile} header {part}"))
  outer.x <= inner.x and inner.x + inner.width <= outer.x + outer.width
}
