import json
import test_tabs { css, open_tab, wait }
import ../rules/fixtures { drawn }
import ../rules/production { Production }
import ../steps { totals }

with test_tabs

// 120 scenes of ten lines, with ten takes of each, on 40 cards.
fn feature_film() -> Production {
  speeches =
    "ANN\nWe should have left an hour ago.\n\nBOB\nYou said that an hour ago.\n\n".repeat(5)
  var film = Production("INT. HALL\n\nThey wait.\n\n{speeches}".repeat(120))
  for card in 1..40 { film.add_card("B{card.zero_pad(3)}") }
  for scene in 0..120 {
    for setup in 0..9 {
      film.add_take(scene, drawn("|~|~|~|~X~", card: scene % 20, setup: "{setup}"))
    }

    film.add_take(scene, drawn("||||||....", card: 20 + scene % 20))
  }

  film
}

test "a feature film can be worked on" {
  set_time_limit(120s)
  tab = open_tab("/")
  tab.resize(1440, 900)
  tab.add_file("film.json", "application/json", json.encode(feature_film()).bytes)
  tab.type(css("input[type=file]"), "film.json")
  tab.click("Open")
  expect totals(tab) == "360 480 360"
  tab.click("Scene 100, lines 8–10")
  wait(100ms)
  expect 180.0 < tab.bounding_box(css("#line-99-7")).y < 800.0
  tab.click(css("#segment-99-0-7"))
  expect totals(tab) == "359 481 360"
  tab.click("What if B039 is unreadable?")
  expect totals(tab) == "377 481 342"
}
