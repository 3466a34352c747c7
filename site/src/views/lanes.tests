import json
import test_tabs { BrowserTab, css, open_tab }
import ../rules/fixtures { drawn }
import ../rules/production { Production }

with test_tabs

const lane_count = 14
const line_count = 10

// One scene that's too wide and too long for the window, with the focus on its first segment.
fn open_crowded_scene(width: Int) -> BrowserTab {
  var film = Production("INT. HALL\n\n" + "ANN\nWe should have left.\n\n".repeat(line_count))
  for setup in 0..lane_count {
    film.add_take(0, drawn("|".repeat(line_count), setup: "{setup}"))
  }

  tab = open_tab("/")
  tab.resize(width, 700)
  tab.store(:unsent, "film", json.encode(film))
  tab.focus(css("#segment-0-0-0"))
  tab
}

test "the arrow keys come back from the last take" {
  tab = open_tab("/")
  tab.focus("12C-1, line 1: on camera")
  for key in ["right", "left"] { tab.press(key) }
  expect tab.is_focused("12B-2, line 1: not in the take")
}

test "going left in a wide scene doesn't hide the focus behind the words" {
  tab = open_crowded_scene(1280)
  tab.focus(css("#segment-0-{lane_count - 1}-0"))
  for _ in 0..10 { tab.press("left") }
  expect not tab.bounding_box(css(":focus"))
    .overlaps(tab.bounding_box(css("#line-0-0 .script-text")))
}
