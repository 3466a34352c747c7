import json
import test_tabs { BrowserTab, css, open_tab }
import ../rules/fixtures { drawn }
import ../rules/production { Production }

with test_tabs

const lane_count = 14
const line_count = 10

// One scene that's too wide and too long for the window, with the focus on its first segment.
fn open_crowded_scene(width: Int) -> BrowserTab {
  var film = Production("INT. HALL\n\n" + "ANN\nWe should have left.\n\n".repeat(line_count))
  for setup in 0..lane_count {
    film.add_take(0, drawn("|".repeat(line_count), setup: "{setup}"))
  }

  tab = open_tab("/")
  tab.resize(width, 700)
  tab.store(:unsent, "film", json.encode(film))
  tab.focus(css("#segment-0-0-0"))
  tab
}

test "the arrow keys come back from the last take" {
  tab = open_tab("/")
  tab.focus("12C-1, line 1: on camera")
  for key in ["right", "left"] { tab.press(key) }
  expect tab.is_focused("12B-2, line 1: not in the take")
}

test "going left in a wide scene doesn't hide the focus behind the words" {
  tab = open_crowded_scene(1280)
  tab.focus(css("#segment-0-{lane_count - 1}-0"))
  for _ in 0..10 { tab.press("left") }
  expect not tab.bounding_box(css(":focus"))
    .overlaps(tab.bounding_box(css("#line-0-0 .script-text")))
}

test "all round a crowded scene, each arrow moves one step or none, and the focus is in sight" {
  set_time_limit(120s)
  tab = open_crowded_scene(each(1280, 390))
  var lane = 0, line = 0
  for (key, across, down) in [("right", 1, 0), ("down", 0, 1), ("left", -1, 0), ("up", 0, -1)] {
    for _ in 0..max(lane_count, line_count) {
      tab.press(key)
      lane = (lane + across).clamp(0, lane_count - 1)
      line = (line + down).clamp(0, line_count - 1)
      expect tab.is_focused(css("#segment-0-{lane}-{line}"))
      focus = tab.bounding_box(css(":focus"))
      words = tab.bounding_box(css("#line-0-{line} .script-text"))
      head = tab.bounding_box(css("#scene-0 header"))
      desk = tab.bounding_box(css("#sheets"))
      expect words.x + words.width < focus.x + focus.width / 2.0 < desk.x + desk.width
      expect head.y + head.height < focus.y + focus.height / 2.0 < desk.y + desk.height
    }
  }
}
