import test_tabs { css, open_tab, wait }
import ../steps { begin_stroke, lane_drawing, point_to, reshoot_titles, totals }

with test_tabs

test "a stroke shows as it's drawn, and is one step to undo" {
  tab = open_tab("/")
  begin_stroke(tab, 1, 3, 6)
  expect lane_drawing(tab, 0, 1) == "|||||||." and tab.is_disabled("Undo")
  tab.pointer_up()
  expect totals(tab) == "2 8 13"
  tab.click("Undo")
  expect lane_drawing(tab, 0, 1) == "|||....." and tab.is_disabled("Undo")
}

test "a stretch can be spoiled upward, for a reason" {
  tab = open_tab("/")
  tab.click("Spoil")
  tab.type("What spoiled it", "Noise")
  begin_stroke(tab, 0, 7, 6)
  tab.pointer_up()
  expect lane_drawing(tab, 0, 0) == "|||XXXXX"
  expect reshoot_titles(tab)[1] == "Scene 12, line 7"
  expect tab.is_visible("Noise in 12A-1")
}

test "a stroke stays in its lane and its scene" {
  tab = open_tab("/")
  tab.click("Only heard")
  begin_stroke(tab, 1, 5, 6)
  point_to(tab, 1, 3, 1)
  tab.pointer_up()
  expect lane_drawing(tab, 0, 1) == "|||..~~~"
  expect lane_drawing(tab, 0, 3) == "....~|~|" and lane_drawing(tab, 1, 3) == ".....~|~|"
}

test "a stroke that ends on action doesn't reach the line beyond it" {
  tab = open_tab("/")
  begin_stroke(tab, 1, 6, 5)
  tab.point_at(css("#line-0-3 + .action"), 300, 10)
  tab.pointer_up()
  expect lane_drawing(tab, 0, 1) == "|||.|||."
}

test "Escape drops a stroke, even if it's let go where it began" {
  tab = open_tab("/")
  begin_stroke(tab, 1, 3, 6)
  tab.press("escape")
  expect lane_drawing(tab, 0, 1) == "|||....."
  point_to(tab, 0, 1, 3)
  tab.pointer_up()
  expect lane_drawing(tab, 0, 1) == "|||....."
}

test "a change from another tab drops a stroke" {
  tab = open_tab("/")
  other = open_tab("/")
  begin_stroke(tab, 1, 3, 6)
  other.click("B002 is lost")
  tab.pointer_up()
  expect lane_drawing(tab, 0, 1) == "|||....."
}

test "a click or a key draws one line" {
  tab = open_tab("/")
  tab.click("Unspoil")
  tab.click("12A-1, line 4: on camera, boom visible")
  tab.click("Erase")
  tab.focus("12A-1, line 1: on camera")
  for key in ["up", "down", "right", "enter"] { tab.press(key) }
  expect lane_drawing(tab, 0, 0) == "||||XX||" and lane_drawing(tab, 0, 1) == "|.|....."
}

test "a finger draws after resting on a take" {
  tab = open_tab("/")
  tab.resize(1440, 1400)
  tab.finger_down(css("#segment-0-1-3"), 20, 20)
  wait(1s)
  tab.finger_move(css("#segment-0-1-5"), 20, 20)
  tab.finger_up()
  expect lane_drawing(tab, 0, 1) == "||||||.."
}

test "a stroke that's held at the window's edge scrolls on to the scene's end" {
  tab = open_tab("/")
  tab.resize(1440, 560)
  tab.click("Got it")
  point_to(tab, 0, 3, 0)
  tab.pointer_down()
  tab.point_at(css("#sheets"), 600, tab.bounding_box(css("#sheets")).height - 5.0)
  wait(2s)
  tab.pointer_up()
  expect lane_drawing(tab, 0, 3) == "||||||||"
}
