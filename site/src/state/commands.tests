import json
import test_tabs { open_tab }
import ../rules/production { Production }
import ../steps { begin_stroke, lane_drawing, totals }

with test_tabs

test "keys pick a pen, undo, redo and end a preview" {
  tab = open_tab("/")
  tab.press("2")
  tab.click("12A-2, line 1: on camera")
  tab.press("ctrl+z")
  expect lane_drawing(tab, 0, 1) == "|||....."
  tab.press("ctrl+shift+z")
  expect lane_drawing(tab, 0, 1) == "~||....."
  tab.click("What if A002 is unreadable?")
  tab.press("escape")
  expect totals(tab) == "4 6 13"
  tab.press("?")
  expect tab.is_visible("Read the margin.")
}

test "undoing a take while it's being drawn on drops the stroke" {
  tab = open_tab("/")
  for step in ["Edit take 12A-1", "Save and go again", "Log take"] { tab.click(step) }
  begin_stroke(tab, 2, 0, 4)
  tab.press("ctrl+z")
  tab.pointer_up()
  expect lane_drawing(tab, 0, 2) == "~|~X~|~|"
}

test "Undo goes back 100 steps, and none after a reload" {
  set_time_limit(120s)
  tab = open_tab("/")
  tab.store(:unsent, "film", json.encode(Production("")))
  tab.reload()
  tab.focus("A001 is lost")
  for _ in 0..101 { tab.press("space") }
  for _ in 0..99 { tab.press("ctrl+z") }
  expect not tab.is_disabled("Undo")
  tab.press("ctrl+z")
  expect tab.is_disabled("Undo") and tab.is_checked("A001 is lost")
  tab.click("Redo")
  tab.reload()
  expect tab.is_disabled("Undo") and not tab.is_checked("A001 is lost")
}
