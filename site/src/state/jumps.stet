// Brings a line of the script into view, and holds it there until the person scrolls.
import browser
import page
import ../rules/stretches { Stretch }
import ./ids { line_id, scene_id, sheets_id }
import ./navigation
import ./session

// In pixels. It shows a little of what leads up to a line that's jumped to.
const gap_above_line = 48.0

var spotlight: (Int, Stretch)? = none

// The scene and line that were jumped to, and how far the script was scrolled to show that line.
var held_line: (Int, Int)? = none
var aligned_at = 0.0

pub fn is_spotlit(scene: Int, line: Int) -> Bool {
  @spotlight is some((lit_scene, stretch)) and lit_scene == scene and stretch.has(line)
}

// Scrolls the script to these lines, and outlines them for a moment.
pub action show_lines(scene: Int, stretch: Stretch) {
  restart if running

  navigation.show(:script)
  @spotlight = (scene, stretch)
  await next_draw()

  // This has the line's own scene laid out, which measuring it wouldn't.
  if document.get_element_by_id(line_id(scene, stretch.first)) is some(row) {
    row.scroll_into_view()
  }

  @held_line = (scene, stretch.first)
  align_held_line()
  await sleep(2s)
  @spotlight = none
}

// A scene's height is only a guess until it comes near the window (see styles/sheet.css), so a jump
// moves the line that it's aimed at. This puts the line back whenever a scene changes size, before
// that's painted, until the person scrolls.
task hold_line {
  run while @held_line is not none
  restart on session.film.script.size

  await next_draw()
  sheets = document.get_element_by_id(sheets_id) else return
  observer = ResizeObserver(_ => align_held_line())
  for box in [sheets] + sheets.children { observer.observe(box) }
  sheets.on_scroll(_ => if has_been_scrolled(sheets) { @held_line = none })
  await until @held_line is none
}

// The line goes below its scene's heading, which stays over the script and may have several rows.
fn align_held_line() {
  (scene, line) = @held_line else return
  sheets = document.get_element_by_id(sheets_id) else return
  row = page.rect("#{line_id(scene, line)}") else return
  heading = page.rect("#{scene_id(scene)} > header") else return
  room = F64(sheets.client_height) - heading.height - row.height
  top = sheets.get_bounding_client_rect().y + heading.height + room.clamp(0.0, gap_above_line)
  sheets.scroll_top += row.y - top
  @aligned_at = sheets.scroll_top
}

// The browser scrolls up by itself if the script gets too short to stay where it was.
fn has_been_scrolled(sheets: Element) -> Bool {
  is_at_end = sheets.scroll_top + 1.0 >= F64(sheets.scroll_height - sheets.client_height)
  sheets.scroll_top > @aligned_at or (sheets.scroll_top < @aligned_at and not is_at_end)
}
