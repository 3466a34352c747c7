// Where in the page the person is looking.
import browser
import page
import ../rules/stretches { Stretch }
import ./session

pub table Part | label: Str {
  script       | "Script"
  log          | "Take log"
  cards        | "Cards"
  reshoots     | "Reshoots"
}

// styles/narrow.css has the same query.
const narrow_window = "(max-width: 1000px)"

// In pixels. It shows a little of what leads up to a line that's jumped to.
const gap_above_line = 48.0

pub var is_narrow = Window.matches_media(narrow_window)
var chosen = Part.script
var spotlight: (Int, Stretch)? = none

// The scene and line that were jumped to, and how far the script was scrolled to show that line.
var held_line: (Int, Int)? = none
var aligned_at = 0.0

// A wide window always shows the cards and the reshoots, so they need no tabs there.
pub live parts = Part.all.filter(part => @is_narrow or part is :script | :log)
pub live part = if @parts.has(@chosen) { @chosen } else { Part.script }

task follow_width {
  loop {
    await Window.wait_for(["resize"])
    @is_narrow = Window.matches_media(narrow_window)
  }
}

pub fn show(wanted: Part) { @chosen = wanted }

pub fn is_spotlit(scene: Int, line: Int) -> Bool {
  @spotlight is some((lit_scene, stretch)) and lit_scene == scene and stretch.has(line)
}

// Scrolls the script to these lines, and outlines them for a moment.
pub action show_lines(scene: Int, stretch: Stretch) {
  restart if running

  @chosen = :script
  @spotlight = (scene, stretch)
  await next_draw()

  // This has the line's own scene laid out, which measuring it wouldn't.
  if document.get_element_by_id("line-{scene}-{stretch.first}") is some(row) {
    row.scroll_into_view()
  }

  @held_line = (scene, stretch.first)
  align_held_line()
  await sleep(2s)
  @spotlight = none
}

// A scene's height is only a guess until it comes near the window (see styles/sheet.css), so a jump
// moves the line that it's aimed at. This puts the line back whenever a scene changes size, before
// that's painted, until the person scrolls.
task hold_line {
  run while @held_line is not none
  restart on session.film.script.size

  await next_draw()
  sheets = document.get_element_by_id("sheets") else return
  observer = ResizeObserver(_ => align_held_line())
  for box in [sheets] + sheets.children { observer.observe(box) }
  sheets.on_scroll(_ => if has_been_scrolled(sheets) { @held_line = none })
  await until @held_line is none
}

// The line goes below its scene's heading, which stays over the script and may have several rows.
fn align_held_line() {
  (scene, line) = @held_line else return
  sheets = document.get_element_by_id("sheets") else return
  row = page.rect("#line-{scene}-{line}") else return
  heading = page.rect("#scene-{scene} > header") else return
  room = F64(sheets.client_height) - heading.height - row.height
  top = sheets.get_bounding_client_rect().y + heading.height + room.clamp(0.0, gap_above_line)
  sheets.scroll_top += row.y - top
  @aligned_at = sheets.scroll_top
}

// The browser scrolls up by itself if the script gets too short to stay where it was.
fn has_been_scrolled(sheets: Element) -> Bool {
  is_at_end = sheets.scroll_top + 1.0 >= F64(sheets.scroll_height - sheets.client_height)
  sheets.scroll_top > @aligned_at or (sheets.scroll_top < @aligned_at and not is_at_end)
}
