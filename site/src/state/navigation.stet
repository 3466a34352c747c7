// Where in the page the person is looking.
import ../rules/stretches { Stretch }

pub table Part | label: Str {
  script       | "Script"
  log          | "Take log"
  cards        | "Cards"
  reshoots     | "Reshoots"
}

// styles/narrow.css has the same query.
const narrow_window = "(max-width: 1000px)"

pub var is_narrow = Window.matches_media(narrow_window)
var chosen = Part.script
var spotlight: (Int, Stretch)? = none

// A wide window always shows the cards and the reshoots, so they need no tabs there.
pub live parts = Part.all.filter(part => @is_narrow or part is :script | :log)
pub live part = if @parts.has(@chosen) { @chosen } else { Part.script }

task follow_width {
  loop {
    await Window.wait_for(["resize"])
    @is_narrow = Window.matches_media(narrow_window)
  }
}

pub fn show(wanted: Part) { @chosen = wanted }

pub fn is_spotlit(scene: Int, line: Int) -> Bool {
  @spotlight is some((lit_scene, stretch)) and lit_scene == scene and stretch.has(line)
}

// Scrolls the script to these lines, and outlines them for a moment.
pub action show_lines(scene: Int, stretch: Stretch) {
  restart if running

  @chosen = :script
  @spotlight = (scene, stretch)
  await next_draw()
  Window.scroll_to("line-{scene}-{stretch.first}")
  await sleep(2s)
  @spotlight = none
}
