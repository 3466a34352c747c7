// Where in the page the person is looking.
import ../rules/stretches { Stretch }

var spotlight: (Int, Stretch)? = none

pub fn is_spotlit(scene: Int, line: Int) -> Bool {
  @spotlight is some((lit_scene, stretch)) and lit_scene == scene and stretch.has(line)
}

// Scrolls the script to these lines, and outlines them for a moment.
pub action show_lines(scene: Int, stretch: Stretch) {
  restart if running

  @spotlight = (scene, stretch)
  await next_draw()
  Window.scroll_to("line-{scene}-{stretch.first}")
  await sleep(2s)
  @spotlight = none
}
