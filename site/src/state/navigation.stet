// Which of the page's tabs is shown, and whether the window is narrow enough to need them all.
pub table Part | label: Str {
  script       | "Script"
  log          | "Take log"
  cards        | "Cards"
  reshoots     | "Reshoots"
}

// styles/narrow.css has the same query.
const narrow_window = "(max-width: 1000px)"

pub var is_narrow = Window.matches_media(narrow_window)
var chosen = Part.script

// A wide window always shows the cards and the reshoots, so they need no tabs there.
pub live parts = Part.all.filter(part => @is_narrow or part is :script | :log)
pub live part = if @parts.has(@chosen) { @chosen } else { Part.script }

task follow_width {
  loop {
    await Window.wait_for(["resize"])
    @is_narrow = Window.matches_media(narrow_window)
  }
}

pub fn show(wanted: Part) { @chosen = wanted }
