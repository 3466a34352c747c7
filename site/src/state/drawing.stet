// The pen in hand, and the stroke that it's making. A stroke changes nothing until it's let go.
import browser
import page
import extra/sortable/dragging
import ../rules/pens { Pen, with_stroke }
import ../rules/production { Lane }
import ../rules/stretches { Stretch }
import ../rules/takes { Flaw, Take }
import ./forms
import ./ids { line_id, sheets_id }
import ./session { Lapsing }

pub table Tool | label: Str   | hint: Str {
  straight     | "On camera"  | "Drag down a take where the speaker is seen."
  wavy         | "Only heard" | "Drag down a take where the speaker is off camera."
  spoil        | "Spoil"      | "Drag over a stretch that can't be used."
  unspoil      | "Unspoil"    | "Drag over a spoiled stretch that's good after all."
  erase        | "Erase"      | "Drag over lines that a take doesn't have."
}

pub data Stroke { lane: Lane, from: Int, to: Int }

pub fn Stroke.stretch(self) -> Stretch { Stretch.between(@from, @to) }

pub var tool = Tool.straight
pub var flaw = Flaw.focus
var latest: Lapsing<Stroke>? = none
var was_dragged = false

pub live pen: Pen = match @tool {
  :straight => :straight
  :wavy => :wavy
  :spoil => :spoil(@flaw)
  :unspoil => :unspoil
  :erase => :erase
}

// Any change since the press drops the stroke, since its lane may now be another take's.
pub live stroke = session.unless_lapsed(@latest)

live drag = dragging.drag<Lapsing<Stroke>>(
  on.lift: begin(value),
  on.follow: follow(),
  on.drop: let_go(),
  on.cancel: call_off(),
)

pub fn pick_tool(chosen: Tool) { @tool = chosen }

pub fn pick_flaw(chosen: Flaw) { @flaw = chosen }

pub fn stroke_in(scene: Int) -> Stroke? {
  if @stroke?.lane.scene == scene { @stroke } else { none }
}

// A scene's takes as they'd be if the stroke ended here.
pub fn preview(take clips: List<Take>, unfinished: Stroke?) -> List<Take> {
  if unfinished is some(made) and edit clips.get(made.lane.index) is some(clip) {
    clip = with_stroke(clip, @pen, made.stretch())
  }

  clips
}

pub fn press(lane: Lane, line: Int, handle: EventHandle) {
  @was_dragged = false
  @drag.begin(session.until_next_change(Stroke { lane, from: line, to: line }), handle)
}

// The browser also sends a click when a drag ends where it began, even one that was called off.
// A key's click has no count.
pub fn click(lane: Lane, line: Int, click_count: Int) {
  if click_count == 0 or not @was_dragged { apply(lane, Stretch.between(line, line)) }
}

pub fn call_off() { @latest = none }

fn begin(take started: Lapsing<Stroke>) {
  @latest = started
  @was_dragged = true
}

fn apply(lane: Lane, stretch: Stretch) {
  if session.film.is_spare(lane) { return forms.log_take(lane.scene, stretch) }
  in_hand = @pen
  session.change(film => film.draw(lane, in_hand, stretch))
}

// Scrolls the script while a stroke is near its edge, so that one stroke can cover a long scene.
task scroll_along {
  run while @stroke is not none

  sheets = document.get_element_by_id(sheets_id)?.as<HTMLElement>() else return
  var last_frame = await Window.next_frame()
  loop {
    now = await Window.next_frame()
    @drag.scroll_near_edges(sheets, now - last_frame)
    last_frame = now
    follow()
  }
}

// The stroke stays in its own lane and scene, wherever the pointer strays.
fn follow() {
  current = copy (@stroke else return)
  scene = current.lane.scene
  var to = current.from
  for line in 0..session.film.script[scene].lines.size {
    row = page.rect("#{line_id(scene, line)}") else return
    is_reached_going_up = line < to and @drag.pointer.y < row.y + row.height
    is_reached_going_down = line > to and @drag.pointer.y >= row.y
    if is_reached_going_up or is_reached_going_down { to = line }
  }

  if to != current.to {
    @latest = session.until_next_change(Stroke { ..current, to })
  }
}

fn let_go() {
  finished = copy @stroke
  @latest = none
  if finished is some(made) { apply(made.lane, made.stretch()) }
}
