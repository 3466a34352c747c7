// The pieces of a take's lane. Each row of the sheet draws its own piece, so the line fits the
// text however that wraps.
import page
import ../rules/cards { ink }
import ../rules/places { has_place }
import ../rules/production { Lane }
import ../rules/takes { Take }
import ../rules/wording { describe_mark }
import ../state/drawing
import ../state/outlook

pub view LaneHead(clip: Take, ...button) {
  slate = clip.slate

  <button
    class="plain lane lane-head ink-{ink(slate.card)}"
    class.lost={not has_place(clip, outlook.cards)}
    aria-label="Edit take {slate.name()}"
    data-tip={[slate.name(), slate.shot, slate.note]
      .filter(part => not part.is_empty())
      .join(" · ")}
    ...
  >
    <span class="shot">{slate.shot}</span>
    <b>{slate.name()}</b>
    <span class="card-tag">{outlook.cards[slate.card].label}</span>
  </button>
}

// Tab stops once in each scene, and the arrow keys reach the other segments.
pub view Segment(clip: Take, lane: Lane, line: Int) {
  mark = clip.mark_at(line)

  <button
    class="plain lane segment ink-{ink(clip.slate.card)}"
    class.lost={not has_place(clip, outlook.cards)}
    class.spoiled={mark?.flaw is not none}
    class.starts={mark is not none and not clip.runs_into(line)}
    class.stops={mark is not none and not clip.runs_into(line + 1)}
    aria-label="{clip.slate.name()}, line {line + 1}: {describe_mark(mark)}"
    id="segment-{lane.scene}-{lane.index}-{line}"
    tabindex={if lane.index == 0 and line == 0 { 0 } else { -1 }}
    on.pointerdown={drawing.press(lane, line, event.handle)}
    on.click={drawing.click(lane, line, event.click_count)}
    on.keydown={move_focus(event, lane, line)}
  >
    if mark is some(drawn) {
      <span class="stroke" class.wavy={not drawn.is_on_camera}></span>
    }
    if clip.flaw_beginning_at(line) is some(flaw) {
      <span class="flaw">{flaw.name}</span>
    }
  </button>
}

// A piece of the empty lane. From the keyboard, a take is added with the button at its head.
pub view SpareSegment(lane: Lane, line: Int, is_inked: Bool) {
  <div
    class="lane segment spare"
    id="segment-{lane.scene}-{lane.index}-{line}"
    role="presentation"
    on.pointerdown={drawing.press(lane, line, event.handle)}
    on.click={drawing.click(lane, line, event.click_count)}
  >
    if is_inked {
      <span class="stroke"></span>
    } else if line == 0 {
      <span class="invitation">"drag down"</span>
    }
  </div>
}

fn move_focus(event: KeyEvent, lane: Lane, line: Int) {
  (across, down) = match event.key {
    "ArrowLeft" => (-1, 0)
    "ArrowRight" => (1, 0)
    "ArrowUp" => (0, -1)
    "ArrowDown" => (0, 1)
    else => return
  }

  event.prevent_default()
  neighbor = "segment-{lane.scene}-{lane.index + across}-{line + down}"
  if not page.exists("#{neighbor}:not(.spare)") { return }
  Window.focus(neighbor)

  // The focus alone doesn't scroll to a segment that's partly in sight.
  Window.scroll_into_view(neighbor)
}

// Carries a take's line past the action between two speeches.
pub view Bridge(clip: Take, before: Int) {
  <div class="lane ink-{ink(clip.slate.card)}" class.lost={not has_place(clip, outlook.cards)}>
    if clip.runs_into(before) { <span class="stroke bridge"></span> }
  </div>
}
