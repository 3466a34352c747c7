// The pieces of a take's lane. Each row of the sheet draws its own piece, so the line fits the
// text however that wraps.
import ../rules/cards { Cards, ink, is_readable }
import ../rules/takes { Slate, Take }
import ../rules/wording { describe_mark }

pub view LaneHead(slate: Slate, held: Cards, ...button) {
  <button
    class="plain lane lane-head ink-{ink(slate.card)}"
    class.lost={not is_readable(held, slate.card)}
    aria-label="Edit take {slate.name()}"
    ...
  >
    <span class="shot">{slate.shot}</span>
    <b>{slate.name()}</b>
    <span class="card-tag">{held[slate.card].label}</span>
  </button>
}

pub view Segment(clip: Take, line: Int, held: Cards, ...button) {
  mark = clip.mark_at(line)
  <button
    class="plain lane segment ink-{ink(clip.slate.card)}"
    class.lost={not is_readable(held, clip.slate.card)}
    class.spoiled={mark?.flaw is not none}
    class.starts={mark is not none and not clip.runs_into(line)}
    class.stops={mark is not none and not clip.runs_into(line + 1)}
    aria-label="{clip.slate.name()}, line {line + 1}: {describe_mark(mark)}"
    ...
  >
    if mark is some(drawn) {
      <span class="stroke" class.wavy={not drawn.is_on_camera}></span>
    }
    if mark?.flaw is some(flaw) and clip.mark_at(line - 1)?.flaw != flaw {
      <span class="flaw">{flaw.name}</span>
    }
  </button>
}

// Carries a take's line past the action between two speeches.
pub view Bridge(clip: Take, before: Int, held: Cards) {
  <div class="lane ink-{ink(clip.slate.card)}" class.lost={not is_readable(held, clip.slate.card)}>
    if clip.runs_into(before) { <span class="stroke bridge"></span> }
  </div>
}
