import icons { Icon }
import ../rules/takes { Flaw }
import ../state/drawing { Tool }

pub view PenBar() {
  <div class="pen-bar">
    <div class="segmented" role="group" aria-label="Pen">
      for tool in Tool.all {
        <button
          data-tip={tool.hint}
          aria-pressed={drawing.tool == tool}
          on.click={drawing.pick_tool(tool)}
        >
          <Nib tool={tool}/>
          {tool.label}
        </button>
      }
    </div>
    if drawing.tool == :spoil {
      <select
        aria-label="What spoiled it"
        value={drawing.flaw}
        on.change={drawing.pick_flaw(value)}
      >
        for flaw in Flaw.all { <option value={flaw.name}>{flaw.label}</option> }
      </select>
    } else {
      <p class="muted">{drawing.tool.hint}</p>
    }
  </div>
}

// The pens double as the legend, so each shows the mark that it leaves.
view Nib(tool: Tool) {
  match tool {
    :straight => <span class="nib"><span class="stroke"></span></span>
    :wavy => <span class="nib"><span class="stroke wavy"></span></span>
    :spoil => <span class="nib hatched"></span>
    :unspoil => <Icon name={icons.sparkles}/>
    :erase => <Icon name={icons.eraser}/>
  }
}
