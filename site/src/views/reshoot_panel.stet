import ../rules/reshoots { Reshoot }
import ../rules/wording { not_shot_heading }
import ../state/jumps
import ../state/outlook

const lines_quoted = 3

pub view ReshootPanel() {
  <aside class="panel reshoots" aria-label="Reshoots">
    <h2>"Reshoots " <span class="badge">"{outlook.to_redo.size}"</span></h2>
    if outlook.to_redo.is_empty() and outlook.not_shot.is_empty() {
      <p class="empty">"Nothing to redo. The editor has a picture of every line."</p>
    } else if outlook.to_redo.is_empty() {
      <p class="empty">"Nothing to redo so far."</p>
    }
    for entry in outlook.to_redo key (entry.scene, entry.stretch.first) {
      <Entry class="unseen" entry={entry}/>
    }
    if not outlook.not_shot.is_empty() {
      <details class="not-shot">
        <summary>{not_shot_heading(outlook.not_shot.size)}</summary>
        for entry in outlook.not_shot key entry.scene { <Entry entry={entry}/> }
      </details>
    }
  </aside>
}

view Entry(entry: Reshoot, ...article) {
  <article class="reshoot" ...>
    <h3>
      <button class="plain" on.click={jumps.show_lines(entry.scene, entry.stretch)}>
        "Scene {entry.scene_number}, {entry.stretch.label()}"
      </button>
    </h3>
    <small class="muted">{entry.heading}</small>
    <blockquote>
      for at, line in entry.lines[..min(lines_quoted, entry.lines.size)] key at {
        <p><b>{line.speaker}</b>" {line.words}"</p>
      }
      if entry.lines.size > lines_quoted {
        <p class="muted">"and {entry.lines.size - lines_quoted} more"</p>
      }
    </blockquote>
    <ul class="causes">
      for cause in entry.causes { <li>{cause}</li> }
    </ul>
    if not entry.setups.is_empty() {
      <p class="setups">"Setups to repeat: " <b>{entry.setups.join(", ")}</b></p>
    }
  </article>
}
