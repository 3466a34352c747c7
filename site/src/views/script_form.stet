// Where a screenplay is pasted, to start a new film or to revise this one.
import uploads
import widgets/dialog
import ../rules/production { Production }
import ../rules/scenes { speakers_of }
import ../rules/warnings { Warnings }
import ../state/forms { ScriptJob }
import ../state/outlook
import ../state/session

const example =
  "Title: My Film\n\nINT. KITCHEN - DAY\n\nAnn opens the fridge.\n\nANN\nWho finished the milk?"

pub view ScriptForm(job: ScriptJob) {
  var source: Text = if job == :revise { copy session.film.source } else { "" }
  var source_when_opened = copy session.film.source
  var problem = ""
  live outcome = outcome_of(job, session.film, @source)
  live lines = @outcome.film.script.flat_map(scene => scene.lines)

  action read_file(file: File) {
    restart if running

    text = await Files.read_text(file)
    @problem = if text is none {
      "That isn't a text file. Save the script as Fountain or plain text."
    } else {
      ""
    }

    if text is some(found) { @source = found }
  }

  action dismiss() {
    skip if running

    has_work = not @source.is_blank() and @source != session.film.source
    if not has_work
        or await dialog.confirm(
          "Discard what you've typed?",
          accept: "Discard",
          decline: "Keep editing",
        ) {
      forms.edit_script(none)
    }
  }

  fn accept() {
    if job == :start { outlook.imagine_losing(none) }
    session.replace_film(@outcome.film)
    forms.edit_script(none)
  }

  <dialog.AlertDialog class="script-form" aria-label={job.title} on.close={dismiss()}>
    <form on.submit={accept()}>
      <h2>{job.title}</h2>
      <label>
        "Screenplay"
        <textarea
          autofocus
          spellcheck="false"
          placeholder={example}
          value={edit @source}
        ></textarea>
      </label>
      <p class="reading muted" role="status">
        if @lines.is_empty() {
          "No dialogue yet. Begin a scene with INT. or EXT., and each speech with a blank line "
          "and a name in capitals."
        } else {
          "{@outcome.film.script.size.with_noun("scene", "scenes")} and "
          "{@lines.size.with_noun("line", "lines")}, "
          "spoken by {speakers_of(@lines).join(", ")}."
        }
      </p>
      if job == :revise and session.film.source != @source_when_opened {
        <p class="alert warning" role="alert">
          "Another tab has changed the script since this form was opened. This revision would "
          "undo that."
        </p>
      }
      if @outcome.warnings is some(warnings) {
        <Consequences warnings={warnings}/>
      } else {
        <p class="muted">
          "This replaces “{session.film.title}”. To keep that, export its project file first."
        </p>
      }
      if not @problem.is_empty() { <p class="alert danger" role="alert">{@problem}</p> }
      <footer>
        <uploads.FileButton
          class="ghost"
          accept=".fountain,.txt"
          multiple={false}
          on.files={for file in value { read_file(file) }}
        >
          "Read a file…"
        </uploads.FileButton>
        <button type="button" on.click={dismiss()}>"Cancel"</button>
        <button class="primary" disabled={@lines.is_empty()}>{job.button}</button>
      </footer>
    </form>
  </dialog.AlertDialog>
}

// Only a revision has warnings, since a new film keeps nothing of the old one.
data Outcome { film: Production, warnings: Warnings? = none }

fn outcome_of(job: ScriptJob, take film: Production, source: Str) -> Outcome {
  if job == :start { return Outcome { film: Production(source) } }
  warnings = film.revise(source)
  Outcome { film, warnings }
}

view Consequences(warnings: Warnings) {
  lost = warnings.lost

  if lost.is_any() {
    <p class="alert warning">
      "This removes the marks from "
      "{lost.lined_speeches.with_noun("line that's", "lines that are")} cut, moved or reworded."
      if lost.clips > 0 {
        " It deletes {lost.clips.with_noun("take", "takes")} whose scene is gone."
      }
    </p>
  }
  for move in warnings.moves key move.was {
    <p class="alert warning">
      "{move.clips.with_noun("take", "takes")} will move from scene {move.from.number}, "
      "{move.from.heading}, to scene {move.to.number}, {move.to.heading}."
    </p>
  }
  for recount in warnings.recounts key recount {
    <p class="alert warning">
      "Check the marks of {recount.speaker}'s “{recount.words}” in scene {recount.scene_number}, "
      "since it's said a different number of times."
    </p>
  }
}
