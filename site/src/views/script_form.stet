// Where a screenplay is pasted, to start a new film or to revise this one.
import uploads
import widgets/dialog
import ../rules/production { Production }
import ../rules/revision { losses }
import ../rules/scenes { speakers_of }
import ../state/forms { ScriptJob }
import ../state/outlook
import ../state/session

const example =
  "Title: My Film\n\nINT. KITCHEN - DAY\n\nAnn opens the fridge.\n\nANN\nWho finished the milk?"

pub view ScriptForm(job: ScriptJob) {
  var source: Text = if job == :revise { copy session.film.source } else { "" }
  var source_when_opened = copy session.film.source
  var problem = ""
  live outcome = film_after(job, session.film, @source)
  live lines = @outcome.script.flat_map(scene => scene.lines)

  action read_file(file: File) {
    restart if running

    text = await Files.read_text(file)
    @problem = if text is none {
      "That isn't a text file. Save the script as Fountain or plain text."
    } else {
      ""
    }

    if text is some(found) { @source = found }
  }

  action dismiss() {
    skip if running

    has_work = not @source.is_blank() and @source != session.film.source
    if not has_work
        or await dialog.confirm(
          "Discard what you've typed?",
          accept: "Discard",
          decline: "Keep editing",
        ) {
      forms.edit_script(none)
    }
  }

  fn accept() {
    if job == :start { outlook.imagine_losing(none) }
    session.replace_film(@outcome)
    forms.edit_script(none)
  }

  <dialog.AlertDialog class="script-form" aria-label={job.title} on.close={dismiss()}>
    <form on.submit={accept()}>
      <h2>{job.title}</h2>
      <label>
        "Screenplay"
        <textarea
          autofocus
          spellcheck="false"
          placeholder={example}
          value={edit @source}
        ></textarea>
      </label>
      <p class="reading muted" role="status">
        if @lines.is_empty() {
          "No dialogue yet. Begin a scene with INT. or EXT., and each speech with a blank line "
          "and a name in capitals."
        } else {
          "{@outcome.script.size.with_noun("scene", "scenes")} and "
          "{@lines.size.with_noun("line", "lines")}, "
          "spoken by {speakers_of(@lines).join(", ")}."
        }
      </p>
      if job == :revise and session.film.source != @source_when_opened {
        <p class="alert warning" role="alert">
          "Another tab has changed the script since this form was opened. This revision would "
          "undo that."
        </p>
      }
      <Consequences job={job} outcome={@outcome}/>
      if not @problem.is_empty() { <p class="alert danger" role="alert">{@problem}</p> }
      <footer>
        <uploads.FileButton
          class="ghost"
          accept=".fountain,.txt"
          multiple={false}
          on.files={for file in value { read_file(file) }}
        >
          "Read a file…"
        </uploads.FileButton>
        <button type="button" on.click={dismiss()}>"Cancel"</button>
        <button class="primary" disabled={@lines.is_empty()}>{job.button}</button>
      </footer>
    </form>
  </dialog.AlertDialog>
}

fn film_after(job: ScriptJob, take film: Production, source: Str) -> Production {
  if job == :start { return Production(source) }
  film.revise(source)
  film
}

view Consequences(job: ScriptJob, outcome: Production) {
  lost = losses(session.film.script, outcome.script)

  if job == :start {
    <p class="muted">
      "This replaces “{session.film.title}”. To keep that, export its project file first."
    </p>
  } else if lost.is_any() {
    <p class="alert warning">
      "This removes the marks from "
      "{lost.lined_speeches.with_noun("line that's", "lines that are")} cut, moved or reworded."
      if lost.clips > 0 {
        " It deletes {lost.clips.with_noun("take", "takes")} whose scene is gone."
      }
    </p>
  }
}
