import storage
import widgets/dialog
import widgets/shortcuts
import ../state/commands
import ../state/forms

pub view Welcome() {
  live has_read = storage.slot("welcomed", false)

  if not @has_read.value {
    <div class="welcome">
      <p>
        "Each colored line is a take: straight where the speaker is on camera, wavy where they're "
        "only heard. Draw one, then ask what a dead card would cost."
      </p>
      <button class="small" on.click={forms.edit_script(:start)}>"Use my script"</button>
      <button class="small ghost" on.click={@has_read.set(true)}>"Got it"</button>
    </div>
  }
}

pub view Help() {
  <dialog.Dialog class="help" aria-label="How it works" on.close={forms.close()}>
    <h2>"How it works"</h2>
    <div class="columns">
      <ol>
        <li>
          <b>"Draw a take."</b>
          " Drag down the dashed lane, then say who's on camera and which card holds it. With a "
          "finger, rest it a moment first."
        </li>
        <li>
          <b>"Note what went wrong."</b>
          " Pick a pen and drag over the take. Press its name to change its card, go again or "
          "delete it."
        </li>
        <li>
          <b>"Read the margin."</b>
          " A line has a picture only where a take is straight, unspoiled and on a readable card"
          " or a checked copy. It's safe once two cards or drives have one. A scene's lines say"
          " “Not shot” until it has a take."
        </li>
        <li>
          <b>"Back up, then wipe."</b>
          " Add your drives, press Back up on a card, and mark the copy checked. The card is ready "
          "to wipe once two drives have all its logged takes checked."
        </li>
        <li>
          <b>"Keep a copy."</b>
          " Your work is saved in this browser alone. Export its project file to back it up or "
          "pass it on."
        </li>
      </ol>
      <shortcuts.Sheet commands={commands.listed}/>
    </div>
    <footer><button class="primary" on.click={forms.close()}>"Close"</button></footer>
  </dialog.Dialog>
}
