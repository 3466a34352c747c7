// A card's copies, and the form that records another.
import icons { Icon }
import widgets/dialog
import ../rules/cards { CardId, ids_of, is_readable }
import ../rules/copies { CopyCount, copies_of }
import ../rules/wording { describe_copy }
import ../state/forms
import ../state/session

pub view CopyList(card: CardId) {
  live counts = copies_of(session.film.script, session.film.cards, card)

  if not @counts.is_empty() {
    <ul class="copies">
      for counted in @counts key counted.drive { <CopyRow card={card} counted={counted}/> }
    </ul>
  }
}

view CopyRow(card: CardId, counted: CopyCount) {
  drive = session.film.cards[counted.drive]
  name = "{session.film.cards[card].label} on {drive.label}"

  <li>
    <span class="copy-count">{describe_copy(counted, session.film.cards)}</span>
    <button
      class="ghost icon small"
      aria-label="Remove the copy of {name}"
      data-tip="Remove this copy"
      on.click={session.change(film => film.remove_copy(card, counted.drive))}
    >
      <Icon name={icons.x}/>
    </button>
    if drive.is_lost {
      <span class="badge danger">"Drive lost"</span>
    } else if counted.unchecked > 0 {
      <button
        class="small"
        aria-label="Mark checked: {name}"
        on.click={session.change(film => film.mark_checked(card, counted.drive))}
      >
        "Mark checked"
      </button>
    }
  </li>
}

pub view BackupForm(card: CardId) {
  live drives = ids_of(session.film.cards, :drive)
  var chosen = @drives.first_where(id => is_readable(session.film.cards, id))
  var problem = ""

  fn save() {
    drive = @chosen else return
    session.change(film => film.back_up(card, drive)) catch refusal { @problem = refusal.message }
  }

  <dialog.Dialog aria-label="Back up a card" on.close={forms.close()}>
    <form on.submit={save()}>
      <h2>"Back up {session.film.cards[card].label}"</h2>
      <fieldset class="choices">
        <legend>"Which drive did you copy it to?"</legend>
        for id in @drives {
          drive = session.film.cards[id]
          <label>
            <input
              type="radio"
              name="drive"
              checked={@chosen == id}
              disabled={drive.is_lost}
              on.change={@chosen = id}
            />
            {drive.label} if drive.is_lost { " lost" }
          </label>
        }
        if @chosen is none { <p>"There's no drive to copy it to. Add one first."</p> }
      </fieldset>
      <p class="muted">
        "This page copies no files. It records your copy, which counts once you mark it checked."
      </p>
      if not @problem.is_empty() { <p class="alert danger" role="alert">{@problem}</p> }
      <footer>
        <button type="button" on.click={forms.close()}>"Cancel"</button>
        <button class="primary" disabled={@chosen is none}>"Back up"</button>
      </footer>
    </form>
  </dialog.Dialog>
}
