import widgets/dialog
import ../rules/cards { CardId, Kind, next_label }
import ../state/forms
import ../state/session

// Renames or removes a card or a drive, or adds one if `card` is none.
pub view CardForm(kind: Kind, card: CardId?) {
  var label = if card is some(id) {
    session.film.cards[id].label
  } else if kind == :card {
    next_label(session.film.cards)
  } else {
    ""
  }

  var problem = ""

  fn save() {
    entered = copy @label
    session.change(film => {
      if card is some(id) {
        film.rename_card(id, entered)
      } else {
        film.add_card(entered, kind: kind)
      }
    }) catch refusal {
      @problem = refusal.message
    }
  }

  fn remove(id: CardId) {
    session.change(film => film.remove_card(id)) catch refusal { @problem = refusal.message }
  }

  <dialog.Dialog aria-label={kind.title} on.close={forms.close()}>
    <form on.submit={save()}>
      <h2>
        if card is none { "New {kind.name}" } else { "Edit {kind.name}" }
      </h2>
      <label>"Label" <input autofocus maxlength="24" value={edit @label}/></label>
      if not @problem.is_empty() { <p class="alert danger" role="alert">{@problem}</p> }
      <footer>
        if card is some(id) {
          <button type="button" class="ghost danger" on.click={remove(id)}>"Remove"</button>
        }
        <button type="button" on.click={forms.close()}>"Cancel"</button>
        <button class="primary">"Save"</button>
      </footer>
    </form>
  </dialog.Dialog>
}
