import icons { Icon }
import widgets/menus
import ../state/forms
import ../state/session

pub view TopBar() {
  <header class="top-bar">
    <hgroup><p>"Lined Script Coverage"</p><h1>{session.film.title}</h1></hgroup>
    <button
      class="ghost icon"
      aria-label="Undo"
      data-tip="Undo"
      disabled={not session.can_undo}
      on.click={session.step_back()}
    >
      <Icon name={icons.undo_2}/>
    </button>
    <button
      class="ghost icon"
      aria-label="Redo"
      data-tip="Redo"
      disabled={not session.can_redo}
      on.click={session.step_forward()}
    >
      <Icon name={icons.redo_2}/>
    </button>
    <FilmMenu/>
  </header>
}

view FilmMenu() {
  <menus.Menu class="ghost" aria-label="Film">
    view label() {
      <Icon name={icons.film}/><span class="wide-only">"Film"</span>
    }
    <menus.MenuItem on.click={forms.edit_script(:start)}>"New film from a script…"</menus.MenuItem>
    <menus.MenuItem on.click={forms.edit_script(:revise)}>"Revise the script…"</menus.MenuItem>
  </menus.Menu>
}
