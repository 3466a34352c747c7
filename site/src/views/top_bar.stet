import icons { Icon }
import ../state/session

pub view TopBar() {
  <header class="top-bar">
    <hgroup><p>"Lined Script Coverage"</p><h1>{session.film.title}</h1></hgroup>
    <button
      class="ghost icon"
      aria-label="Undo"
      data-tip="Undo"
      disabled={not session.can_undo}
      on.click={session.step_back()}
    >
      <Icon name={icons.undo_2}/>
    </button>
    <button
      class="ghost icon"
      aria-label="Redo"
      data-tip="Redo"
      disabled={not session.can_redo}
      on.click={session.step_forward()}
    >
      <Icon name={icons.redo_2}/>
    </button>
  </header>
}
