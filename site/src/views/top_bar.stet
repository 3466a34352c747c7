import icons { Icon }
import uploads
import widgets/menus
import widgets/tabs
import ../state/files
import ../state/forms
import ../state/navigation
import ../state/session

pub view TopBar() {
  <header class="top-bar">
    <hgroup><p>"Lined Script Coverage"</p><h1>{session.film.title}</h1></hgroup>
    <tabs.Tabs
      id="parts"
      aria-label="Parts"
      items={navigation.parts}
      selected={navigation.part}
      on.select={navigation.show(value)}
    >
      view label(part) { {part.label} }
    </tabs.Tabs>
    <button
      class="ghost icon"
      aria-label="Undo"
      data-tip="Undo"
      disabled={not session.can_undo}
      on.click={session.step_back()}
    >
      <Icon name={icons.undo_2}/>
    </button>
    <button
      class="ghost icon"
      aria-label="Redo"
      data-tip="Redo"
      disabled={not session.can_redo}
      on.click={session.step_forward()}
    >
      <Icon name={icons.redo_2}/>
    </button>
    <button class="ghost icon" aria-label="Help" data-tip="Help" on.click={forms.open(:help)}>
      <Icon name={icons.info}/>
    </button>
    <FilmMenu/>
    <uploads.FileButton
      class="ghost"
      aria-label="Open a project file"
      accept=".json"
      multiple={false}
      on.files={for file in value { files.open_project(file) }}
    >
      <Icon name={icons.folder_open}/><span class="wide-only">"Open"</span>
    </uploads.FileButton>
    <ExportMenu/>
  </header>
}

view FilmMenu() {
  <menus.Menu class="ghost" aria-label="Film">
    view label() {
      <Icon name={icons.film}/><span class="wide-only">"Film"</span>
    }
    <menus.MenuItem on.click={forms.edit_script(:start)}>"New film from a script…"</menus.MenuItem>
    <menus.MenuItem on.click={forms.edit_script(:revise)}>"Revise the script…"</menus.MenuItem>
    <menus.MenuItem on.click={files.open_sample()}>"Open the sample"</menus.MenuItem>
  </menus.Menu>
}

view ExportMenu() {
  <menus.Menu class="primary" aria-label="Export">
    view label() {
      <Icon name={icons.download}/><span class="wide-only">"Export"</span>
    }
    <menus.MenuItem on.click={files.export_lined_script()}>
      "Lined script, to print (HTML)"
    </menus.MenuItem>
    <menus.MenuItem on.click={files.export_reshoots()}>"Reshoot list (CSV)"</menus.MenuItem>
    <menus.MenuItem on.click={files.export_project()}>
      "Project file, to reopen (JSON)"
    </menus.MenuItem>
  </menus.Menu>
}
