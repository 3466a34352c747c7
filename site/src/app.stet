import widgets/dialog
import widgets/toasts
import widgets/tooltips
import ./state/drawing
import ./state/forms
import ./state/outlook
import ./state/session
import ./views/card_form { CardForm }
import ./views/card_panel { CardPanel, WhatIfBanner }
import ./views/overview { Overview }
import ./views/pen_bar { PenBar }
import ./views/reshoot_panel { ReshootPanel }
import ./views/script_form { ScriptForm }
import ./views/sheet { Sheet }
import ./views/take_forms { LoggedTakeForm, NewTakeForm }
import ./views/top_bar { TopBar }

view Page() {
  <div class="app dark" on.keydown.escape={drawing.call_off()}>
    <TopBar/>
    <Overview/>
    <div class="workspace">
      <CardPanel/>
      <main class="desk">
        if outlook.suspect is some(id) { <WhatIfBanner id={id}/> }
        <PenBar/>
        <div
          class="sheets"
          id="sheets"
          on.touchmove={if drawing.stroke is not none { event.prevent_default() }}
        >
          for position, scene in session.film.script key position {
            <Sheet position={position} scene={scene}/>
          }
        </div>
      </main>
      <ReshootPanel/>
    </div>
    <Forms/>
    if forms.script_job is some(job) { <ScriptForm job={job}/> }
    <dialog.ConfirmDialog/>
    <toasts.ToastList/>
    <tooltips.Tooltips/>
  </div>
}

view Forms() {
  shown = forms.current else return

  match shown {
    :new_take(scene, draft) => <NewTakeForm scene={scene} draft={draft}/>
    :card(id) => <CardForm card={id}/>
    :logged_take(lane) => <LoggedTakeForm lane={lane}/>
  }
}
