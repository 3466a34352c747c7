import widgets/dialog
import widgets/toasts
import widgets/tooltips
import ./state/commands
import ./state/forms
import ./views/card_form { CardForm }
import ./views/copy_list { BackupForm }
import ./views/help { Help }
import ./views/overview { Overview }
import ./views/script_form { ScriptForm }
import ./views/take_forms { LoggedTakeForm, NewTakeForm }
import ./views/top_bar { TopBar }
import ./views/workspace { Workspace }

view Page() {
  <div class="app dark" on.keydown={commands.hear(event)}>
    <TopBar/>
    <Overview/>
    <Workspace/>
    <Forms/>
    if forms.script_job is some(job) { <ScriptForm job={job}/> }
    <dialog.ConfirmDialog/>
    <toasts.ToastList/>
    <tooltips.Tooltips/>
  </div>
}

view Forms() {
  shown = forms.current else return

  match shown {
    :new_take(scene, draft) => <NewTakeForm scene={scene} draft={draft}/>
    :help => <Help/>
    :card(kind, id) => <CardForm kind={kind} card={id}/>
    :backup(card) => <BackupForm card={card}/>
    :logged_take(lane) => <LoggedTakeForm lane={lane}/>
  }
}
