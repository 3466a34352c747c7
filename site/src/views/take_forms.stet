// The forms that log a new take, and change one that's logged.
import browser
import widgets/dialog
import ../rules/cards { CardId, ids_of, ink }
import ../rules/drafts { TakeDraft }
import ../rules/production { Lane }
import ../rules/scenes { Line, speakers_of }
import ../rules/stretches { Stretch }
import ../rules/takes { Slate, Take, tidied_setup }
import ../state/forms
import ../state/session

pub view NewTakeForm(scene: Int, draft: TakeDraft) {
  var slate = copy draft.slate
  var from = draft.stretch.first
  var to = draft.stretch.last
  var on_camera = copy draft.on_camera
  var problem = ""
  live lines = session.film.script[scene].lines
  live stretch = Stretch.between(@from, @to)

  fn log() {
    clip = Take {
      slate: tidied(@slate),
      marks: draft.marks(session.film.script[scene], @stretch, @on_camera),
    }

    forms.remember_card(clip.slate.card)
    session.change(film => film.add_take(scene, clip)) catch refusal { @problem = refusal.message }
  }

  <dialog.AlertDialog class="take-form" aria-label="New take" on.close={forms.close()}>
    <form on.submit={log()}>
      <h2>"New take in scene {session.film.script[scene].number}"</h2>
      <SlateFields slate={edit @slate} logged_on={none}>
        <div class="field-row">
          <LineChoice label="From" lines={@lines} chosen={edit @from}/>
          <LineChoice label="To" lines={@lines} chosen={edit @to}/>
        </div>
        <CastChoice
          speakers={speakers_of(@lines[@stretch.first..@stretch.last + 1])}
          chosen={edit @on_camera}
        />
        <p class="hint muted">
          if draft.repeated is some(clip) {
            "Each line of {clip.slate.name()} starts as it is there, unless you change its speaker's "
            "tick. Otherwise, an "
          } else {
            "An "
          }
          "O.S., O.C. or V.O. line starts wavy, even if its speaker is ticked."
        </p>
      </SlateFields>
      if not @problem.is_empty() { <p class="alert danger" role="alert">{@problem}</p> }
      <footer>
        <button type="button" on.click={forms.close()}>"Cancel"</button>
        <button class="primary">"Log take"</button>
      </footer>
    </form>
  </dialog.AlertDialog>
}

pub view LoggedTakeForm(lane: Lane) {
  var slate = copy session.film.take_in(lane).slate
  var problem = ""

  fn save() -> Bool {
    entered = tidied(@slate)
    session.change(film => film.set_slate(lane, entered)) catch refusal {
      @problem = refusal.message
      return false
    }

    true
  }

  // The browser only checks the fields by itself for the button that submits them.
  fn save_and_go_again() {
    fields = document.get_element_by_id("logged-take")?.as<HTMLFormElement>()
      else panic("this button is in that form")
    if fields.report_validity() and save() { forms.log_another(lane) }
  }

  <dialog.AlertDialog class="take-form" aria-label="Logged take" on.close={forms.close()}>
    <form id="logged-take" on.submit={_ = save()}>
      <h2>"Take {session.film.take_in(lane).slate.name()}"</h2>
      <SlateFields
        slate={edit @slate}
        logged_on={session.film.take_in(lane).slate.card}
      ></SlateFields>
      if not @problem.is_empty() { <p class="alert danger" role="alert">{@problem}</p> }
      <footer>
        <button
          type="button"
          class="ghost danger"
          on.click={session.change(film => film.remove_take(lane))}
        >
          "Delete"
        </button>
        if not session.film.script[lane.scene].lines.is_empty() {
          <button type="button" on.click={save_and_go_again()}>"Save and go again"</button>
        }
        <button type="button" on.click={forms.close()}>"Cancel"</button>
        <button class="primary">"Save"</button>
      </footer>
    </form>
  </dialog.AlertDialog>
}

fn tidied(slate: Slate) -> Slate {
  Slate {
    ..slate,
    setup: tidied_setup(slate.setup),
    shot: slate.shot.trim(),
    note: slate.note.trim(),
  }
}

// A take can stay on the card that it's `logged_on`, even if that's wiped.
view SlateFields(edit slate: Slate, logged_on: CardId?, children: view()) {
  <div class="field-row slate-row">
    <label>"Setup" <input autofocus value={edit @slate.setup}/></label>
    <label>"Take" <input required inputmode="numeric" value={edit @slate.number}/></label>
    <label>"Shot" <input placeholder="Wide, close-up…" value={edit @slate.shot}/></label>
  </div>
  children()
  <fieldset class="choices">
    <legend>"Which card holds it?"</legend>
    offered = ids_of(session.film.cards, :card)
    if offered.is_empty() { <p>"There are no cards. Add one first."</p> }
    for id in offered {
      card = session.film.cards[id]
      is_barred = card.is_wiped and id != logged_on
      <label class="ink-{ink(id)}" class.lost={card.is_lost} class.wiped={card.is_wiped}>
        <input
          type="radio"
          name="card"
          checked={@slate.card == id and not is_barred}
          disabled={is_barred}
          on.change={@slate.card = id}
        />
        <span>
          <span class="card-tag">{card.label}</span>
          if card.is_lost { " lost" } else if card.is_wiped { " wiped" }
        </span>
      </label>
    }
  </fieldset>
  <label>"Note" <input value={edit @slate.note}/></label>
}

view LineChoice(label: Str, lines: [Line], edit chosen: Int) {
  <label>
    {label}
    <select value={edit @chosen}>
      for at, line in lines key at {
        <option value="{at}">"{at + 1}. {line.speaker}: {line.words.first_bytes(60)}"</option>
      }
    </select>
  </label>
}

view CastChoice(speakers: [Text], edit chosen: List<Text>) {
  <fieldset class="choices">
    <legend>"Who's on camera? Everyone else is drawn wavy."</legend>
    for speaker in speakers {
      <label>
        <input
          type="checkbox"
          checked={@chosen.has(speaker)}
          on.change={
            if checked { @chosen.push(speaker) } else { @chosen.retain(other => other != speaker) }
          }
        />
        {speaker}
      </label>
    }
  </fieldset>
}
