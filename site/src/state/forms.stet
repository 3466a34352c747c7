// Which form is open.
import ../rules/cards { CardId, Kind, ids_of, is_readable }
import ../rules/drafts { TakeDraft, going_again, new_setup }
import ../rules/production { Lane }
import ../rules/stretches { Stretch }
import ./session { Lapsing }

pub type OpenForm =
  | new_take(scene: Int, draft: TakeDraft)
  | logged_take(Lane)
  | card(Kind, CardId?)
  | backup(CardId)
  | help

var opened: Lapsing<OpenForm>? = none
var card_last_used: CardId? = none

// Any change closes the form: its own when it's saved, or another tab's, which may have moved the
// take that it's about.
pub live current = session.unless_lapsed(@opened)

pub fn open(take wanted: OpenForm) { @opened = session.until_next_change(wanted) }

pub fn close() { @opened = none }

pub fn log_take(scene: Int, stretch: Stretch) {
  open(
    :new_take(
      scene,
      new_setup(session.film.script[scene], stretch, card_in_camera(@card_last_used)),
    )
  )
}

pub fn log_another(lane: Lane) {
  clip = session.film.take_in(lane)
  open(
    :new_take(
      lane.scene,
      going_again(session.film.script[lane.scene], clip, card_in_camera(clip.slate.card)),
    )
  )
}

pub fn remember_card(id: CardId) { @card_last_used = id }

// A guess at the card that a new take is on, which avoids those that are lost or wiped.
fn card_in_camera(likely: CardId?) -> CardId {
  usable = ids_of(session.film.cards, :card).filter(id => is_readable(session.film.cards, id))
  if likely is some(id) and usable.has(id) { return id }
  usable.last() else CardId(0)
}

pub table ScriptJob | title: Str          | button: Str {
  start             | "New film"          | "Start lining"
  revise            | "Revise the script" | "Apply revision"
}

// The script's form points at no take, so it stays open through another tab's changes.
pub var script_job: ScriptJob? = none

pub fn edit_script(job: ScriptJob?) { @script_job = job }
