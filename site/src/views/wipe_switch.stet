import icons { Icon }
import ../rules/cards { Card, CardId }
import ../rules/wiping { why_not_wipe }
import ../rules/wording { describe_not_ready }
import ../state/session { Lapsing }

// This goes by what's recorded, so it never reads the outlook, which may be a what-if.
pub view WipeSwitch(id: CardId, card: Card) {
  // The reason is only shown until the next change, which may have made it untrue.
  var refused: Lapsing<Text>? = none
  live is_ready = why_not_wipe(session.film.script, session.film.cards, id) is none

  fn flip(is_wiped: Bool) {
    session.change(film => film.set_wiped(id, is_wiped)) catch reason {
      @refused = session.until_next_change(describe_not_ready(reason, card))
    }
  }

  <label>
    <input
      type="checkbox"
      role="switch"
      aria-label="{card.label} is wiped"
      checked={card.is_wiped}
      on.change={flip(checked)}
    />
    "Wiped"
  </label>
  if @is_ready {
    <p class="ready safe"><Icon name={icons.shield_check}/>"Ready to wipe"</p>
  }
  if session.unless_lapsed(@refused) is some(why) {
    <p class="not-ready unseen" role="alert">{why}</p>
  }
}
