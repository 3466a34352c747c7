// Decides whether a card can be wiped.
import ./cards { CardId, Cards, is_readable }
import ./copies { count_on }
import ./places { is_on_two_drives }
import ./scenes { Scene }

// Why a card isn't ready to wipe.
pub type NotReady = unreadable | empty | unchecked(takes: Int)

// Even a spoiled take has to be on two drives, since it may be all that there is of its sound.
pub spec fn is_ready_to_wipe(script: [Scene], cards: Cards, card: CardId) -> Bool {
  is_readable(cards, card)
    and (any scene in script {
      any clip in scene.clips { clip.slate.card == card }
    })
    and every scene in script {
      every clip in scene.clips { clip.slate.card != card or is_on_two_drives(clip, cards) }
    }
}

pub fn why_not_wipe(script: [Scene], cards: Cards, card: CardId) -> NotReady? {
  claim (result is none) == is_ready_to_wipe(script, cards, card)

  if not is_readable(cards, card) { return :unreadable }
  if count_on(script, card, _ => true) == 0 { return :empty }
  short = count_on(script, card, clip => not is_on_two_drives(clip, cards))
  if short > 0 { :unchecked(short) } else { none }
}
