// The words for marks, coverage and backups, which are the same on the screen and in the exports.
import ./cards { Card, Cards }
import ./copies { CopyCount }
import ./coverage { Coverage }
import ./takes { Mark }
import ./wiping { NotReady }

pub fn describe_mark(mark: Mark?) -> Text {
  drawn = mark else return "not in the take"
  framing = if drawn.is_on_camera { "on camera" } else { "only heard" }
  if drawn.flaw is some(flaw) { "{framing}, {flaw.label.lower_ascii()}" } else { framing }
}

pub fn describe_coverage(covered: Coverage, cards: Cards) -> Text {
  match covered {
    :not_shot => "Not shot"
    :unseen => "No picture"
    :one_place(id) => "{cards[id].label} only"
    :safe => "Safe"
  }
}

pub fn not_shot_heading(scenes: Int) -> Text {
  "Not shot yet: {scenes.with_noun("scene", "scenes")}"
}

pub fn describe_copy(counted: CopyCount, cards: Cards) -> Text {
  checked = "{counted.checked} of {counted.on_card.with_noun("take", "takes")} checked"
  unchecked = if counted.unchecked > 0 { ", {counted.unchecked} unchecked" } else { "" }
  "{cards[counted.drive].label}: {checked}{unchecked}"
}

pub fn describe_not_ready(reason: NotReady, card: Card) -> Text {
  match reason {
    :unreadable if card.is_wiped => "{card.label} is already wiped."
    :unreadable => "{card.label} is lost, so it can't be wiped."
    :empty => "{card.label} holds no takes, so there's nothing to wipe."
    :unchecked(1) => "1 take on {card.label} isn't checked on two drives yet."
    :unchecked(takes) => "{takes} takes on {card.label} aren't checked on two drives yet."
  }
}

// The class that colors a line by its coverage.
pub table tone(covered: Coverage) -> Literal {
  :not_shot     => "not-shot"
  :unseen       => "unseen"
  :one_place(_) => "one-place"
  :safe         => "safe"
}
