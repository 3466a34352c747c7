// The words for marks and coverage, which are the same on the screen and in the exports.
import ./cards { Cards }
import ./coverage { Coverage }
import ./takes { Mark }

pub fn describe_mark(mark: Mark?) -> Text {
  drawn = mark else return "not in the take"
  framing = if drawn.is_on_camera { "on camera" } else { "only heard" }
  if drawn.flaw is some(flaw) { "{framing}, {flaw.label.lower_ascii()}" } else { framing }
}

pub fn describe_coverage(covered: Coverage, held: Cards) -> Text {
  match covered {
    :unseen => "No picture"
    :one_place(id) => "{held[id].label} only"
    :safe => "Safe"
  }
}

// The class that colors a line by its coverage.
pub table tone(covered: Coverage) -> Literal {
  :unseen       => "unseen"
  :one_place(_) => "one-card"
  :safe         => "safe"
}
