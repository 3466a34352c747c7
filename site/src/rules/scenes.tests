import ./fixtures { picked }
import ./screenplay

const off_screen_words: List<Text> = [
  "O.S.", "O.C.", "V.O.", "OS", "OC", "VO", "o.s.", "oc", "Vo", "V.O", "O.s", "OC.",
]

// Most of these have one of those inside them.
const other_words: List<Text> = [
  "CONT'D", "CLOSE", "voice", "DOC", "ROS.", "S.O.S.", "O.C.D.", "P.O.V.", "VO2", "VOÛTE", "ÉOS",
  "OS\u{301}", "O", "S.",
]

const separators: List<Text> = [" ", ", ", "/", "-", ";", ") (", ")(", "\u{a0}", "—", "..."]

test "a new take is straight on a ticked speaker's line unless a word says that it's off screen" (
  others: List<(u8, u8)>,
  off_screen: (u8, u8, u8)?,
) {
  var parts = others.map(((word, gap)) => picked(other_words, word) + picked(separators, gap))
  if off_screen is some((word, gap, at)) {
    part = picked(off_screen_words, word) + picked(separators, gap)
    parts.insert(Int(at) % (parts.size + 1), part)
  }

  cue = each("ANN (%)", "ANN\n(%)", "ANN (low)\n(%)").replace("%", parts.join(""))
  scene = screenplay.parse("INT. OS\n\nV.O. ends.\n\n{cue}\nIt's the O.C.").scenes[0]
  expect scene.marks_for(Stretch.between(0, 0), ["ANN"])
    == [some(Mark { is_on_camera: off_screen is none })]
  expect scene.marks_for(Stretch.between(0, 0), []) == [some(Mark { is_on_camera: false })]
}

test "brackets in a line's words count just as a direction's do, but only before it's begun" (
  word: u8,
  is_off_screen: Bool,
) {
  brackets = "({picked(if is_off_screen { off_screen_words } else { other_words }, word)})"
  opening = ["%", "% Hi.", "%Hi. (beat)\nGo.", "(low) % Hi.", "(low)\n%\nHi.", "(a (b),\nc) %\nHi."]
  later = ["Hi. %", "Hi.\n%\nGo.", "(low) Hi. %\nGo.", "(low)\nHi. % Go.", "(low), % Hi."]
  for at, rows in opening[..] + later[..] {
    scene = screenplay.parse("ANN\n{rows.replace("%", brackets)}").scenes[0]
    expect scene.marks_for(Stretch.between(0, 0), ["ANN"])
      == [some(Mark { is_on_camera: not is_off_screen or at >= opening.size })]
  }
}
