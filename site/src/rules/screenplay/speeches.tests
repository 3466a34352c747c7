import ../fixtures { picked }
import ../screenplay { parse, speeches }

test "a name's brackets are kept apart from it" {
  expect speeches("ANN (O.S.) ^\n(low)\nOne.\n(beat)\nTwo.")
    == ["ANN|(O.S.) (low)|One. (beat) Two."]
}

test "capitals alone don't make a speech" {
  expect speeches("BANG!\n\n!THE DOOR\nopens.\n\nCUT TO:\nA field.\n\n1984\nA year.").is_empty()
}

test "action that introduces somebody isn't a speech" {
  expect speeches("MARA (30s, tired) steers the ferry through\nthe fog.").is_empty()
}

test "a speech that's split at a page break is two lines" {
  expect speeches("ANN\nOne,\n(MORE)\n\n2.\n\nANN (CONT'D)\ntwo.")
    == ["ANN||One, (MORE)", "ANN|(CONT'D)|two."]
}

test "a speech is still one, whatever is in its name's brackets" {
  cue = each(
    "ANN (into phone)",
    "ANN (low) (cont'd)",
    "ANN (low) CONT'D",
    "ANN (V.O.) cont'd",
    "ANN (O.S.) on radio",
    "ANN (on TV (muted))",
    "ANN (into\nphone)",
    "ANN (cont'd",
    "ANN (19)",
    "@ANN (low) off",
  )
  words = each("Hi.", "(low)\nHi (again) there.")
  expect parse("{cue}\n{words}").scenes[0].lines.map(line => line.speaker) == ["ANN"]
}

const transition_words: List<Text> = ["TO", "INTO", "IN"]
const word_pieces: List<Text> = transition_words + ["MART", "OT", "É", "E\u{301}", "R2", "McK", "N"]
const word_gaps: List<Text> = [" ", "-", ". ", "\t", "\u{a0}", "/"]

test "a row in capitals with a colon is a name, unless its last whole word makes it a transition" (
  others: List<(u8, u8)>,
  stem: u8?,
) {
  start = others.map(((word, gap)) => "{picked(word_pieces, word)}IN{picked(word_gaps, gap)}")
  ending = each("TO", "INTO", "IN", "ON", "TOM")
  last = if stem is some(piece) { picked(word_pieces, piece) + ending } else { "{ending}" }
  name = "CUT {start.join("")}{last}{each(":", " :")}"
  aside = each("", "(low)")
  spoken: List<Text> = ["{name}|{aside}|Hi."]
  expect speeches("{name} {aside}\nHi.") == if transition_words.has(last) { [] } else { spoken }
}
