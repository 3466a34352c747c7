// Whole scripts, paragraphs and outlines. The tests in screenplay/ share this file's helpers.
import ./fixtures { picked }

pub fn headings(source: Str) -> List<Text> {
  parse(source).scenes.map(scene => "{scene.number}|{scene.heading}")
}

pub fn speeches(source: Str) -> List<Text> {
  parse(source).scenes
    .flat_map(scene => scene.lines.map(line => "{line.speaker}|{line.aside}|{line.words}"))
}

test "a scene has speeches, with the action around them" {
  read =
    parse("Title: **Fog**\nAuthor: Me\n\nINT. HALL\n\nRain\nfalls.\n\nANN\nHello.\n\nShe goes.")
  line = Line { speaker: "ANN", words: "Hello.", lead_in: ["Rain falls."] }
  expect read.title == "Fog"
  expect read.scenes
    == [Scene { number: "1", heading: "INT. HALL", lines: [line], ending: ["She goes."] }]
}

test "indented text, Windows line ends and other alphabets are read" {
  expect speeches("\u{feff}INT. A\r\n      ÉLODIE\r\n   Oui,\r\n   merci.\r\n\r\n@李\r\n好")
    == ["ÉLODIE||Oui, merci.", "李||好"]
}

test "a title that's shown in the first scene doesn't make it a title page" {
  source = "EXT. LONDON\nTITLE: 1941\n\nANN\nRun!"
  expect headings(source) == ["1|EXT. LONDON"] and parse(source).title == "Untitled"
}

expect parse("") == Screenplay { title: "Untitled", scenes: [] }

const fragments: List<Text> = [
  "\n", "\n\n", " ", "INT. A", "ANN", "é", "(", ")", "#", "12", ".", "@", "^", "[[", "]]", "Title:",
]

test "any jumble of a screenplay's parts can be read" (picks: List<u8>) {
  read = parse(picks.map(pick => picked(fragments, pick)).join(""))
  expect read.scenes.all(scene => scene.lines.all(line => not line.words.is_empty()))
}

pub const row_kinds: List<Text> = [
  "", "Title: Fog", "\n14   INT. CAR   14", "\nEXT. YARD #7#", "\n.the void", "\nANN", "\n@Bob",
  "\n     BOB (O.S.) ^", "(low)", "  Drive.", "I said *no*", "2 * 3 **", "!BANG", "CUT TO:", "#",
  "# Act one", "===", "[[Louder?]]", "Yes. [[Or", "no?]]", "/*", "*/", "\u{feff}",
]

// Each of these begins as a speech, a heading or a title page might.
const action_openings: List<Text> = [
  "MARA (30s) steers", "McKAY (52), a cop", "MARA (thirties, in a\nwet coat) steers",
  "A MAN (40s), TEO (19) and", "TEO (the cook (retired)) waits", "MARA (30s) eyes TEO (19,",
  ". . . and", "...and", "3 men", "B52 bombers", "TITLE: London", "Interiors glow",
]

const action_pieces: List<Text> = [" the fog.", "\nthe fog.", "\nBANG!", " (a ferry)", "\n(low)"]

test "action adds no scene or line, however it's begun and wrapped" (picks: List<u8>) {
  opening = action_openings[each(0..action_openings.size)]
  paragraph = opening + picks.map(pick => picked(action_pieces, pick)).join("")
  read = parse("INT. HALL\n{each("", "\n")}{paragraph}\n\nANN\nHi.")
  line = Line { speaker: "ANN", words: "Hi.", lead_in: [paragraph.replace("\n", " ")] }
  expect read == Screenplay {
    title: "Untitled",
    scenes: [Scene { number: "1", heading: "INT. HALL", lines: [line] }],
  }
}

test "dialogue doesn't vanish where its row starts like an outline's" {
  source = """
    INT. HALL - DAY
    = Ann boasts.

    ANN
    Tell them we're
    # 1 in the state.
    ===

    # Act two

    BOB
    = means equals.
    """
  lines: List<Line> = [
    Line { speaker: "ANN", words: "Tell them we're # 1 in the state." },
    Line { speaker: "BOB", words: "= means equals." },
  ]
  expect parse(source).scenes == [Scene { number: "1", heading: "INT. HALL - DAY", lines }]
}

const outline_rows: List<Text> = ["# 1 in all", "# ACT TWO", "##", "## Two", "= so", "=X", "==>"]
const plain_rows: List<Text> = ["Well,", "NO!", "#1", "2 = 2", "int. hall"]
const cues: List<Text> = ["ANN", "  McKAY (O.S.) ^", "@Bob", "ANN (into phone)", "ANN\n(low)"]

test "a speech has every row down to a blank one or a page break, however it starts" (
  cue: u8,
  first: u8,
  others: List<u8>,
) {
  rows = ([first] + others).map(pick => picked(outline_rows + plain_rows, pick))
  opening = each("", "INT. HALL\n", "Rain.\n\n", "Rain.\n# Act one\n", "INT. HALL\n= Ann.\n")
  ending = each("", "\n\n# Act two", "\n=\n= Later.", "\n  ===  \nRain.")
  read = parse("{opening}{picked(cues, cue)}\n{rows.join("\n  ")}{ending}")
  expect read.scenes.flat_map(scene => scene.lines.map(line => line.words)) == [rows.join(" ")]
}

// None of these ends in a speaker's name or a speech.
const unspoken_rows: List<Text> = [
  "", "Title: Fog", "TITLE: FOG", "INT. HALL", "7 ext. yard", ".VOID", "Rain.", "Rain.\nANN",
  "CUT TO:", "!BANG", "MARA (30s) steers", "INT. HALL\nRain.", "ANN\nHi.\n", "ANN\nHi.\n===",
  "# ACT ONE",
]

test "anywhere else, an outline's row is read as a blank one" (outline: u8, below: List<u8>) {
  above = unspoken_rows[each(0..unspoken_rows.size)]
  rest = below.map(pick => picked(row_kinds + ["ANN", "int. attic"], pick)).join("\n")
  expect parse("{above}\n{picked(outline_rows, outline)}\n{rest}") == parse("{above}\n\n{rest}")
}

test "so is one inside the brackets of action that introduces somebody" {
  expect parse("INT. HALL\n\nMARA (thirties, in a\n# Act one\nwet coat) steers").scenes[0].ending
    == ["MARA (thirties, in a", "wet coat) steers"]
}
