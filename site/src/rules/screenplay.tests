import ./fixtures { picked }
import ./scenes { speakers_of }

fn headings(source: Str) -> List<Text> {
  parse(source).scenes.map(scene => "{scene.number}|{scene.heading}")
}

fn speeches(source: Str) -> List<Text> {
  parse(source).scenes
    .flat_map(scene => scene.lines.map(line => "{line.speaker}|{line.aside}|{line.words}"))
}

test "a scene has speeches, with the action around them" {
  read =
    parse("Title: **Fog**\nAuthor: Me\n\nINT. HALL\n\nRain\nfalls.\n\nANN\nHello.\n\nShe goes.")
  line = Line { speaker: "ANN", words: "Hello.", lead_in: ["Rain falls."] }
  expect read.title == "Fog"
  expect read.scenes
    == [Scene { number: "1", heading: "INT. HALL", lines: [line], ending: ["She goes."] }]
}

test "scenes keep the numbers that the script gives them" {
  expect headings("INT. A #12B#\n\n14   EXT. B   14\n\n15. I/E CAR")
    == ["12B|INT. A", "14|EXT. B", "15|I/E CAR"]
  expect headings("3 INT. A #12B#") == ["12B|INT. A"]
  expect headings("FADE IN:\n\nint. a\n\n.the void\n\n...and then\n\n3 men wait.")
    == ["1|INT. A", "2|THE VOID"]
}

test "a closing number has to be written as the opening one is, unless the heading is bare" {
  expect headings("2. INT. ROOM 2\n\n3 INT. ROOM 3.\n\n4. INT. ROOM 4.")
    == ["2|INT. ROOM 2", "3|INT. ROOM 3.", "4|INT. ROOM"]
  expect headings("2. MONTAGE 2\n\n3 MONTAGE 3.\n\n4. MONTAGE #4#")
    == ["2|MONTAGE", "3|MONTAGE", "4|MONTAGE"]
}

test "an inserted scene is a scene of its own" {
  source = "12 INT. HALL 12\n\nA13  EXT. PORCH - DAY  A13\n\nB52 bombers pass.\n\nAA13 INT. CAR"
  expect headings(source) == ["12|INT. HALL", "A13|EXT. PORCH - DAY", "AA13|INT. CAR"]
}

// % stands for the number.
const numbered_rows: List<Text> = [
  "% INT. HALL", "%. int. hall", "%\tINT. HALL\t%", "  %.  INT. HALL  %.", "% .INT. HALL %",
  "INT. HALL #%#", "%   INT. HALL   %   *",
]

test "capitals may lead a scene's number, however the heading is laid out" {
  number = each("", "A", "Z", "AA", "ABC", "Б") + each("1", "13", "13B", "13.2")
  row = numbered_rows[each(0..numbered_rows.size)].replace("%", number)
  read = parse("12 EXT. YARD\n\nANN\nOne.\n\n{row}\n{each("", "\n")}BOB\nTwo.")
  expect read.scenes.map(scene => "{scene.number}|{scene.heading}|{scene.lines.size}")
    == ["12|EXT. YARD|1", "{number}|INT. HALL|1"]
}

test "no other word is a scene's number" {
  word = each("A", "THE", "a13", "Aa13", "A-13", "A.13", "A 13", "李13")
  expect headings("{word} INT. HALL {word}").is_empty()
}

test "a name's brackets are kept apart from it" {
  expect speeches("ANN (O.S.) ^\n(low)\nOne.\n(beat)\nTwo.")
    == ["ANN|(O.S.) (low)|One. (beat) Two."]
}

test "indented text, Windows line ends and other alphabets are read" {
  expect speeches("\u{feff}INT. A\r\n      ÉLODIE\r\n   Oui,\r\n   merci.\r\n\r\n@李\r\n好")
    == ["ÉLODIE||Oui, merci.", "李||好"]
}

test "capitals alone don't make a speech" {
  expect speeches("BANG!\n\n!THE DOOR\nopens.\n\nCUT TO:\nA field.\n\n1984\nA year.").is_empty()
}

test "action that introduces somebody isn't a speech" {
  expect speeches("MARA (30s, tired) steers the ferry through\nthe fog.").is_empty()
}

test "action that begins with a spaced ellipsis isn't a heading" {
  expect headings("INT. HALL\n\n. . . and then it's dark.") == ["1|INT. HALL"]
}

test "a title that's shown in the first scene doesn't make it a title page" {
  source = "EXT. LONDON\nTITLE: 1941\n\nANN\nRun!"
  expect headings(source) == ["1|EXT. LONDON"] and parse(source).title == "Untitled"
}

test "MacLEOD speaks, but action that begins with a name is still action" {
  source = """
    INT. BUNKER - DAY

    B52 bombers pass overhead.

    McKay ducks.
    The lamp swings.

    DR. MacLEOD (O.S.)
    Stay down.
    """
  lead_in: List<Text> = ["B52 bombers pass overhead.", "McKay ducks. The lamp swings."]
  line = Line { speaker: "DR. MacLEOD", aside: "(O.S.)", words: "Stay down.", lead_in }
  expect parse(source).scenes
    == [Scene { number: "1", heading: "INT. BUNKER - DAY", lines: [line] }]
}

// Every mix of up to six capitals (X) and small letters (x) that counts as capitals.
const name_shapes: List<Text> = ["XxXX", "XxXXX", "XxXXXX", "XxxXX", "XxxXXX"]

test "a word counts as capitals by its shape, wherever it stands in a name" {
  var shape = ""
  for _ in 0..each(1..=6) { shape.add(each("X", "x")) }
  (capital, small) = each(("M", "c"), ("É", "è"), ("E\u{301}", "e\u{300}"))
  word = shape.replace("X", capital).replace("x", small)
  is_capitals = not shape.has('x') or name_shapes.has(shape)
  for form in ["%", "DR. %", "% AND %", "LEE-%", "%'S VOICE", "%, JR."] {
    name = form.replace("%", word)
    spoken: List<Text> = ["{name}|(cont'd)|Hi."]
    expect speeches("{name} (cont'd)\nHi.") == if is_capitals { spoken } else { [] }
    expect speeches("@{name} (cont'd)\nHi.") == spoken
  }
}

test "a word like McKAY doesn't make a name of the rest of its row" {
  row = each("McKAY ducks.", "Dr. McKAY", "McKAY's DOG", "McKAY ⅷ", "!McKAY", ">McKAY", "McKAY TO:")
  expect speeches("{row}\nThe lamp swings.").is_empty()
}

test "a speech that's split at a page break is two lines" {
  expect speeches("ANN\nOne,\n(MORE)\n\n2.\n\nANN (CONT'D)\ntwo.")
    == ["ANN||One, (MORE)", "ANN|(CONT'D)|two."]
}

test "notes, cut passages and outlines are left out" {
  source = "# Act one\n\nANN\n[[Louder?]]\nYes.\n\n/* BOB\nCut.\n*/\n\nBOB\nNo /* way."
  expect speeches(source) == ["ANN||Yes.", "BOB||No /* way."]
}

test "a note under a speaker's name doesn't hide the speech" {
  notes = each("    [[Louder?]]", "[[Louder?]] ", "[[Louder?]]\n[[No.]]", "    /* Maybe. */")
  expect speeches("ANN\n{notes}\nYes.") == ["ANN||Yes."]
}

test "a note that's never closed doesn't swallow the script as far as the next note" {
  source = "INT. HALL\n\nANN\nYes. [[Check]\n\nBOB\nNo.\n\nEXT. YARD\n\nANN\nGo. [[Good.]]"
  expect speeches(source) == ["ANN||Yes. [[Check]", "BOB||No.", "ANN||Go."]
  expect headings(source) == ["1|INT. HALL", "2|EXT. YARD"]
}

test "a row with only a revision star parts two speeches" {
  source = """
    20 INT. BAR - NIGHT 20

         ANN
      One more.          *
                         *
         BOB             *
      I said *no*
    """
  expect speeches(source) == ["ANN||One more.", "BOB||I said *no*"]
}

test "only a single star that ends a row is a revision star" {
  words = each("No*", "No **", "**", "* No", "2 * 3", "No\u{a0}*")
  expect speeches("ANN\n{words}") == ["ANN||{words}"]
  expect speeches("ANN\nNo * *\n\nBOB\nNo * [[Why?]]") == ["ANN||No *", "BOB||No *"]
}

expect parse("") == Screenplay { title: "Untitled", scenes: [] }

const fragments: List<Text> = [
  "\n", "\n\n", " ", "INT. A", "ANN", "é", "(", ")", "#", "12", ".", "@", "^", "[[", "]]", "Title:",
]

test "any jumble of a screenplay's parts can be read" (picks: List<u8>) {
  read = parse(picks.map(pick => picked(fragments, pick)).join(""))
  expect read.scenes.all(scene => scene.lines.all(line => not line.words.is_empty()))
}

const row_kinds: List<Text> = [
  "", "Title: Fog", "\n14   INT. CAR   14", "\nEXT. YARD #7#", "\n.the void", "\nANN", "\n@Bob",
  "\n     BOB (O.S.) ^", "(low)", "  Drive.", "I said *no*", "2 * 3 **", "!BANG", "CUT TO:", "#",
  "# Act one", "===", "[[Louder?]]", "Yes. [[Or", "no?]]", "/*", "*/", "\u{feff}",
]

type Gap = space | tab | margin
type Trail = nothing | spaces | tab | hard_space
data DrawnRow { kind: u8, star: (Gap, Trail)? }

fn starred(row: Str, gap: Gap, trail: Trail) -> Text {
  is_bare = gap == :space and row is "" | "\u{feff}"
  before = if is_bare { "" } else { [" ", "\t", "        "][Int(gap)] }
  "{row}{before}*{["", "  ", "\t", "\u{a0}"][Int(trail)]}"
}

const paddings: List<Text> = ["", " ", "        ", "\t", "\u{a0}"]

const passages: List<Text> = [
  "[[Louder?]]", "[[Or\nnot?]]", "[[One]] [[Two]]", "/* No. */", "/*\nBOB\nCut.\n\n*/",
  "/* No. */ [[Why?]]", "[[Why?]]/* No. */",
]

data PassageRow { indent: u8, kind: u8, trail: u8, is_starred: Bool }

test "rows of notes and cut passages, wherever they're put, change nothing that's read" (
  drawn: List<(u8, List<PassageRow>)>,
  is_windows: Bool,
) {
  // The script may leave a note open, but a cut passage would run on to the end of the next one.
  kinds = row_kinds.filter(kind => kind is not "/*" | "no?]]")
  var plain: List<Text> = ["INT. HALL", "", "ANN"], noted = copy plain
  for (kind, extras) in drawn {
    for extra in extras {
      padded = picked(paddings, extra.indent) + picked(passages, extra.kind)
      noted.push(padded + picked(paddings, extra.trail) + if extra.is_starred { " *" } else { "" })
    }

    plain.push(picked(kinds, kind))
    noted.push(picked(kinds, kind))
  }

  row_end = if is_windows { "\r\n" } else { "\n" }
  expect parse(noted.join(row_end)) == parse(plain.join(row_end))
}

// Each of these begins as a speech, a heading or a title page might.
const action_openings: List<Text> = [
  "MARA (30s) steers", "McKAY (52), a cop", "MARA (thirties, in a\nwet coat) steers",
  "A MAN (40s), TEO (19) and", "TEO (the cook (retired)) waits", "MARA (30s) eyes TEO (19,",
  ". . . and", "...and", "3 men", "B52 bombers", "TITLE: London", "Interiors glow",
]

const action_pieces: List<Text> = [" the fog.", "\nthe fog.", "\nBANG!", " (a ferry)", "\n(low)"]

test "action adds no scene or line, however it's begun and wrapped" (picks: List<u8>) {
  opening = action_openings[each(0..action_openings.size)]
  paragraph = opening + picks.map(pick => picked(action_pieces, pick)).join("")
  read = parse("INT. HALL\n{each("", "\n")}{paragraph}\n\nANN\nHi.")
  line = Line { speaker: "ANN", words: "Hi.", lead_in: [paragraph.replace("\n", " ")] }
  expect read == Screenplay {
    title: "Untitled",
    scenes: [Scene { number: "1", heading: "INT. HALL", lines: [line] }],
  }
}

test "a speech is still one, whatever is in its name's brackets" {
  cue = each(
    "ANN (into phone)",
    "ANN (low) (cont'd)",
    "ANN (low) CONT'D",
    "ANN (V.O.) cont'd",
    "ANN (O.S.) on radio",
    "ANN (on TV (muted))",
    "ANN (into\nphone)",
    "ANN (cont'd",
    "ANN (19)",
    "@ANN (low) off",
  )
  words = each("Hi.", "(low)\nHi (again) there.")
  expect parse("{cue}\n{words}").scenes[0].lines.map(line => line.speaker) == ["ANN"]
}

test "stars on any rows change nothing that's read" (drawn: List<DrawnRow>, is_windows: Bool) {
  var plain = List<Text>(), revised = List<Text>()
  for pick in drawn {
    for row in picked(row_kinds, pick.kind).split('\n') {
      plain.push(row)
      revised.push(if pick.star is some((gap, trail)) { starred(row, gap, trail) } else { row })
    }
  }

  row_end = if is_windows { "\r\n" } else { "\n" }
  opening = each("", "INT. HALL\n\nANN\n")
  expect parse(opening + revised.join(row_end)) == parse(opening + plain.join(row_end))
}

// % stands for the place.
const heading_layouts: List<Text> = [
  "%", "   %", "7 %", "7. %", "A13\t%\tA13", "% #7#", "7 % #7#", "14   %   14   *",
]

test "INT. or EXT. opens a scene with or without a blank row, whatever is around it" (
  above: List<u8>,
  below: List<u8>,
  layout: u8,
) {
  // A passage that's left open could hide the heading.
  kinds = row_kinds.filter(kind => kind is not "/*" | "Yes. [[Or")
  (before, after) = (above.map(pick => picked(kinds, pick)), below.map(pick => picked(kinds, pick)))
  place = each("INT. ATTIC", "EXT.roof", "INT./EXT. VAN")
  heading = picked(heading_layouts, layout).replace("%", place)
  read = parse("{before.join("\n")}\n{heading}\n{after.join("\n")}")
  expect read.scenes.count(scene => scene.heading == place.upper_ascii()) == 1
  expect read == parse("{before.join("\n")}\n\n{heading}\n{after.join("\n")}")
}

test "any other heading needs a blank row above it" {
  place = each(
    "int. attic",
    "Ext. ROOF",
    "INT ATTIC",
    "EST. TOWN",
    "INT/EXT. VAN",
    "I/E VAN",
    "I./E. VAN",
    ".VOID",
  )
  row = each("", "7 ") + place
  expect speeches("ANN\nSay\n{row}") == ["ANN||Say {row}"]
  expect headings("ANN\nSay\n\n{row}").size == 2
}

test "INT. later in a row doesn't make it a heading" {
  row = each("THE INT. HALL", "7 8 INT. HALL", "!INT. HALL", "MINT. NOW", "INTO IT.")
  expect speeches("ANN\nSay\n{row}") == ["ANN||Say {row}"]
}

test "dialogue doesn't vanish where its row starts like an outline's" {
  source = """
    INT. HALL - DAY
    = Ann boasts.

    ANN
    Tell them we're
    # 1 in the state.
    ===

    # Act two

    BOB
    = means equals.
    """
  lines: List<Line> = [
    Line { speaker: "ANN", words: "Tell them we're # 1 in the state." },
    Line { speaker: "BOB", words: "= means equals." },
  ]
  expect parse(source).scenes == [Scene { number: "1", heading: "INT. HALL - DAY", lines }]
}

const outline_rows: List<Text> = ["# 1 in all", "# ACT TWO", "##", "## Two", "= so", "=X", "==>"]
const plain_rows: List<Text> = ["Well,", "NO!", "#1", "2 = 2", "int. hall"]
const cues: List<Text> = ["ANN", "  McKAY (O.S.) ^", "@Bob", "ANN (into phone)", "ANN\n(low)"]

test "a speech has every row down to a blank one or a page break, however it starts" (
  cue: u8,
  first: u8,
  others: List<u8>,
) {
  rows = ([first] + others).map(pick => picked(outline_rows + plain_rows, pick))
  opening = each("", "INT. HALL\n", "Rain.\n\n", "Rain.\n# Act one\n", "INT. HALL\n= Ann.\n")
  ending = each("", "\n\n# Act two", "\n=\n= Later.", "\n  ===  \nRain.")
  read = parse("{opening}{picked(cues, cue)}\n{rows.join("\n  ")}{ending}")
  expect read.scenes.flat_map(scene => scene.lines.map(line => line.words)) == [rows.join(" ")]
}

// None of these ends in a speaker's name or a speech.
const unspoken_rows: List<Text> = [
  "", "Title: Fog", "TITLE: FOG", "INT. HALL", "7 ext. yard", ".VOID", "Rain.", "Rain.\nANN",
  "CUT TO:", "!BANG", "MARA (30s) steers", "INT. HALL\nRain.", "ANN\nHi.\n", "ANN\nHi.\n===",
  "# ACT ONE",
]

test "anywhere else, an outline's row is read as a blank one" (outline: u8, below: List<u8>) {
  above = unspoken_rows[each(0..unspoken_rows.size)]
  rest = below.map(pick => picked(row_kinds + ["ANN", "int. attic"], pick)).join("\n")
  expect parse("{above}\n{picked(outline_rows, outline)}\n{rest}") == parse("{above}\n\n{rest}")
}

test "so is one inside the brackets of action that introduces somebody" {
  expect parse("INT. HALL\n\nMARA (thirties, in a\n# Act one\nwet coat) steers").scenes[0].ending
    == ["MARA (thirties, in a", "wet coat) steers"]
}

test "a dot after a word like a scene's number doesn't make action a heading" {
  source = """
    INT. HALL - DAY

    2 SHOTS RING OUT.

    3 men count to 3

    M1911 .45 on the table.

    ANN
    5 BY 5

    A2 SERIES OF SHOTS A2
    BOB
    Hi.

    7 .THE VOID

    ANN
    Bye.
    """
  expect headings(source) == ["1|INT. HALL - DAY", "A2|SERIES OF SHOTS", "7|THE VOID"]
  expect parse(source).scenes.map(scene => scene.lines.size) == [1, 1, 1]
  lead_in: List<Text> = ["2 SHOTS RING OUT.", "3 men count to 3", "M1911 .45 on the table."]
  expect parse(source).scenes[0].lines == [Line { speaker: "ANN", words: "5 BY 5", lead_in }]
}

// What a row is, when it has a blank one above it.
type Opens = always | if_number_is_new | no_scene

// % stands for a scene's number, and & for another.
table NumberedRow | text: Str             | opens: Opens      | heading: Str {
  hall            | "% INT. HALL %"       | :always           | "INT. HALL"
  car             | "% I/E CAR"           | :always           | "I/E CAR"
  dotted_car      | "% i./e. car %"       | :always           | "I./E. CAR"
  tagged_car      | "I./E. CAR #%#"       | :always           | "I./E. CAR"
  forced          | "% .the void"         | :always           | "THE VOID"
  forced_accent   | "%. .ÉTÉ"             | :always           | "ÉTÉ"
  forced_digit    | ".45 RANGE #%#"       | :always           | "45 RANGE"
  montage         | "% MONTAGE %"         | :if_number_is_new | "MONTAGE"
  continued       | "%  CONTINUED: (2) %" | :if_number_is_new | "CONTINUED: (2)"
  starred         | "%.\tOMITTED\t%. *"   | :if_number_is_new | "OMITTED"
  one_dot         | "%. McKAY'S DREAM %"  | :if_number_is_new | "MCKAY'S DREAM"
  tagged          | "% DAY 2 #%#"         | :if_number_is_new | "DAY 2"
  shots           | "% SHOTS RING OUT."   | :no_scene         | ""
  counting        | "% men count to %"    | :no_scene         | ""
  score           | "% BEATS &"           | :no_scene         | ""
  glued           | "% BEATS X%"          | :no_scene         | ""
  sum             | "% + %"               | :no_scene         | ""
  twice           | "% %"                 | :no_scene         | ""
  pistol          | "% .45 on the table." | :no_scene         | ""
  spaced          | "% . And then."       | :no_scene         | ""
  not_a_number    | "ONE BY ONE"          | :no_scene         | ""
}

table SceneNumber | text: Str {
  zero            | "0"
  one             | "1"
  inserted        | "A1"
  appended        | "12B"
}

test "each speech is in the scene of the last heading above it, and no other row opens one" (
  rows: List<(NumberedRow, SceneNumber, Bool)>,
) {
  var source = "", expected = List<(Text, Text, Int)>()
  if each(false, true) {
    source.add("ANN\nCold open.\n\n")
    expected.push(("0", "OPENING", 1))
  }

  for (row, number, has_outline) in rows {
    written = row.text.replace("%", number.text).replace("&", "99")
    is_new = expected.all(scene => scene.0 != number.text)
    if row.opens == :always or (row.opens == :if_number_is_new and is_new) {
      expected.push((number.text, row.heading, 0))
      source.add(if has_outline { "{written}\n= Later.\n" } else { "{written}\n" })
    } else {
      source.add("{written}\n\n")
    }

    // With no blank row above it, the same row is spoken, unless it has INT. or EXT.
    if expected.is_empty() { continue }
    source.add(if row == :hall { "ANN\nHi.\n\n" } else { "ANN\n{written}\n\n" })
    expected[expected.size - 1].2 += 1
  }

  scenes = parse(source).scenes
  expect scenes.map(scene => (scene.number, scene.heading, scene.lines.size)) == expected
  expect scenes.all(scene => speakers_of(scene.lines) == ["ANN"])
}

const transition_words: List<Text> = ["TO", "INTO", "IN"]
const word_pieces: List<Text> = transition_words + ["MART", "OT", "É", "E\u{301}", "R2", "McK", "N"]
const word_gaps: List<Text> = [" ", "-", ". ", "\t", "\u{a0}", "/"]

test "a row in capitals with a colon is a name, unless its last whole word makes it a transition" (
  others: List<(u8, u8)>,
  stem: u8?,
) {
  start = others.map(((word, gap)) => "{picked(word_pieces, word)}IN{picked(word_gaps, gap)}")
  ending = each("TO", "INTO", "IN", "ON", "TOM")
  last = if stem is some(piece) { picked(word_pieces, piece) + ending } else { "{ending}" }
  name = "CUT {start.join("")}{last}{each(":", " :")}"
  aside = each("", "(low)")
  spoken: List<Text> = ["{name}|{aside}|Hi."]
  expect speeches("{name} {aside}\nHi.") == if transition_words.has(last) { [] } else { spoken }
}
