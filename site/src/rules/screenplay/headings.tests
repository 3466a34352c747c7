import ../fixtures { picked }
import ../scenes { Line, speakers_of }
import ../screenplay { headings, parse, row_kinds, speeches }

test "scenes keep the numbers that the script gives them" {
  expect headings("INT. A #12B#\n\n14   EXT. B   14\n\n15. I/E CAR")
    == ["12B|INT. A", "14|EXT. B", "15|I/E CAR"]
  expect headings("3 INT. A #12B#") == ["12B|INT. A"]
  expect headings("FADE IN:\n\nint. a\n\n.the void\n\n...and then\n\n3 men wait.")
    == ["1|INT. A", "2|THE VOID"]
}

test "a closing number has to be written as the opening one is, unless the heading is bare" {
  expect headings("2. INT. ROOM 2\n\n3 INT. ROOM 3.\n\n4. INT. ROOM 4.")
    == ["2|INT. ROOM 2", "3|INT. ROOM 3.", "4|INT. ROOM"]
  expect headings("2. MONTAGE 2\n\n3 MONTAGE 3.\n\n4. MONTAGE #4#")
    == ["2|MONTAGE", "3|MONTAGE", "4|MONTAGE"]
}

test "an inserted scene is a scene of its own" {
  source = "12 INT. HALL 12\n\nA13  EXT. PORCH - DAY  A13\n\nB52 bombers pass.\n\nAA13 INT. CAR"
  expect headings(source) == ["12|INT. HALL", "A13|EXT. PORCH - DAY", "AA13|INT. CAR"]
}

// % stands for the number.
const numbered_rows: List<Text> = [
  "% INT. HALL", "%. int. hall", "%\tINT. HALL\t%", "  %.  INT. HALL  %.", "% .INT. HALL %",
  "INT. HALL #%#", "%   INT. HALL   %   *",
]

test "capitals may lead a scene's number, however the heading is laid out" {
  number = each("", "A", "Z", "AA", "ABC", "Б") + each("1", "13", "13B", "13.2")
  row = numbered_rows[each(0..numbered_rows.size)].replace("%", number)
  read = parse("12 EXT. YARD\n\nANN\nOne.\n\n{row}\n{each("", "\n")}BOB\nTwo.")
  expect read.scenes.map(scene => "{scene.number}|{scene.heading}|{scene.lines.size}")
    == ["12|EXT. YARD|1", "{number}|INT. HALL|1"]
}

test "no other word is a scene's number" {
  word = each("A", "THE", "a13", "Aa13", "A-13", "A.13", "A 13", "李13")
  expect headings("{word} INT. HALL {word}").is_empty()
}

test "action that begins with a spaced ellipsis isn't a heading" {
  expect headings("INT. HALL\n\n. . . and then it's dark.") == ["1|INT. HALL"]
}

// % stands for the location.
const heading_layouts: List<Text> = [
  "%", "   %", "7 %", "7. %", "A13\t%\tA13", "% #7#", "7 % #7#", "14   %   14   *",
]

test "INT. or EXT. opens a scene with or without a blank row, whatever is around it" (
  above: List<u8>,
  below: List<u8>,
  layout: u8,
) {
  // A passage that's left open could hide the heading.
  kinds = row_kinds.filter(kind => kind is not "/*" | "Yes. [[Or")
  (before, after) = (above.map(pick => picked(kinds, pick)), below.map(pick => picked(kinds, pick)))
  location = each("INT. ATTIC", "EXT.roof", "INT./EXT. VAN")
  heading = picked(heading_layouts, layout).replace("%", location)
  read = parse("{before.join("\n")}\n{heading}\n{after.join("\n")}")
  expect read.scenes.count(scene => scene.heading == location.upper_ascii()) == 1
  expect read == parse("{before.join("\n")}\n\n{heading}\n{after.join("\n")}")
}

test "any other heading needs a blank row above it" {
  location = each(
    "int. attic",
    "Ext. ROOF",
    "INT ATTIC",
    "EST. TOWN",
    "INT/EXT. VAN",
    "I/E VAN",
    "I./E. VAN",
    ".VOID",
  )
  row = each("", "7 ") + location
  expect speeches("ANN\nSay\n{row}") == ["ANN||Say {row}"]
  expect headings("ANN\nSay\n\n{row}").size == 2
}

test "INT. later in a row doesn't make it a heading" {
  row = each("THE INT. HALL", "7 8 INT. HALL", "!INT. HALL", "MINT. NOW", "INTO IT.")
  expect speeches("ANN\nSay\n{row}") == ["ANN||Say {row}"]
}

test "a dot after a word like a scene's number doesn't make action a heading" {
  source = """
    INT. HALL - DAY

    2 SHOTS RING OUT.

    3 men count to 3

    M1911 .45 on the table.

    ANN
    5 BY 5

    A2 SERIES OF SHOTS A2
    BOB
    Hi.

    7 .THE VOID

    ANN
    Bye.
    """
  expect headings(source) == ["1|INT. HALL - DAY", "A2|SERIES OF SHOTS", "7|THE VOID"]
  expect parse(source).scenes.map(scene => scene.lines.size) == [1, 1, 1]
  lead_in: List<Text> = ["2 SHOTS RING OUT.", "3 men count to 3", "M1911 .45 on the table."]
  expect parse(source).scenes[0].lines == [Line { speaker: "ANN", words: "5 BY 5", lead_in }]
}

// What a row is, when it has a blank one above it.
type Opens = always | if_number_is_new | no_scene

// % stands for a scene's number, and & for another.
table NumberedRow | text: Str             | opens: Opens      | heading: Str {
  hall            | "% INT. HALL %"       | :always           | "INT. HALL"
  car             | "% I/E CAR"           | :always           | "I/E CAR"
  dotted_car      | "% i./e. car %"       | :always           | "I./E. CAR"
  tagged_car      | "I./E. CAR #%#"       | :always           | "I./E. CAR"
  forced          | "% .the void"         | :always           | "THE VOID"
  forced_accent   | "%. .ÉTÉ"             | :always           | "ÉTÉ"
  forced_digit    | ".45 RANGE #%#"       | :always           | "45 RANGE"
  montage         | "% MONTAGE %"         | :if_number_is_new | "MONTAGE"
  continued       | "%  CONTINUED: (2) %" | :if_number_is_new | "CONTINUED: (2)"
  starred         | "%.\tOMITTED\t%. *"   | :if_number_is_new | "OMITTED"
  one_dot         | "%. McKAY'S DREAM %"  | :if_number_is_new | "MCKAY'S DREAM"
  tagged          | "% DAY 2 #%#"         | :if_number_is_new | "DAY 2"
  shots           | "% SHOTS RING OUT."   | :no_scene         | ""
  counting        | "% men count to %"    | :no_scene         | ""
  score           | "% BEATS &"           | :no_scene         | ""
  glued           | "% BEATS X%"          | :no_scene         | ""
  sum             | "% + %"               | :no_scene         | ""
  twice           | "% %"                 | :no_scene         | ""
  pistol          | "% .45 on the table." | :no_scene         | ""
  spaced          | "% . And then."       | :no_scene         | ""
  not_a_number    | "ONE BY ONE"          | :no_scene         | ""
}

table SceneNumber | text: Str {
  zero            | "0"
  one             | "1"
  inserted        | "A1"
  appended        | "12B"
}

test "each speech is in the scene of the last heading above it, and no other row opens one" (
  rows: List<(NumberedRow, SceneNumber, Bool)>,
) {
  var source = "", expected = List<(Text, Text, Int)>()
  if each(false, true) {
    source.add("ANN\nCold open.\n\n")
    expected.push(("0", "OPENING", 1))
  }

  for (row, number, has_outline) in rows {
    written = row.text.replace("%", number.text).replace("&", "99")
    is_new = expected.all(scene => scene.0 != number.text)
    if row.opens == :always or (row.opens == :if_number_is_new and is_new) {
      expected.push((number.text, row.heading, 0))
      source.add(if has_outline { "{written}\n= Later.\n" } else { "{written}\n" })
    } else {
      source.add("{written}\n\n")
    }

    // With no blank row above it, the same row is spoken, unless it has INT. or EXT.
    if expected.is_empty() { continue }
    source.add(if row == :hall { "ANN\nHi.\n\n" } else { "ANN\n{written}\n\n" })
    expected[expected.size - 1].2 += 1
  }

  scenes = parse(source).scenes
  expect scenes.map(scene => (scene.number, scene.heading, scene.lines.size)) == expected
  expect scenes.all(scene => speakers_of(scene.lines) == ["ANN"])
}
