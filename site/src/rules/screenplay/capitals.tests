import ../scenes { Line, Scene }
import ../screenplay { parse, speeches }

test "MacLEOD speaks, but action that begins with a name is still action" {
  source = """
    INT. BUNKER - DAY

    B52 bombers pass overhead.

    McKay ducks.
    The lamp swings.

    DR. MacLEOD (O.S.)
    Stay down.
    """
  lead_in: List<Text> = ["B52 bombers pass overhead.", "McKay ducks. The lamp swings."]
  line = Line { speaker: "DR. MacLEOD", aside: "(O.S.)", words: "Stay down.", lead_in }
  expect parse(source).scenes
    == [Scene { number: "1", heading: "INT. BUNKER - DAY", lines: [line] }]
}

// Every mix of up to six capitals (X) and small letters (x) that counts as capitals.
const name_shapes: List<Text> = ["XxXX", "XxXXX", "XxXXXX", "XxxXX", "XxxXXX"]

test "a word counts as capitals by its shape, wherever it stands in a name" {
  var shape = ""
  for _ in 0..each(1..=6) { shape.add(each("X", "x")) }
  (capital, small) = each(("M", "c"), ("É", "è"), ("E\u{301}", "e\u{300}"))
  word = shape.replace("X", capital).replace("x", small)
  is_capitals = not shape.has('x') or name_shapes.has(shape)
  for form in ["%", "DR. %", "% AND %", "LEE-%", "%'S VOICE", "%, JR."] {
    name = form.replace("%", word)
    spoken: List<Text> = ["{name}|(cont'd)|Hi."]
    expect speeches("{name} (cont'd)\nHi.") == if is_capitals { spoken } else { [] }
    expect speeches("@{name} (cont'd)\nHi.") == spoken
  }
}

test "a word like McKAY doesn't make a name of the rest of its row" {
  row = each("McKAY ducks.", "Dr. McKAY", "McKAY's DOG", "McKAY ⅷ", "!McKAY", ">McKAY", "McKAY TO:")
  expect speeches("{row}\nThe lamp swings.").is_empty()
}
