import json
import ./fixtures { drawn, picked }
import ./production { Production }

// The film as the page saved it before it knew of stars, which is how it still reads a dagger. Each
// line has a take of its own.
fn saved_as_text(source: Str) -> Production {
  var film = Production("INT. HALL\n\n{source.replace("*", "†")}")
  size = film.script[0].lines.size
  for at in 0..size {
    film.add_take(
      0,
      drawn("|".pad_start(at + 1, fill: '.') + ".".repeat(size - at - 1), setup: "{at}"),
    )
  }

  json.decode<Production>(json.encode(film).replace("†", "*"))
}

fn keeps_its_takes(source: Str) -> Bool {
  saved = saved_as_text(source)
  var film = copy saved
  _ = film.revise(saved.source)
  film.script[0].clips == saved.script[0].clips
}

test "a saved line isn't taken for another speaker's that's spelled the same" {
  expect keeps_its_takes("ANN *\nMARIE stop!\n\nANN MARIE\nstop!")
}

test "a saved line isn't taken for one that differs by a star or a caret that's spoken" {
  expect keeps_its_takes("ANN\n2 * 3 *\n\nANN\n2 3")
  expect keeps_its_takes("ANN\n2 *\n3\n\nANN\n2 * 3")
  expect keeps_its_takes("ANN\n2^3 *\n\nANN\n23")
}

const cues: List<Text> = ["ANN", "ANN MARIE", "ANN (low)", "ANN ^", "ANN (low)^", "@ANN"]
const spoken_rows: List<Text> = ["MARIE", "(low)", "2", "3", "2 3", "2 * 3", "2^3", "23"]

data Row { kind: u8, is_starred: Bool }

fn written(row: Row, kinds: [Text]) -> Text {
  "{picked(kinds, row.kind)}{if row.is_starred { " *" } else { "" }}\n"
}

test "whichever rows were saved with stars, each mark stays on its line" (
  speeches: List<(Row, Row, Row?)>,
) {
  var source = ""
  for (cue, first, second) in speeches {
    source.add("\n{written(cue, cues)}{written(first, spoken_rows)}")
    if second is some(row) { source.add(written(row, spoken_rows)) }
  }

  expect keeps_its_takes(source)
}

test "a saved heading isn't taken for another that its closing number happens to spell" {
  saved = saved_as_text("14 INT. ROOM 14 *\n\n15 INT. ROOM 1 15")
  expect with_stars_cleared(saved.script, saved.source).map(scene => scene.heading)
    == ["INT. HALL", "INT. ROOM", "INT. ROOM 1"]
}
