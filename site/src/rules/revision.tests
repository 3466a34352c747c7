import ./fixtures { drawn }
import ./production { Production }
import ./takes { Mark }

// Each letter of `said` is a speech.
fn written(location: Str, said: Str) -> Text {
  var text = "INT. {location}\n\n"
  for letter in said.chars { text.add("ANN\n{letter}\n\n") }
  text
}

// Two scenes in one location are shot, and then the script becomes `source`.
fn takes_after(source: Str) -> List<List<Take>> {
  var film = Production(written("HALL", "abc") + written("HALL", "de"))
  film.add_take(0, drawn("|~X"))
  film.add_take(1, drawn("x|"))
  _ = film.revise(source)
  film.script.map(scene => scene.clips)
}

test "marks follow their lines, and a new or reworded line has none" {
  expect takes_after(written("HALL", "zayc") + written("HALL", "e"))
    == [[drawn(".|.X")], [drawn("|")]]
}

test "takes follow their scene when it's moved, renumbered or renamed" {
  source = written("HALL", "z") + written("HALL", "de") + written("PORCH", "abc")
  expect takes_after(source) == [[], [drawn("x|")], [drawn("|~X")]]
}

test "a cut scene's takes go, and a copy of a scene gets none of its marks" {
  expect takes_after(written("HALL", "de") + written("YARD", "a")) == [[drawn("x|")], []]
  expect takes_after(written("HALL", "abc").repeat(2))[1] == [drawn("...")]
}

test "a star doesn't move a take to another scene of the same number and heading" {
  var film = Production("8 {written("HALL", "a")}8 {written("HALL", "aa")}")
  film.add_take(0, drawn("|"))
  _ = film.revise("{film.source}*")
  expect film.script.map(scene => scene.clips) == [[drawn("|")], []]
}

test "a new scene can't take an unchanged one's takes by repeating its dialogue" {
  source = written("HALL", "abc") + written("HALL", "de") + written("YARD", "ded")
  expect takes_after(source) == [[drawn("|~X")], [drawn("x|")], []]
}

test "a new scene can't take them by having that scene's old number either" {
  source = written("HALL", "abc") + written("YARD", "dez") + written("HALL", "de")
  expect takes_after(source) == [[drawn("|~X")], [], [drawn("x|")]]
}

test "two scenes that differ only in their action don't swap takes when they're renumbered" {
  mornings = "INT. BED\n\nShe wakes.\n\nANN\nNo.\n\nINT. BED\n\nShe wakes, bleeding.\n\nANN\nNo."
  var film = Production(mornings)
  film.add_take(0, drawn("|"))
  _ = film.revise("EXT. YARD\n\n{mornings}")
  expect film.script.map(scene => scene.clips) == [[], [drawn("|")], []]
}

test "a cut scene's takes don't go to one that only repeats a line of it" {
  expect takes_after(written("YARD", "aa") + written("HALL", "de")) == [[], [drawn("x|")]]
}

type Word = a | b
data Sketch { is_numbered: Bool, location: Word, said: List<Word> }

test "a draft that only adds or clears stars changes no scene or take" (sketches: List<Sketch>) {
  var source = ""
  for sketch in sketches {
    if sketch.is_numbered { source.add("2 ") }
    source.add(written(sketch.location.name, sketch.said.map(word => word.name).join("")))
  }

  var film = Production(source)
  for at, sketch in sketches {
    drawing = "|~X.x".repeat(sketch.said.size)
    film.add_take(at, drawn(drawing[..sketch.said.size], setup: "{at}"))
  }

  lined = copy film.script
  for draft in [source.replace("\n", " *\n"), source] {
    warnings = film.revise(draft)
    expect warnings.moves.is_empty() and warnings.recounts.is_empty()
    expect film.script == lined
  }
}

// Every speech and every take of this film is one of a kind, so a test can look for each by name.
// Nothing has a mark on c, and the last scene has a take but no dialogue.
fn one_of_each() -> Production {
  var film = Production(written("HALL", "abcd") + written("HALL", "ef") + written("YARD", ""))
  for at, (scene, drawing) in [(0, "|~.."), (0, ".X.x"), (1, "x|"), (2, "")] {
    film.add_take(scene, drawn(drawing, setup: "{at}"))
  }

  film
}

// Each mark, with its take's setup and its line's words.
fn marks_in(film: Production) -> List<(Text, Text, Mark)> {
  var found = List<(Text, Text, Mark)>()
  for scene in film.script {
    for clip in scene.clips {
      for at, mark in clip.marks {
        if mark is some(made) { found.push((clip.slate.setup, scene.lines[at].words, made)) }
      }
    }
  }

  found
}

type Location = hall | yard | porch
type Letter = a | b | c | d | e | f | z

test "the warning counts just what any draft takes away" (draft: List<(Location, List<Letter>)>) {
  before = one_of_each()
  var after = copy before
  warnings = after.revise(
    draft
      .map(((location, said)) => written(location.name, said.map(letter => letter.name).join("")))
      .join("")
  )

  kept = marks_in(after)
  expect kept.all(mark => marks_in(before).has(mark) and kept.count(other => other == mark) == 1)
  setups = after.script.flat_map(scene => scene.clips.map(clip => clip.slate.setup))
  expect warnings.lost == Losses {
    clips: ["0", "1", "2", "3"].count(setup => not setups.has(setup)),
    lined_speeches: Set.of(
      marks_in(before).filter(mark => not kept.has(mark)).map(mark => mark.1)
    ).size,
  }
}

test "a line keeps its marks through a new direction or action, but not a new speaker" {
  edited =
    written("HALL", "abc").replace("ANN\na", "Rain.\n\nANN (O.S.)\na").replace("ANN\nb", "BOB\nb")
  expect takes_after(edited) == [[drawn("|.X")]]
}

test "a line that's moved past others loses its marks" {
  expect takes_after(written("HALL", "bca")) == [[drawn("~X.")]]
}

test "rewording a line first, and adding the scene that has it second, moves no take" {
  var film = Production(written("HALL", "a"))
  film.add_take(0, drawn("|"))
  for draft in [written("HALL", "z"), written("HALL", "z") + written("BEACH", "a")] {
    expect film.revise(draft).moves.is_empty()
  }

  expect film.script.map(scene => scene.clips) == [[drawn(".")], []]
}

// `is_extra` says that only one of two drafts has the line.
data Spoken { speaker: Word, words: Word, is_shot: Bool, is_extra: Bool }

// Each line's direction tells it from its repeats.
fn hall_with(lines: [Spoken], has_extras: Bool) -> Text {
  var text = "INT. HALL"
  for at, line in lines {
    if line.is_extra and not has_extras { continue }
    text.add("\n\n@{line.speaker.name}\n({at})\n{line.words.name}")
  }

  text
}

fn directions_shot(scene: Scene) -> List<Text> {
  scene.line_positions().filter(at => scene.clips[0].shows(at)).map(at => scene.lines[at].aside)
}

test "cutting or adding lines passes no mark to another line without a warning" (
  lines: List<Spoken>,
  is_cut: Bool,
) {
  var film = Production(hall_with(lines, is_cut))
  shot = lines.filter(line => is_cut or not line.is_extra)
  film.add_take(0, drawn(shot.map(line => if line.is_shot { "|" } else { "." }).join("")))
  before = directions_shot(film.script[0])
  no_warning = film.revise(hall_with(lines, is_cut))
  warnings = film.revise(hall_with(lines, not is_cut))
  expect warnings != no_warning or directions_shot(film.script[0]) == before
}
