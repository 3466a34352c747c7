import ./fixtures { drawn, scene_with }

fn setup_after(count: Int) -> Text {
  unused_setup(
    scene_with(List.filled_by(count, at => drawn("|", setup: "1{setup_letters[at..at + 1]}")))
  )
}

expect setup_after(1) == "1B" and setup_after(8) == "1J" and setup_after(24) == "1AA"

// Ann and Bob speak in turn, and their last two lines are off screen.
fn marks_going_again(drawing: Str, ticked: [Text]) -> List<Mark?> {
  var scene = scene_with([drawn(drawing)])
  for at in 4..6 { scene.lines[at].aside = "(O.S.)" }
  going_again(scene, drawn(drawing), CardId(0)).marks(scene, Stretch.between(0, 5), ticked)
}

test "a line that the repeated take didn't mark starts as in a new take" {
  expect marks_going_again("X~....", ["ANN"]) == drawn("|~|~~~").marks
  expect marks_going_again("x..||.", ["ANN", "BOB"]) == drawn("~||||~").marks
}

test "so do the lines of a speaker whose tick is changed, and nobody else's" {
  expect marks_going_again("~~|~|~", ["ANN", "BOB"]) == drawn("~||||~").marks
  expect marks_going_again("|~~|||", ["BOB"]) == drawn("~~~|~|").marks
}
