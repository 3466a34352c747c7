import ./fixtures { drawn, scene_with }

fn setup_after(count: Int) -> Text {
  unused_setup(
    scene_with(List.filled_by(count, at => drawn("|", setup: "1{setup_letters[at..at + 1]}")))
  )
}

expect setup_after(1) == "1B" and setup_after(8) == "1J" and setup_after(24) == "1AA"
