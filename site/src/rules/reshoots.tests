import ./fixtures { backed_up, drawn, scene_with, three_cards, with_two_drives }

fn labels(entries: [Reshoot]) -> List<Text> {
  entries.map(entry => "{entry.scene}: {entry.stretch.label()}")
}

test "neighbors form one entry, whatever went wrong with each" {
  scene = scene_with([drawn("|~X..|~"), drawn("....|..", card: 1, setup: "1B")])
  entries = reshoot_list([scene], three_cards(lost: [1]))
  expect labels(entries) == ["0: lines 2–5", "0: line 7"]
  expect entries[0].causes
    == ["Never on camera", "Soft focus in 1A-1", "Never shot", "Card A001 lost"]
  expect entries[0].setups == ["1A", "1B"]
  expect entries[0].lines == scene.lines[1..5]
  expect entries[1].setups.is_empty()
}

test "an entry never runs on into the next scene" {
  script = [
    scene_with([drawn("|~")]),
    Scene { number: "2", heading: "EXT. SEA" },
    scene_with([drawn("~|")]),
  ]
  expect labels(reshoot_list(script, three_cards())) == ["0: line 2", "2: line 1"]
}

test "action between two speeches doesn't part them" {
  var scene = scene_with([drawn("~~")])
  scene.lines[1].lead_in = ["A pause."]
  expect labels(reshoot_list([scene], three_cards())) == ["0: lines 1–2"]
}

test "losing a card can join two entries into one" {
  script = [scene_with([drawn("~|~")])]
  expect labels(reshoot_list(script, three_cards())) == ["0: line 1", "0: line 3"]
  expect labels(reshoot_list(script, three_cards(lost: [0]))) == ["0: lines 1–3"]
}

test "a take with no place names its card, and then each drive that has it, in the drives' order" {
  script = [scene_with([backed_up(drawn("|X"), checked: [4], unchecked: [3])])]
  expect reshoot_list(script, with_two_drives(lost: [0, 4]))[0].causes
    == ["Card A000 lost", "Unchecked copy on D3", "Drive D4 lost", "Soft focus in 1A-1"]
  expect reshoot_list(script, with_two_drives(lost: [0, 3, 4]))[0].causes
    == ["Card A000 lost", "Drive D3 lost", "Drive D4 lost", "Soft focus in 1A-1"]
  expect reshoot_list(script, with_two_drives(lost: [0]))[0].causes == ["Soft focus in 1A-1"]
}

test "a scene with dialogue and no takes has one entry, apart from the reshoots" {
  shot = scene_with([drawn("|~|")])
  unshot = Scene { ..shot, clips: [] }
  script = [unshot, shot, Scene { number: "2", heading: "EXT. SEA" }, unshot]
  expect labels(reshoot_list(script, three_cards())) == ["1: line 2"]
  entries = not_shot_list(script, three_cards(lost: [each(0, 1)]))
  expect labels(entries) == ["0: lines 1–3", "3: lines 1–3"]
  expect entries.all(entry => entry.causes == ["Not shot yet"] and entry.lines == shot.lines)
}
