// Short ways to write takes, cards and generated scripts in tests.
import ./cards { Card, CardId, Cards }
import ./production { Production }
import ./scenes { Line, Scene }
import ./takes { Backup, Mark, Slate, Take }

// Each character of `drawing` is a line: | is straight, ~ is wavy, X is straight but spoiled, x is
// wavy and spoiled, and a dot is blank.
pub fn drawn(drawing: Str, card: Int = 0, setup: Str = "1A") -> Take {
  Take { slate: Slate { setup, number: 1, card: CardId(card) }, marks: drawing.bytes.map(mark_for) }
}

table mark_for(symbol: u8) -> Mark? {
  '|'  => Mark { is_on_camera: true }
  '~'  => Mark { is_on_camera: false }
  'X'  => Mark { is_on_camera: true, flaw: :focus }
  'x'  => Mark { is_on_camera: false, flaw: :focus }
  else => none
}

// The cards A000, A001 and A002.
pub fn three_cards(lost: [Int] = []) -> Cards {
  Map.of([0, 1, 2], id => (CardId(id), Card { label: "A00{id}", is_lost: lost.has(id) }))
}

// Those cards, and then the drives D3 and D4.
pub fn with_two_drives(lost: [Int] = []) -> Cards {
  var cards = three_cards(lost: lost)
  for id in [3, 4] {
    cards[CardId(id)] = Card { label: "D{id}", is_lost: lost.has(id), kind: :drive }
  }

  cards
}

pub fn backed_up(take clip: Take, checked: [Int] = [], unchecked: [Int] = []) -> Take {
  for id in checked {
    clip.backups.push(Backup { drive: CardId(id), is_checked: true })
  }

  for id in unchecked {
    clip.backups.push(Backup { drive: CardId(id), is_checked: false })
  }

  clip
}

// A scene that's as long as its takes, in which Ann and Bob speak in turn.
pub fn scene_with(clips: List<Take>) -> Scene {
  lines = List.filled_by(clips[0].marks.size, at => Line {
    speaker: if at % 2 == 0 { "ANN" } else { "BOB" },
    words: "Line {at + 1}.",
  })

  Scene { number: "1", heading: "INT. HALL", lines, clips }
}

pub fn add_checked_copy(edit film: Production, card: CardId, drive: CardId) {
  film.back_up(card, drive)
  film.mark_checked(card, drive)
}

// Any generated byte picks one of the choices.
pub fn picked(choices: [Text], pick: u8) -> Text { choices[Int(pick) % choices.size] }
