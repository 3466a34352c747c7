import ./fixtures { backed_up, drawn, scene_with, with_two_drives }
import ./takes { Take }

// Card 0 has these takes in its second scene. Another card's take, in the first, has no backups.
fn obstacle(clips: List<Take>, lost: [Int] = []) -> NotReady? {
  script = [scene_with([drawn("|", card: 1)]), scene_with(clips)]
  why_not_wipe(script, with_two_drives(lost: lost), CardId(0))
}

const on_both = backed_up(drawn("|"), checked: [3, 4])

test "a card is ready once each take is checked on two drives, and none of the three is lost" {
  expect obstacle([on_both]) is none
  expect obstacle([on_both], lost: [0]) == :unreadable
  expect obstacle([on_both, on_both], lost: [each(3, 4)]) == :unchecked(2)
  expect obstacle([drawn("|", card: 2)]) == :empty
}

test "a take with no good picture holds a wipe up too" {
  clip = backed_up(drawn(each("X", "~", ".")), checked: [3], unchecked: [4])
  expect obstacle([on_both, clip]) == :unchecked(1)
}

test "a drive that a hand-written file names twice is still one drive" {
  expect obstacle([backed_up(drawn("|"), checked: [3, 3])]) == :unchecked(1)
}
