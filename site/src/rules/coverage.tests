import ./fixtures { backed_up, drawn, three_cards, with_two_drives }

test "only a straight, unspoiled stretch shows a line" {
  clips = [drawn("|~Xx.")]
  expect coverage_of(clips, three_cards(), 0) == :one_place(CardId(0))
  for line in [-1, 1, 2, 3, 4, 5] { expect coverage_of(clips, three_cards(), line) == :unseen }
}

test "two takes on one card still depend on that card" {
  clips = [drawn("||", card: 1), drawn("||", card: 1), drawn("~|", card: 2)]
  expect coverage_of(clips, three_cards(), 0) == :one_place(CardId(1))
  expect coverage_of(clips, three_cards(), 1) == :safe
}

test "a take on a lost or unknown card counts for nothing" {
  clips = [drawn("||", card: 1), drawn(".|", card: 2), drawn("||", card: 9)]
  expect coverage_of(clips, three_cards(lost: [1]), 0) == :unseen
  expect coverage_of(clips, three_cards(lost: [1]), 1) == :one_place(CardId(2))
}

test "a drive counts for a take that's checked on it, unless it's lost" {
  clips = [backed_up(drawn("|X~"), checked: [3], unchecked: [4])]
  expect coverage_of(clips, with_two_drives(), 0) == :safe
  expect coverage_of(clips, with_two_drives(lost: [3]), 0) == :one_place(CardId(0))
  expect coverage_of(clips, with_two_drives(lost: [0]), 0) == :one_place(CardId(3))
  expect coverage_of(clips, with_two_drives(lost: [0, 3]), 0) == :unseen
  for line in [1, 2] {
    expect coverage_of(clips, with_two_drives(), line) == :unseen
  }
}

test "takes from two cards that are left on one drive depend on that drive" {
  clips = [0, 1].map(card => backed_up(drawn("|", card: card), checked: [3]))
  expect coverage_of(clips, with_two_drives(lost: [0, 1]), 0) == :one_place(CardId(3))
}

test "one take makes a scene shot, even if it's wavy, spoiled or erased throughout" {
  expect coverage_of([], three_cards(), 0) == :not_shot
  expect coverage_of([drawn(each("~", "X", "."))], three_cards(), 0) == :unseen
}

test "a scene stays shot when its only card is lost" {
  expect coverage_of([drawn(each("|", "~"))], three_cards(lost: [0]), 0) == :unseen
}

test "a wiped card's scene is shot, whatever has become of its copies" {
  var cards = with_two_drives(lost: [3])
  cards[CardId(0)].is_wiped = true
  expect coverage_of([backed_up(drawn("~"), checked: [each(3, 4)])], cards, 0) == :unseen
  expect coverage_of([backed_up(drawn("|"), unchecked: [4])], cards, 0) == :unseen
  expect coverage_of([drawn("|")], cards, 0) == :unseen
}
