import ./fixtures { drawn, three_cards }

test "only a straight, unspoiled stretch shows a line" {
  clips = [drawn("|~Xx.")]
  expect coverage_of(clips, three_cards(), 0) == :one_card(CardId(0))
  for line in [-1, 1, 2, 3, 4, 5] { expect coverage_of(clips, three_cards(), line) == :unseen }
}

test "two takes on one card still depend on that card" {
  clips = [drawn("||", card: 1), drawn("||", card: 1), drawn("~|", card: 2)]
  expect coverage_of(clips, three_cards(), 0) == :one_card(CardId(1))
  expect coverage_of(clips, three_cards(), 1) == :safe
}

test "a take on a lost or unknown card counts for nothing" {
  clips = [drawn("||", card: 1), drawn(".|", card: 2), drawn("||", card: 9)]
  expect coverage_of(clips, three_cards(lost: [1]), 0) == :unseen
  expect coverage_of(clips, three_cards(lost: [1]), 1) == :one_card(CardId(2))
}

expect coverage_of([], three_cards(), 0) == :unseen
