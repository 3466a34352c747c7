import ./fixtures { drawn, scene_with, three_cards }

// Card 0 alone has lines 1 and 2, and card 1 has line 4 and the second scene's. Both have line 3.
fn two_scenes() -> List<Scene> {
  [
    scene_with([drawn("|||X~"), drawn("|...."), drawn("..||.", card: 1), drawn("~x~X.", card: 2)]),
    scene_with([drawn("|", card: 1)]),
  ]
}

// The three totals, then each card's lines at stake, then the cards to back up first.
fn figures(lost: [Int]) -> (List<Int>, List<Int>, List<Int>) {
  cards = three_cards(lost: lost)
  totals = Tally(two_scenes(), cards)
  (
    [totals.unseen(), totals.in_one_place(), totals.safe()],
    [0, 1, 2].map(id => totals.lines_at_stake(CardId(id), two_scenes(), cards)),
    [0, 1, 2].filter(id => totals.is_riskiest(CardId(id), cards)),
  )
}

test "cards that tie are both to be backed up first" {
  expect figures([]) == ([1, 4, 1], [2, 2, 0], [0, 1])
}

test "a lost card's stake is what it would bring back, and it can't be backed up" {
  expect figures([0]) == ([3, 3, 0], [2, 3, 0], [1])
  expect figures([0, 1]) == ([6, 0, 0], [3, 3, 0], [])
}

test "the lines of a scene with no takes have a total of their own, whatever is lost" {
  script = two_scenes() + [Scene { ..two_scenes()[0], clips: [] }]
  totals = Tally(script, three_cards())
  expect [totals.unseen(), totals.in_one_place(), totals.safe(), totals.not_shot()] == [1, 4, 1, 5]
  after_loss = Tally(script, three_cards(lost: [1]))
  expect after_loss.unseen() == 3 and after_loss.not_shot() == 5
}

test "a script with no lines has nothing at stake" {
  totals = Tally([], three_cards())
  expect totals.unseen() == 0 and not totals.is_riskiest(CardId(0), three_cards())
}
