import ./fixtures { drawn }

test "each pen changes just what it's drawn over" {
  before = drawn("~|~Xx.X")
  middle = Stretch.between(5, 1)
  expect with_stroke(before, :straight, middle) == drawn("~||XX|X")
  expect with_stroke(before, :wavy, middle) == drawn("~~~xx~X")
  expect with_stroke(before, :spoil(:focus), middle) == drawn("~XxXx.X")
  expect with_stroke(before, :unspoil, middle) == drawn("~|~|~.X")
  expect with_stroke(before, :erase, middle) == drawn("~.....X")
}
