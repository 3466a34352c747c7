// Neighboring lines of one scene, by their positions in it. Both ends are included.
pub data Stretch { first: Int, last: Int }

pub fn Stretch.between(one: Int, other: Int) -> Stretch {
  claim every line: Int {
    result.has(line) == (one <= line <= other or other <= line <= one)
  }

  Stretch { first: min(one, other), last: max(one, other) }
}

pub fn Stretch.has(self, line: Int) -> Bool {
  claim result == not (line < @first or line > @last)

  @first <= line <= @last
}

pub fn Stretch.line_count(self) -> Int { @last - @first + 1 }

// People count lines from 1.
pub fn Stretch.label(self) -> Text {
  if @first == @last { "line {@first + 1}" } else { "lines {@first + 1}–{@last + 1}" }
}

// Joins the flagged lines into the longest stretches that they make.
pub fn runs(flags: [Bool]) -> List<Stretch> {
  claim every run in result { 0 <= run.first <= run.last < flags.size }
  claim every line in 0..flags.size {
    flags[line] == (any run in result { run.has(line) })
  }

  claim are_apart(result)

  var found = List<Stretch>()
  for line, is_flagged in flags {
    if not is_flagged { continue }
    if found.last()?.last == line - 1 {
      found[found.size - 1].last = line
    } else {
      found.push(Stretch { first: line, last: line })
    }
  }

  found
}

// The stretches are in order, and no two of them overlap or touch.
pub spec fn are_apart(found: [Stretch]) -> Bool {
  every later in 0..found.size {
    every earlier in 0..later { found[earlier].last + 1 < found[later].first }
  }
}

expect runs([]).is_empty()
expect runs([true, true, false, true]).map(run => run.label()) == ["lines 1–2", "line 4"]
