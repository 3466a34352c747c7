// Two speakers and two words, so that lines often repeat, or differ in just one of those.
data Said { is_ann: Bool, is_yes: Bool }
type Dialogue = List<Said> where it.size <= 7

fn lines_for(dialogue: [Said]) -> List<Line> {
  dialogue.map(said => Line { speaker: "{said.is_ann}", words: "{said.is_yes}" })
}

fn most_in_order(before: [Said], after: [Said]) -> Int {
  if before.is_empty() or after.is_empty() { return 0 }
  if before[0] == after[0] { return 1 + most_in_order(before[1..], after[1..]) }
  max(most_in_order(before[1..], after), most_in_order(before, after[1..]))
}

test "as many lines are paired as could be" (before: Dialogue, after: Dialogue) {
  origins = pair_lines(lines_for(before), lines_for(after))
  expect origins.count(origin => origin is not none) == most_in_order(before, after)
}

fn spoken(letters: Str) -> List<Line> {
  letters.char_list().map(letter => Line { speaker: "ANN", words: "{letter}" })
}

test "a line that's said twice is told apart by its neighbors" {
  expect pair_lines(spoken("ayby"), spoken("by")) == [some(2), some(3)]
}

test "a line that the diff missed is paired, unless it has moved past another" {
  expect with_gaps_filled([none, some(1), none, none], spoken("abc"), spoken("cbac"))
    == [none, some(1), none, some(2)]
}
