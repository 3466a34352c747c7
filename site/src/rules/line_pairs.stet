// Decides which line of a scene each line of its revision was.
import diff { ItemChange }
import ./scenes { Line, is_same_speech, speech }

// For each line of `after`, its position in `before`, unless it's new, reworded or moved.
pub fn pair_lines(before: [Line], after: [Line]) -> List<Int?> {
  claim is_pairing(result, before, after)

  // The same speech is only left unpaired if another pair is in the way.
  claim every at in 0..after.size { has_no_room(result, before, after, at) }

  // If the dialogue hasn't changed, each line is paired with itself, even one that's said twice.
  claim if has_same_dialogue(before, after) {
    every at, origin in result { origin == at }
  }

  (said_before, said_after) = (before.map(speech), after.map(speech))
  if said_before == said_after { return List.filled_by(after.size, at => some(at)) }
  with_gaps_filled(checked(diff.items(said_before, said_after), before, after), before, after)
}

pub spec fn has_same_dialogue(before: [Line], after: [Line]) -> Bool {
  before.size == after.size and every at, line in after { is_same_speech(before[at], line) }
}

// Each pair is the same speech. The pairs are in order, so no old line is in two of them.
pub spec fn is_pairing(origins: [Int?], before: [Line], after: [Line]) -> Bool {
  origins.size == after.size and every at, origin in origins {
    if origin is some(was) {
      0 <= was < before.size
        and is_same_speech(before[was], after[at])
        and every above in 0..at { (origins[above] else -1) < was }
    }
  }
}

// Any old line that this one could be paired with would cross another pair, or share a line with
// it.
spec fn has_no_room(origins: [Int?], before: [Line], after: [Line], at: Int) -> Bool {
  require 0 <= at < after.size

  every was, line in before {
    if is_same_speech(line, after[at]) {
      any other, origin in origins {
        origin is some(paired)
          and not (other < at and paired < was)
          and not (other > at and paired > was)
      }
    }
  }
}

// The diff proposes the pairs, and this keeps those that are in order and are the same speech.
fn checked(changes: [ItemChange], before: [Line], after: [Line]) -> List<Int?> {
  claim is_pairing(result, before, after)

  var origins: List<Int?> = List.filled(after.size, none)
  var last_was = -1, last_at = -1
  for change in changes {
    invariant every at, origin in origins {
      if origin is some(was) { at <= last_at and was <= last_was }
    }

    :same(was, at) = change else continue
    is_in_order = last_was < was < before.size and last_at < at < after.size
    if is_in_order and speech(before[was]) == speech(after[at]) {
      origins[at] = was
      (last_was, last_at) = (was, at)
    }
  }

  origins
}

// Pairs what's left between each two pairs, since the diff of a long rewrite may miss some lines.
fn with_gaps_filled(take origins: List<Int?>, before: [Line], after: [Line]) -> List<Int?> {
  proved require is_pairing(origins, before, after)
  claim is_pairing(result, before, after)
  claim every at in 0..after.size { has_no_room(result, before, after, at) }

  said_before = Set.of(before.map(speech))
  var from = 0
  for at, line in after {
    invariant is_pairing(origins, before, after)
    invariant every done in 0..at { has_no_room(origins, before, after, done) }
    invariant every done in 0..at { (origins[done] else -1) < from }
    invariant from == 0 or any done in 0..at { origins[done] == from - 1 }

    said = speech(line)
    if origins[at] is none and said_before.has(said) {
      to = next_origin(origins, at) else before.size
      if before[from..to].find_where(other => speech(other) == said) is some(offset) {
        origins[at] = from + offset
      }
    }

    if origins[at] is some(was) { from = was + 1 }
  }

  origins
}

fn next_origin(origins: [Int?], at: Int) -> Int? {
  origins[at + try origins[at..].find_where(origin => origin is not none)]
}
