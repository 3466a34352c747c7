// Decides which scene of the script each scene of a new draft revises.
import ./scenes { Line, Scene, is_same_speech, speech }

// For each scene of `draft`, the position in `script` of the scene that it revises.
pub fn pair_scenes(script: [Scene], draft: [Scene]) -> List<Int?> {
  claim result.size == draft.size
  claim every at, origin in result {
    if origin is some(was) {
      0 <= was < script.size and are_related(script[was], draft[at])
    }
  }

  // The harm would be one scene's takes passing for the coverage of two.
  claim every later, origin in result {
    every earlier in 0..later { origin is none or origin != result[earlier] }
  }

  // A scene never counts as cut while one that's related to it counts as new.
  claim every was, before in script {
    every at, after in draft {
      if are_related(before, after) { result.has(was) or result[at] is not none }
    }
  }

  // A scene that's at most moved or renumbered is paired with itself, unless it has a double.
  claim every was, before in script {
    every at, after in draft {
      if before.heading == after.heading and before.lines == after.lines {
        result[at] == was or has_double(script, was, draft, at)
      }
    }
  }

  ranked = candidates(script, draft).sorted()
  origins = first_come(ranked, draft.size)
  prove every rank, pair in ranked {
    pair.is_changed
      or origins[pair.later] == pair.earlier
      or has_double(script, pair.earlier, draft, pair.later)
  } by {
    only_a_double_ranks_ahead(script, draft, ranked, rank)
  }

  origins
}

proof fn only_a_double_ranks_ahead(
  script: [Scene],
  draft: [Scene],
  ranked: [Candidate],
  rank: Int,
) {
  require every pair in ranked { is_candidate(pair, script, draft) }
  require 0 <= rank < ranked.size and every ahead in 0..=rank { ranked[ahead] <= ranked[rank] }

  spec own = ranked[rank]
  claim every pair in ranked[..=rank] {
    if not own.is_changed and (pair.earlier == own.earlier or pair.later == own.later) {
      is_double(script[pair.earlier], draft[pair.later])
    }
  }
}

// They share a heading, or most of the old scene's lines are still said.
spec fn are_related(before: Scene, after: Scene) -> Bool {
  before.heading == after.heading or shared_lines(before, after) * 2 > before.lines.size
}

spec fn shared_lines(one: Scene, other: Scene) -> Int {
  min(also_said(one.lines, other.lines), also_said(other.lines, one.lines))
}

spec fn also_said(lines: [Line], others: [Line]) -> Int {
  claim 0 <= result <= lines.size
  claim if lines == others { result == lines.size }

  lines.count(line => any other in others { is_same_speech(line, other) })
}

spec fn has_double(script: [Scene], was: Int, draft: [Scene], at: Int) -> Bool {
  require 0 <= was < script.size and 0 <= at < draft.size

  (any other, scene in script { other != was and is_double(scene, draft[at]) })
    or (any other, scene in draft { other != at and is_double(script[was], scene) })
}

// A number doesn't make a double, since inserting a scene can pass one scene's number to another.
spec fn is_double(one: Scene, other: Scene) -> Bool {
  one.heading == other.heading and one.lines == other.lines
}

// A pair of scenes that are related. The likeliest sorts first.
data Candidate { is_changed: Bool, unlikeness: Int, earlier: Int, later: Int }
Candidate is Ordered

fn candidates(script: [Scene], draft: [Scene]) -> List<Candidate> {
  claim every pair in result { is_candidate(pair, script, draft) }
  claim every was, before in script {
    every at, after in draft {
      if are_related(before, after) {
        any pair in result { pair.earlier == was and pair.later == at }
      }
    }
  }

  said_after = draft.map(said_in)
  var found = List<Candidate>()
  for earlier, before in script {
    said_before = said_in(before)
    for later, after in draft {
      score = likeness(before, after, count_shared(before, said_before, after, said_after[later]))
      if score > 0 {
        found.push(Candidate {
          is_changed: is_changed(before, after),
          unlikeness: -score,
          earlier,
          later,
        })
      }
    }
  }

  found
}

spec fn is_candidate(pair: Candidate, script: [Scene], draft: [Scene]) -> Bool {
  script.get(pair.earlier) is some(before)
    and draft.get(pair.later) is some(after)
    and are_related(before, after)
    and pair.is_changed == is_changed(before, after)
}

// Takes each pair in turn, unless one of its scenes has been paired already.
fn first_come(ranked: [Candidate], size: Int) -> List<Int?> {
  proved require every pair in ranked { 0 <= pair.later < size }
  claim result.size == size
  claim every at, origin in result {
    origin is none or any pair in ranked { origin == pair.earlier and at == pair.later }
  }

  claim every later, origin in result {
    every earlier in 0..later { origin is none or origin != result[earlier] }
  }

  claim every rank in 0..ranked.size { is_settled(ranked, rank, result) }

  var origins: List<Int?> = List.filled(size, none)
  for done, pair in ranked {
    // No pair is ever undone, so one that's settled stays so.
    invariant every rank in 0..done { is_settled(ranked, rank, origins) }
    invariant every at, origin in origins {
      origin is none
        or any rank in 0..done { origin == ranked[rank].earlier and at == ranked[rank].later }
    }

    if origins[pair.later] is none and not origins.has(pair.earlier) {
      origins[pair.later] = pair.earlier
    }
  }

  origins
}

// This pair was taken, or a likelier one took one of its scenes.
spec fn is_settled(ranked: [Candidate], rank: Int, origins: [Int?]) -> Bool {
  require 0 <= rank < ranked.size

  any ahead in 0..=rank {
    origins.get(ranked[ahead].later) == some(some(ranked[ahead].earlier))
      and (ranked[ahead].earlier == ranked[rank].earlier
        or ranked[ahead].later == ranked[rank].later)
  }
}

type Said = Set<(Text, Text)>

spec fn is_said_in(said: Said, scene: Scene) -> Bool {
  every line: Line {
    said.has(speech(line)) == any other in scene.lines { is_same_speech(line, other) }
  }
}

fn said_in(scene: Scene) -> Said {
  claim is_said_in(result, scene)

  Set.of(scene.lines.map(speech))
}

// This counts from both sides, so that a scene can't seem to share more by repeating one speech.
fn count_shared(before: Scene, said_before: Said, after: Scene, said_after: Said) -> Int {
  proved require is_said_in(said_before, before) and is_said_in(said_after, after)
  claim result == shared_lines(before, after)

  repeated = after.lines.count(line => said_before.has(speech(line)))
  if repeated == 0 { return 0 }
  min(repeated, before.lines.count(line => said_after.has(speech(line))))
}

// Headings repeat and numbers shift, so shared dialogue counts for the most. Scenes that share
// neither a heading nor most of their dialogue are unrelated.
fn likeness(before: Scene, after: Scene, shared: Int) -> Int {
  is_same_heading = before.heading == after.heading
  if not is_same_heading and shared * 2 <= before.lines.size { return 0 }
  shared * 3 + [is_same_heading, before.number == after.number].count(is_same => is_same)
}

// This outranks any likeness, so that a scene that's at most renumbered is paired with itself.
fn is_changed(before: Scene, after: Scene) -> Bool {
  before.heading != after.heading or before.lines != after.lines
}
