// What the form says of a revision before it's made. In each function here, `origins` has the
// position in `script` of the scene that each scene of `revised` took its takes from.
import ./revision {
  Losses, are_carried_whole, are_distinct, losses, speeches_lost, stay_under_heading, takes_lost,
}
import ./scenes { Line, Scene, is_same_speech, speech }

pub data Warnings { lost: Losses, moves: List<Move>, recounts: Set<Recount> }

pub spec fn is_silent(warnings: Warnings) -> Bool {
  not warnings.lost.is_any() and warnings.moves.is_empty() and warnings.recounts.is_empty()
}

pub fn warnings_about(script: [Scene], origins: [Int?], revised: [Scene]) -> Warnings {
  proved require origins.size == revised.size and are_distinct(origins, script.size)
  claim result.lost.clips == takes_lost(script, revised)
  claim result.lost.lined_speeches == speeches_lost(script, revised)
  claim are_the_moves(result.moves, script, origins, revised)
  claim are_the_recounts(result.recounts, script, origins, revised)

  // The harm would be a take that covers a line under another heading, with nobody told.
  claim if is_silent(result) and are_carried_whole(script, origins, revised) {
    stay_under_heading(script, revised)
  }

  Warnings {
    lost: losses(script, revised),
    moves: moves(script, origins, revised),
    recounts: recounts(script, origins, revised),
  }
}

// The takes of the scene at position `was` go to a scene with another heading.
pub data Move { was: Int, clips: Int, from: NumberedHeading, to: NumberedHeading }
pub data NumberedHeading { number: Text, heading: Text }

fn moves(script: [Scene], origins: [Int?], revised: [Scene]) -> List<Move> {
  proved require origins.size == revised.size and are_distinct(origins, script.size)
  claim are_the_moves(result, script, origins, revised)

  var found = List<Move>()
  for was, before in script {
    after = revised[origins.find(was) else continue]
    if before.clips.is_empty() or after.heading == before.heading { continue }
    found.push(Move {
      was,
      clips: before.clips.size,
      from: numbered_heading(before),
      to: numbered_heading(after),
    })
  }

  found
}

fn numbered_heading(scene: Scene) -> NumberedHeading {
  NumberedHeading { number: scene.number, heading: scene.heading }
}

// Each scene whose takes go to another heading is listed, in the old script's order, and no other.
pub spec fn are_the_moves(
  listed: [Move],
  script: [Scene],
  origins: [Int?],
  revised: [Scene],
) -> Bool {
  (every at, after in revised {
    if origins.get(at) is some(some(was)) and script.get(was) is some(before) {
      if before.clips.size > 0 and before.heading != after.heading {
        any move in listed { move.was == was }
      }
    }
  })
    and (every move in listed {
      script.get(move.was) is some(before) and any at, after in revised {
        origins.get(at) == some(some(move.was)) and describes(move, before, after)
      }
    })
    and every later, move in listed {
      every earlier in 0..later { listed[earlier].was < move.was }
    }
}

spec fn describes(move: Move, before: Scene, after: Scene) -> Bool {
  move.clips == before.clips.size > 0
    and move.from == NumberedHeading { number: before.number, heading: before.heading }
    and move.to == NumberedHeading { number: after.number, heading: after.heading }
    and before.heading != after.heading
}

// A speech that has a mark in the revised scene at position `at`, and is said there a different
// number of times than before. The script can't tell which of its repeats were shot.
pub data Recount { at: Int, scene_number: Text, speaker: Text, words: Text }

fn recounts(script: [Scene], origins: [Int?], revised: [Scene]) -> Set<Recount> {
  proved require origins.size == revised.size and are_distinct(origins, script.size)
  claim are_the_recounts(result, script, origins, revised)

  var found = List<Recount>()
  for at, after in revised {
    invariant every recount: Recount {
      found.has(recount) == (recount.at < at and is_due(recount, script, origins, revised))
    }

    if origins[at] is some(was) { found.append(recounts_in(script[was], after, at)) }
  }

  Set.of(found)
}

fn recounts_in(before: Scene, after: Scene, at: Int) -> List<Recount> {
  claim every recount: Recount {
    result.has(recount) == (recount.at == at and is_recounted(recount, before, after))
  }

  (counts_before, counts_after) = (speech_counts(before.lines), speech_counts(after.lines))
  var found = List<Recount>()
  for index, line in after.lines {
    said = speech(line)
    if (counts_before.get(said) else 0) == (counts_after.get(said) else 0) { continue }
    if after.clips.any(clip => clip.mark_at(index) is not none) {
      found.push(Recount {
        at,
        scene_number: after.number,
        speaker: line.speaker,
        words: line.words,
      })
    }
  }

  found
}

fn speech_counts(lines: [Line]) -> Map<(Text, Text), Int> {
  claim every line: Line { (result.get(speech(line)) else 0) == times_said(line, lines) }

  var counts = Map<(Text, Text), Int>()
  for line in lines { counts.get_or_insert(speech(line), 0) += 1 }
  counts
}

// Each such speech is named, and no other.
pub spec fn are_the_recounts(
  named: Set<Recount>,
  script: [Scene],
  origins: [Int?],
  revised: [Scene],
) -> Bool {
  every recount: Recount {
    named.has(recount) == is_due(recount, script, origins, revised)
  }
}

spec fn is_due(recount: Recount, script: [Scene], origins: [Int?], revised: [Scene]) -> Bool {
  origins.get(recount.at) is some(some(was))
    and script.get(was) is some(before)
    and revised.get(recount.at) is some(after)
    and is_recounted(recount, before, after)
}

spec fn is_recounted(recount: Recount, before: Scene, after: Scene) -> Bool {
  recount.scene_number == after.number and any index, line in after.lines {
    line.speaker == recount.speaker
      and line.words == recount.words
      and times_said(line, before.lines) != times_said(line, after.lines)
      and any clip in after.clips { clip.mark_at(index) is not none }
  }
}

spec fn times_said(line: Line, lines: [Line]) -> Int {
  lines.count(other => is_same_speech(line, other))
}
