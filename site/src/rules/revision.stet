// Carries the takes over to a new draft of the script.
import ./line_pairs { has_same_dialogue, pair_lines }
import ./scenes { Line, Scene, is_same_speech }
import ./takes { Take }

part proofs/revision

// The scenes of `draft`, each with the takes of the scene at its origin in `script`.
pub fn with_takes_carried(script: [Scene], draft: [Scene], origins: [Int?]) -> List<Scene> {
  proved require origins.size == draft.size and are_distinct(origins, script.size)
  claim result.size == draft.size
  claim every at, origin in origins {
    clips = if origin is some(was) { carried(script[was], draft[at].lines) } else { [] }
    result[at] == Scene { ..draft[at], clips }
  }

  claim every scene in result {
    every clip in scene.clips { clip.marks.size == scene.lines.size }
  }

  // The warning counts the takes and the lined speeches of each scene that's cut, and the lined
  // speeches that each other scene drops.
  claim takes_lost(script, result) == sum_unpaired(script.map(take_count), origins)
  claim speeches_lost(script, result)
    == sum_unpaired(script.map(lined_count), origins)
      + sum_dropped(script.map(lined_count), origins, result.map(lined_count))

  // The harms would be a take or a mark that was never shot, and one that goes with no warning.
  claim are_within(result, script)
  claim takes_lost(script, result) > 0
    or speeches_lost(script, result) > 0
    or are_carried_whole(script, origins, result)

  var revised = List<Scene>()
  for at, scene in draft {
    invariant revised.size == at
      and every done in 0..at { follows(script, origins[done], revised[done]) }

    clips = if origins[at] is some(was) { carried(script[was], scene.lines) } else { [] }
    revised.push(Scene { ..scene, clips })
  }

  proof count_losses(script, origins, revised)
  revised
}

// The takes of a scene, redrawn beside its new lines.
pub fn carried(before: Scene, lines: [Line]) -> List<Take> {
  claim result.size == before.clips.size
  claim every index, clip in result {
    is_same_but_for_marks(clip, before.clips[index]) and clip.marks.size == lines.size
  }

  // A line has every mark of the old line that it's paired with, and no others.
  claim every at, origin in pair_lines(before.lines, lines) {
    every index, clip in before.clips {
      result[index].marks[at] == if origin is some(was) { clip.mark_at(was) } else { none }
    }
  }

  // If the dialogue hasn't changed, nor has any mark.
  claim if has_same_dialogue(before.lines, lines) {
    every index, clip in result {
      every at, mark in clip.marks { mark == before.clips[index].mark_at(at) }
    }
  }

  // The harm would be a line that looks covered, though nobody was filmed saying it.
  claim every index, clip in result {
    every at, mark in clip.marks {
      mark is none or any was, line in before.lines {
        is_same_speech(line, lines[at]) and before.clips[index].mark_at(was) == mark
      }
    }
  }

  // The lined speeches fall by just those that are left unpaired. If they don't fall, no mark is
  // lost.
  spec dropped = lined_count(before) - lined(lines, result).sum()
  claim dropped == sum_unpaired(lined(before.lines, before.clips), pair_lines(before.lines, lines))
  claim dropped > 0 or (dropped == 0 and is_within(before.lines, before.clips, lines, result))

  origins = pair_lines(before.lines, lines)
  clips = before.clips.map(clip => Take {
    slate: clip.slate,
    marks: origins.map(origin => clip.mark_at(try origin)),
    backups: clip.backups,
  })

  proof split_sum(lined(before.lines, before.clips), origins, lined(lines, clips))
  clips
}

// What a revision would take away, to be shown before it's made.
pub data Losses { clips: Int, lined_speeches: Int }

pub fn Losses.is_any(self) -> Bool { @clips > 0 or @lined_speeches > 0 }

pub fn losses(before: [Scene], after: [Scene]) -> Losses {
  claim result.clips == takes_lost(before, after)
  claim result.lined_speeches == speeches_lost(before, after)

  Losses {
    clips: before.sum(scene => scene.clips.size) - after.sum(scene => scene.clips.size),
    lined_speeches: before.sum(lined_speeches) - after.sum(lined_speeches),
  }
}

fn lined_speeches(scene: Scene) -> Int {
  claim result == lined_count(scene)

  List
    .filled_by(scene.lines.size, at => at)
    .count(at => scene.clips.any(clip => clip.mark_at(at) is not none))
}

// Each of these takes is in one of the other scenes, where it has each of its marks on the same
// speech.
pub spec fn are_within(scenes: [Scene], others: [Scene]) -> Bool {
  opaque
  every scene in scenes {
    scene.clips.is_empty() or any other in others {
      is_within(scene.lines, scene.clips, other.lines, other.clips)
    }
  }
}

// As `are_within`, and under the same heading too.
pub spec fn stay_under_heading(scenes: [Scene], others: [Scene]) -> Bool {
  every scene in scenes {
    scene.clips.is_empty() or any other in others {
      other.heading == scene.heading
        and is_within(scene.lines, scene.clips, other.lines, other.clips)
    }
  }
}

// As `are_within`, and in the scene that it's paired with.
pub spec fn are_carried_whole(script: [Scene], origins: [Int?], revised: [Scene]) -> Bool {
  every was, scene in script {
    scene.clips.is_empty() or any at, after in revised {
      origins.get(at) == some(some(was))
        and is_within(scene.lines, scene.clips, after.lines, after.clips)
    }
  }
}

spec fn is_within(lines: [Line], clips: [Take], other_lines: [Line], other_clips: [Take]) -> Bool {
  clips.size == other_clips.size and every index, clip in clips {
    is_same_but_for_marks(clip, other_clips[index]) and every at, line in lines {
      clip.mark_at(at) is none or any other_at, other in other_lines {
        is_same_speech(line, other) and other_clips[index].mark_at(other_at) == clip.mark_at(at)
      }
    }
  }
}

spec fn is_same_but_for_marks(one: Take, other: Take) -> Bool {
  one.slate == other.slate and one.backups == other.backups
}

pub spec fn takes_lost(before: [Scene], after: [Scene]) -> Int {
  before.map(take_count).sum() - after.map(take_count).sum()
}

pub spec fn speeches_lost(before: [Scene], after: [Scene]) -> Int {
  before.map(lined_count).sum() - after.map(lined_count).sum()
}

// Adds up the weights of the old scenes, or lines, that nothing is paired with.
spec fn sum_unpaired(weights: [Int], origins: [Int?]) -> Int {
  range_list(0, weights.size).sum(was => if origins.has(was) { 0 } else { weights[was] })
}

// Adds up how much less each new one weighs than the old one that it's paired with.
spec fn sum_dropped(before: [Int], origins: [Int?], after: [Int]) -> Int {
  require origins.size == after.size

  range_list(0, after.size).sum(at => weight_of(before, origins[at]) - after[at])
}

spec fn weight_of(weights: [Int], origin: Int?) -> Int {
  if origin is some(was) { weights.get(was) else 0 } else { 0 }
}

// For each line, 1 if some take has a mark on it, and otherwise 0.
spec fn lined(lines: [Line], clips: [Take]) -> List<Int> {
  range_list(0, lines.size)
    .map(at => if any clip in clips { clip.mark_at(at) is not none } { 1 } else { 0 })
}

spec fn take_count(scene: Scene) -> Int { scene.clips.size }
spec fn lined_count(scene: Scene) -> Int { lined(scene.lines, scene.clips).sum() }
