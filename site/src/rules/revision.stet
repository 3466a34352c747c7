// Carries the takes over to a new draft of the script.
import diff
import ./scenes { Line, Scene, speech }
import ./takes { Mark, Take }

// The takes of a scene, redrawn beside its new lines.
pub fn carried(before: Scene, lines: [Line]) -> List<Take> {
  claim result.size == before.clips.size
  claim every index, clip in result {
    clip.slate == before.clips[index].slate and clip.marks.size == lines.size
  }

  // The harm would be a line that looks covered, though nobody was filmed saying it.
  claim every index, clip in result {
    every at, mark in clip.marks {
      mark is none or any was, line in before.lines {
        speech(line) == speech(lines[at]) and before.clips[index].mark_at(was) == mark
      }
    }
  }

  origins = pair_lines(before.lines, lines)
  before.clips.map(clip => Take {
    slate: clip.slate,
    marks: List.filled_by(lines.size, at => carried_mark(before, clip, lines[at], origins.get(at))),
  })
}

// The diff proposes where a line came from, and this checks that it's the same speech.
fn carried_mark(before: Scene, clip: Take, line: Line, origin: Int?) -> Mark? {
  was = try origin
  if speech(try before.lines.get(was)) == speech(line) { clip.mark_at(was) } else { none }
}

// The old position of each line that's unchanged, by its new one.
fn pair_lines(before: [Line], after: [Line]) -> Map<Int, Int> {
  var origins = Map<Int, Int>()
  for change in diff.items(before.map(speech), after.map(speech)) {
    if change is :same(was, at) { origins[at] = was }
  }

  origins
}

// What a revision would take away, to be shown before it's made.
pub data Losses { clips: Int, lined_speeches: Int }

pub fn losses(before: [Scene], after: [Scene]) -> Losses {
  Losses {
    clips: before.sum(scene => scene.clips.size) - after.sum(scene => scene.clips.size),
    lined_speeches: before.sum(lined_speeches) - after.sum(lined_speeches),
  }
}

fn lined_speeches(scene: Scene) -> Int {
  List
    .filled_by(scene.lines.size, at => at)
    .count(at => scene.clips.any(clip => clip.mark_at(at) is not none))
}
