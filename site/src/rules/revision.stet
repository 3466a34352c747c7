// Carries the takes over to a new draft of the script.
import ./line_pairs { pair_lines }
import ./scenes { Line, Scene, is_same_speech }
import ./takes { Take }

// The takes of a scene, redrawn beside its new lines.
pub fn carried(before: Scene, lines: [Line]) -> List<Take> {
  claim result.size == before.clips.size
  claim every index, clip in result {
    clip.slate == before.clips[index].slate and clip.marks.size == lines.size
  }

  // A line has every mark of the old line that it's paired with, and no others.
  claim every at, origin in pair_lines(before.lines, lines) {
    every index, clip in before.clips {
      result[index].marks[at] == if origin is some(was) { clip.mark_at(was) } else { none }
    }
  }

  // The harm would be a line that looks covered, though nobody was filmed saying it.
  claim every index, clip in result {
    every at, mark in clip.marks {
      mark is none or any was, line in before.lines {
        is_same_speech(line, lines[at]) and before.clips[index].mark_at(was) == mark
      }
    }
  }

  origins = pair_lines(before.lines, lines)
  before.clips.map(clip => Take {
    slate: clip.slate,
    marks: origins.map(origin => clip.mark_at(try origin)),
  })
}

// What a revision would take away, to be shown before it's made.
pub data Losses { clips: Int, lined_speeches: Int }

pub fn losses(before: [Scene], after: [Scene]) -> Losses {
  Losses {
    clips: before.sum(scene => scene.clips.size) - after.sum(scene => scene.clips.size),
    lined_speeches: before.sum(lined_speeches) - after.sum(lined_speeches),
  }
}

fn lined_speeches(scene: Scene) -> Int {
  List
    .filled_by(scene.lines.size, at => at)
    .count(at => scene.clips.any(clip => clip.mark_at(at) is not none))
}
