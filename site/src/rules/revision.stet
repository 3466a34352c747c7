// Carries the takes over to a new draft of the script.
import diff
import ./scenes { Line, Scene }
import ./screenplay
import ./takes { Mark, Take }

// A saved film may have revision stars in its headings and lines, which would match no draft's.
// This swaps each of those for the one that the film's own `source` gives.
pub fn with_stars_cleared(script: [Scene], source: Str) -> List<Scene> {
  if not source.has('*') { return script }
  reread = screenplay.parse(source).scenes
  lines = reread.flat_map(scene => scene.lines)
  speeches = Set.of(lines.map(speech))
  by_wording = Map.of(lines, line => (wording(line), line))
  script.map(scene => Scene {
    ..scene,
    heading: cleared_heading(scene.heading, reread),
    lines: scene.lines.map(line => {
      if speeches.has(speech(line)) { line } else { by_wording.get(wording(line)) else line }
    }),
  })
}

// A star also kept a name's ^ and a direction from being taken for what they are.
fn wording(line: Line) -> Text {
  written = "{line.speaker} {line.aside} {line.words}".replace("^", "")
  written.words().list().filter(word => word != "*").join(" ")
}

// A starred heading may have kept its closing number as well, so this goes by how it starts.
fn cleared_heading(heading: Str, reread: [Scene]) -> Text {
  starts = reread.map(scene => scene.heading).filter(start => heading.starts_with(start))
  starts.max_by(start => start.size) else heading
}

// For each scene of `draft`, the position in `script` of the scene that it revises.
pub fn pair_scenes(script: [Scene], draft: [Scene]) -> List<Int?> {
  var candidates = List<(Int, Bool, Int, Int)>()
  for earlier, before in script {
    said_before = Set.of(before.lines.map(speech))
    for later, after in draft {
      score = likeness(before, after, after.lines.count(line => said_before.has(speech(line))))
      if score > 0 {
        candidates.push((-score, is_changed(before, after), earlier, later))
      }
    }
  }

  var origins: List<Int?> = List.filled(draft.size, none)
  for (_, _, earlier, later) in candidates.sorted() {
    if origins[later] is none and not origins.has(earlier) { origins[later] = earlier }
  }

  origins
}

// Headings repeat and numbers shift, so shared dialogue counts for the most. Scenes that share
// neither a heading nor most of their dialogue are unrelated.
fn likeness(before: Scene, after: Scene, shared_lines: Int) -> Int {
  is_same_place = before.heading == after.heading
  if not is_same_place and shared_lines * 2 <= before.lines.size { return 0 }
  shared_lines * 3 + [is_same_place, before.number == after.number].count(is_same => is_same)
}

// This breaks a tie, so that a scene that's unchanged is paired with itself.
fn is_changed(before: Scene, after: Scene) -> Bool {
  before.number != after.number or before.heading != after.heading or before.lines != after.lines
}

fn speech(line: Line) -> (Text, Text) { (line.speaker, line.words) }

// The takes of a scene, redrawn beside its new lines.
pub fn carried(before: Scene, lines: [Line]) -> List<Take> {
  claim result.size == before.clips.size
  claim every index, clip in result {
    clip.slate == before.clips[index].slate and clip.marks.size == lines.size
  }

  // The harm would be a line that looks covered, though nobody was filmed saying it.
  claim every index, clip in result {
    every at, mark in clip.marks {
      mark is none or any was, line in before.lines {
        speech(line) == speech(lines[at]) and before.clips[index].mark_at(was) == mark
      }
    }
  }

  origins = pair_lines(before.lines, lines)
  before.clips.map(clip => Take {
    slate: clip.slate,
    marks: List.filled_by(lines.size, at => carried_mark(before, clip, lines[at], origins.get(at))),
  })
}

// The diff proposes where a line came from, and this checks that it's the same speech.
fn carried_mark(before: Scene, clip: Take, line: Line, origin: Int?) -> Mark? {
  was = try origin
  if speech(try before.lines.get(was)) == speech(line) { clip.mark_at(was) } else { none }
}

// The old position of each line that's unchanged, by its new one.
fn pair_lines(before: [Line], after: [Line]) -> Map<Int, Int> {
  var origins = Map<Int, Int>()
  for change in diff.items(before.map(speech), after.map(speech)) {
    if change is :same(was, at) { origins[at] = was }
  }

  origins
}

// What a revision would take away, to be shown before it's made.
pub data Losses { clips: Int, lined_speeches: Int }

pub fn losses(before: [Scene], after: [Scene]) -> Losses {
  Losses {
    clips: before.sum(scene => scene.clips.size) - after.sum(scene => scene.clips.size),
    lined_speeches: before.sum(lined_speeches) - after.sum(lined_speeches),
  }
}

fn lined_speeches(scene: Scene) -> Int {
  List
    .filled_by(scene.lines.size, at => at)
    .count(at => scene.clips.any(clip => clip.mark_at(at) is not none))
}
