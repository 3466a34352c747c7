// Decides which scene of the script each scene of a new draft revises.
import ./scenes { Scene, speech }

// For each scene of `draft`, the position in `script` of the scene that it revises.
pub fn pair_scenes(script: [Scene], draft: [Scene]) -> List<Int?> {
  var candidates = List<(Int, Bool, Int, Int)>()
  for earlier, before in script {
    said_before = Set.of(before.lines.map(speech))
    for later, after in draft {
      score = likeness(before, after, after.lines.count(line => said_before.has(speech(line))))
      if score > 0 {
        candidates.push((-score, is_changed(before, after), earlier, later))
      }
    }
  }

  var origins: List<Int?> = List.filled(draft.size, none)
  for (_, _, earlier, later) in candidates.sorted() {
    if origins[later] is none and not origins.has(earlier) { origins[later] = earlier }
  }

  origins
}

// Headings repeat and numbers shift, so shared dialogue counts for the most. Scenes that share
// neither a heading nor most of their dialogue are unrelated.
fn likeness(before: Scene, after: Scene, shared_lines: Int) -> Int {
  is_same_place = before.heading == after.heading
  if not is_same_place and shared_lines * 2 <= before.lines.size { return 0 }
  shared_lines * 3 + [is_same_place, before.number == after.number].count(is_same => is_same)
}

// This breaks a tie, so that a scene that's unchanged is paired with itself.
fn is_changed(before: Scene, after: Scene) -> Bool {
  before.number != after.number or before.heading != after.heading or before.lines != after.lines
}
