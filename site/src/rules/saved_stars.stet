// Clears the revision stars from a film that was saved with them.
import ./scenes { Line, Scene, speech }
import ./screenplay

// A saved film may have revision stars in its headings and lines, which would match no draft's.
// This swaps each of those for the one that the film's own `source` gives.
pub fn with_stars_cleared(script: [Scene], source: Str) -> List<Scene> {
  if not source.has('*') { return script }
  reread = screenplay.parse(source).scenes
  lines = reread.flat_map(scene => scene.lines)
  speeches = Set.of(lines.map(speech))
  by_wording = Map.of(lines, line => (wording(line), line))
  script.map(scene => Scene {
    ..scene,
    heading: cleared_heading(scene.heading, reread),
    lines: scene.lines.map(line => {
      if speeches.has(speech(line)) { line } else { by_wording.get(wording(line)) else line }
    }),
  })
}

// A star also kept a name's ^ and a direction from being taken for what they are.
fn wording(line: Line) -> Text {
  written = "{line.speaker} {line.aside} {line.words}".replace("^", "")
  written.words().list().filter(word => word != "*").join(" ")
}

// A starred heading may have kept its closing number as well, so this goes by how it starts.
fn cleared_heading(heading: Str, reread: [Scene]) -> Text {
  starts = reread.map(scene => scene.heading).filter(start => heading.starts_with(start))
  starts.max_by(start => start.size) else heading
}
