// The list of shots to redo, and that of the scenes that aren't shot yet.
import ./cards { Cards }
import ./coverage { coverage_of, is_seen }
import ./scenes { Line, Scene, is_shot, without_repeats }
import ./stretches { Stretch, are_apart, runs }
import ./takes { Take }

// `scene` is a position in the script. `setups` are those that had one of the speakers on camera,
// and so are worth setting up again.
pub data Reshoot {
  scene: Int,
  stretch: Stretch,
  scene_number: Text,
  heading: Text,
  lines: List<Line>,
  causes: List<Text>,
  setups: List<Text>,
}

// The stretches of a scene that the editor has no picture of, if it's shot.
pub fn gaps(scene: Scene, cards: Cards) -> List<Stretch> {
  claim every gap in result { 0 <= gap.first <= gap.last < scene.lines.size }
  claim every line in 0..scene.lines.size {
    (any gap in result { gap.has(line) })
      == (is_shot(scene.clips) and not is_seen(scene.clips, cards, line))
  }

  claim are_apart(result)

  runs(List.filled_by(scene.lines.size, line => coverage_of(scene.clips, cards, line) is :unseen))
}

pub fn reshoot_list(script: [Scene], cards: Cards) -> List<Reshoot> {
  claim every entry in result { 0 <= entry.scene < script.size }
  claim every position, scene in script {
    result.filter(entry => entry.scene == position).map(entry => entry.stretch)
      == gaps(scene, cards)
  }

  claim every entry in result { is_quoted_from(entry, script) }

  var entries = List<Reshoot>()
  for position, scene in script {
    entries.append(gaps(scene, cards).map(gap => entry_for(position, scene, cards, gap)))
  }

  entries
}

// One entry for each scene that has dialogue and isn't shot yet, in script order.
pub fn not_shot_list(script: [Scene], cards: Cards) -> List<Reshoot> {
  claim every position, scene in script {
    result.count(entry => entry.scene == position)
      == if scene.lines.is_empty() or is_shot(scene.clips) { 0 } else { 1 }
  }

  // The harm would be footage that's gone, folded away as if nobody had shot it. So this looks at
  // the takes themselves, and doesn't ask `is_shot`.
  claim every entry in result { script.get(entry.scene)?.clips.is_empty() == true }

  claim every at in 1..result.size { result[at - 1].scene < result[at].scene }
  claim every entry in result {
    is_quoted_from(entry, script)
      and entry.stretch == Stretch { first: 0, last: script[entry.scene].lines.size - 1 }
      and entry.causes == ["Not shot yet"]
  }

  var entries = List<Reshoot>()
  for position, scene in script {
    if scene.lines.is_empty() or is_shot(scene.clips) { continue }
    whole = Stretch { first: 0, last: scene.lines.size - 1 }
    entries.push(Reshoot { ..entry_for(position, scene, cards, whole), causes: ["Not shot yet"] })
  }

  entries
}

spec fn is_quoted_from(entry: Reshoot, script: [Scene]) -> Bool {
  script.get(entry.scene) is some(scene)
    and entry.scene_number == scene.number
    and entry.heading == scene.heading
    and 0 <= entry.stretch.first <= entry.stretch.last < scene.lines.size
    and entry.lines == scene.lines[entry.stretch.first..=entry.stretch.last]
}

fn entry_for(position: Int, scene: Scene, cards: Cards, gap: Stretch) -> Reshoot {
  claim result.scene == position and result.stretch == gap
  claim result.scene_number == scene.number and result.heading == scene.heading
  claim if 0 <= gap.first <= gap.last < scene.lines.size {
    result.lines == scene.lines[gap.first..=gap.last]
  }

  missing = List.filled_by(gap.line_count(), offset => gap.first + offset)
  Reshoot {
    scene: position,
    stretch: gap,
    scene_number: scene.number,
    heading: scene.heading,
    lines: missing.map(line => scene.lines[line]),
    causes: without_repeats(missing.flat_map(line => causes(scene.clips, cards, line))),
    setups: without_repeats(
      missing.flat_map(line => framing(scene.clips, line)).map(clip => clip.slate.setup)
    ).sorted(),
  }
}

// The takes that have the line's speaker on camera, whether or not they can be used.
fn framing(clips: [Take], line: Int) -> List<Take> {
  clips.filter(clip => clip.mark_at(line)?.is_on_camera == true)
}

// Why a line that's unseen has no picture.
fn causes(clips: [Take], cards: Cards, line: Int) -> List<Text> {
  attempts = framing(clips, line)
  if attempts.is_empty() {
    is_heard = clips.any(clip => clip.mark_at(line) is not none)
    return [if is_heard { "Never on camera" } else { "Never shot" }]
  }

  attempts.flat_map(clip => why_unusable(clip, cards, line))
}

// Either the take is spoiled on this line, or it has no place.
fn why_unusable(clip: Take, cards: Cards, line: Int) -> List<Text> {
  if clip.mark_at(line)?.flaw is some(flaw) { return ["{flaw.label} in {clip.slate.name()}"] }
  card = cards[clip.slate.card]
  var reasons: List<Text> = ["Card {card.label} {if card.is_wiped { "wiped" } else { "lost" }}"]
  for id, drive in cards {
    if not clip.is_copied_to(id) { continue }
    reasons.push(
      if drive.is_lost { "Drive {drive.label} lost" } else { "Unchecked copy on {drive.label}" }
    )
  }

  reasons
}
