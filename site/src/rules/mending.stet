// Mends a film that an older page saved, before it's revised.
//
// That page may have read the film's source differently. It may have left revision stars in the
// headings and lines, which would match no draft's. Or it may have missed a heading, or taken
// action for one, so that a scene has part of another's dialogue, which its takes mustn't follow.
//
// So the source is read again, and each saved part is matched with its part in today's reading: a
// scene by its heading, and a line by its letters, whichever scene it's in now.
import ./line_pairs { pair_lines }
import ./scenes { Line, Scene, is_shot }
import ./screenplay

// Both lists have an item for each saved scene. `script` has the takes to carry over, beside the
// lines that they were drawn on. `to_pair` has the scenes to look for in a new draft.
pub data Mended { script: List<Scene>, to_pair: List<Scene> }

pub fn mend(saved: [Scene], source: Str) -> Mended {
  claim result.script.size == saved.size and result.to_pair.size == saved.size
  claim every at, scene in result.script { result.to_pair[at].heading == scene.heading }

  // The harm would be a mark that passes to another speaker, or to other words.
  claim every at, scene in saved { is_same_but_for_stars(scene, result.script[at]) }

  // A film that was read as it would be today is left alone, even if a star is spoken in it.
  spec as_read = saved.map(scene => Scene { ..scene, clips: [] })
  claim if as_read == screenplay.parse(source).scenes { result.script == saved }

  // If it's read that way once its stars are cleared, nothing changes that scenes are paired by.
  spec as_cleared = result.script.map(scene => Scene { ..scene, clips: [] })
  claim if as_cleared == screenplay.parse(source).scenes {
    every at, scene in result.to_pair { Scene { ..scene, clips: [] } == as_cleared[at] }
  }

  today = screenplay.parse(source).scenes
  may_have_stars = source.has('*') and saved.map(scene => Scene { ..scene, clips: [] }) != today
  script = if may_have_stars { with_stars_cleared(saved, today) } else { copy saved }
  to_pair = matching_scenes(script, today)
  Mended { script, to_pair }
}

spec fn is_same_but_for_stars(saved: Scene, cleared: Scene) -> Bool {
  cleared.clips == saved.clips
    and cleared.number == saved.number
    and (cleared.heading == saved.heading
      or (saved.heading.has('*') and saved.heading.starts_with(cleared.heading)))
    and cleared.lines.size == saved.lines.size
    and every at, line in saved.lines { reads_the_same(line, cleared.lines[at]) }
}

// Only a line that has a star may change, and only in its stars, carets and spaces, and in a
// direction that a star hid. It never gains words, which nobody may have been filmed saying.
spec fn reads_the_same(saved: Line, cleared: Line) -> Bool {
  cleared == saved
    or ((saved.speaker + saved.aside + saved.words).has('*')
      and letters(cleared.speaker) == letters(saved.speaker)
      and letters(cleared.aside + cleared.words) == letters(saved.aside + saved.words)
      and letters(cleared.words).size <= letters(saved.words).size)
}

// Claims use this and not `bare`, so that a slip there can't change them too.
spec fn letters(text: [u8]) -> [u8] { text.filter(byte => byte is not '*' | '^' | ' ' | '\t') }

// Swaps each heading and line that has a star for its match.
fn with_stars_cleared(saved: [Scene], today: [Scene]) -> List<Scene> {
  claim result.size == saved.size
  claim every at, scene in saved { is_same_but_for_stars(scene, result[at]) }

  lines = cleared_lines(saved.flat_map(scene => scene.lines), today.flat_map(scene => scene.lines))
  var cleared = List<Scene>(), from = 0
  for done, scene in saved {
    invariant from == saved[..done].flat_map(each => each.lines).size
    invariant cleared.size == done
      and every at in 0..done { is_same_but_for_stars(saved[at], cleared[at]) }

    to = from + scene.lines.size
    prove saved.flat_map(each => each.lines)[from..to] == scene.lines
    cleared.push(Scene { ..scene, heading: cleared_heading(scene, today), lines: lines[from..to] })
    from = to
  }

  cleared
}

// Two lines may differ only in a star that's spoken, so they're paired in order.
fn cleared_lines(saved: [Line], today: [Line]) -> List<Line> {
  claim result.size == saved.size
  claim every at, line in saved { reads_the_same(line, result[at]) }

  var lines: List<Line> = saved
  for at, origin in pair_lines(saved.map(bare_line), today.map(bare_line)) {
    was = origin else continue
    if has_star(saved[was]) and bare(today[at].words).size <= bare(saved[was].words).size {
      lines[was] = today[at]
    }
  }

  lines
}

fn has_star(line: Line) -> Bool {
  line.speaker.has('*') or line.aside.has('*') or line.words.has('*')
}

// A star also kept a name's ^ and a direction from being taken for what they are.
fn bare_line(line: Line) -> Line {
  Line { speaker: bare(line.speaker), words: bare(line.aside + line.words) }
}

// The text without the characters that a star may have added, hidden or moved.
fn bare(text: Str) -> Text {
  claim result.bytes == letters(text)

  kept = text.bytes.filter(byte => byte is not '*' | '^' | ' ' | '\t')
  kept.utf8() else panic("text is still text without some of its ASCII")
}

// A starred heading may have kept its closing number as well, so this goes by how it starts.
fn cleared_heading(saved: Scene, today: [Scene]) -> Text {
  if not saved.heading.has('*') { return saved.heading }
  starts = today.filter(scene => saved.heading.starts_with(scene.heading))
  best = starts.max_by(scene => (kept_closing_number(saved, scene), scene.heading.size))
    else return saved.heading
  best.heading
}

fn kept_closing_number(saved: Scene, today: Scene) -> Bool {
  saved.number == today.number
    and bare(saved.heading).starts_with(bare(today.heading + today.number))
}

// Swaps each scene that's shot for its match, if it has one. The headings have no stars by now.
fn matching_scenes(script: [Scene], today: [Scene]) -> List<Scene> {
  (before, after) = (script.map(scene => scene.heading), today.map(scene => scene.heading))
  List.filled_by(script.size, at => {
    saved = script[at]
    if not is_shot(saved.clips) { return saved }
    today[position_after(before, after, at) else return saved]
  })
}

// Scenes with the same heading are told apart by their order, unless one has come or gone.
fn position_after(before: [Text], after: [Text], at: Int) -> Int? {
  require 0 <= at < before.size
  claim if result is some(found) { after.get(found) == before[at] }
  claim if before == after { result is none or result == at }

  (were, are) = (positions_of(before[at], before), positions_of(before[at], after))
  if were.size == are.size { are[try were.find(at)] } else { none }
}

fn positions_of(heading: Str, headings: [Text]) -> List<Int> {
  List.filled_by(headings.size, at => at).filter(at => headings[at] == heading)
}
