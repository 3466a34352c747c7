// Clears the revision stars from a film that was saved with them.
import ./line_pairs { pair_lines }
import ./scenes { Line, Scene }
import ./screenplay

// A saved film may have revision stars in its headings and lines, which would match no draft's.
// This swaps each of those for the one that the film's own `source` gives.
pub fn with_stars_cleared(script: [Scene], source: Str) -> List<Scene> {
  // The harm would be a mark that passes to another speaker, or to other words.
  claim result.size == script.size
  claim every at, scene in script { is_same_but_for_stars(scene, result[at]) }

  // A film that was read as it would be today is left alone, even if a star is spoken in it.
  spec as_read = script.map(scene => Scene { ..scene, clips: [] })
  claim if as_read == screenplay.parse(source).scenes { result == script }

  if not source.has('*') { return script }
  reread = screenplay.parse(source).scenes
  if script.map(scene => Scene { ..scene, clips: [] }) == reread { return script }
  lines =
    cleared_lines(script.flat_map(scene => scene.lines), reread.flat_map(scene => scene.lines))
  var cleared = List<Scene>(), from = 0
  for done, scene in script {
    invariant from == script[..done].flat_map(each => each.lines).size
    invariant cleared.size == done
      and every at in 0..done { is_same_but_for_stars(script[at], cleared[at]) }

    to = from + scene.lines.size
    prove script.flat_map(each => each.lines)[from..to] == scene.lines
    cleared.push(Scene { ..scene, heading: cleared_heading(scene, reread), lines: lines[from..to] })
    from = to
  }

  cleared
}

pub spec fn is_same_but_for_stars(saved: Scene, cleared: Scene) -> Bool {
  cleared.clips == saved.clips
    and cleared.number == saved.number
    and (cleared.heading == saved.heading
      or (saved.heading.has('*') and saved.heading.starts_with(cleared.heading)))
    and cleared.lines.size == saved.lines.size
    and every at, line in saved.lines { reads_the_same(line, cleared.lines[at]) }
}

// Only a line that has a star may change, and only in its stars, carets and spaces, and in a
// direction that a star hid. It never gains words, which nobody may have been filmed saying.
spec fn reads_the_same(saved: Line, cleared: Line) -> Bool {
  cleared == saved
    or ((saved.speaker + saved.aside + saved.words).has('*')
      and letters(cleared.speaker) == letters(saved.speaker)
      and letters(cleared.aside + cleared.words) == letters(saved.aside + saved.words)
      and letters(cleared.words).size <= letters(saved.words).size)
}

spec fn letters(text: [u8]) -> [u8] { text.filter(byte => byte is not '*' | '^' | ' ' | '\t') }

// Two lines may differ only in a star that's spoken, so they're paired in order.
fn cleared_lines(saved: [Line], reread: [Line]) -> List<Line> {
  claim result.size == saved.size
  claim every at, line in saved { reads_the_same(line, result[at]) }

  var lines: List<Line> = saved
  for at, origin in pair_lines(saved.map(wording), reread.map(wording)) {
    was = origin else continue
    gains_words = spoken_size(reread[at]) > spoken_size(saved[was])
    if has_star(saved[was]) and not gains_words { lines[was] = reread[at] }
  }

  lines
}

fn spoken_size(line: Line) -> Int {
  line.words.bytes.count(byte => byte is not '*' | '^' | ' ' | '\t')
}

fn has_star(line: Line) -> Bool {
  line.speaker.has('*') or line.aside.has('*') or line.words.has('*')
}

// A star also kept a name's ^ and a direction from being taken for what they are.
fn wording(line: Line) -> Line {
  Line { speaker: bare(line.speaker), words: bare(line.aside + line.words) }
}

fn bare(text: Str) -> Text {
  without(without(without(without(text, "*"), "^"), " "), "\t")
}

fn without(text: Str, symbol: Str) -> Text {
  claim if letters(symbol).is_empty() { letters(result) == letters(text) }

  proof removing_keeps_letters(text, symbol)
  text.replace(symbol, "")
}

proof fn removing_keeps_letters(text: [u8], symbol: [u8]) {
  decreases text.size
  claim if letters(symbol).is_empty() { letters(text.replace(symbol, "")) == letters(text) }

  if symbol.size > 0 and text.find_bytes(symbol) is some(at) {
    removing_keeps_letters(text[at + symbol.size..], symbol)
  }
}

// A starred heading may have kept its closing number as well, so this goes by how it starts.
fn cleared_heading(saved: Scene, reread: [Scene]) -> Text {
  if not saved.heading.has('*') { return saved.heading }
  starts = reread.filter(scene => saved.heading.starts_with(scene.heading))
  best = starts.max_by(scene => (kept_closing_number(saved, scene), scene.heading.size))
    else return saved.heading
  best.heading
}

fn kept_closing_number(saved: Scene, reread: Scene) -> Bool {
  saved.number == reread.number
    and bare(saved.heading).starts_with(bare(reread.heading + reread.number))
}
