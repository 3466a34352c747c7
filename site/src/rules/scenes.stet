// A scene of the script, with the takes that were shot of it.
import json { Json }
import unicode
import ./brackets { opening_brackets }
import ./stretches { Stretch }
import ./takes { Mark, Take }

// One speech. `lead_in` is the action that's printed above it, and `aside` is what stands in
// brackets after the speaker's name, such as "(O.S.)" or "(quietly)".
pub data Line is Json { speaker: Text, words: Text, aside: Text = "", lead_in: List<Text> = [] }

// One dot doesn't part two words, or S.O.S. would have O.S. in it. An ellipsis does.
pub fn Line.is_off_screen(self) -> Bool {
  brackets = "{@aside} {opening_brackets(@words)}"
  direction = brackets.replace("..", " ").replace(".", "").upper_ascii()
  unicode
    .split_where(direction, c => not unicode.is_word_char(c))
    .any(word => word is "OS" | "OC" | "VO")
}

// What has to stay the same for a line to count as the one that was shot.
pub fn speech(line: Line) -> (Text, Text) { (line.speaker, line.words) }

// Claims use this and not `speech`, so that a slip there can't change them too.
pub spec fn is_same_speech(one: Line, other: Line) -> Bool {
  one.speaker == other.speaker and one.words == other.words
}

// `ending` is the action that follows the last speech.
pub data Scene is Json {
  number: Text,
  heading: Text,
  lines: List<Line> = [],
  ending: List<Text> = [],
  clips: List<Take> = [],
}

// Whether a scene with these takes is shot. It is from its first take on, whatever that take's
// marks are, and whatever becomes of its card and its copies.
pub fn is_shot(clips: [Take]) -> Bool {
  claim result == (clips.size > 0)

  not clips.is_empty()
}

pub fn Scene.line_positions(self) -> List<Int> { List.filled_by(@lines.size, at => at) }

// The marks of a take that runs over `stretch`, with these speakers on camera for each of their
// lines that isn't spoken off screen.
pub fn Scene.marks_for(self, stretch: Stretch, on_camera: [Text]) -> List<Mark?> {
  claim result.size == @lines.size
  claim every at, mark in result { (mark is not none) == stretch.has(at) }
  claim every at, mark in result {
    if mark is some(drawn) {
      drawn.is_on_camera == (on_camera.has(@lines[at].speaker) and not @lines[at].is_off_screen())
        and drawn.flaw is none
    }
  }

  List.filled_by(@lines.size, at => {
    line = @lines[at]
    is_on_camera = on_camera.has(line.speaker) and not line.is_off_screen()
    if stretch.has(at) { Mark { is_on_camera } } else { none }
  })
}

// Everyone who speaks these lines, in the order that they first do.
pub fn speakers_of(lines: [Line]) -> List<Text> { without_repeats(lines.map(line => line.speaker)) }

pub fn without_repeats<T: Equal + Copy>(items: [T]) -> List<T> {
  var kept = List<T>()
  for item in items {
    if not kept.has(item) { kept.push(item) }
  }

  kept
}
