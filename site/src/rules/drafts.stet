// What the form for a new take starts out with.
import ./cards { CardId }
import ./scenes { Scene, speakers_of, without_repeats }
import ./stretches { Stretch }
import ./takes { Mark, Slate, Take, TakeNumber, tidied_setup }

// `on_camera` has the speakers who start out ticked, and `repeated` is the take to go again from.
pub data TakeDraft { slate: Slate, stretch: Stretch, on_camera: List<Text>, repeated: Take? = none }

// The marks of the take, once the form has this stretch and these speakers ticked.
pub fn TakeDraft.marks(self, scene: Scene, stretch: Stretch, ticked: [Text]) -> List<Mark?> {
  claim result.size == scene.lines.size

  // A line starts as in a new take, unless the repeated one has it and its speaker's tick is as it
  // was offered.
  claim every at, line in scene.lines {
    if stretch.has(at)
        and ticked.has(line.speaker) == @on_camera.has(line.speaker)
        and @repeated is some(clip)
        and clip.mark_at(at) is some(before) {
      result[at] == Mark { is_on_camera: before.is_on_camera, flaw: none }
    } else {
      result[at] == scene.marks_for(stretch, ticked)[at]
    }
  }

  var marks = scene.marks_for(stretch, ticked)
  clip = @repeated else return marks
  for at, line in scene.lines {
    is_as_offered = ticked.has(line.speaker) == @on_camera.has(line.speaker)
    if is_as_offered and clip.mark_at(at) is some(before) and edit marks[at] is some(mark) {
      mark.is_on_camera = before.is_on_camera
    }
  }

  marks
}

// Slates skip I and O, which look like digits.
const setup_letters = "ABCDEFGHJKLMNPQRSTUVWXYZ"

// The first take of the scene's next setup, with everyone in the frame.
pub fn new_setup(scene: Scene, stretch: Stretch, card: CardId) -> TakeDraft {
  claim result.repeated is none

  slate = Slate { setup: unused_setup(scene), number: 1, card }
  TakeDraft { slate, stretch, on_camera: speakers_of(scene.lines) }
}

// The next take of the same setup, which starts with none of this one's flaws or notes.
pub fn going_again(scene: Scene, clip: Take, card: CardId) -> TakeDraft {
  claim result.repeated == clip

  // The harm would be a picture that the repeated take doesn't have. Left as it's offered, the form
  // has each of that take's lines, straight or wavy as it was.
  claim every at, mark in result.marks(scene, result.stretch, result.on_camera) {
    if clip.mark_at(at) is some(before) { mark == Mark { is_on_camera: before.is_on_camera } }
  }

  numbers = scene.clips
    .filter(other => other.slate.setup == clip.slate.setup)
    .map(other => Int(other.slate.number))
  number = TakeNumber.of((numbers.max() else 0) + 1) else 1
  first = clip.marks.find_where(mark => mark is not none) else 0
  last = clip.marks.find_last_where(mark => mark is not none) else (scene.lines.size - 1)
  var framed = List<Text>()
  for at, line in scene.lines {
    if clip.mark_at(at)?.is_on_camera == true { framed.push(line.speaker) }
  }

  TakeDraft {
    slate: Slate { ..clip.slate, number, card, note: "" },
    stretch: Stretch { first, last },
    on_camera: without_repeats(framed),
    repeated: clip,
  }
}

// After Z come AA, BB and so on.
fn unused_setup(scene: Scene) -> Text {
  var repeats = 1
  loop {
    for letter in setup_letters.chars {
      setup = tidied_setup(scene.number + "{letter}".repeat(repeats))
      if not scene.clips.any(clip => clip.slate.setup == setup) { return setup }
    }

    repeats += 1
  }
}
