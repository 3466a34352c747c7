// What a stroke does to the take that it's drawn over.
import ./stretches { Stretch }
import ./takes { Flaw, Mark, Take }

pub type Pen = straight | wavy | spoil(Flaw) | unspoil | erase

// Redrawing a line keeps its flaw, and a line that the take doesn't have can't be spoiled.
pub fn Pen.over(self, mark: Mark?) -> Mark? {
  spec is_inking = self is :straight | :wavy
  claim (result is not none) == (is_inking or (mark is not none and self != :erase))
  claim if result is some(drawn) {
    drawn.is_on_camera == if is_inking { self == :straight } else { mark?.is_on_camera == true }
  }

  claim if result is some(drawn) {
    match self {
      :spoil(flaw) => drawn.flaw == flaw
      :unspoil => drawn.flaw is none
      else => drawn.flaw == mark?.flaw
    }
  }

  match self {
    :straight => Mark { is_on_camera: true, flaw: mark?.flaw }
    :wavy => Mark { is_on_camera: false, flaw: mark?.flaw }
    :spoil(flaw) => Mark { ..try mark, flaw }
    :unspoil => Mark { ..try mark, flaw: none }
    :erase => none
  }
}

pub fn with_stroke(clip: Take, pen: Pen, stretch: Stretch) -> Take {
  claim result.slate == clip.slate and result.marks.size == clip.marks.size
  claim result.backups == clip.backups
  claim every line, mark in clip.marks {
    result.marks[line] == if stretch.has(line) { pen.over(mark) } else { mark }
  }

  // The harm would be a spoiled line that comes to count as good without anyone saying so.
  claim every line, mark in clip.marks {
    if mark?.flaw is not none and pen != :unspoil { not result.shows(line) }
  }

  marks = List.filled_by(clip.marks.size, line => {
    if stretch.has(line) { pen.over(clip.marks[line]) } else { clip.marks[line] }
  })

  Take { slate: clip.slate, marks, backups: clip.backups }
}
