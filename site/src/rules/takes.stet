// A take, and the line that's drawn for it beside the script. Stet reserves the word `take`, so a
// variable that holds one is called `clip`, which is what a take becomes on a card.
import json { Json }
import unicode
import ./cards { CardId }

// What spoiled a stretch of a take.
pub table Flaw | label: Str {
  focus        | "Soft focus"
  boom         | "Boom visible"
  flub         | "Fluffed line"
  light        | "Bad light"
  noise        | "Noise"
  glitch       | "Corrupt frames"
  other        | "Other fault"
}

pub Flaw is Json

// What a take has of one line. It's drawn straight if the speaker is on camera, and wavy if not.
pub data Mark is Json { is_on_camera: Bool, flaw: Flaw? = none }

pub type TakeNumber = Int where 1 <= it <= 999, "Enter a number from 1 to 999."

// What's written in the log for a take. A setup is one position of the camera, such as "12A".
pub data Slate is Json {
  setup: Text,
  number: TakeNumber,
  card: CardId,
  shot: Text = "",
  note: Text = "",
}

// A setup is logged in capitals, however it was typed.
pub fn tidied_setup(typed: Str) -> Text { unicode.upper(unicode.trim(typed)) }

pub fn Slate.name(self) -> Text { "{@setup}-{@number}" }

// A take has been copied to this drive. That only counts once it's checked.
pub data Backup is Json { drive: CardId, is_checked: Bool }

// `marks` has an item for each line of the scene, which is none where the take doesn't run.
pub data Take is Json { slate: Slate, marks: List<Mark?>, backups: List<Backup> = [] }

pub fn Take.is_copied_to(self, drive: CardId) -> Bool {
  claim result == any backup in @backups { backup.drive == drive }

  @backups.any(backup => backup.drive == drive)
}

pub fn Take.is_checked_on(self, drive: CardId) -> Bool {
  claim result == @backups.has(Backup { drive, is_checked: true })

  @backups.any(backup => backup.drive == drive and backup.is_checked)
}

pub fn Take.mark_at(self, line: Int) -> Mark? {
  claim if 0 <= line < @marks.size { result == @marks[line] } else { result is none }

  try @marks.get(line)
}

// Whether the take has a good picture of the line, whatever has become of its card.
pub fn Take.shows(self, line: Int) -> Bool {
  claim result
    == (0 <= line < @marks.size and @marks[line] == Mark { is_on_camera: true, flaw: none })

  @mark_at(line) is some(mark) and mark.is_on_camera and mark.flaw is none
}

// Whether the take's line carries on from the speech before this one, through any action between.
pub fn Take.runs_into(self, line: Int) -> Bool {
  @mark_at(line - 1) is not none and @mark_at(line) is not none
}

// A spoiled stretch is labeled once, at its first line.
pub fn Take.flaw_beginning_at(self, line: Int) -> Flaw? {
  flaw = try @mark_at(line)?.flaw
  if @mark_at(line - 1)?.flaw == flaw { none } else { flaw }
}
