// The reshoot list, as a spreadsheet. The scenes that aren't shot yet come last.
import csv
import ../rules/production { Production }
import ../rules/reshoots { not_shot_list, reshoot_list }
import ../rules/scenes { speakers_of }

pub fn reshoot_csv(film: Production) -> Text {
  var sheet = csv.Writer.for_people(',')
  sheet.write_row([
    "Scene", "Heading", "First line", "Last line", "Cast", "Setups to repeat", "Why", "Dialogue",
  ])
  for entry in reshoot_list(film.script, film.cards) + not_shot_list(film.script, film.cards) {
    sheet.write_row([
      entry.scene_number,
      entry.heading,
      "{entry.stretch.first + 1}",
      "{entry.stretch.last + 1}",
      speakers_of(entry.lines).join(", "),
      entry.setups.join(", "),
      entry.causes.join("; "),
      entry.lines.map(line => "{line.speaker}: {line.words}").join("\n"),
    ])
  }

  // Excel needs this mark to read the file as UTF-8.
  "\u{feff}{sheet.take_text()}"
}
