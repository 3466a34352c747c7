// Reads a screenplay that's written in Fountain, or laid out in the usual way as plain text. This
// file parts the text into headings and paragraphs, and those in screenplay/ say what each one is.
import unicode
import ./scenes { Line, Scene }
import ./screenplay/annotations { without_annotations }
import ./screenplay/headings { is_unmistakable_heading, scene_headed }
import ./screenplay/speeches { speech_in }
import ./screenplay/title_page { title_in }

pub data Screenplay { title: Text, scenes: List<Scene> }

// Any text can be read, since whatever isn't a heading or a speech is action.
pub fn parse(source: Str) -> Screenplay {
  var found: List<Scene> = [Scene { number: "0", heading: "OPENING" }]
  var title = "Untitled", may_be_title_page = true
  for run in runs_of_rows(without_annotations(source)) {
    var from = 0
    while from < run.size {
      if scene_headed(run[from], found.size, without_silent_opening(found)) is some(opened) {
        found.push(opened)
        from += 1
        may_be_title_page = false
      }

      paragraph = first_paragraph(run[from..], may_be_title_page)
      from += paragraph.size + 1
      if paragraph.is_empty() { continue }
      if may_be_title_page and title_in(paragraph) is some(written) {
        title = written
      } else {
        add_paragraph(edit found[found.size - 1], paragraph)
      }

      may_be_title_page = false
    }
  }

  Screenplay { title, scenes: without_silent_opening(found) }
}

// What stands before the first heading is only a scene if somebody speaks in it.
fn without_silent_opening(found: [Scene]) -> [Scene] {
  if found[0].lines.is_empty() { found[1..] } else { found }
}

// Splits the text at its blank rows and page breaks, and above each heading that needs neither.
// Every row is trimmed.
fn runs_of_rows(source: Str) -> List<List<Text>> {
  var found: List<List<Text>> = [[]]
  for raw in source.replace("\u{feff}", "").lines() {
    row = unicode.trim(raw)
    is_gap = row.bytes.all(byte => byte == '=')
    if is_gap or is_unmistakable_heading(row) { found.push([]) }
    if not is_gap { found[found.size - 1].push(row) }
  }

  found
}

// An outline's row is left out, and ends a paragraph, unless it's in a speech.
fn first_paragraph(rows: [Text], may_be_title_page: Bool) -> [Text] {
  at = rows.find_where(row => is_outline(row)) else return rows

  // An outline's row or a title page, if it's in capitals, could pass for a speech.
  is_title_page = may_be_title_page and title_in(rows[..at]) is not none
  if at > 0 and not is_title_page and speech_in(rows) is not none { rows } else { rows[..at] }
}

fn is_outline(row: Str) -> Bool {
  row.starts_with("# ") or row.starts_with("##") or row.starts_with("=")
}

fn add_paragraph(edit scene: Scene, paragraph: [Text]) {
  if speech_in(paragraph) is some(line) {
    scene.lines.push(Line { ..line, lead_in: replace(edit scene.ending, []) })
  } else {
    text = paragraph.join(" ")
    scene.ending.push(text.strip_prefix("!") else text)
  }
}
