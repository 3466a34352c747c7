// Every take of the film, with what it's worth to the editor.
import fields
import ./cards { Cards }
import ./coverage { is_source }
import ./scenes { Scene }

// `usable` counts the lines that the take gives a picture of, and `sole` those that no other does.
pub data LogRow {
  position: Int,
  index: Int,
  name: Text,
  scene: Text,
  shot: Text,
  card: Text,
  usable: Int,
  sole: Int,
  note: Text,
}

pub LogRow is fields.Fields

pub fn log_rows(script: [Scene], held: Cards) -> List<LogRow> {
  var rows = List<LogRow>()
  for position, scene in script {
    for index, clip in scene.clips {
      usable = scene.line_positions().filter(line => is_source(clip, held, line))
      rows.push(LogRow {
        position,
        index,
        name: clip.slate.name(),
        scene: scene.number,
        shot: clip.slate.shot,
        card: held[clip.slate.card].label,
        usable: usable.size,
        sole: usable.count(line => scene.clips.count(other => is_source(other, held, line)) == 1),
        note: clip.slate.note,
      })
    }
  }

  rows
}
