// Every take of the film, with what it's worth to the editor.
import fields
import ./cards { Cards }
import ./coverage { is_seen, is_source }
import ./scenes { Scene }
import ./takes { Take }

// `usable` counts the lines that the take gives a picture of, and `sole` those that no other does.
pub data LogRow {
  position: Int,
  index: Int,
  name: Text,
  scene: Text,
  shot: Text,
  card: Text,
  usable: Int,
  sole: Int,
  note: Text,
}

pub LogRow is fields.Fields

pub fn log_rows(script: [Scene], cards: Cards) -> List<LogRow> {
  claim result.size == script.sum(scene => scene.clips.size)
  claim every position, scene in script {
    every index in 0..scene.clips.size { result.has(row_for(position, scene, index, cards)) }
  }

  var rows = List<LogRow>()
  for position, scene in script {
    for index in 0..scene.clips.size { rows.push(row_for(position, scene, index, cards)) }
  }

  rows
}

fn row_for(position: Int, scene: Scene, index: Int, cards: Cards) -> LogRow {
  spec given =
    range_list(0, scene.lines.size).filter(line => is_seen([scene.clips[index]], cards, line))
  claim result.position == position and result.index == index
  claim result.usable == given.size

  // The harm would be a take that's deleted as spare, though a line needed it.
  claim result.sole == given.count(line => not is_seen(scene.clips.without(index), cards, line))

  clip = scene.clips[index]
  usable = scene.line_positions().filter(line => is_source(clip, cards, line))
  prove every line in usable {
    (scene.clips.count(other => is_source(other, cards, line)) == 1)
      == not is_seen(scene.clips.without(index), cards, line)
  } by {
    only_source(scene.clips, index, cards, line)
  }

  LogRow {
    position,
    index,
    name: clip.slate.name(),
    scene: scene.number,
    shot: clip.slate.shot,
    card: cards[clip.slate.card].label,
    usable: usable.size,
    sole: usable.count(line => scene.clips.count(other => is_source(other, cards, line)) == 1),
    note: clip.slate.note,
  }
}

proof fn only_source(clips: [Take], index: Int, cards: Cards, line: Int) {
  require 0 <= index < clips.size and is_source(clips[index], cards, line)
  claim (clips.count(clip => is_source(clip, cards, line)) == 1)
    == not is_seen(clips.without(index), cards, line)
}
