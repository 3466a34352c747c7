// An earlier page may have missed a heading, or taken action for one. A saved scene's dialogue is
// then partly another scene's, and its takes mustn't follow that part in a revision.
import ./scenes { Scene }
import ./screenplay

// The scenes to look for in a new draft. Each one that has takes is as `source` is read today.
pub fn as_read_today(script: [Scene], source: Str) -> List<Scene> {
  claim result.size == script.size
  claim every at, scene in script { result[at].heading == scene.heading }

  // If the film was read as it would be today, this changes nothing that scenes are paired by.
  spec as_read = script.map(scene => Scene { ..scene, clips: [] })
  claim if as_read == screenplay.parse(source).scenes {
    every at, scene in result { Scene { ..scene, clips: [] } == as_read[at] }
  }

  reread = screenplay.parse(source).scenes
  (before, after) = (script.map(scene => scene.heading), reread.map(scene => scene.heading))
  List.filled_by(script.size, at => {
    saved = script[at]
    if saved.clips.is_empty() { return saved }
    reread[position_after(before, after, at) else return saved]
  })
}

// Scenes with the same heading are told apart by their order, unless one has come or gone.
fn position_after(before: [Text], after: [Text], at: Int) -> Int? {
  require 0 <= at < before.size
  claim if result is some(found) { after.get(found) == before[at] }
  claim if before == after { result is none or result == at }

  (were, are) = (positions_of(before[at], before), positions_of(before[at], after))
  if were.size == are.size { are[try were.find(at)] } else { none }
}

fn positions_of(heading: Str, headings: [Text]) -> List<Int> {
  List.filled_by(headings.size, at => at).filter(at => headings[at] == heading)
}
