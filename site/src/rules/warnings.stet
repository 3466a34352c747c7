// What the form says of a revision before it's made. In each function here, `origins` has the
// position in `script` of the scene that each scene of `revised` took its takes from.
import ./revision {
  Losses, are_carried_whole, are_distinct, losses, speeches_lost, stay_in_place, takes_lost,
}
import ./scenes { Scene }

pub data Warnings { lost: Losses, moves: List<Move> }

pub spec fn is_silent(warnings: Warnings) -> Bool {
  not warnings.lost.is_any() and warnings.moves.is_empty()
}

pub fn warnings_about(script: [Scene], origins: [Int?], revised: [Scene]) -> Warnings {
  proved require origins.size == revised.size and are_distinct(origins, script.size)
  claim result.lost.clips == takes_lost(script, revised)
  claim result.lost.lined_speeches == speeches_lost(script, revised)
  claim are_the_moves(result.moves, script, origins, revised)

  // The harm would be a take that covers a line in another place, with nobody told.
  claim if is_silent(result) and are_carried_whole(script, origins, revised) {
    stay_in_place(script, revised)
  }

  Warnings { lost: losses(script, revised), moves: moves(script, origins, revised) }
}

// The takes of the scene at position `was` go to a scene with another heading.
pub data Move { was: Int, clips: Int, from: Place, to: Place }
pub data Place { number: Text, heading: Text }

fn moves(script: [Scene], origins: [Int?], revised: [Scene]) -> List<Move> {
  proved require origins.size == revised.size and are_distinct(origins, script.size)
  claim are_the_moves(result, script, origins, revised)

  var found = List<Move>()
  for was, before in script {
    after = revised[origins.find(was) else continue]
    if before.clips.is_empty() or after.heading == before.heading { continue }
    found.push(Move { was, clips: before.clips.size, from: place_of(before), to: place_of(after) })
  }

  found
}

fn place_of(scene: Scene) -> Place { Place { number: scene.number, heading: scene.heading } }

// Each scene whose takes go to another heading is listed, in the old script's order, and no other.
pub spec fn are_the_moves(
  listed: [Move],
  script: [Scene],
  origins: [Int?],
  revised: [Scene],
) -> Bool {
  (every at, after in revised {
    if origins.get(at) is some(some(was)) and script.get(was) is some(before) {
      if before.clips.size > 0 and before.heading != after.heading {
        any move in listed { move.was == was }
      }
    }
  })
    and (every move in listed {
      script.get(move.was) is some(before) and any at, after in revised {
        origins.get(at) == some(some(move.was)) and describes(move, before, after)
      }
    })
    and every later, move in listed {
      every earlier in 0..later { listed[earlier].was < move.was }
    }
}

spec fn describes(move: Move, before: Scene, after: Scene) -> Bool {
  move.clips == before.clips.size > 0
    and move.from == Place { number: before.number, heading: before.heading }
    and move.to == Place { number: after.number, heading: after.heading }
    and before.heading != after.heading
}
