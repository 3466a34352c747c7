// Everything that's recorded about one film. Each way to change it is in one of the parts, in
// production/, where the claims at the top of a function say all that it does.
import json { Json }
import unicode
import ./cards { Card, CardId, Cards, Kind, has_distinct_labels, is_listed_as, marked }
import ./copies { each_take, is_to_copy, with_backups }
import ./coverage { a_spare_card_changes_no_verdict, coverage_of }
import ./mending { mend }
import ./pens { Pen, with_stroke }
import ./places { is_place }
import ./refusals { Refusal }
import ./revision { are_within, speeches_lost, stay_under_heading, takes_lost, with_takes_carried }
import ./scene_pairs { pair_scenes }
import ./scenes { Scene }
import ./screenplay
import ./stretches { Stretch }
import ./takes { Backup, Slate, Take }
import ./warnings { Warnings, are_the_moves, are_the_recounts, is_silent, warnings_about }
import ./wiping { is_ready_to_wipe, why_not_wipe }

part production/card_changes, production/losing_and_wiping, production/take_changes
part production/copy_changes, production/revising

// Where a take is drawn: its scene's position in the script, and its own among that scene's takes.
pub data Lane { scene: Int, index: Int }

// `source` is the screenplay as it was typed, and `cards` has the drives too.
pub type Production {
  pub readonly title: Text,
  pub readonly source: Text,
  pub readonly script: List<Scene>,
  pub readonly cards: Cards,
}
  // Every take is on a card that's listed, never on a drive, and lines up with its scene.
  claim every scene in @script {
    every clip in scene.clips {
      is_listed_as(@cards, clip.slate.card, :card) and clip.marks.size == scene.lines.size
    }
  }
  // Each of its backups is on a drive that's listed.
  claim every scene in @script {
    every clip in scene.clips {
      every backup in clip.backups { is_listed_as(@cards, backup.drive, :drive) }
    }
  }
  claim has_distinct_labels(@cards)
  // Only a card is ever wiped, and then it isn't lost.
  claim every _, card in @cards {
    not card.is_wiped or (card.kind == :card and not card.is_lost)
  }
  // No scene has the same take twice on one card.
  // allow(slow-guard): it only compares the takes of one scene, and those are few.
  claim every scene in @script {
    every later, clip in scene.clips {
      every earlier in 0..later { not is_same_take(scene.clips[earlier].slate, clip.slate) }
    }
  }

pub Production is Json

spec fn is_same_take(one: Slate, other: Slate) -> Bool {
  one.setup == other.setup and one.number == other.number and one.card == other.card
}

pub fn Production.new(source: Str) -> Production {
  parsed = screenplay.parse(source)
  var first_card = Map<CardId, Card>()
  first_card[CardId(0)] = Card { label: "A001" }
  script = parsed.scenes.map(scene => Scene { ..scene, clips: [] })
  Production { title: parsed.title, source, script, cards: first_card }
}

pub fn Production.take_in(self, lane: Lane) -> read Take { @script[lane.scene].clips[lane.index] }

// Each scene has an empty lane after its takes, in which the next one is drawn.
pub fn Production.is_spare(self, lane: Lane) -> Bool {
  lane.index == @script[lane.scene].clips.size
}

// A drive holds the takes that are checked on it.
pub fn Production.takes_on(self, id: CardId) -> Int {
  @script.sum(scene => scene.clips.count(clip => clip.slate.card == id or clip.is_checked_on(id)))
}

// Each change but a revision claims one of these three, to say what it leaves alone.
spec fn differs_only_in_cards(before: Production, after: Production) -> Bool {
  identical(after.script, before.script)
    and after.title == before.title
    and after.source == before.source
}

spec fn differs_only_in_script(before: Production, after: Production) -> Bool {
  identical(after.cards, before.cards)
    and after.title == before.title
    and after.source == before.source
}

spec fn differs_only_in_takes_of(scene: Int, before: Production, after: Production) -> Bool {
  differs_only_in_script(before, after)
    and after.script.size == before.script.size
    and every at, was in before.script {
      after.script[at]
        == if at == scene { Scene { ..was, clips: after.script[at].clips } } else { was }
    }
}
