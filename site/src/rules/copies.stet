// A copy is those of one card's takes that one drive has. Each take keeps its own backups, so they
// go wherever it goes, and a take that's logged later has none.
import ./cards { CardId, Cards, ids_of }
import ./places { has_place, is_place }
import ./scenes { Scene }
import ./takes { Backup, Take }

// Whether backing the card up to the drive would add this take.
pub fn is_to_copy(clip: Take, cards: Cards, card: CardId, drive: CardId) -> Bool {
  claim result
    == (clip.slate.card == card
      and (any id: CardId { is_place(clip, cards, id) })
      and every backup in clip.backups { backup.drive != drive })

  clip.slate.card == card and has_place(clip, cards) and not clip.is_copied_to(drive)
}

// The same script, except that each take has the backups that `backups_of` gives it.
pub fn with_backups(script: [Scene], backups_of: fn(Take) -> List<Backup>) -> List<Scene> {
  script.map(scene => Scene {
    ..scene,
    clips: scene.clips.map(clip => Take { ..clip, backups: backups_of(clip) }),
  })
}

// The scripts differ only in their takes' backups, and `rule` holds of each take, as it was and as
// it is now.
pub spec fn each_take(before: [Scene], after: [Scene], rule: fn(Take, Take) -> Bool) -> Bool {
  after.size == before.size and every at, scene in before {
    after[at] == Scene { ..scene, clips: after[at].clips }
      and after[at].clips.size == scene.clips.size
      and every index, was in scene.clips {
        now = after[at].clips[index]
        now.slate == was.slate and now.marks == was.marks and rule(was, now)
      }
  }
}

// How many of a card's takes are checked on a drive, and how many are there unchecked.
pub data CopyCount { drive: CardId, checked: Int, unchecked: Int, on_card: Int }

// The card's copies, in the drives' order.
pub fn copies_of(script: [Scene], cards: Cards, card: CardId) -> List<CopyCount> {
  ids_of(cards, :drive)
    .map(drive => count_copy(script, card, drive))
    .filter(counted => counted.checked + counted.unchecked > 0)
}

fn count_copy(script: [Scene], card: CardId, drive: CardId) -> CopyCount {
  CopyCount {
    drive,
    checked: count_on(script, card, clip => clip.is_checked_on(drive)),
    unchecked: count_on(
      script,
      card,
      clip => clip.is_copied_to(drive) and not clip.is_checked_on(drive),
    ),
    on_card: count_on(script, card, _ => true),
  }
}

// How many of the card's takes pass this test.
pub fn count_on(script: [Scene], card: CardId, is_counted: fn(Take) -> Bool) -> Int {
  script.sum(scene => scene.clips.count(clip => clip.slate.card == card and is_counted(clip)))
}
