// Backing a card up to a drive, marking that copy checked, and removing it.
part of production

pub fn Production.back_up(edit self, card: CardId, drive: CardId) {
  spec has_any = any scene in old @script {
    any clip in scene.clips { is_to_copy(clip, old @cards, card, drive) }
  }

  claim succeeds == (is_usable_drive(old @cards, drive) and has_any)
  claim if fails { identical(self, old self) }
  claim differs_only_in_script(old self, self)
  claim if succeeds {
    each_take(old @script, @script, (was, now) => {
      is_added = is_to_copy(was, @cards, card, drive)
      now.backups == was.backups + if is_added { [Backup { drive, is_checked: false }] } else { [] }
    })
  }

  // The harm would be a copy that counts before anyone has checked it.
  claim each_take(old @script, @script, (was, now) => {
    every id: CardId { now.is_checked_on(id) == was.is_checked_on(id) }
  })

  @check_drive(drive)
  if not @script.any(scene => scene.clips.any(clip => is_to_copy(clip, @cards, card, drive))) {
    fail Refusal.nothing_to_copy
  }

  @script = with_backups(@script, clip => {
    var backups = copy clip.backups
    if is_to_copy(clip, @cards, card, drive) { backups.push(Backup { drive, is_checked: false }) }
    backups
  })
}

pub fn Production.mark_checked(edit self, card: CardId, drive: CardId) {
  claim succeeds == is_usable_drive(old @cards, drive)
  claim if fails { identical(self, old self) }
  claim differs_only_in_script(old self, self)

  // It checks all that the copy holds. The harm would be to check a take that it doesn't hold.
  claim if succeeds {
    each_take(old @script, @script, (was, now) => every id: CardId {
      is_in_copy = was.slate.card == card and id == drive and was.is_copied_to(drive)
      now.is_copied_to(id) == was.is_copied_to(id)
        and now.is_checked_on(id) == (is_in_copy or was.is_checked_on(id))
    })
  }

  @check_drive(drive)
  @script = with_backups(@script, clip => clip.backups.map(backup => {
    is_in_copy = clip.slate.card == card and backup.drive == drive
    Backup { ..backup, is_checked: backup.is_checked or is_in_copy }
  }))
}

pub fn Production.remove_copy(edit self, card: CardId, drive: CardId) {
  claim differs_only_in_script(old self, self)
  claim each_take(old @script, @script, (was, now) => every backup: Backup {
    is_in_copy = was.slate.card == card and backup.drive == drive
    now.backups.has(backup) == (was.backups.has(backup) and not is_in_copy)
  })

  @script = with_backups(@script, clip => {
    clip.backups.filter(backup => clip.slate.card != card or backup.drive != drive)
  })
}

spec fn is_usable_drive(cards: Cards, id: CardId) -> Bool {
  cards.get(id) is some(drive) and drive.kind == :drive and not drive.is_lost
}

fn Production.check_drive(self, id: CardId) {
  if not is_listed_as(@cards, id, :drive) { fail Refusal.unknown_drive }
  if @cards[id].is_lost { fail Refusal.drive_lost }
}
