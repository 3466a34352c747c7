// Logging a take, changing its slate, deleting it and drawing on it.
part of production

// The take goes beside the others of its setup, or else at the end. No drive has it yet.
pub fn Production.add_take(edit self, scene: Int, take clip: Take) {
  require clip.marks.size == @script[scene].lines.size and clip.backups.is_empty()
  spec before = (old @script)[scene].clips
  claim succeeds == is_free_slate(old self, clip.slate, scene, none)
  claim if fails { identical(self, old self) }
  claim if succeeds {
    any at in 0..=before.size {
      @script[scene].clips == before[..at] + [old clip] + before[at..]
    }
  }

  claim differs_only_in_takes_of(scene, old self, self)

  @check_slate(clip.slate, scene, none)
  edit clips = @script[scene].clips
  neighbor = clips.find_last_where(other => other.slate.setup == clip.slate.setup)
  clips.insert((neighbor else (clips.size - 1)) + 1, clip)
}

// A take that moves to another card drops out of every copy.
pub fn Production.set_slate(edit self, lane: Lane, take slate: Slate) {
  require 0 <= lane.index < @script[lane.scene].clips.size
  spec before = (old @script)[lane.scene].clips
  spec was = before[lane.index]
  spec backups = if (old slate).card == was.slate.card { was.backups } else { [] }
  claim succeeds == is_free_slate(old self, old slate, lane.scene, lane.index)
  claim if fails { identical(self, old self) }
  claim if succeeds {
    @script[lane.scene].clips
      == before.with_item_at(lane.index, Take { ..was, slate: old slate, backups })
  }

  claim differs_only_in_takes_of(lane.scene, old self, self)

  @check_slate(slate, lane.scene, lane.index)
  edit clip = @script[lane.scene].clips[lane.index]
  if slate.card != clip.slate.card { clip.backups.clear() }
  clip.slate = slate
}

spec fn is_free_slate(film: Production, slate: Slate, scene: Int, own_index: Int?) -> Bool {
  require 0 <= scene < film.script.size

  not slate.setup.is_blank()
    and is_listed_as(film.cards, slate.card, :card)
    and (not film.cards[slate.card].is_wiped or any index, clip in film.script[scene].clips {
      index == own_index and clip.slate.card == slate.card
    })
    and every index, clip in film.script[scene].clips {
      index == own_index or not is_same_take(clip.slate, slate)
    }
}

// Two cameras can share a slate, so it only has to be unique on its card.
fn Production.check_slate(self, slate: Slate, scene: Int, own_index: Int?) {
  if slate.setup.is_blank() { fail Refusal.blank_setup }
  if not is_listed_as(@cards, slate.card, :card) { fail Refusal.unknown_card }
  is_staying = own_index is some(own) and @script[scene].clips[own].slate.card == slate.card
  if @cards[slate.card].is_wiped and not is_staying { fail Refusal.card_wiped }
  for index, clip in @script[scene].clips {
    is_same = clip.slate.name() == slate.name() and clip.slate.card == slate.card
    if is_same and index != own_index { fail Refusal.slate_in_use }
  }
}

pub fn Production.remove_take(edit self, lane: Lane) {
  claim @script[lane.scene].clips == (old @script)[lane.scene].clips.without(lane.index)
  claim differs_only_in_takes_of(lane.scene, old self, self)

  _ = @script[lane.scene].clips.remove(lane.index)
}

pub fn Production.draw(edit self, lane: Lane, pen: Pen, stretch: Stretch) {
  spec before = (old @script)[lane.scene].clips
  claim @script[lane.scene].clips
    == before.with_item_at(lane.index, with_stroke(before[lane.index], pen, stretch))
  claim differs_only_in_takes_of(lane.scene, old self, self)

  @script[lane.scene].clips[lane.index] = with_stroke(@take_in(lane), pen, stretch)
}
