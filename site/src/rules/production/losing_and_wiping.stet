// Marking a card or a drive lost, and a card wiped. Neither changes a take.
part of production

pub fn Production.set_lost(edit self, id: CardId, is_lost: Bool) {
  claim fails == (is_lost and (old @cards).get(id)?.is_wiped == true)
  claim differs_only_in_cards(old self, self)
  claim @cards.keys() == (old @cards).keys()
  claim every other, card in old @cards {
    @cards.get(other) == if succeeds and other == id { Card { ..card, is_lost } } else { card }
  }

  if is_lost and @cards.get(id)?.is_wiped == true { fail Refusal.card_wiped }
  @cards = marked(@cards, id, is_lost)
}

pub fn Production.set_wiped(edit self, id: CardId, is_wiped: Bool) {
  claim succeeds == (not is_wiped or is_ready_to_wipe(old @script, old @cards, id))
  claim differs_only_in_cards(old self, self)
  claim @cards.keys() == (old @cards).keys()
  claim every other, card in old @cards {
    @cards.get(other) == if succeeds and other == id { Card { ..card, is_wiped } } else { card }
  }

  // The harms would be a line that's worse off, and a take that one more loss could take away.
  claim if is_wiped {
    every scene in @script {
      every line: Int {
        coverage_of(scene.clips, @cards, line) == coverage_of(scene.clips, old @cards, line)
      }
    }
  }

  claim if is_wiped and succeeds {
    every scene in @script {
      every clip in scene.clips { clip.slate.card != id or is_in_two_places(clip, @cards) }
    }
  }

  if is_wiped and why_not_wipe(@script, @cards, id) is some(reason) { fail reason }
  if edit @cards.get(id) is some(card) { card.is_wiped = is_wiped }
  if is_wiped {
    proof wiping_changes_no_verdict(old self, @cards, id)
  }
}

spec fn is_in_two_places(clip: Take, cards: Cards) -> Bool {
  any one: CardId {
    any other: CardId {
      one != other and is_place(clip, cards, one) and is_place(clip, cards, other)
    }
  }
}

proof fn wiping_changes_no_verdict(film: Production, after: Cards, id: CardId) {
  require is_ready_to_wipe(film.script, film.cards, id)
  require every other: CardId { other == id or after.get(other) == film.cards.get(other) }
  claim every scene in film.script {
    every line: Int {
      coverage_of(scene.clips, after, line) == coverage_of(scene.clips, film.cards, line)
    }
  }

  prove every scene in film.script {
    every clip in scene.clips { not clip.is_checked_on(id) }
  }

  prove every scene in film.script {
    every line: Int {
      coverage_of(scene.clips, after, line) == coverage_of(scene.clips, film.cards, line)
    }
  } by {
    a_spare_card_changes_no_verdict(scene.clips, film.cards, after, line, id)
  }
}
