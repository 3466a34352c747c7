// Adding, renaming and removing a card or a drive.
part of production

pub fn Production.add_card(edit self, label: Str, kind: Kind = :card) {
  claim succeeds == is_free_label(old @cards, label, none)
  claim if fails { identical(self, old self) }
  claim differs_only_in_cards(old self, self)
  claim every id, card in old @cards { @cards.get(id) == card }
  claim if succeeds {
    @cards.values() == (old @cards).values() + [Card { label: unicode.trim(label), kind }]
  }

  @check_label(label, kind, none)

  // A card's ink goes by its id, so drives count downward, and use up none of the inks.
  step = if kind == :card { 1 } else { -1 }
  var id = min(step, 0)
  while @cards.has(CardId(id)) { id += step }
  @cards[CardId(id)] = Card { label: unicode.trim(label), kind }
}

pub fn Production.rename_card(edit self, id: CardId, label: Str) {
  claim succeeds == is_free_label(old @cards, label, id)
  claim if fails { identical(self, old self) }
  claim differs_only_in_cards(old self, self)
  claim @cards.keys() == (old @cards).keys()
  claim every other, card in old @cards {
    @cards.get(other)
      == if succeeds and other == id { Card { ..card, label: unicode.trim(label) } } else { card }
  }

  @check_label(label, @cards[id].kind, id)
  @cards[id].label = unicode.trim(label)
}

pub fn Production.remove_card(edit self, id: CardId) {
  claim fails == any scene in old @script {
    any clip in scene.clips { clip.slate.card == id or clip.is_copied_to(id) }
  }

  claim if fails { identical(self, old self) } else { not @cards.has(id) }
  claim differs_only_in_cards(old self, self)
  claim every other: CardId { other == id or @cards.get(other) == (old @cards).get(other) }

  if @script.any(scene => scene.clips.any(clip => clip.slate.card == id)) {
    fail Refusal.card_in_use
  }

  if @script.any(scene => scene.clips.any(clip => clip.is_copied_to(id))) {
    fail Refusal.drive_in_use
  }

  @cards.retain((other, _) => other != id)
}

spec fn is_free_label(cards: Cards, label: Str, own_id: CardId?) -> Bool {
  key = unicode.name_key(label)
  not key.is_blank()
    and every id, card in cards { id == own_id or unicode.name_key(card.label) != key }
}

// One card under two entries would pass for two cards, and make its lines look safe.
fn Production.check_label(self, label: Str, kind: Kind, own_id: CardId?) {
  key = unicode.name_key(label)
  if key.is_blank() {
    fail if kind == :card { Refusal.blank_card_label } else { Refusal.blank_drive_label }
  }

  for id, card in @cards {
    if id != own_id and unicode.name_key(card.label) == key { fail label_clash(kind, card.kind) }
  }
}

table label_clash(labeling: Kind, holder: Kind) -> Refusal {
  :card  | :card  => :card_label_used_by_card
  :drive | :card  => :drive_label_used_by_card
  _      | :drive => :any_label_used_by_drive
}
