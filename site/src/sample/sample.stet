// The short film that the page opens with, partway through its shoot.
import ../rules/cards { CardId }
import ../rules/production { Lane, Production }
import ../rules/stretches { Stretch }
import ../rules/takes { Flaw, Slate, Take, TakeNumber }

const source: Str = embed "slack_water.fountain"

// Lines count from 1 here, as they do on the page.
data Logged {
  setup: Text,
  number: TakeNumber = 1,
  shot: Text,
  card: Int,
  lines: (Int, Int),
  cast: List<Text>,
  spoiled: (Flaw, Int, Int)? = none,
  note: Text = "",
}

const wheelhouse: List<Logged> = [
  Logged {
    setup: "12A",
    shot: "Wide",
    card: 0,
    lines: (1, 8),
    cast: ["MARA", "TEO"],
    spoiled: (:boom, 4, 6),
  },
  Logged {
    setup: "12A",
    number: 2,
    shot: "Wide",
    card: 0,
    lines: (1, 3),
    cast: ["MARA", "TEO"],
    note: "Cut early for a foghorn",
  },
  Logged {
    setup: "12B",
    shot: "CU Mara",
    card: 2,
    lines: (1, 8),
    cast: ["MARA"],
    spoiled: (:flub, 4, 4),
  },
  Logged { setup: "12B", number: 2, shot: "CU Mara", card: 1, lines: (5, 8), cast: ["MARA"] },
  Logged {
    setup: "12C",
    shot: "CU Teo",
    card: 2,
    lines: (1, 7),
    cast: ["TEO"],
    spoiled: (:focus, 5, 7),
  },
]

const saloon: List<Logged> = [
  Logged { setup: "13A", shot: "Wide", card: 1, lines: (1, 6), cast: ["TEO", "MRS. ADLER", "BOY"] },
  Logged { setup: "13B", shot: "MS Teo", card: 3, lines: (1, 9), cast: ["TEO"] },
  Logged { setup: "13C", shot: "CU Adler", card: 1, lines: (1, 9), cast: ["MRS. ADLER"] },
  Logged { setup: "13C", number: 2, shot: "Pickup", card: 1, lines: (6, 9), cast: ["MRS. ADLER"] },
  Logged {
    setup: "13D",
    shot: "CU Boy",
    card: 3,
    lines: (3, 6),
    cast: ["BOY"],
    spoiled: (:flub, 6, 6),
  },
]

const car_deck: List<Logged> = [
  Logged {
    setup: "14A",
    shot: "Two-shot",
    card: 3,
    lines: (1, 6),
    cast: ["MARA", "TEO"],
    spoiled: (:light, 5, 6),
  },
  Logged { setup: "14B", shot: "CU Mara", card: 1, lines: (1, 5), cast: ["MARA"] },
  Logged { setup: "14C", shot: "CU Teo", card: 2, lines: (1, 4), cast: ["TEO"] },
]

pub fn sample_film() -> Production {
  shoot() catch _ { panic("the sample has no repeated card or slate") }
}

fn shoot() -> Production {
  var film = Production(source)
  for label in ["A002", "B001", "B002"] { film.add_card(label) }
  for scene, log in [wheelhouse, saloon, car_deck] {
    for index, entry in log { enter(edit film, Lane { scene, index }, entry) }
  }

  film
}

fn enter(edit film: Production, lane: Lane, take entry: Logged) {
  Logged { setup, number, shot, card, lines, cast, spoiled, note } = take entry
  slate = Slate { setup, number, shot, note, card: CardId(card) }
  marks = film.script[lane.scene].marks_for(Stretch.between(lines.0 - 1, lines.1 - 1), cast)
  film.add_take(lane.scene, Take { slate, marks })
  if spoiled is some((flaw, first, last)) {
    film.draw(lane, :spoil(flaw), Stretch.between(first - 1, last - 1))
  }
}
