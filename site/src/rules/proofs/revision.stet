// The counting behind a revision's warning.
part of revision

pub spec fn are_distinct(origins: [Int?], size: Int) -> Bool {
  every at, origin in origins {
    if origin is some(was) {
      0 <= was < size and every above in 0..at { origins[above] != origin }
    }
  }
}

// No old item is paired twice, so its weight is counted once, as paired or as unpaired.
proof fn paired_and_unpaired(weights: [Int], origins: [Int?]) {
  require are_distinct(origins, weights.size)
  claim weights.sum()
    == origins.sum(origin => weight_of(weights, origin)) + sum_unpaired(weights, origins)

  if origins.size > 0 {
    rest = origins[..origins.size - 1]
    paired_and_unpaired(weights, rest)
    if origins[origins.size - 1] is some(last) {
      sum_differs_at(
        range_list(0, weights.size),
        last,
        was => if origins.has(was) { 0 } else { weights[was] },
        was => if rest.has(was) { 0 } else { weights[was] },
      )
    }
  }
}

// No new item outweighs its old one. So the total can't rise, and only stays the same if no weight
// is lost.
proof fn split_sum(before: [Int], origins: [Int?], after: [Int]) {
  require are_distinct(origins, before.size) and after.size == origins.size
  require every weight in before { weight >= 0 }
  require every at, origin in origins { after[at] <= weight_of(before, origin) }

  spec fall = before.sum() - after.sum()
  spec are_kept = every at, origin in origins { after[at] == weight_of(before, origin) }
  claim fall == sum_unpaired(before, origins) + sum_dropped(before, origins, after)
  claim if are_kept { fall == sum_unpaired(before, origins) }
  claim fall >= 0
  claim fall > 0 or (are_kept and every was, weight in before { weight == 0 or origins.has(was) })

  paired_and_unpaired(before, origins)
}

// What `carried` claims, as a relation between a revised scene and the old one.
spec fn follows(script: [Scene], origin: Int?, after: Scene) -> Bool {
  was = origin else return after.clips.is_empty()
  before = script.get(was) else return false
  dropped = lined_count(before) - lined_count(after)
  is_within(after.lines, after.clips, before.lines, before.clips)
    and (dropped > 0
      or (dropped == 0 and is_within(before.lines, before.clips, after.lines, after.clips)))
}

proof fn count_losses(script: [Scene], origins: [Int?], revised: [Scene]) {
  require are_distinct(origins, script.size) and revised.size == origins.size
  require every at, origin in origins { follows(script, origin, revised[at]) }

  claim takes_lost(script, revised) == sum_unpaired(script.map(take_count), origins)
  claim speeches_lost(script, revised)
    == sum_unpaired(script.map(lined_count), origins)
      + sum_dropped(script.map(lined_count), origins, revised.map(lined_count))
  claim takes_lost(script, revised) > 0
    or speeches_lost(script, revised) > 0
    or are_carried_whole(script, origins, revised)

  split_sum(script.map(take_count), origins, revised.map(take_count))
  split_sum(script.map(lined_count), origins, revised.map(lined_count))
}
