// Following arrows between milestones, in either direction.

// For each id, the ids that its arrows point to.
pub type Arrows = Map<Text, List<Text>>

pub fn arrows_of(pairs: [(Text, Text)]) -> Arrows {
  claim every start: Text {
    every end: Text { points(result, start, end) == pairs.has((start, end)) }
  }

  var arrows = Arrows()
  for (start, end) in pairs { arrows.get_or_insert(start, []).push(end) }
  arrows
}

// Returns `starts`, and every id that can be reached from one of them.
pub fn reach(arrows: Arrows, starts: [Text]) -> Set<Text> {
  claim is_closed_over(arrows, starts, result)
  claim has_nothing_needless(arrows, starts, result)

  var reached = Set.of(starts)
  var pending = reached.keys()
  while pending.pop() is some(id) {
    // The starts are always reached, and only a pending id may have an arrow still to follow.
    invariant every it in starts { reached.has(it) }
    invariant has_nothing_needless(arrows, starts, reached)
    invariant every it in pending { reached.has(it) }
    invariant every it in reached { pending.has(it) or stays_in(arrows, it, reached) }

    ends = arrows.get(id) else continue
    for at, end in ends {
      invariant has_nothing_needless(arrows, starts, reached) and reached.has(id)
      invariant every it in starts { reached.has(it) }
      invariant every it in pending { reached.has(it) }
      invariant every it in ends[..at] { reached.has(it) }
      invariant every it in reached { it == id or pending.has(it) or stays_in(arrows, it, reached) }

      prove points(arrows, id, end)
      if reached.has(end) { continue }
      reached.add(end)
      pending.push(end)
    }
  }

  reached
}

pub spec fn points(arrows: Arrows, start: Text, end: Text) -> Bool {
  arrows.get(start) is some(ends) and ends.has(end)
}

// The set has each of `starts`, and no arrow leaves it.
pub spec fn is_closed_over(arrows: Arrows, starts: [Text], ids: Set<Text>) -> Bool {
  (every id in starts { ids.has(id) }) and every id in ids { stays_in(arrows, id, ids) }
}

pub spec fn stays_in(arrows: Arrows, start: Text, ids: Set<Text>) -> Bool {
  every end: Text {
    if points(arrows, start, end) { ids.has(end) }
  }
}

// The same, of a set that a proof has built.
pub spec fn encloses(ids: SpecSet<Text>, arrows: Arrows, starts: [Text]) -> Bool {
  (every id in starts { ids.has(id) }) and every start: Text {
    every end: Text {
      if ids.has(start) and points(arrows, start, end) { ids.has(end) }
    }
  }
}

pub spec fn has_nothing_needless(arrows: Arrows, starts: [Text], ids: Set<Text>) -> Bool {
  every other: SpecSet<Text> {
    if encloses(other, arrows, starts) {
      every id in ids { other.has(id) }
    }
  }
}

// Otherwise the rest would do without it.
pub proof fn is_reached_for_a_reason(arrows: Arrows, starts: [Text], ids: Set<Text>, id: Text) {
  require is_closed_over(arrows, starts, ids) and has_nothing_needless(arrows, starts, ids)
  claim if ids.has(id) {
    starts.has(id) or any earlier: Text { ids.has(earlier) and points(arrows, earlier, id) }
  }

  rest = SpecSet.of(ids.keys()).filter(it => it != id)
  prove every it: Text { rest.has(it) == (ids.has(it) and it != id) }
  prove if ids.has(id) { not encloses(rest, arrows, starts) }
}

test "arrows are followed only forward, and a loop only once" {
  arrows = arrows_of([("a", "b"), ("b", "c"), ("b", "d"), ("c", "b"), ("e", "d")])
  expect reach(arrows, ["b"]) == Set<Text>.of(["b", "c", "d"])
  expect reach(arrows, ["d", "z"]) == Set<Text>.of(["d", "z"])
  expect reach(arrows, []).is_empty()
}
