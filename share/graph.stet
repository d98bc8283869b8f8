// Following arrows between milestones, in either direction.

// For each id, the ids that its arrows point to.
pub type Arrows = Map<Text, List<Text>>

pub fn arrows_of(pairs: [(Text, Text)]) -> Arrows {
  var arrows = Arrows()
  for (start, end) in pairs { arrows.get_or_insert(start, []).push(end) }
  arrows
}

// Returns `starts`, and every id that can be reached from one of them.
pub fn reach(arrows: Arrows, starts: [Text]) -> Set<Text> {
  var reached = Set.of(starts)
  var pending: List<Text> = starts
  while pending.pop() is some(id) {
    ends = arrows.get(id) else continue
    for end in ends {
      if reached.has(end) { continue }
      reached.add(end)
      pending.push(end)
    }
  }

  reached
}

test "arrows are followed only forward, and a loop only once" {
  arrows = arrows_of([("a", "b"), ("b", "c"), ("b", "d"), ("c", "b"), ("e", "d")])
  expect reach(arrows, ["b"]) == Set<Text>.of(["b", "c", "d"])
  expect reach(arrows, ["d", "z"]) == Set<Text>.of(["d", "z"])
  expect reach(arrows, []).is_empty()
}
