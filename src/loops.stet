// No milestone relies on itself. `would_loop` refuses a reliance, and `can_be_ordered` checks
// what's saved. They share no code, so one slip can't break both.
part proofs/loops

import ../share/graph
import ./state { State }

// Whether `relied_id` is `id`, or relies on it through any number of others.
pub fn would_loop(db: State, id: Str, relied_id: Str) -> Bool {
  claim result == leads_to(db, relied_id, id)

  arrows = graph.arrows_of(db.reliances.all().keys())
  reached = graph.reach(arrows, [relied_id])
  spec needs = SpecSet.of(reached.keys())
  prove needs.has(relied_id) and is_self_contained(db, needs) and needs.has(id) == reached.has(id)
  reached.has(id)
}

// Whether the milestones can be put in an order in which each comes after all that it relies on.
pub fn can_be_ordered(db: State) -> Bool {
  claim if result { has_no_loop(db) }

  pairs = db.reliances.all().keys()
  places = proposed_places(pairs)
  is_in_order = pairs.all(((id, relied_id)) => place_of(places, relied_id) < place_of(places, id))
  if is_in_order {
    proof an_order_has_no_loop(db, places)
  }

  is_in_order
}

fn place_of(places: Map<Text, Size>, id: Str) -> Size { places.get(id) else 0 }

// Places each milestone once all that it relies on has been placed. Its caller checks the answer.
fn proposed_places(pairs: [(Text, Text)]) -> Map<Text, Size> {
  var unplaced_counts = Map<Text, Int>(), relying = Map<Text, List<Text>>()
  for (id, relied_id) in pairs {
    unplaced_counts.get_or_insert(id, 0) += 1
    relying.get_or_insert(relied_id, []).push(id)
  }

  var places = Map<Text, Size>(), ready = relying.keys().filter(id => not unplaced_counts.has(id))
  while ready.pop() is some(placed_id) {
    places[placed_id] = places.size
    for id in relying.get(placed_id) else [] {
      unplaced_counts[id] -= 1
      if unplaced_counts[id] == 0 { ready.push(id) }
    }
  }

  places
}

// ## What's proved

// This counts a finished milestone's reliances, since reopening it would bring them back.
pub spec fn relies(db: State, id: Text, relied_id: Text) -> Bool {
  db.reliances.row((id, relied_id)) is not none
}

// Nothing in the group relies on anything outside it.
pub spec fn is_self_contained(db: State, group: SpecSet<Text>) -> Bool {
  every id: Text {
    every relied_id: Text {
      if group.has(id) and relies(db, id, relied_id) { group.has(relied_id) }
    }
  }
}

// `end` can't be left out of what `start` needs.
pub spec fn leads_to(db: State, start: Text, end: Text) -> Bool {
  every needs: SpecSet<Text> {
    if needs.has(start) and is_self_contained(db, needs) { needs.has(end) }
  }
}

// Everything in the group relies on something in it, so none of them can come first.
pub spec fn is_stuck(db: State, group: SpecSet<Text>) -> Bool {
  every id: Text {
    if group.has(id) {
      any relied_id: Text { group.has(relied_id) and relies(db, id, relied_id) }
    }
  }
}

pub spec fn has_no_loop(db: State) -> Bool {
  opaque

  every group: SpecSet<Text> {
    if is_stuck(db, group) {
      every id: Text { not group.has(id) }
    }
  }
}

// The harm would be a chain of reliances that comes back to where it began.
pub proof fn no_chain_comes_back(db: State, chain: [Text]) {
  require has_no_loop(db) and chain.size > 1
  require every i in 1..chain.size { relies(db, chain[i - 1], chain[i]) }
  claim chain[0] != chain[chain.size - 1]

  group = SpecSet.of(chain)
  if chain[0] == chain[chain.size - 1] { prove is_stuck(db, group) and group.has(chain[0]) }
}
