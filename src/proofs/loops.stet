part of loops

pub proof fn adding_makes_no_loop(before: State, after: State, id: Text, relied_id: Text) {
  require after.reliances.differs_only_at(before.reliances, (id, relied_id))
  require not leads_to(before, relied_id, id)
  claim if has_no_loop(before) { has_no_loop(after) }

  prove every needs: SpecSet<Text> {
    if has_no_loop(before)
        and needs.has(relied_id)
        and is_self_contained(before, needs)
        and not needs.has(id) {
      has_no_loop(after)
    }
  } by {
    prove every group: SpecSet<Text> {
      if is_stuck(after, group) { is_stuck(before, group) }
    } by {
      // What `relied_id` needs is as it was, so none of that is stuck, and the new reliance isn't
      // used.
      needed = group.filter(it => needs.has(it))
      prove is_stuck(before, needed)
    }
  }
}

proof fn an_order_has_no_loop(db: State, places: Map<Text, Size>) {
  require is_ordered(db, places)
  claim has_no_loop(db)

  prove every group: SpecSet<Text> {
    if is_stuck(db, group) {
      every id: Text { not group.has(id) }
    }
  } by {
    prove every id: Text { not group.has(id) } by {
      none_is_stuck_up_to(db, places, group, place_of(places, id))
    }
  }
}

spec fn is_ordered(db: State, places: Map<Text, Size>) -> Bool {
  every id: Text {
    every relied_id: Text {
      if relies(db, id, relied_id) { place_of(places, relied_id) < place_of(places, id) }
    }
  }
}

proof fn none_is_stuck_up_to(db: State, places: Map<Text, Size>, group: SpecSet<Text>, place: Int) {
  require is_ordered(db, places) and is_stuck(db, group)
  claim every id: Text {
    if group.has(id) { place_of(places, id) > place }
  }

  if place >= 0 { none_is_stuck_up_to(db, places, group, place - 1) }
}
