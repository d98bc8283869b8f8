import ./helpers/actions { promise_of }
import ./state { Acceptance, empty_state }

type Place = Int where 0 <= it < 6

fn state_with(pairs: [(Place, Place)]) -> State {
  var db = empty_state()
  acceptance = Acceptance {
    promise: promise_of("It", "2027-04"),
    lead_id: "bo",
    at: Moment.epoch(),
  }

  for (own, relied) in pairs { db.put_reliance("{own}", "{relied}", acceptance) }
  db
}

// The proofs leave open that `can_be_ordered` turns down a roadmap that has no loop.
test "the check on saving turns down just the reliances that are refused" (
  pairs: List<(Place, Place)>,
) {
  var kept = List<(Place, Place)>()
  for (own, relied) in pairs {
    is_refused = would_loop(state_with(kept), "{own}", "{relied}")
    kept.push((own, relied))
    expect can_be_ordered(state_with(kept)) != is_refused
    if is_refused { _ = kept.pop() }
  }
}
