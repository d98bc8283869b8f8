import ./helpers/plans { add_plan, march, sample_plans }

test "a milestone waits for the lead who has to accept, and not the one who made the change" {
  var plans = sample_plans()
  plans["api"].milestone.promise.wording = "Something else."
  expect Survey(plans, march).awaited("launch") == ["app"]
  expect Survey(plans, march).awaited(each("api", "docs")).is_empty()

  plans["docs"].milestone.stage = :withdrawn
  expect Survey(plans, march).awaited("launch") == ["app", "launch"]
  expect Survey(plans, march).awaited("app") == ["app"]
}

test "an earlier release's objection stands until its team changes hands" {
  var plans = sample_plans()
  plans["api"].milestone.promise.wording = "Something else."
  raised = state.Remark { lead_id: "app", text: "No.", at: Moment.epoch() + 1h }
  plans["app"].reliances[0].objection = Objection { revision: "", raised }
  expect Survey(plans, march).awaited("app") == ["api"]

  was_before_the_upgrade = each(false, true)
  edit team = plans["app"].team
  if was_before_the_upgrade { team.led_since = Moment.epoch() + 2h } else { team.handovers = 2 }
  expect Survey(plans, march).awaited("app") == ["app"]
}

// ## Against a slow, plain model

type Mishap = reworded | withdrawn | handed_over | slipped | missed
type Place = Int where 0 <= it < 7

// A milestone only relies on those with lower numbers, since the server refuses a loop.
fn generated_plans(pairs: [(Place, Place)], mishaps: [(Place, Mishap)]) -> Plans {
  var plans = Plans()
  ids: [Str] = ["0", "1", "2", "3", "4", "5", "6"]
  for place, id in ids {
    month = if mishaps.has((place, :missed)) {
      "2027-02"
    } else if mishaps.has((place, :slipped)) {
      "2027-09"
    } else {
      "2027-04"
    }

    var relied_ids = List<Str>()
    for earlier in 0..place {
      if pairs.has((place, earlier)) or pairs.has((earlier, place)) {
        relied_ids.push(ids[earlier])
      }
    }

    add_plan(edit plans, id, month, relied_ids)
  }

  for (place, mishap) in mishaps {
    edit plan = plans[ids[place]]
    match mishap {
      :reworded => plan.milestone.promise.wording = "Something else."
      :withdrawn => plan.milestone.stage = :withdrawn
      :handed_over => plan.team.lead_id = "newcomer"
      :slipped | :missed => {}
    }
  }

  plans
}

fn slowly_awaited(plans: Plans, id: Str) -> List<Text> {
  plan = plans[id]
  var leads = List<Text>()
  if plan.milestone.stage == :planned and "{plan.milestone.promise.month}" < "2027-03" {
    leads.push(plan.team.lead_id)
  }

  for reliance in plan.reliances {
    relied = plans[reliance.relied_id].milestone
    is_settled = relied.stage != :withdrawn
      and reliance.accepted.promise == relied.promise
      and reliance.accepted.lead_id == plan.team.lead_id
      and "{relied.promise.month}" <= "{plan.milestone.promise.month}"
    if not is_settled { leads.push(plan.team.lead_id) }
    leads += slowly_awaited(plans, reliance.relied_id)
  }

  leads
}

test "a milestone waits for just the right leads, and is shaky just when there are some" (
  pairs: List<(Place, Place)>,
  mishaps: List<(Place, Mishap)>,
) {
  plans = generated_plans(pairs, mishaps)
  survey = Survey(plans, march)
  for id, plan in plans {
    leads = slowly_awaited(plans, id)
    expect Set.of(survey.awaited(id)) == Set.of(leads)
    expect survey.firm.has(id) == (leads.is_empty() and plan.milestone.stage != :withdrawn)
  }
}
