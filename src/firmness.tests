import ./helpers/actions { promise_of }
import ./helpers/plans { add_plan, march, sample_plans }

fn not_firm(plans: Plans, this_month: YearMonth = march) -> List<Text> {
  firm = firm_ids(plans, this_month)
  plans.keys().filter(id => not firm.has(id))
}

test "what's due in the same month or the year before is in time, in whatever order it's listed" {
  plans = sample_plans()
  expect not_firm(plans).is_empty()
  expect not_firm(Map.of(plans.keys().reversed(), id => (copy id, copy plans[id]))).is_empty()
  expect firm_ids(Plans(), march).is_empty()
}

test "a changed promise shakes everything further along, even if it now comes sooner" {
  var plans = sample_plans()
  plans["api"].milestone.promise = each(promise_of("api", "2027-11"), promise_of("API", "2027-12"))
  expect not_firm(plans) == ["app", "launch"]
}

test "a milestone that's due before what it relies on is shaky, though its lead has accepted" {
  var plans = sample_plans()
  add_plan(edit plans, "demo", "2027-11", ["api"])
  expect not_firm(plans) == ["demo"]
}

test "an earlier lead's acceptance doesn't count" {
  var plans = sample_plans()
  plans["app"].team.lead_id = "newcomer"
  expect not_firm(plans) == ["app", "launch"]
}

test "a withdrawn milestone isn't firm, and nor is what relies on it" {
  var plans = sample_plans()
  plans["docs"].milestone.stage = :withdrawn
  expect not_firm(plans) == ["docs", "launch"]
}

test "a milestone is shaky once its month has ended, and so is what relies on it" {
  var plans = sample_plans()
  (april, may) = (plans["docs"].milestone.promise.month, YearMonth.parse("2027-05") else never)
  expect not_firm(plans, april).is_empty()
  expect not_firm(plans, may) == ["docs", "launch"]
  plans["docs"].milestone.stage = :delivered
  expect not_firm(plans, may).is_empty()
}
