import calls { ExportCall }
import tasks
import server/scenarios { checkpoint, kill, start, wait }
import ./account { signed_in }
import ./details
import ./helpers/actions {
  Known, accepting, agreeing_to_drop, confirming, disputing, moved, objecting, promised, rely,
  reworded, seen_now, set_stage_of, standing_by, stop_relying,
}
import ./helpers/leads { borrow_from, hand_over }
import ./helpers/outcomes { only_mail, shaky, waits_of }
import ./helpers/samples { Chain, disputed_chain, summer_chain }
import ./history
import ./inbox
import ./main { play }
import ./milestones
import ./people { invited }

with scenarios

fn is_marked_disputed(known: Known) -> Bool {
  card = signed_in("admin").send(Server.details.get(known.id)).card
  card.standing == :delivered and card.is_disputed
}

test "a dispute waits for the promiser, their reply for the lead, and a confirmation ends it" {
  play(() => {
    (Chain { ann, bo, cy, api, app, .. }, (meg, _)) = (summer_chain(), invited("meg", :manager))
    rely(cy, promised(cy, "Site", "2027-07"), api)
    expect bo.client.send(disputing(app, api)) fails e and e.message.contains("isn't marked")
    since = checkpoint()
    set_stage_of(ann, api, :delivered)
    wait(1m)
    expect ["MAIL", "MAIL bo", "MAIL cy"].map(it => since.outgoing_calls(it).size) == [2, 1, 1]
    expect meg.send(disputing(app, api)) fails e and e.kind is :forbidden

    expect only_mail("ann", () => bo.client.send(disputing(app, api)))[0]
      == "App relies on API. Mobile hasn't received that: Refunds fail."
    kill()
    start([])
    expect shaky() == ["App: ann", "Launch: ann"] and is_marked_disputed(api)
    expect set_stage_of(bo, app, :delivered) fails e and e.message.contains("“API”")
    expect bo.client.send(disputing(app, api)) fails e and e.message.contains("already disputed")
    expect bo.client.send(objecting(app, api)) fails e and e.message.contains("nothing else")

    expect only_mail("bo", () => ann.client.send(standing_by(app, api)))[0]
      == "App relies on API. Platform has replied: They work."
    expect shaky() == ["App: bo", "Launch: bo"] and is_marked_disputed(api)
    expect ann.client.send(confirming(app, api)) fails e and e.kind is :forbidden
    bo.client.send(confirming(app, api))
    expect shaky().is_empty() and not is_marked_disputed(api)
    expect bo.client.send(Server.history.list(app.id))[..3].map(it => copy it.deed) == [
      :confirmed_receipt(api.id, api.promise),
      :replied(api.id, api.promise, "They work."),
      :disputed(api.id, api.promise, "Refunds fail."),
    ]
  })
}

test "a dispute is set aside by a reopening, and outlasts an acceptance of the next delivery" {
  play(() => {
    Chain { ann, bo, api, app, .. } = disputed_chain()
    set_stage_of(ann, api, :planned)
    expect shaky().is_empty()
    less = reworded(ann, api)
    set_stage_of(ann, less, :delivered)
    expect shaky() == ["App: bo", "Launch: bo"] and is_marked_disputed(api)
    expect bo.client.send(Server.inbox.get()).to_answer is [:reliance(shown)]
      and shown.question?.issue is some(:unsettled(:changed, _))
    expect bo.client.send(disputing(app, less)) fails e and e.message.starts_with("Accept “API”")

    bo.client.send(accepting(app, less))
    expect shaky() == ["App: bo", "Launch: bo"]
    bo.client.send(disputing(app, less))
    expect shaky() == ["App: ann", "Launch: ann"]
    stop_relying(bo, app, less)
    expect shaky().is_empty() and ann.client.send(Server.inbox.count()) == 0
    rely(bo, app, less)
    expect shaky().is_empty()
  })
}

test "a borrower can't end a lead's dispute, which counts again once they're back" {
  play(() => {
    Chain { ann, bo, api, app, .. } = disputed_chain()
    meg = borrow_from(bo)
    expect ann.client.send(Server.inbox.count()) == 0 and not is_marked_disputed(api)
    expect meg.client.send(confirming(app, api)) fails e and e.message.contains("no dispute")
    meg.client.send(accepting(app, api))
    expect shaky().is_empty()
    expect only_mail("bo", () => hand_over(bo.team_id, bo.id))[0].ends_with("accepted that yet.")
    expect shaky() == ["App: bo", "Launch: bo"]

    accepted_at = checkpoint().at
    expect only_mail("ann", () => bo.client.send(accepting(app, api)))[0].ends_with("Refunds fail.")
    expect shaky() == ["App: ann", "Launch: ann"]
    expect waits_of("ann") is [since] and since.ms() >= accepted_at
  })
}

test "the promiser is asked afresh when a lead whose acceptance stands gets their team back" {
  play(() => {
    Chain { bo, .. } = disputed_chain()
    _ = borrow_from(bo)
    wait(2h)
    returned_at = checkpoint().at
    expect only_mail("ann", () => hand_over(bo.team_id, bo.id))[0].ends_with("Refunds fail.")
    expect waits_of("ann") is [since] and since.ms() >= returned_at
  })
}

test "a lead can confirm receipt while their dispute is set aside, but not without their team" {
  play(() => {
    Chain { ann, bo, api, app, .. } = disputed_chain()
    _ = borrow_from(bo)
    expect bo.client.send(confirming(app, api)) fails e and e.kind is :forbidden
    hand_over(bo.team_id, bo.id)
    set_stage_of(ann, api, :planned)
    bo.client.send(confirming(app, api))
    set_stage_of(ann, api, :delivered)
    expect shaky().is_empty()
  })
}

test "a dispute outlasts a borrower's drop, unless its lead agrees to that" {
  play(() => {
    Chain { bo, api, app, .. } = disputed_chain()
    stop_relying(borrow_from(bo), app, api)
    hand_over(bo.team_id, bo.id)
    agrees = each(false, true)
    if agrees { bo.client.send(agreeing_to_drop(app, api)) }
    rely(bo, app, api)
    expect shaky() == if agrees { [] } else { ["App: ann", "Launch: ann"] }
  })
}

test "each step of a dispute is refused if the delivery has changed since the lead saw it" {
  play(() => {
    Chain { ann, bo, api, app, .. } = disputed_chain()
    stale = [
      (copy bo, disputing(app, api)),
      (copy ann, standing_by(app, api)),
      (copy bo, confirming(app, api)),
    ]
    set_stage_of(ann, api, :planned)
    set_stage_of(ann, api, :delivered)
    for (lead, call) in stale {
      expect lead.client.send(call) fails e and e.code == "changed_elsewhere"
    }

    bo.client.send(disputing(app, api, "Invoices fail too."))
    expect ann.client.send(standing_by(app, api)) fails e and e.code == "changed_elsewhere"
  })
}

test "accepting again doesn't restart the promiser's wait, even after an objection has lapsed" {
  play(() => {
    Chain { ann, bo, api, app, .. } = summer_chain()
    late = moved(ann, api, "2027-08")
    bo.client.send(accepting(app, late))
    bo.client.send(objecting(app, late))
    set_stage_of(ann, late, :delivered)
    bo.client.send(disputing(app, late))
    wait(1h)
    (waits, since) = (waits_of("ann"), checkpoint())
    bo.client.send(accepting(app, late))
    wait(1m)
    expect waits_of("ann") == waits and since.outgoing_calls("MAIL").is_empty()
  })
}

test "a reply that races with a confirmation never brings the dispute back" {
  play(() => {
    Chain { ann, bo, api, app, .. } = disputed_chain()
    attempts = [(ann, standing_by(app, api)), (bo, confirming(app, api))]
    simulate(only: [], () => {
      _ = tasks.map_index(2, i => attempts[i].0.client.post_call(attempts[i].1))
    })

    expect shaky().is_empty() and not is_marked_disputed(api)
  })
}

test "of a dispute and its own milestone's delivery at the same moment, just one succeeds" {
  play(() => {
    Chain { ann, bo, api, app, .. } = summer_chain()
    set_stage_of(ann, api, :delivered)
    attempts = [disputing(app, api), Server.milestones.set_stage(app.id, seen_now(app), :delivered)]
    simulate(only: [], () => {
      expect tasks.map_index(2, i => bo.client.post_call(attempts[i]).status()).sorted()
        == [200, 400]
    })
  })
}
