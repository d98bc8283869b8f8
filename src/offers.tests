import tasks
import server/scenarios { wait }
import ./account { signed_in }
import ./helpers/actions {
  accepting, accepting_all, disputing, moved, objecting, replying, reworded, set_stage_of,
  stop_relying,
}
import ./helpers/leads { borrow_from, hand_over }
import ./helpers/outcomes { authors_of, only_mail, shaky, waits_of }
import ./helpers/samples { Five, five_milestones }
import ./main { play }

with scenarios

test "Accept all accepts just the offers that were sent" {
  play(() => {
    Five { ann, bo, api, auth, app, docs, .. } = five_milestones()
    (new_api, new_auth) = (reworded(ann, api), reworded(ann, auth))
    expect bo.client.send(accepting_all([])) == 0
    expect bo.client.send(accepting_all([(app, new_api), (app, new_auth)])) == 2
    expect shaky() == ["Docs: bo"] and authors_of(docs).size == 2
  })
}

type Meanwhile = reworded | moved | withdrawn | objected | replied | accepted | dropped | finished

test "nothing is saved if one of the offers is no longer open" {
  set_time_limit(2m)
  play(() => {
    Five { ann, bo, api, auth, app, docs, .. } = five_milestones()
    (new_api, new_auth) = (reworded(ann, api), reworded(ann, auth))
    meanwhile = Meanwhile.all[each(0..8)]
    match meanwhile {
      :reworded => _ = reworded(ann, new_api)
      :moved => _ = moved(ann, new_api, "2027-05")
      :withdrawn => set_stage_of(ann, api, :withdrawn)
      :objected | :replied => bo.client.send(objecting(docs, api))
      :accepted => bo.client.send(accepting(docs, new_api))
      :dropped => stop_relying(bo, docs, api)
      :finished => set_stage_of(bo, docs, :withdrawn)
    }

    if meanwhile == :replied { ann.client.send(replying(docs, api)) }
    was = (shaky(), authors_of(app), authors_of(docs))
    expect bo.client.send(accepting_all([(app, new_auth), (docs, new_api)])) fails e
      and e.code == "changed_elsewhere"
    expect (shaky(), authors_of(app), authors_of(docs)) == was
  })
}

test "an offer can't be counted twice, or add a reliance" {
  play(() => {
    Five { ann, bo, api, auth, app, docs, .. } = five_milestones()
    new_api = reworded(ann, api)
    for extra in [(copy app, copy new_api), (copy docs, copy auth)] {
      expect bo.client.send(accepting_all([(app, new_api), extra])) fails e
        and e.code == "changed_elsewhere"
    }

    expect shaky() == ["App: bo", "Docs: bo", "Launch: bo"]
  })
}

test "nobody can accept all for a lead, even along with a question of their own" {
  play(() => {
    Five { ann, bo, cy, api, app, launch, .. } = five_milestones()
    (new_api, new_app) = (reworded(ann, api), reworded(bo, app))
    for other in [ann.client, signed_in("admin"), cy.client] {
      expect other.send(accepting_all([(launch, new_app), (app, new_api)])) fails e
        and e.kind is :forbidden
    }

    expect shaky() == ["App: bo", "Docs: bo", "Launch: bo, cy"]
  })
}

test "a promise that's delivered meanwhile is still accepted, and so is one whose objection lapsed" {
  play(() => {
    Five { ann, bo, api, app, docs, .. } = five_milestones()
    new_api = reworded(ann, api)
    bo.client.send(objecting(docs, api))
    set_stage_of(ann, api, :delivered)
    expect bo.client.send(accepting_all([(app, new_api), (docs, new_api)])) == 2
    expect shaky().is_empty()
  })
}

test "a promise that's still too late keeps the start of its wait" {
  play(() => {
    Five { ann, bo, api, app, docs, .. } = five_milestones()
    late = moved(ann, api, "2027-08")
    asked = waits_of("bo")
    wait(2h)
    expect bo.client.send(accepting_all([(app, late), (docs, late)])) == 2
    expect asked.size == 2 and waits_of("bo") == asked
  })
}

test "disputes that were waiting for the acceptances go back to the promiser, in one mail" {
  play(() => {
    Five { ann, bo, api, auth, app, docs, .. } = five_milestones()
    set_stage_of(ann, api, :delivered)
    for own in [copy app, copy docs] { bo.client.send(disputing(own, api)) }
    meg = borrow_from(bo)
    pairs = [(copy app, copy api), (app, auth), (docs, api)]
    expect meg.client.send(accepting_all(pairs)) == 3 and shaky().is_empty()
    hand_over(bo.team_id, bo.id)
    wait(1m)

    lines = only_mail("ann", () => { expect bo.client.send(accepting_all(pairs)) == 3 })
    expect lines.count(line => line.ends_with("hasn't received that: Refunds fail.")) == 2
    expect shaky() == ["App: ann", "Docs: ann", "Launch: ann"]
  })
}

test "of two presses at once, one counts, and an objection at the same moment isn't lost" {
  play(() => {
    Five { ann, bo, api, app, docs, .. } = five_milestones()
    new_api = reworded(ann, api)
    (press, objection) = (accepting_all([(app, new_api), (docs, new_api)]), objecting(docs, api))
    simulate(only: [], () => {
      went_through = tasks.map_index(3, i => {
        reply = if i == 0 { bo.client.post_call(objection) } else { bo.client.post_call(press) }
        reply.status() == 200
      })

      expect went_through.count(it => it) == 1
      expect shaky() == if went_through[0] { ["App: bo", "Docs: ann", "Launch: bo"] } else { [] }
      expect authors_of(app).size == if went_through[0] { 3 } else { 4 }
    })
  })
}
