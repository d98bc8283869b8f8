import tasks
import server/scenarios
import ./account { signed_in }
import ./helpers/actions { accepting, changed, moved, promised, rely, seen_now }
import ./helpers/leads { hand_over, lead_of }
import ./helpers/samples { Chain, firm_chain }
import ./main { play }
import ./milestones

with scenarios

test "a promise isn't accepted if its month, wording or title has changed since the lead saw it" {
  play(() => {
    Chain { ann, bo, cy, api, app, launch } = firm_chain()
    _ = match each(0..3) {
      0 => moved(ann, api, "2027-03")
      1 => changed(ann, api, Promise { ..api.promise, wording: "API is ready!" })
      else => changed(ann, api, Promise { ..api.promise, title: "Mock API" })
    }

    expect bo.client.send(accepting(app, api)) fails e
      and e.message.starts_with("That promise has changed since you saw it.")
    expect rely(cy, launch, api) fails e and e.code == "changed_elsewhere"
  })
}

test "nobody can accept for a lead: not the promiser, an admin, or the lead before them" {
  play(() => {
    Chain { ann, bo, cy, api, app, .. } = firm_chain()
    hand_over(bo.team_id, cy.id)
    seen = Seen.of(api.promise)
    for other in [ann.client, signed_in("admin"), bo.client] {
      expect other.send(accepting(app, api)) fails e
        and e.message == "Only the lead of Mobile can do that."
      expect other.send(Server.reliances.add(app.id, api.id, seen)) fails e and e.kind is :forbidden
      expect other.send(Server.reliances.end(app.id, api.id, seen_now(api))) fails e
        and e.kind is :forbidden
    }

    cy.client.send(accepting(app, api))
  })
}

test "a milestone can't rely on itself, even through others" {
  play(() => {
    Chain { ann, cy, api, app, launch, .. } = firm_chain()
    for relied in [copy api, app, copy launch] {
      expect rely(ann, api, relied) fails e and e.message.contains("wait for itself")
    }

    rely(cy, launch, api)  // Two ways to the same milestone aren't a loop.
  })
}

test "of two leads who each rely on the other at the same moment, just one succeeds" {
  play(() => {
    (ann, bo) = (lead_of("Platform", "ann"), lead_of("Mobile", "bo"))
    (api, app) = (promised(ann, "API", "2027-04"), promised(bo, "App", "2027-04"))
    attempts = [(ann, copy api, copy app), (bo, app, api)]
    simulate(only: [], () => {
      statuses = tasks.map_index(2, i => {
        (lead, own, relied) = attempts[i]
        lead.client.post_call(Server.reliances.add(own.id, relied.id, Seen.of(relied.promise)))
          .status()
      })

      expect statuses.sorted() == [200, 400]
    })
  })
}

test "a withdrawn promise can't be accepted, and a late Accept doesn't bring a reliance back" {
  play(() => {
    Chain { ann, bo, cy, api, app, launch } = firm_chain()
    ann.client.send(Server.milestones.set_stage(api.id, Seen.of(api.id), :withdrawn))
    expect bo.client.send(accepting(app, api)) fails e and e.message.contains("withdrawn")
    expect rely(cy, launch, api) fails e and e.message.contains("withdrawn")

    cy.client.send(Server.reliances.end(launch.id, app.id, seen_now(app)))
    expect cy.client.send(accepting(launch, app)) fails e and e.message.contains("no longer relies")
  })
}
