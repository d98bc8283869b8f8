import server/scenarios { move_clock }
import ./account { signed_in }
import ./helpers/actions { accepting, moved, objecting, replying, set_stage_of }
import ./helpers/leads { hand_over }
import ./helpers/outcomes { shaky }
import ./helpers/samples { Chain, firm_chain }
import ./main { play }

with scenarios

test "an objection passes the question to the promiser, and a reply passes it back" {
  play(() => {
    Chain { ann, bo, api, app, .. } = firm_chain()
    late = moved(ann, api, "2027-08")
    bo.client.send(objecting(app, late))
    expect shaky() == ["App: ann", "Launch: ann"]
    expect bo.client.send(objecting(app, late)) fails e and e.message.contains("already objected")

    ann.client.send(replying(app, late))
    expect shaky() == ["App: bo", "Launch: bo"]
    expect ann.client.send(replying(app, late)) fails e
      and e.message.contains("already had a reply")

    bo.client.send(objecting(app, late, "It's in a contract."))
    expect ann.client.send(replying(app, late)) fails e and e.code == "changed_elsewhere"
  })
}

test "an objection lapses if the promise changes or is withdrawn, or its lead accepts or leaves" {
  play(() => {
    Chain { ann, bo, cy, api, app, .. } = firm_chain()
    late = moved(ann, api, "2027-08")
    bo.client.send(objecting(app, late))
    way = each(0..4)
    match way {
      0 => _ = moved(ann, moved(ann, late, "2027-07"), "2027-08")
      1 => set_stage_of(ann, late, :withdrawn)
      2 => bo.client.send(accepting(app, late))
      else => hand_over(bo.team_id, cy.id)
    }

    lead = if way == 3 { "cy" } else { "bo" }
    expect shaky() == ["App: {lead}", "Launch: {lead}"]
    expect ann.client.send(replying(app, late)) fails e and e.message.contains("no longer stands")
  })
}

test "an objection doesn't come back when its lead gets their team back" {
  play(() => {
    Chain { ann, bo, cy, api, app, .. } = firm_chain()
    bo.client.send(objecting(app, moved(ann, api, "2027-08")))
    hand_over(bo.team_id, cy.id)
    hand_over(bo.team_id, bo.id)
    expect shaky() == ["App: bo", "Launch: bo"]
  })
}

test "an objection counts after the server's clock has been set back" {
  play(() => {
    Chain { ann, bo, api, app, .. } = firm_chain()
    late = moved(ann, api, "2027-08")
    move_clock(-1h)
    bo.client.send(objecting(app, late))
    expect shaky() == ["App: ann", "Launch: ann"]
  })
}

test "accepting ends an objection, even if the lead had accepted that promise before" {
  play(() => {
    Chain { ann, bo, api, app, .. } = firm_chain()
    late = moved(ann, api, "2027-08")
    bo.client.send(accepting(app, late))
    bo.client.send(objecting(app, late))
    bo.client.send(accepting(app, late))
    expect shaky() == ["App: bo", "Launch: bo"]
  })
}

test "a lead can't object to what they've accepted, unless it's too late for them" {
  play(() => {
    Chain { bo, api, app, .. } = firm_chain()
    expect bo.client.send(objecting(app, api)) fails e
      and e.message.contains("nothing to object to")
    _ = moved(bo, app, "2027-03")
    bo.client.send(objecting(app, api))
    expect shaky() == ["App: ann", "Launch: cy, ann"]
  })
}

test "nobody can object or reply for a lead" {
  play(() => {
    Chain { ann, bo, api, app, .. } = firm_chain()
    (late, admin) = (moved(ann, api, "2027-08"), signed_in("admin"))
    for other in [ann.client, copy admin] {
      expect other.send(objecting(app, late)) fails e and e.kind is :forbidden
    }

    bo.client.send(objecting(app, late))
    for other in [bo.client, admin] {
      expect other.send(replying(app, late)) fails e and e.kind is :forbidden
    }
  })
}
