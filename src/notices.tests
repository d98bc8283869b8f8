import server/scenarios { checkpoint, kill, last_as_reply, move_clock, set_peer, start, wait }
import ./account { signed_in }
import ./helpers/actions {
  accepting, moved, objecting, promised, rely, replying, reworded, set_stage_of,
}
import ./helpers/leads { hand_over }
import ./helpers/outcomes { only_mail }
import ./helpers/plans { march, sample_plans }
import ./helpers/samples { Chain, firm_chain }
import ./main { play }
import ./people { invite_only }

with scenarios

test "each turn of a disagreement is mailed to just the lead who has to answer" {
  play(() => {
    Chain { ann, bo, cy, api, app, .. } = firm_chain()
    var late = copy api
    expect only_mail("bo", () => { late = moved(ann, api, "2027-08") }) == [
      "App relies on API. That has changed.",
      "August 2027: API is ready.",
      "",
      "Answer at https://app.example/inbox",
    ]
    expect only_mail("ann", () => bo.client.send(objecting(app, late)))[0]
      .ends_with("Mobile objects: Too late.")
    expect only_mail("bo", () => ann.client.send(replying(app, late)))[0]
      .ends_with("Platform has replied: Sorry.")
    expect only_mail("bo", () => set_stage_of(ann, late, :withdrawn))[0].ends_with("withdrawn.")
    expect only_mail("cy", () => hand_over(bo.team_id, cy.id))[0].ends_with("withdrawn.")
  })
}

test "one change is one mail, and none goes to whoever made it or to someone who has left" {
  play(() => {
    Chain { ann, bo, cy, api, launch, .. } = firm_chain()
    rely(ann, promised(ann, "Docs", "2027-09"), api)
    rely(bo, promised(bo, "Watch", "2027-09"), api)
    rely(cy, launch, api)
    signed_in("admin").send(Server.people.set_disabled(cy.id, true))
    lines = only_mail("bo", () => { _ = moved(ann, api, "2027-05") })
    expect lines.count(line => line.ends_with("That has changed.")) == 2
  })
}

test "a change doesn't repeat the mail of another that has the same time" {
  play(() => {
    Chain { ann, cy, api, launch, .. } = firm_chain()
    _ = only_mail("bo", () => {
      _ = moved(ann, api, "2027-05")
      move_clock(-10s)  // The store's time then stands still.
      if each(false, true) {
        hand_over(ann.team_id, cy.id)
      } else {
        _ = moved(cy, launch, "2027-07")
      }
    })
  })
}

test "a change is mailed after the server's clock has been set back" {
  play(() => {
    Chain { ann, api, .. } = firm_chain()
    move_clock(-1h)
    lines = only_mail("bo", () => { _ = moved(ann, api, "2027-05") })
    expect lines[0] == "App relies on API. That has changed."
  })
}

test "a mail outlasts an outage and a restart, and leaves out what's been settled meanwhile" {
  play(() => {
    Chain { ann, bo, api, app, .. } = firm_chain()
    rely(bo, promised(bo, "Watch", "2027-09"), api)
    lines = only_mail("bo", () => {
      set_peer("smtp", :down)
      bo.client.send(accepting(app, moved(ann, api, "2027-05")))
      kill()
      set_peer("smtp", :ok)
      start([])
    })

    expect lines.filter(line => line.contains("relies"))
      == ["Watch relies on API. That has changed."]
  })
}

test "a notice that an earlier release queued has the questions of its time" {
  var plans = sample_plans()
  plans["api"].milestone.stage = :withdrawn
  notice = json.decode<Notice>(`{"lead_id": "app", "asked_at": "1970-01-01T00:00:00Z"}`)
  expect notice.open_questions(plans, march).map(it => Text(it.promise_id())) == ["api"]
  plans["api"].milestone.changed_at = Moment.epoch() + 1h
  expect notice.open_questions(plans, march).is_empty()
}

test "a notice that the last release queued still has all of its news" {
  var plans = sample_plans()
  plans["api"].milestone.stage = :delivered
  plans["docs"].milestone.stage = :withdrawn
  queued = """
    \{"lead_id": "app", "asked_at": "1970-01-01T00:00:00Z", "asked": [],
     "finished": [\{"id": "docs", "revision": "", "person_id": "meg"}],
     "overdue": [\{"id": "app", "month": "2028-01"}],
     "delivered": \{"id": "api", "revision": "", "person_id": "ann"}}
    """

  expect json.decode<Notice>(queued).still_true(plans, march) == News {
    lead_id: "app",
    finished: [Finishing { id: "docs", person_id: "meg" }],
    arrival: Arrival { id: "api", relying_ids: ["app"] },
    overdue_ids: ["app"],
    questions: [],
  }
}

test "a lead who hasn't joined gets only their invitation, and later no mail that they missed" {
  play(() => {
    (Chain { ann, bo, api, .. }, since) = (firm_chain(), checkpoint())
    dee = invite_only("dee")
    hand_over(bo.team_id, dee.id)
    less = reworded(ann, api)
    wait(1m)
    _ = dee.join()
    wait(1h)
    expect since.outgoing_calls("MAIL dee@example.com").size == 1
    expect only_mail("dee", () => { _ = reworded(ann, less) })[0]
      == "App relies on API. That has changed."
  })
}

test "missed mail isn't sent to a lead who joins while the relay is down" {
  play(() => {
    (Chain { bo, .. }, dee) = (firm_chain(), invite_only("dee"))
    set_peer("smtp", :down, optional: true)
    hand_over(bo.team_id, dee.id)
    _ = dee.join()
    since = checkpoint()
    set_peer("smtp", :ok)
    wait(1h)
    expect since.outgoing_calls("MAIL").is_empty()
  })
}
