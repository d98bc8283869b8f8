// What a lead is asked and told when they get their team back.
import server/scenarios
import ./inbox
import ./main { play }
import ./milestones { moved, set_stage_of }
import ./notices { only_mail }
import ./people { invited }
import ./reliances { Chain, firm_chain, rely, stop_relying }
import ./roadmap { shaky }
import ./teams { Lead, hand_over }

with scenarios

// Makes Meg, a new manager, the lead of someone's team.
pub fn borrow_from(lead: Lead) -> Lead {
  (client, id) = invited("meg", :manager)
  hand_over(lead.team_id, id)
  Lead { client, id, team_id: lead.team_id }
}

test "a manager can't make a milestone firm by borrowing its team and dropping a reliance" {
  play(() => {
    Chain { ann, bo, api, app, .. } = firm_chain()
    late = moved(ann, api, "2027-11")
    stop_relying(borrow_from(bo), app, late)
    expect only_mail("bo", () => hand_over(bo.team_id, bo.id)) == [
      "App relied on API. meg dropped that while you were away.",
      "November 2027: API is ready.",
      "",
      "Answer at https://app.example/inbox",
    ]
    expect shaky() == ["App: bo", "Launch: bo"]
  })
}

test "a dropped reliance is a question only for a lead who had it, whenever they're back" {
  play(() => {
    Chain { bo, cy, api, app, .. } = firm_chain()
    meg = borrow_from(bo)
    stop_relying(meg, app, api)
    hand_over(bo.team_id, cy.id)
    expect shaky().is_empty() and cy.client.send(Server.inbox.count()) == 0
    hand_over(bo.team_id, bo.id)
    expect shaky() == ["App: bo", "Launch: bo"]

    hand_over(bo.team_id, meg.id)
    expect shaky().is_empty()
    hand_over(bo.team_id, bo.id)
    expect bo.client.send(Server.inbox.count()) == 1
    expect set_stage_of(bo, app, :delivered) fails e and e.message.contains("“API”")
    rely(bo, app, api)
    expect shaky().is_empty()
  })
}

test "a dropped reliance makes no loop, but can't be brought back into one" {
  play(() => {
    Chain { ann, bo, api, app, .. } = firm_chain()
    stop_relying(borrow_from(bo), app, api)
    hand_over(bo.team_id, bo.id)
    in_may = moved(ann, api, "2027-05")
    rely(ann, in_may, app)
    expect shaky() == ["API: bo", "App: bo", "Launch: bo"]
    expect rely(bo, app, in_may) fails e and e.message.contains("wait for itself")
  })
}

test "a lead is asked about a reliance of a milestone that they'd left finished" {
  play(() => {
    Chain { bo, api, app, .. } = firm_chain()
    set_stage_of(bo, app, each(:delivered, :withdrawn))
    meg = borrow_from(bo)
    set_stage_of(meg, app, :planned)
    stop_relying(meg, app, api)
    hand_over(bo.team_id, bo.id)
    expect shaky() == ["App: bo", "Launch: bo"]
  })
}
