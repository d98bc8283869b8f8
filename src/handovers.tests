// What a lead is asked and told when they get their team back.
import server/scenarios
import ./main { play }
import ./milestones { moved }
import ./people { invited }
import ./reliances { Chain, firm_chain, stop_relying }
import ./roadmap { shaky }
import ./teams { Lead, hand_over }

with scenarios

// Makes Meg, a new manager, the lead of someone's team.
pub fn borrow_from(lead: Lead) -> Lead {
  (client, id) = invited("meg", :manager)
  hand_over(lead.team_id, id)
  Lead { client, id, team_id: lead.team_id }
}

test "a manager can't make a milestone firm by borrowing its team and dropping a reliance" {
  play(() => {
    Chain { ann, bo, api, app, .. } = firm_chain()
    late = moved(ann, api, "2027-11")
    stop_relying(borrow_from(bo), app, late)
    hand_over(bo.team_id, bo.id)
    expect shaky() == ["App: bo", "Launch: bo"]
  })
}
