import test_tabs { css }
import server/scenarios { TestClient }
import ./account { signed_in }
import ./helpers/leads { Lead, hand_over, lead_of }
import ./main { play }
import ./people { invited }

with scenarios

test "a manager adds a team, and is warned before handing it over" with test_tabs {
  play(() => {
    (_, _, (meg, _)) = (invited("ann"), invited("bo"), invited("meg", :manager))
    tab = meg.open_tab("/teams")
    tab.click("New team")
    tab.type("Team name", "Platform")
    tab.type("Lead", "ann (ann@example.com)")
    tab.click("Add team")
    expect tab.texts(css(".teams strong, .teams small")) == ["Platform", "Led by ann"]

    tab.click("Edit Platform")
    tab.type("Lead", "bo (bo@example.com)")
    expect tab.has_text(css("dialog"), "What ann accepted won't count for the new lead")
    tab.click("Save")
    expect tab.texts(css(".teams strong, .teams small")) == ["Platform", "Led by bo"]
  })
}

test "a lead can't add a team, or take another's" with test_tabs {
  play(() => {
    (ann, bo) = (lead_of("Platform", "ann"), lead_of("Mobile", "bo"))
    tab = bo.client.open_tab("/teams")
    expect not tab.is_visible("New team") and not tab.is_visible("Edit Platform")

    mine = TeamDetails { name: "Mine", lead_id: bo.id }
    change = Edit.of(TeamDetails { name: "Platform", lead_id: ann.id }, mine)
    expect bo.client.send(Server.teams.add(mine)) fails e and e.kind is :forbidden
    expect bo.client.send(Server.teams.update(ann.team_id, change)) fails e and e.kind is :forbidden
  })
}

test "a team needs a name of its own, and a lead who can sign in" {
  play(() => {
    (admin, ann, (_, left_id)) = (signed_in("admin"), lead_of("Platform", "ann"), invited("bo"))
    admin.send(Server.people.set_disabled(left_id, true))
    expect admin.send(Server.teams.add(TeamDetails { name: " PLATFORM", lead_id: ann.id })) fails e
      and e.message == "Another team has that name."
    for lead_id in [left_id, "nobody"] {
      expect admin.send(Server.teams.add(TeamDetails { name: "Mobile", lead_id })) fails e
        and e.message.starts_with("Choose a lead")
    }
  })
}

test "a lead's invitation can't be withdrawn until their team has another" {
  play(() => {
    (admin, ann) = (signed_in("admin"), lead_of("Platform", "ann"))
    admin.send(Server.people.invite("bo", "bo@example.com", :member))
    bo_id = copy admin.send(Server.people.list()).filter(person => person.is_invited)[0].id
    hand_over(ann.team_id, bo_id)
    expect admin.send(Server.people.withdraw(bo_id)) fails e
      and e.message == "They lead Platform. Give that team another lead first."
    hand_over(ann.team_id, ann.id)
    admin.send(Server.people.withdraw(bo_id))
  })
}
