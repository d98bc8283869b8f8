import test_tabs { css }
import server/scenarios
import ./helpers/actions { moved, set_stage_of }
import ./helpers/company { company }
import ./helpers/samples { Chain, firm_chain }
import ./main { play }

with scenarios, test_tabs

test "a changed promise is shown beside the one that was accepted" {
  play(() => {
    staff = company()
    tab = staff.dana.client.open_tab("/milestones/{staff.app.id}")
    expect tab.is_visible("Shaky. It's waiting for Yuki to answer.")
    expect tab.texts(css(".dependency .was > *")) == [
      "Yuki accepted, Mar 1, 2027",
      "April 2027",
      "Billing API v2",
      "Subscriptions, refunds and invoices are live in all regions.",
    ]
    expect tab.texts(css(".dependency .now .month > *")) == ["May 2027", "1 month later"]
    expect tab.texts(css(".dependency .now .wording"))
      == ["Subscriptions and invoices are live in the US."]
    expect tab.texts(css(".dependency del")) == ["April 2027", ", refunds", "all regions"]
    expect tab.texts(css(".dependency ins")) == ["May 2027", "the US"]
    expect tab.is_visible("Platform: The card processor's audit has taken our April.")
  })
}

test "after two changes, the comparison is still with what was accepted" {
  play(() => {
    Chain { ann, bo, api, app, .. } = firm_chain()
    _ = moved(ann, moved(ann, api, "2027-09"), "2027-03")
    tab = bo.client.open_tab("/milestones/{app.id}")
    expect tab.texts(css(".dependency .month > *"))
      == ["April 2027", "March 2027", "1 month sooner"]
  })
}

test "a milestone further along says what's in question behind it, and who has to answer" {
  play(() => {
    staff = company()
    tab = staff.priya.client.open_tab("/milestones/{staff.launch.id}")
    expect tab.is_visible("Shaky. It's waiting for Dana, Marco, and Yuki to answer.")
    expect tab.texts(css("#further-back small")) == [
      "Revenue dashboard is due in May 2027, after Pricing review in April 2027.",
      "Platform has changed Billing API v2 since Marco accepted it.",
      "Platform has changed Billing API v2 since Yuki accepted it.",
    ]

    tab.visit("/milestones/{staff.api.id}")
    expect tab.texts(css("#relied-on-by a")) == ["Self-serve checkout", "In-app upgrades"]
    expect tab.count(css("#further-back")) == 0

    tab.visit("/milestones/nothing")
    expect tab.is_visible("There's no such milestone.")
  })
}

test "a change that also makes a promise too late says both, and only once" {
  play(() => {
    Chain { ann, bo, api, app, .. } = firm_chain()
    _ = moved(ann, api, "2027-06")
    tab = bo.client.open_tab("/milestones/{app.id}")
    expect tab.texts(css(".trouble")) == [
      "Platform has changed API since bo accepted it. API is due in June 2027, after App in May 2027.",
    ]
    expect tab.count(css("#further-back")) == 0
  })
}

test "a promise isn't offered if relying on it would make a loop through a delivered milestone" {
  play(() => {
    Chain { ann, bo, api, app, .. } = firm_chain()
    set_stage_of(bo, app, :delivered)
    expect ann.client.send(Server.details.could_rely_on(api.id)).is_empty()
  })
}
