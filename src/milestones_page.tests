import test_tabs { css }
import server/scenarios { wait }
import ./account { signed_in }
import ./helpers/actions { set_stage_of }
import ./helpers/leads { hand_over, lead_of }
import ./helpers/outcomes { shaky }
import ./helpers/samples { Chain, firm_chain }
import ./main { play }

with scenarios, test_tabs

test "a lead promises a milestone, which is added once whatever the network does" {
  play(() => {
    tab = lead_of("Platform", "ann").client.open_tab("/")
    tab.click("New milestone")
    tab.type("Title", "API")
    tab.type("What will be delivered", "\u{a0}")
    tab.type("Month", "May 2027")
    tab.click("Add to the roadmap")
    expect tab.is_visible("Write a sentence of up to 300 characters.")

    tab.type("What will be delivered", "\u{200b}")
    tab.click("Add to the roadmap")
    expect tab.is_visible("Enter something that can be seen.")

    tab.type("What will be delivered", "Orders can be placed.")
    tab.set_network(each(:ok, :lost_request(1), :lost_reply(1)))
    tab.click("Add to the roadmap")
    wait(45s)
    expect tab.texts(css(".promise p")) == [
      "Promised for May 2027",
      "Orders can be placed.",
      "Firm. It relies on no other milestone.",
    ]
    tab.click("Roadmap")
    expect tab.is_visible("1 milestone planned: 1 firm, 0 shaky.")
  })
}

test "a lead is told what a change will put in question, and then it does" {
  play(() => {
    Chain { ann, api, .. } = firm_chain()
    tab = ann.client.open_tab("/milestones/{api.id}")
    tab.click("Change the promise")
    expect tab.is_visible("A change puts 2 milestones in question: App and Launch.")
    tab.type("What will be delivered", "Only reading works.")
    tab.click("Save the change")
    expect tab.texts(css(".sentence")) == ["Only reading works."]
    expect shaky() == ["App: bo", "Launch: bo"]
  })
}

test "withdrawing a milestone shakes what relies on it, until it's reopened" {
  play(() => {
    Chain { ann, api, .. } = firm_chain()
    tab = ann.client.open_tab("/milestones/{api.id}")
    tab.click("Withdraw")
    expect tab.is_visible("2 milestones further along will be shaky.")
    tab.click("Withdraw it")
    expect shaky() == ["App: bo", "Launch: bo"]
    tab.click("Reopen")
    expect shaky().is_empty()
    tab.click("Mark delivered")
    expect tab.is_visible("Delivered.") and not tab.is_visible("Change the promise")
  })
}

test "the board leaves out what's finished, but not a withdrawn milestone that's still needed" {
  play(() => {
    Chain { ann, cy, api, launch, .. } = firm_chain()
    set_stage_of(ann, api, :withdrawn)
    set_stage_of(cy, launch, :withdrawn)
    tab = ann.client.open_tab("/")
    expect tab.texts(css(".milestone strong")) == ["API", "App"]
    tab.click("Show finished")
    expect tab.texts(css(".milestone strong")) == ["API", "App", "Launch"]
  })
}

test "only a lead is offered a lead's buttons" {
  play(() => {
    Chain { app, .. } = firm_chain()
    tab = signed_in("admin").open_tab("/")
    expect not tab.is_visible("New milestone")
    tab.visit("/milestones/{app.id}")
    expect tab.is_visible("App is ready.") and tab.count(css("main button")) == 0
  })
}

test "as months pass, what's delivered leaves the board, and what's overdue can still be reworded" {
  play(() => {
    Chain { ann, cy, api, app, launch, .. } = firm_chain()
    set_stage_of(ann, api, :delivered)
    set_stage_of(cy, launch, :delivered)
    wait(24h * 100)  // It's now June 9.
    tab = signed_in("bo").open_tab("/")
    expect tab.texts(css(".milestone strong, .milestone .badge")) == ["App", "Overdue", "Launch"]
    expect tab.texts(css(".months .now")) == ["June 2027"]

    tab.visit("/milestones/{app.id}?revising=true")
    tab.type("What will be delivered", "Half of it.")
    tab.click("Save the change")
    expect tab.texts(css(".promise b, .sentence")) == ["Promised for May 2027", "Half of it."]
  })
}

test "someone who leads two teams chooses which one is promising" {
  play(() => {
    Chain { ann, cy, .. } = firm_chain()
    hand_over(cy.team_id, ann.id)
    tab = ann.client.open_tab("/")
    tab.click("New milestone")
    tab.type("Team", "Growth")
    tab.type("Title", "Ads")
    tab.type("What will be delivered", "They run.")
    tab.type("Month", "March 2027")
    tab.click("Add to the roadmap")
    expect tab.texts(css("hgroup > *")) == ["Ads", "Growth · ann"]
  })
}

test "a reason that comes with no change isn't thrown away" {
  play(() => {
    Chain { ann, api, .. } = firm_chain()
    tab = ann.client.open_tab("/milestones/{api.id}?revising=true")
    tab.type("Why it's changing (optional)", "The audit took longer.")
    tab.click("Save the change")
    expect tab.is_visible("A reason is only saved with a change, and the promise is as it was.")
    expect tab.value("Why it's changing (optional)") == "The audit took longer."
  })
}
