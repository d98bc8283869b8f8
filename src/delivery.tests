// What delivering a milestone does to those that rely on it.
import test_tabs { css }
import server/scenarios
import ./inbox
import ./main { play }
import ./milestones { moved, promised, set_stage_of }
import ./reliances { Chain, accepting, firm_chain }
import ./roadmap { shaky }

with scenarios, test_tabs

test "a delivered promise isn't too late, until it's reopened" {
  play(() => {
    Chain { ann, bo, api, app, .. } = firm_chain()
    bo.client.send(accepting(app, moved(ann, api, "2027-08")))
    expect shaky() == ["App: bo", "Launch: bo"]
    set_stage_of(ann, api, :delivered)
    expect shaky().is_empty() and bo.client.send(Server.inbox.count()) == 0
    set_stage_of(ann, api, :planned)
    expect shaky() == ["App: bo", "Launch: bo"]
  })
}

test "a delivered promise still has to be accepted as it stands" {
  play(() => {
    Chain { ann, bo, api, .. } = firm_chain()
    set_stage_of(ann, moved(ann, api, "2027-08"), :delivered)
    expect shaky() == ["App: bo", "Launch: bo"]
    tab = bo.client.open_tab("/inbox")
    expect tab.texts(css(".trouble")) == ["Platform has changed API since bo accepted it."]
    tab.click("Accept API as it stands")
    expect shaky().is_empty()
  })
}

test "a lead isn't warned about the month of a promise that's been delivered" {
  play(() => {
    Chain { ann, bo, app, .. } = firm_chain()
    set_stage_of(ann, promised(ann, "Search", "2027-07"), :delivered)
    tab = bo.client.open_tab("/milestones/{app.id}")
    tab.click("Rely on a promise")
    tab.type("Search the milestones", "search")
    tab.press("enter")
    expect tab.count(css("dialog .alert")) == 0
    tab.click("Accept and rely on it")
    expect shaky().is_empty() and tab.count(css(".dependency")) == 2
  })
}
