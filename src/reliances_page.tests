import test_tabs { BrowserTab, css }
import server/scenarios { becomes_true, wait }
import ./helpers/actions { moved, promised, set_stage_of }
import ./helpers/leads { hand_over }
import ./helpers/outcomes { shaky }
import ./helpers/samples { Chain, Five, firm_chain, five_milestones }
import ./main { play }

with scenarios, test_tabs

test "a lead finds a promise, is warned that it's too late, and relies on it" {
  play(() => {
    Chain { ann, bo, app, .. } = firm_chain()
    _ = (promised(ann, "Search", "2027-07"), promised(ann, "Maps", "2027-05"))
    set_stage_of(ann, promised(ann, "Dropped", "2027-04"), :withdrawn)
    tab = bo.client.open_tab("/milestones/{app.id}")
    tab.click("Rely on a promise")
    expect tab.texts(css("[role=option] span")) == ["Maps", "Search"]

    tab.type("Search the milestones", "sea platform")
    tab.press("enter")
    expect tab.texts(css("dialog .quote p")) == ["July 2027", "Search", "Search is ready."]
    expect tab.has_text(css("dialog"), "That's after your own May 2027")
    tab.click("Accept and rely on it")
    expect tab.count(css("dialog")) == 0
    expect tab.is_visible("Search is due in July 2027, after App in May 2027.")
    expect tab.is_visible("July 2027: Search is ready.") and tab.is_visible("Stop relying on API")
  })
}

test "Accept is refused if the promise changes again while it's on its way" {
  play(() => {
    Chain { ann, bo, api, app, .. } = firm_chain()
    in_may = moved(ann, api, "2027-05")
    tab = bo.client.open_tab("/milestones/{app.id}")
    tab.set_network(:late_request(2s))
    tab.click("Accept API as it stands")
    _ = moved(ann, in_may, "2027-03")
    expect becomes_true(10s, () => tab.has_text(css("body"), "has changed since you saw it"))
    expect shaky() == ["App: bo", "Launch: bo"]
  })
}

test "Accept is stopped once if the promise has changed under the lead's eyes" {
  play(() => {
    Chain { ann, bo, api, app, .. } = firm_chain()
    in_may = moved(ann, api, "2027-05")
    tab = bo.client.open_tab("/milestones/{app.id}")
    _ = moved(ann, in_may, "2027-03")
    expect becomes_true(15s, () => tab.texts(css(".dependency ins")) == ["March 2027"])
    tab.click("Accept API as it stands")
    expect shaky() == ["App: bo", "Launch: bo"]
    tab.click("Accept API as it stands")
    expect shaky().is_empty()
  })
}

test "a new lead accepts for themselves, even if the reply is lost" {
  play(() => {
    Chain { bo, cy, app, .. } = firm_chain()
    hand_over(bo.team_id, cy.id)
    tab = cy.client.open_tab("/milestones/{app.id}")
    expect tab.is_visible("bo accepted API, but no longer leads Mobile.")
    tab.set_network(:lost_reply(1))
    tab.click("Accept API as it stands")
    wait(45s)
    expect tab.is_visible("Firm. All that it relies on is firm, accepted and due no later.")
  })
}

test "a withdrawn promise can't be accepted, but the lead can stop relying on it" {
  play(() => {
    Chain { ann, bo, api, app, .. } = firm_chain()
    set_stage_of(ann, api, :withdrawn)
    tab = bo.client.open_tab("/milestones/{app.id}")
    expect tab.is_visible("Platform has withdrawn API.")
    expect not tab.is_visible("Accept API as it stands")
    tab.click("Stop relying on API")
    tab.click("We don't need it")
    expect shaky().is_empty() and tab.count(css(".dependency")) == 0
  })
}

test "a lead is warned before relying on something that's shaky" {
  play(() => {
    Chain { ann, cy, api, .. } = firm_chain()
    _ = moved(ann, api, "2027-05")
    tab = cy.client.open_tab("/milestones/{promised(cy, "Ads", "2027-05").id}")
    tab.click("Rely on a promise")
    tab.type("Search the milestones", "mobile")
    tab.press("enter")
    expect tab.texts(css("dialog .alert")) == ["It's shaky, so yours will be too."]
  })
}

// ## Warnings of lost text

fn warns_of_lost_text(tab: BrowserTab) -> Bool {
  tab.has_text(css("body"), "your text may not have been saved")
}

type Picking = click | tap | enter

fn pick_auth(tab: BrowserTab, picking: Picking) {
  match picking {
    :click => tab.click(css("[role=option] span", text: "Auth"))
    :tap => tab.tap(css("[role=option] span", text: "Auth"))
    :enter => tab.press_in("Search the milestones", "enter")
  }
}

test "searching for a promise and picking it gives no warning" {
  play(() => {
    Five { cy, launch, .. } = five_milestones()
    tab = cy.client.open_tab("/milestones/{launch.id}")
    tab.click("Rely on a promise")
    tab.type("Search the milestones", "auth")
    pick_auth(tab, each(Picking.click, :tap, :enter))
    expect not warns_of_lost_text(tab)
    tab.click("Accept and rely on it")
    wait(20s)
    expect not warns_of_lost_text(tab) and tab.texts(css("#relies-on h3")) == ["App", "Auth"]
  })
}

type Leaving = accept | cancel | escape | escape_unpicked | reload | withdraw

test "a search never gives a warning, however it's used and left" {
  set_time_limit(5m)
  play(() => {
    Five { ann, cy, auth, launch, .. } = five_milestones()
    tab = cy.client.open_tab("/milestones/{launch.id}")
    tab.click("Rely on a promise")
    tab.type("Search the milestones", "auth")
    picking = Picking.all[each(0..3)]
    pick_auth(tab, picking)
    tab.click("Back")
    expect not warns_of_lost_text(tab) and tab.value("Search the milestones") == "auth"
    expect tab.is_focused("Search the milestones")

    tab.type("Search the milestones", "platform auth")
    leaving = Leaving.all[each(0..6)]
    if leaving is not :cancel | :escape_unpicked { pick_auth(tab, picking) }
    match leaving {
      :accept => tab.click("Accept and rely on it")
      :cancel => tab.click("Cancel")
      :escape | :escape_unpicked => tab.press("escape")
      :reload => tab.reload()
      :withdraw => set_stage_of(ann, auth, :withdrawn)
    }

    wait(20s)
    expect not warns_of_lost_text(tab)
    if tab.count(css("dialog")) == 0 {
      tab.click("Rely on a promise")
      expect tab.value("Search the milestones") == ""
    }
  })
}

test "an objection that's lost as its question goes is still quoted in a warning" {
  play(() => {
    Chain { ann, bo, api, .. } = firm_chain()
    in_may = moved(ann, api, "2027-05")
    tab = bo.client.open_tab("/inbox")
    tab.click("Object to API")
    tab.type("What do you need instead?", "April, please.")
    _ = moved(ann, in_may, "2027-04")
    expect becomes_true(15s, () => warns_of_lost_text(tab))
    expect tab.has_text(css("body"), "April, please.")
  })
}
