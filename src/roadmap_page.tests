import test_tabs { css }
import server/scenarios { becomes_true }
import ./account { signed_in }
import ./helpers/actions { confirming, disputing, moved, promised, reworded, set_stage_of }
import ./helpers/calendar { end_of_april, wait_until }
import ./helpers/company { company }
import ./helpers/leads { lead_of }
import ./helpers/samples { Chain, firm_chain, summer_chain }
import ./main { play }

with scenarios, test_tabs

test "the board shows each milestone's standing, and an arrow for each reliance" {
  play(() => {
    tab = company().dana.client.open_tab("/")
    expect tab.is_visible("10 milestones planned: 6 firm, 4 shaky.")
    expect tab.texts(css(".months > div"))
      == ["March 2027", "April 2027", "May 2027", "June 2027", "Jul", "August 2027"]
    expect tab.texts(css(".shaky strong"))
      == ["Self-serve checkout", "In-app upgrades", "Pricing review", "Summer launch"]
    expect tab.texts(css(".shaky small"))
      == ["Waiting for Marco", "Waiting for Yuki", "Waiting for Dana", "Waiting for 3 leads"]
    expect tab.texts(css(".delivered strong")) == ["Event pipeline"]
    expect tab.count(css(".arrows .in_question")) == 3
    expect tab.count(css(".arrows .shaken")) == 3
    expect tab.count(css(".arrows .sound")) == 4
  })
}

test "pointing at a milestone fades all but its chain" {
  play(() => {
    tab = company().dana.client.open_tab("/")
    tab.hover(css(".milestone", showing: "In-app upgrades"))
    expect tab.texts(css(".milestone:not(.faded) strong"))
      == ["Single sign-on", "Billing API v2", "In-app upgrades", "Summer launch"]
  })
}

test "an open board follows someone else's change" {
  play(() => {
    Chain { ann, cy, api, .. } = firm_chain()
    tab = cy.client.open_tab("/")
    _ = moved(ann, api, "2027-05")
    expect becomes_true(15s, () => tab.texts(css(".shaky strong")) == ["App", "Launch"])
    expect tab.attribute(css(".arrows .in_question"), "d") == "M292 58 C268 58 268 174 292 174"
  })
}

test "a new server's roadmap says how to begin" {
  play(() => {
    tab = signed_in("admin").open_tab("/")
    tab.click("Go to the teams")
    expect tab.is_visible("New team")
  })
}

test "a phone gets the roadmap as a list of months" {
  play(() => {
    Chain { ann, api, .. } = firm_chain()
    _ = moved(ann, api, "2027-06")
    tab = ann.client.open_tab("/")
    tab.resize(390, 800)
    expect tab.texts(css(".agenda h2, .agenda a"))
      == ["May 2027", "App", "June 2027", "API", "Launch"]
    expect tab.texts(css(".agenda .badge")) == ["Shaky", "Firm", "Shaky"]
    expect tab.texts(css(".agenda small"))[2] == "Growth · waiting for bo"
  })
}

test "red arrows are drawn over amber, and amber over grey" {
  play(() => {
    tab = company().dana.client.open_tab("/")
    expect tab.count(css(".arrows .sound ~ .shaken")) == 3
    expect tab.count(css(".arrows .shaken ~ .in_question")) == 3
    expect tab.count(css(".in_question ~ :not(.in_question), .shaken ~ .sound")) == 0
  })
}

test "a disputed delivery stays on the board, and Only shaky leaves just the trouble" {
  play(() => {
    Chain { ann, api, app, .. } = summer_chain()
    _ = promised(lead_of("Brand", "dee"), "Logo", "2027-07")
    set_stage_of(ann, api, :delivered)
    wait_until(end_of_april + 48h)
    bo = signed_in("bo")
    tab = bo.open_tab("/")
    expect tab.texts(css(".milestone strong")) == ["App", "Launch", "Logo"]

    bo.send(disputing(app, api))
    tab.reload()
    expect tab.texts(css(".milestone strong")) == ["API", "App", "Launch", "Logo"]
    expect tab.texts(css(".delivered small, .delivered .badge")) == ["Delivered", "Disputed"]
    expect tab.attribute(css(".arrows .in_question"), "d") == "M184 58 C224 58 184 174 224 174 H428"

    tab.click("Only shaky")
    expect tab.texts(css(".milestone strong")) == ["API", "App", "Launch"]
    expect tab.texts(css(".lane h2 small")) == ["ann", "bo", "cy"]
    bo.send(confirming(app, api))
    expect becomes_true(15s, () => tab.is_visible("Nothing is shaky."))
    expect tab.is_checked("Only shaky") and tab.count(css(".lane")) == 0
  })
}

test "Only shaky keeps what's relied on directly and no more, on a phone too" {
  play(() => {
    tab = company().dana.client.open_tab("/")
    tab.resize(390, 800)
    tab.click("Only shaky")
    expect tab.texts(css(".agenda h2, .agenda a")) == [
      "April 2027",
      "Pricing review",
      "May 2027",
      "Billing API v2",
      "Self-serve checkout",
      "Revenue dashboard",
      "June 2027",
      "In-app upgrades",
      "August 2027",
      "Summer launch",
    ]
  })
}

test "Only shaky shows an earlier month's delivery that a shaky milestone relies on" {
  play(() => {
    Chain { ann, api, .. } = summer_chain()
    set_stage_of(ann, reworded(ann, api), :delivered)
    wait_until(end_of_april + 48h)
    tab = signed_in("bo").open_tab("/")
    expect tab.texts(css(".milestone strong")) == ["App", "Launch"]
    tab.click("Only shaky")
    expect tab.texts(css(".milestone strong")) == ["API", "App", "Launch"]
  })
}
