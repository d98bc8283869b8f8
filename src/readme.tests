// The steps under "Trying it" in README.md, all in one tab.
import test_tabs { BrowserTab, css, open_tab }
import server/scenarios { checkpoint }
import ./account { mailed_code, sign_in_by_form }
import ./main { play }

with scenarios, test_tabs

test "a newcomer gets from an empty server to a changed promise that's accepted" {
  play(() => {
    (tab, since) = (open_tab("/"), checkpoint())
    sign_in_by_form(tab, "admin", "a-password")
    tab.click("People")
    for name in ["Ann", "Bo"] {
      tab.type("Their name", name)
      tab.type("Their email", "{name.lower_ascii()}@example.com")
      tab.click("Invite")
    }

    tab.click("Teams")
    for (team, lead) in [("Platform", "Ann"), ("Mobile", "Bo")] {
      tab.click("New team")
      tab.type("Team name", team)
      tab.type("Lead", "{lead} ({lead.lower_ascii()}@example.com)")
      tab.click("Add team")
    }

    join(tab, "ann", mailed_code("ann", since))
    promise(tab, "API", "Orders and refunds work.", "April 2027")
    join(tab, "bo", mailed_code("bo", since))
    promise(tab, "App", "It takes orders.", "May 2027")
    tab.click("Rely on a promise")
    tab.click(css("[role=option] span", text: "API"))
    tab.click("Accept and rely on it")
    expect tab.has_text(css(".verdict"), "Firm.")

    switch_to(tab, "ann")
    tab.click(css(".milestone", showing: "API"))
    tab.click("Change the promise")
    tab.type("What will be delivered", "Orders work.")
    tab.click("Save the change")
    tab.click("Roadmap")
    expect tab.texts(css(".shaky strong")) == ["App"]
    tab.click("Status")
    expect tab.texts(css(".leads h3")) == ["Bo"]

    switch_to(tab, "bo")
    tab.click(css("nav a[href='/inbox']"))
    expect tab.texts(css(".wording")) == ["Orders and refunds work.", "Orders work."]
    tab.click("Accept API as it stands")
    tab.click("Roadmap")
    expect tab.is_visible("2 milestones planned: 2 firm, 0 shaky.")
  })
}

fn join(tab: BrowserTab, name: Str, code: Str) {
  tab.visit("/reset#{code}")
  tab.type("Password", "a-password")
  tab.click("Set password")
  tab.click("Sign in with it")
  sign_in_by_form(tab, name, "a-password")
}

fn promise(tab: BrowserTab, title: Str, wording: Str, month: Str) {
  tab.click("New milestone")
  tab.type("Title", title)
  tab.type("What will be delivered", wording)
  tab.type("Month", month)
  tab.click("Add to the roadmap")
}

fn switch_to(tab: BrowserTab, name: Str) {
  tab.click("Sign out")
  sign_in_by_form(tab, name, "a-password")
}
