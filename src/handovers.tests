// What a lead is asked and told when they get their team back.
import calls { Edit }
import tasks
import test_tabs { BrowserTab, css }
import server/scenarios { kill, set_peer, start }
import ../share/promise { Promise }
import ./helpers/actions {
  accepting, agreeing_to_drop, changed, moved, objecting, promised, rely, reworded, set_stage_of,
  stop_relying,
}
import ./helpers/leads { Lead, borrow_from, hand_over }
import ./helpers/outcomes { only_mail, shaky }
import ./helpers/samples { Chain, Five, firm_chain, five_milestones }
import ./history
import ./inbox
import ./main { play }
import ./people { invited }
import ./teams { TeamDetails }

with scenarios

test "a manager can't make a milestone firm by borrowing its team and dropping a reliance" {
  play(() => {
    Chain { ann, bo, api, app, .. } = firm_chain()
    late = moved(ann, api, "2027-11")
    stop_relying(borrow_from(bo), app, late)
    expect only_mail("bo", () => hand_over(bo.team_id, bo.id)) == [
      "App relied on API. meg dropped that while you were away.",
      "November 2027: API is ready.",
      "",
      "Answer at https://app.example/inbox",
    ]
    expect shaky() == ["App: bo", "Launch: bo"]
  })
}

test "a dropped reliance is a question only for a lead who had it, whenever they're back" {
  play(() => {
    Chain { bo, cy, api, app, .. } = firm_chain()
    meg = borrow_from(bo)
    stop_relying(meg, app, api)
    hand_over(bo.team_id, cy.id)
    expect shaky().is_empty() and cy.client.send(Server.inbox.count()) == 0
    hand_over(bo.team_id, bo.id)
    expect shaky() == ["App: bo", "Launch: bo"]

    hand_over(bo.team_id, meg.id)
    expect shaky().is_empty()
    hand_over(bo.team_id, bo.id)
    expect bo.client.send(Server.inbox.count()) == 1
    expect set_stage_of(bo, app, :delivered) fails e and e.message.contains("“API”")
    rely(bo, app, api)
    expect shaky().is_empty()
  })
}

test "a dropped reliance makes no loop, but can't be brought back into one" {
  play(() => {
    Chain { ann, bo, api, app, .. } = firm_chain()
    stop_relying(borrow_from(bo), app, api)
    hand_over(bo.team_id, bo.id)
    in_may = moved(ann, api, "2027-05")
    rely(ann, in_may, app)
    expect shaky() == ["API: bo", "App: bo", "Launch: bo"]
    expect rely(bo, app, in_may) fails e and e.message.contains("wait for itself")
  })
}

test "a lead is asked about a reliance of a milestone that they'd left finished" {
  play(() => {
    Chain { bo, api, app, .. } = firm_chain()
    set_stage_of(bo, app, each(:delivered, :withdrawn))
    meg = borrow_from(bo)
    set_stage_of(meg, app, :planned)
    stop_relying(meg, app, api)
    hand_over(bo.team_id, bo.id)
    expect shaky() == ["App: bo", "Launch: bo"]
  })
}

test "a returning lead sees who dropped a reliance, and only they can agree" with test_tabs {
  play(() => {
    Chain { ann, bo, api, app, .. } = firm_chain()
    late = moved(ann, api, "2027-11")
    meg = borrow_from(bo)
    stop_relying(meg, app, late)
    hand_over(bo.team_id, bo.id)
    expect meg.client.send(agreeing_to_drop(app, late)) fails e and e.kind is :forbidden
    expect meg.client.open_tab("/milestones/{app.id}").count(css("main button")) == 0
    for refused in [objecting(app, late), accepting(app, late)] {
      expect bo.client.send(refused) fails e and e.message.contains("no longer relies")
    }

    tab = bo.client.open_tab("/inbox")
    expect tab.texts(css("#to-answer h3, .trouble")) == [
      "App relied on API",
      "meg dropped API while bo wasn't leading Mobile. API is due in November 2027, after App in May 2027.",
    ]
    expect tab.texts(css(".now .month > *, .now .wording"))
      == ["November 2027", "7 months later", "API is ready."]
    expect tab.texts(css(".answers button")) == ["Agree to drop", "Rely again"]
    tab.click("Agree to drop API")
    tab.click("We don't need it")
    expect shaky().is_empty()
    tab.visit("/milestones/{app.id}")
    expect tab.is_visible("Firm. It relies on no other milestone.")
    expect tab.texts(css(".headline"))[0] == "bo agreed to drop API"
  })
}

test "a returning lead can rely on a dropped promise again, unless it's withdrawn" with test_tabs {
  play(() => {
    Chain { ann, bo, api, app, .. } = firm_chain()
    stop_relying(borrow_from(bo), app, api)
    hand_over(bo.team_id, bo.id)
    set_stage_of(ann, api, :withdrawn)
    tab = bo.client.open_tab("/milestones/{app.id}")
    expect tab.texts(css(".answers button")) == ["Agree to drop"]

    stale = agreeing_to_drop(app, api)
    set_stage_of(ann, api, :planned)
    expect bo.client.send(stale) fails e and e.code == "changed_elsewhere"
    tab.reload()
    expect tab.is_visible("April 2027: API is ready.") and not tab.is_visible("Nothing.")
    tab.click("Rely again on API")
    expect shaky().is_empty() and tab.texts(css(".headline"))[0] == "bo accepted API for April 2027"
  })
}

test "an agreement that races with a handover either counts, or leaves the question for later" {
  play(() => {
    Chain { bo, api, app, .. } = firm_chain()
    meg = borrow_from(bo)
    stop_relying(meg, app, api)
    hand_over(bo.team_id, bo.id)
    agreement = agreeing_to_drop(app, api)
    led_by_bo = TeamDetails { name: "Mobile", lead_id: bo.id }
    change = Edit.of(led_by_bo, TeamDetails { ..led_by_bo, lead_id: meg.id })
    simulate(only: [], () => {
      _ = tasks.map_index(2, i => match i {
        0 => bo.client.post_call(agreement)
        else => meg.client.post_call(Server.teams.update(bo.team_id, change))
      })
    })

    hand_over(bo.team_id, bo.id)
    expect shaky().is_empty() == (bo.client.send(Server.history.list(app.id))[0].person == "bo")
  })
}

test "a returning lead is told what was delivered meanwhile, though it needs no answer" {
  play(() => {
    Chain { ann, bo, api, app, .. } = firm_chain()
    less = reworded(ann, api)
    meg = borrow_from(bo)
    expect set_stage_of(meg, app, :delivered) fails e and e.message.contains("“API”")
    meg.client.send(accepting(app, less))
    set_stage_of(meg, app, :delivered)
    expect only_mail("bo", () => hand_over(bo.team_id, bo.id))
      == ["meg delivered App while you were away.", "https://app.example/milestones/{app.id}"]
    expect shaky().is_empty() and bo.client.send(Server.inbox.count()) == 0
    set_stage_of(bo, app, :planned)
    expect shaky() == ["App: bo", "Launch: bo"]
  })
}

test "the one mail has both kinds of news, and what's finished outlasts another handover" {
  play(() => {
    Chain { bo, api, app, .. } = firm_chain()
    (old_app, watch) = (promised(bo, "Old app", "2027-04"), promised(bo, "Watch", "2027-09"))
    set_stage_of(bo, old_app, :delivered)
    meg = borrow_from(bo)
    set_stage_of(meg, watch, :withdrawn)
    stop_relying(meg, app, api)
    is_taken_again = each(false, true)
    lines = only_mail("bo", () => {
      set_peer("smtp", :down)
      hand_over(bo.team_id, bo.id)
      if is_taken_again { hand_over(bo.team_id, meg.id) }
      kill()
      set_peer("smtp", :ok)
      start([])
    })

    expect lines[0] == "meg withdrew Watch while you were away."
    expect lines.count(line => line.contains("meg dropped")) == if is_taken_again { 0 } else { 1 }
    expect not lines.any(line => line.contains("Old app"))
  })
}

// ## What a returning lead had accepted

// Bo had accepted "Passwords and single sign-on." for Auth. Meg has his team, and has accepted
// less.
fn cut_while_away() -> (Five, Lead) {
  var five = five_milestones()
  whole = Promise { ..five.auth.promise, wording: "Passwords and single sign-on." }
  five.auth = changed(five.ann, five.auth, whole)
  five.bo.client.send(accepting(five.app, five.auth))
  meg = borrow_from(five.bo)
  five.auth = changed(five.ann, five.auth, Promise { ..whole, wording: "Passwords." })
  meg.client.send(accepting(five.app, five.auth))
  (five, meg)
}

// The caption, month and wording on one side of the only comparison that a question has.
fn side_of(tab: BrowserTab, side: Str) -> List<Text> {
  tab.texts(css(".dependency .{side} :is(figcaption, .month, .wording)"))
}

test "a returning lead sees what they had accepted, beside what was accepted since" with test_tabs {
  play(() => {
    (Five { bo, app, .. }, _) = cut_while_away()
    hand_over(bo.team_id, bo.id)
    tab = bo.client.open_tab(each("/inbox", "/milestones/{app.id}"))
    expect tab.texts(css(".trouble")) == ["meg accepted Auth, but no longer leads Mobile."]
    expect side_of(tab, "was")
      == ["bo accepted, Mar 1, 2027", "April 2027", "Passwords and single sign-on."]
    expect side_of(tab, "now") == ["Promised now", "April 2027", "Passwords."]
    expect tab.texts(css(".dependency del")) == ["and single sign-on"]
    expect shaky() == ["App: bo", "Launch: bo"]
    tab.click("Accept Auth as it stands")
    expect shaky().is_empty() and side_of(tab, "was").is_empty()
  })
}

test "what a lead accepted outlasts a restart, and a second absence without an answer"
    with test_tabs {
  play(() => {
    (Five { bo, .. }, meg) = cut_while_away()
    for id in [copy bo.id, copy meg.id, copy bo.id] { hand_over(bo.team_id, id) }
    kill()
    start([])
    expect side_of(bo.client.open_tab("/inbox"), "was")
      == ["bo accepted, Mar 1, 2027", "April 2027", "Passwords and single sign-on."]
  })
}

test "a new lead sees just the promise that stands" with test_tabs {
  play(() => {
    ((Five { bo, .. }, _), (dee, dee_id)) = (cut_while_away(), invited("dee"))
    hand_over(bo.team_id, dee_id)
    tab = dee.open_tab("/inbox")
    expect tab.is_visible("April 2027: Passwords.") and side_of(tab, "was").is_empty()
  })
}

test "a returning lead sees what they had accepted of a reliance that was dropped" with test_tabs {
  play(() => {
    ((Five { ann, bo, auth, app, .. }, _), (client, id)) = (cut_while_away(), invited("dee"))
    hand_over(bo.team_id, id)
    in_may = moved(ann, auth, "2027-05")
    client.send(accepting(app, in_may))
    stop_relying(Lead { client, id, team_id: bo.team_id }, app, in_may)
    hand_over(bo.team_id, bo.id)
    tab = bo.client.open_tab(each("/inbox", "/milestones/{app.id}"))
    expect tab.texts(css(".trouble")) == ["dee dropped Auth while bo wasn't leading Mobile."]
    expect side_of(tab, "was")
      == ["bo accepted, Mar 1, 2027", "April 2027", "Passwords and single sign-on."]
    expect side_of(tab, "now") == ["Promised now", "May 2027 1 month later", "Passwords."]
  })
}
