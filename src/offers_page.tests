// The inbox's Accept all button.
import test_tabs { BrowserTab, css }
import server/scenarios { becomes_true, checkpoint, kill, start, wait }
import ../share/promise { Promise }
import ./account { signed_in }
import ./details
import ./helpers/actions {
  accepting, changed, disputing, moved, objecting, replying, reworded, set_stage_of, standing_by,
}
import ./helpers/calendar { end_of_april, wait_until }
import ./helpers/leads { Lead, hand_over_by }
import ./helpers/outcomes { authors_of, shaky }
import ./helpers/samples { Five, five_milestones }
import ./main { play }
import ./people { invited }

with scenarios, test_tabs

fn inbox_of(name: Str) -> BrowserTab { signed_in(name).open_tab("/inbox") }
fn top_buttons(tab: BrowserTab) -> List<Text> { tab.texts(css("main > header button")) }
fn questions_in(tab: BrowserTab) -> List<Text> { tab.texts(css("#to-answer h3")) }

// Presses the button, which has to have this number, and reads the message.
fn accept_all(tab: BrowserTab, count: Int) {
  tab.click("Accept all {count}")
  expect tab.is_visible("{count} accepted.") and top_buttons(tab).is_empty()
}

test "one press accepts three changes in the lead's name, mails nobody, and outlasts a restart" {
  play(() => {
    Five { ann, api, auth, app, docs, .. } = five_milestones()
    _ = (reworded(ann, api), moved(ann, auth, "2027-05"))
    wait(1m)
    (since, of_app, of_docs) = (checkpoint(), authors_of(app), authors_of(docs))
    tab = inbox_of("bo")
    accept_all(tab, 3)
    expect tab.is_visible("Nobody is waiting for your answer.")
    if each(false, true) {
      kill()
      start([])
    }

    wait(1m)
    expect shaky().is_empty() and questions_in(inbox_of("bo")).is_empty()
    expect authors_of(app) == ["bo", "bo"] + of_app and authors_of(docs) == ["bo"] + of_docs
    expect since.outgoing_calls("MAIL").is_empty()
  })
}

test "nobody has Accept all for just one question" {
  play(() => {
    Five { ann, auth, .. } = five_milestones()
    _ = (invited("meg", :manager), invited("dee"), moved(ann, auth, "2027-05"))
    expect questions_in(inbox_of("bo")) == ["App relies on Auth"]
    for name in ["ann", "bo", "cy", "meg", "dee"] { expect top_buttons(inbox_of(name)).is_empty() }
  })
}

test "a new lead accepts for two teams at once, on a phone" {
  play(() => {
    Five { bo, cy, .. } = five_milestones()
    ((meg, _), (_, dee_id)) = (invited("meg", :manager), invited("dee"))
    for team_id in [bo.team_id, cy.team_id] { hand_over_by(meg, team_id, dee_id) }
    tab = inbox_of("dee")
    tab.resize(390, 800)
    accept_all(tab, 4)
    expect shaky().is_empty()
  })
}

test "a promise that's due too late is accepted, and is still a question afterwards" {
  play(() => {
    Five { ann, api, auth, .. } = five_milestones()
    _ = (moved(ann, api, "2027-08"), reworded(ann, auth))
    tab = inbox_of("bo")
    accept_all(tab, 3)
    expect tab.texts(css("#to-answer .trouble")) == [
      "API is due in August 2027, after App in June 2027.",
      "API is due in August 2027, after Docs in June 2027.",
    ]

    expect shaky() == ["App: bo", "Docs: bo", "Launch: bo"]
  })
}

test "Accept all leaves out the question that the lead has just objected to" {
  play(() => {
    Five { ann, api, auth, docs, .. } = five_milestones()
    _ = (reworded(ann, api), reworded(ann, auth))
    tab = inbox_of("bo")
    tab.click(css("article:has(a[href='/milestones/{docs.id}']) button", text: "Object"))
    tab.type("What do you need instead?", "All of it.")
    tab.click("Send")
    accept_all(tab, 2)
    expect shaky() == ["Docs: ann"]
  })
}

test "an objection that has had a reply is left out too, and keeps its own Accept" {
  play(() => {
    Five { ann, bo, api, auth, docs, .. } = five_milestones()
    _ = (reworded(ann, api), reworded(ann, auth))
    bo.client.send(objecting(docs, api))
    ann.client.send(replying(docs, api))
    tab = inbox_of("bo")
    accept_all(tab, 2)
    expect shaky() == ["Docs: bo"] and tab.is_visible("ann replies: Sorry.")
    tab.click("Accept API as it stands")
    expect shaky().is_empty()
  })
}

test "Accept all leaves a withdrawal alone" {
  play(() => {
    Five { ann, api, auth, .. } = five_milestones()
    set_stage_of(ann, auth, :withdrawn)
    _ = reworded(ann, api)
    tab = inbox_of("bo")
    accept_all(tab, 2)
    expect shaky() == ["App: bo", "Launch: bo"]
    expect tab.texts(css("#to-answer .trouble")) == ["Platform has withdrawn Auth."]
  })
}

test "Accept all leaves a dispute alone" {
  play(() => {
    Five { ann, bo, api, auth, app, .. } = five_milestones()
    set_stage_of(ann, auth, :delivered)
    bo.client.send(disputing(app, auth))
    ann.client.send(standing_by(app, auth))
    _ = reworded(ann, api)
    tab = inbox_of("bo")
    expect questions_in(tab).size == 3
    accept_all(tab, 2)
    expect shaky() == ["App: bo", "Launch: bo"]
    expect bo.client.send(Server.details.get(auth.id)).card.is_disputed
  })
}

test "Accept all leaves a missed month alone, but accepts a change to what's overdue" {
  play(() => {
    Five { ann, api, .. } = five_milestones()
    wait_until(end_of_april + 48h)
    anns = inbox_of("ann")
    expect questions_in(anns) == ["API is overdue", "Auth is overdue"]
    expect top_buttons(anns).is_empty()
    _ = reworded(Lead { ..ann, client: signed_in("ann") }, api)
    tab = inbox_of("bo")
    accept_all(tab, 2)
    expect questions_in(tab).is_empty()
    expect shaky() == ["API: ann", "Auth: ann", "App: ann", "Docs: ann", "Launch: ann"]
  })
}

// ## Stale screens and lost replies

test "nothing is accepted if a promise changes again while the press is on its way" {
  play(() => {
    Five { ann, api, auth, .. } = five_milestones()
    (_, new_auth) = (reworded(ann, api), reworded(ann, auth))
    tab = inbox_of("bo")
    tab.set_network(:late_request(2s))
    tab.click("Accept all 3")
    _ = reworded(ann, new_auth)
    expect becomes_true(10s, () => tab.has_text(css("body"), "Nothing was accepted"))
    expect shaky() == ["App: bo", "Docs: bo", "Launch: bo"] and not tab.is_visible("3 accepted.")

    tab.set_network(:ok)
    wait(10s)
    accept_all(tab, 3)
  })
}

test "a question that comes while the press is on its way is left for later" {
  play(() => {
    Five { ann, api, auth, .. } = five_milestones()
    _ = reworded(ann, api)
    tab = inbox_of("bo")
    tab.set_network(:late_request(2s))
    tab.click("Accept all 2")
    _ = reworded(ann, auth)
    expect becomes_true(10s, () => tab.is_visible("2 accepted."))
    expect shaky() == ["App: bo", "Launch: bo"]
  })
}

test "Accept all is stopped once if what it covers has changed under the lead's eyes" {
  play(() => {
    Five { ann, api, auth, .. } = five_milestones()
    new_api = reworded(ann, api)
    tab = inbox_of("bo")
    (changing, count) = if each(false, true) { (new_api, 2) } else { (auth, 3) }
    _ = reworded(ann, changing)
    wait(15s)
    tab.click("Accept all {count}")
    expect shaky() == ["App: bo", "Docs: bo", "Launch: bo"]
    expect not tab.is_visible("{count} accepted.")
    accept_all(tab, count)
  })
}

// Presses the button, which has to have this number, and is told of a change instead.
fn is_stopped(tab: BrowserTab, count: Int) -> Bool {
  before = shaky()
  tab.click("Accept all {count}")
  tab.has_text(css("body"), "this has changed since you opened it") and shaky() == before
}

test "Accept all is stopped once by a change that came while another answer was on its way" {
  play(() => {
    Five { ann, api, auth, .. } = five_milestones()
    refunds = changed(ann, api, Promise { ..api.promise, wording: "API has refunds." })
    _ = reworded(ann, auth)
    tab = inbox_of("bo")
    tab.set_network(:late_request(2s))
    tab.click("Accept Auth as it stands")
    is_reworded_again = each(false, true)
    if is_reworded_again {
      _ = changed(ann, refunds, Promise { ..api.promise, wording: "API has no refunds." })
    }

    wait(5s)
    if is_reworded_again {
      expect is_stopped(tab, 2) and shaky() == ["App: bo", "Docs: bo", "Launch: bo"]
    }

    accept_all(tab, 2)
    expect shaky().is_empty()
  })
}

test "Accept all is stopped once by a change that came before its button" {
  play(() => {
    Five { ann, api, auth, .. } = five_milestones()
    new_auth = reworded(ann, auth)
    tab = inbox_of("bo")
    _ = reworded(ann, new_auth)
    wait(each(0s, 15s))
    _ = reworded(ann, api)
    expect becomes_true(15s, () => tab.is_visible("Accept all 3"))
    expect is_stopped(tab, 3)
    accept_all(tab, 3)
  })
}

test "Accept all isn't stopped by the change that brings its questions, or their Accepts" {
  play(() => {
    Five { ann, bo, api, app, docs, .. } = five_milestones()
    is_late = each(false, true)
    known = if is_late { moved(ann, api, "2027-08") } else { api }
    for own in [app, docs] { bo.client.send(accepting(own, known)) }
    tab = inbox_of("bo")
    _ = reworded(ann, known)
    wait(15s)
    accept_all(tab, 2)
  })
}

test "a change stops counting when the lead answers something else, ten minutes after it" {
  play(() => {
    Five { ann, api, auth, .. } = five_milestones()
    (new_api, _) = (reworded(ann, api), reworded(ann, auth))
    tab = inbox_of("bo")
    _ = reworded(ann, new_api)
    delay = each(9m, 11m)
    wait(delay)
    tab.click("Accept Auth as it stands")
    if delay < 10m { expect is_stopped(tab, 2) }
    accept_all(tab, 2)
  })
}

test "a double press doesn't get past the stop, and the button keeps the focus" {
  play(() => {
    Five { ann, api, .. } = five_milestones()
    new_api = reworded(ann, api)
    tab = inbox_of("bo")
    _ = reworded(ann, new_api)
    wait(15s)
    if each(false, true) {
      tab.double_click("Accept all 2")
    } else {
      tab.press_in("Accept all 2", "enter")
      tab.press("enter")
    }

    wait(1s)
    expect shaky() == ["App: bo", "Docs: bo", "Launch: bo"] and tab.is_focused("Accept all 2")
    tab.press("enter")
    expect tab.is_visible("2 accepted.") and not tab.has_text(css("body"), "wasn't saved")
  })
}

test "the message waits for the save, and a lost reply saves nothing twice" {
  play(() => {
    Five { ann, api, docs, .. } = five_milestones()
    _ = reworded(ann, api)
    tab = inbox_of("bo")
    is_offline = each(false, true)
    tab.set_network(if is_offline { :offline } else { :lost_reply(1) })
    tab.click("Accept all 2")
    expect becomes_true(60s, () => tab.is_visible("2 accepted.")) != is_offline
    expect authors_of(docs).size == if is_offline { 2 } else { 3 }
  })
}
