// Stories that cross several features, with the exact words of their screens and mail.
import test_tabs { css }
import server/scenarios { Checkpoint, checkpoint, wait }
import ./account { signed_in }
import ./helpers/actions {
  accepting, disputing, moved, objecting, reworded, set_stage_of, standing_by,
}
import ./helpers/calendar { end_of_april, wait_until }
import ./helpers/leads { borrow_from, hand_over }
import ./helpers/outcomes { only_mail, shaky }
import ./helpers/samples { Five, disputed_chain, five_milestones, with_auth_and_docs }
import ./main { play }

with scenarios, test_tabs

test "a promise that's moved back is shown to a returning lead beside what the stand-in accepted" {
  play(() => {
    Five { ann, bo, auth, app, .. } = five_milestones()
    meg = borrow_from(bo)
    in_may = moved(ann, auth, "2027-05")
    meg.client.send(accepting(app, in_may))
    _ = moved(ann, in_may, "2027-04")
    hand_over(bo.team_id, bo.id)

    tab = bo.client.open_tab("/inbox")
    expect tab.texts(css(".trouble")) == ["Platform has changed Auth since meg accepted it."]
    expect tab.texts(css(".was figcaption, .month > *"))
      == ["meg accepted, Mar 1, 2027", "May 2027", "April 2027", "1 month sooner"]
    expect shaky() == ["App: bo", "Launch: bo"]
  })
}

test "a dispute that a stand-in has delivered over is set aside, with its reply" {
  play(() => {
    Five { ann, bo, api, app, .. } = with_auth_and_docs(disputed_chain())
    ann.client.send(standing_by(app, api))
    meg = borrow_from(bo)
    meg.client.open_tab("/inbox").click("Accept all 3")
    set_stage_of(meg, app, :delivered)
    hand_over(bo.team_id, bo.id)

    tab = bo.client.open_tab("/milestones/{app.id}")
    expect tab.texts(css("#set-aside :is(h2, h3, .badge, p, button)")) == [
      "Disputes set aside",
      "API",
      "Delivered",
      "April 2027: API is ready.",
      "bo disputes the delivery: Refunds fail.",
      "ann replies: They work.",
      "That dispute is set aside while App is delivered.",
      "Confirm receipt",
    ]

    tab.visit("/milestones/{api.id}")
    expect tab.count(css(".promise .badge")) == 0 and shaky() == ["Docs: bo"]
  })
}

test "an objection to a withdrawal can only be replied to, and one to a slip can also be met" {
  play(() => {
    Five { ann, bo, auth, app, .. } = five_milestones()
    is_withdrawn = each(true, false)
    if is_withdrawn { set_stage_of(ann, auth, :withdrawn) } else { _ = moved(ann, auth, "2027-08") }
    bo.client.send(objecting(app, auth, "We still need it."))
    (tab, buttons) = (ann.client.open_tab("/inbox"), css(".answers :is(button, .button)"))
    expect tab.texts(buttons)
      == if is_withdrawn { ["Reply"] } else { ["Reply", "Change our promise"] }
    if not is_withdrawn { return }

    tab.click("Reply about App")
    tab.type("Why can't it change?", "No budget.")
    tab.click("Send")
    tab.visit("/status")
    expect tab.texts(css(".leads p"))
      == ["Platform has withdrawn Auth. ann has replied to an objection."]
    expect bo.client.open_tab("/inbox").texts(buttons) == ["Stop relying", "Object"]
  })
}

// Says who each mail went to, as in "bo: The subject".
fn subjects(since: Checkpoint) -> List<Text> {
  ["ann", "bo", "cy", "meg"].flat_map(name => {
    since.outgoing_calls("MAIL {name}@example.com").map(it => "{name}: {it.header("Subject")}")
  })
}

test "a delivery's mail asks for an answer only if there's a question" {
  play(() => {
    (Five { ann, api, auth, .. }, since) = (five_milestones(), checkpoint())
    set_stage_of(ann, api, :delivered)
    wait(1m)
    less = reworded(ann, auth)
    wait(1m)
    set_stage_of(ann, less, :delivered)
    wait(1m)
    expect subjects(since) == [
      "bo: A promise that you rely on has been delivered",
      "bo: The roadmap is waiting for your answer",
      "bo: The roadmap is waiting for your answer",
    ]
  })
}

test "a return and a month's end each have their own subject" {
  play(() => {
    Five { bo, docs, .. } = five_milestones()
    set_stage_of(borrow_from(bo), docs, :withdrawn)
    wait(1m)
    before_return = checkpoint()
    hand_over(bo.team_id, bo.id)
    wait(1m)
    expect subjects(before_return) == ["bo: Your milestones changed while you were away"]

    in_march = checkpoint()
    wait_until(end_of_april + 1h)
    expect subjects(in_march) == [
      "ann: The roadmap is waiting for your answer",
      "bo: A promise that you depend on is overdue",
      "cy: A promise that you depend on is overdue",
    ]
  })
}

test "Disputed and Overdue are marked on a milestone's screen, and on a phone's list" {
  play(() => {
    Five { app, .. } = with_auth_and_docs(disputed_chain())
    wait_until(end_of_april + 48h)
    tab = signed_in("bo").open_tab("/milestones/{app.id}")
    expect tab.texts(css(".dependency :is(h3, .badge)"))
      == ["API", "Delivered", "Disputed", "Auth", "Shaky", "Overdue"]

    tab.resize(390, 800)
    tab.visit("/")
    expect tab.texts(css(".agenda :is(a, .badge)")).join(" ")
      == "API Disputed Delivered Auth Overdue Shaky App Shaky Docs Firm Launch Shaky"
    expect shaky() == ["Auth: ann", "App: ann", "Launch: ann"]
  })
}

test "an answer in another tab stops Accept all once" {
  play(() => {
    Five { ann, bo, api, auth, .. } = five_milestones()
    _ = (reworded(ann, api), reworded(ann, auth))
    (one, other) = (bo.client.open_tab("/inbox"), bo.client.open_tab("/inbox"))
    one.click("Accept Auth as it stands")
    wait(15s)
    other.click("Accept all 2")
    expect shaky() == ["App: bo", "Docs: bo", "Launch: bo"]
    other.click("Accept all 2")
    expect other.is_visible("2 accepted.") and shaky().is_empty()
  })
}

test "a second delivery is one mail, with the news and the dispute's question" {
  play(() => {
    Five { ann, bo, api, app, docs, .. } = with_auth_and_docs(disputed_chain())
    set_stage_of(ann, api, :planned)
    expect bo.client.open_tab("/milestones/{app.id}").texts(css(".set-aside"))
      == ["That dispute is set aside until it's delivered again."]

    wait(1m)
    expect only_mail("bo", () => set_stage_of(ann, api, :delivered)) == [
      "Platform has delivered API.",
      "If you haven't received it, say so on the milestone that needs it.",
      "App: https://app.example/milestones/{app.id}",
      "Docs: https://app.example/milestones/{docs.id}",
      "",
      "App relies on API. That has been delivered again. Have you received it?",
      "April 2027: API is ready.",
      "",
      "Answer at https://app.example/inbox",
    ]
    expect shaky() == ["App: bo", "Launch: bo"]
  })
}
