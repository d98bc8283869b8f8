import test_tabs { css }
import server/scenarios { becomes_true, checkpoint, wait }
import ./details
import ./helpers/actions { disputing, reworded, set_stage_of, stop_relying }
import ./helpers/leads { borrow_from, hand_over }
import ./helpers/outcomes { authors_of, shaky }
import ./helpers/samples { Chain, Five, disputed_chain, summer_chain, with_auth_and_docs }
import ./inbox
import ./main { play }
import ./people { invited }

with scenarios, test_tabs

test "a lead disputes a delivery from the page, hears the reply, and confirms receipt" {
  play(() => {
    Chain { ann, bo, api, app, .. } = summer_chain()
    expect bo.client.open_tab("/milestones/{app.id}").texts(css(".answers button"))
      == ["Stop relying"]
    set_stage_of(ann, api, :delivered)
    (anns, bos) = (ann.client.open_tab("/inbox"), bo.client.open_tab("/milestones/{app.id}"))
    bos.click("We haven't received this: API")
    bos.type("What's missing?", "Refunds fail.")
    bos.click("Send")
    expect bos.is_visible("Shaky. It's waiting for ann to answer.")
      and bos.count(css("dialog")) == 0
    expect bos.texts(css(".dependency .badge")) == ["Delivered", "Disputed"]
    bos.visit("/inbox")
    expect bos.texts(css("#objected-to .answers button")) == ["Stop relying", "Confirm receipt"]

    expect becomes_true(15s, () => anns.is_visible("bo disputes the delivery: Refunds fail."))
    expect anns.texts(css(".trouble, .answers button"))
      == ["bo hasn't received API.", "Reply", "Reopen"]
    anns.click("Reply about App")
    anns.type("Why is it delivered?", "They work in the US.")
    anns.click("Send")
    expect anns.is_visible("Nobody is waiting for your answer.")
    anns.visit("/milestones/{api.id}")
    expect anns.texts(css(".promise .badge, .verdict"))
      == ["Disputed", "Delivered, but a team that relies on it disputes that."]

    expect becomes_true(15s, () => bos.is_visible("ann replies: They work in the US."))
    expect bos.texts(css("#to-answer .trouble"))
      == ["Platform has replied about API. Has bo received it?"]
    bos.click("Confirm receipt of API")
    expect shaky().is_empty()
    bos.visit("/milestones/{app.id}")
    expect bos.texts(css(".headline"))[..3]
      == ["bo confirmed receipt of API", "ann replied about API", "bo disputed the delivery of API"]
    expect bos.texts(css(".timeline q"))[..2] == ["They work in the US.", "Refunds fail."]
  })
}

test "after a second delivery, a lead is asked about the change and then about receipt" {
  play(() => {
    Chain { ann, bo, api, app, .. } = disputed_chain()
    ann.client.open_tab("/inbox").click("Reopen API")
    tab = bo.client.open_tab("/milestones/{app.id}")
    expect shaky().is_empty() and tab.count(css(".set-aside")) == 1

    set_stage_of(ann, reworded(ann, api), :delivered)
    tab.visit("/inbox")
    expect tab.texts(css(".trouble, ins"))
      == ["Platform has changed API since bo accepted it.", "Less of"]
    expect not tab.is_visible("We haven't received this: API")
    tab.click("Accept API as it stands")
    expect tab.texts(css(".trouble")) == ["Platform has delivered API again. Has bo received it?"]
    expect tab.texts(css(".answers button"))
      == ["Stop relying", "We haven't received this", "Confirm receipt"]

    tab.click("We haven't received this: API")
    tab.type("What's missing?", "Refunds still fail.")
    tab.click("Send")
    expect shaky() == ["App: ann", "Launch: ann"]
  })
}

test "a dispute isn't saved of a delivery that was made again while it was being typed" {
  play(() => {
    Chain { ann, bo, api, app, .. } = summer_chain()
    set_stage_of(ann, api, :delivered)
    tab = bo.client.open_tab("/milestones/{app.id}")
    tab.click("We haven't received this: API")
    tab.type("What's missing?", "Refunds fail.")
    set_stage_of(ann, api, :planned)
    set_stage_of(ann, api, :delivered)
    wait(10s)
    tab.click("Send")
    expect shaky().is_empty() and tab.value("What's missing?") == "Refunds fail."
  })
}

// ## Disputes that are set aside

test "a lead confirms receipt for a milestone that they've withdrawn" {
  play(() => {
    Five { ann, bo, api, app, .. } = with_auth_and_docs(disputed_chain())
    set_stage_of(bo, app, :withdrawn)
    for other in [copy ann.client, invited("meg", :manager).0] {
      expect not other.open_tab("/milestones/{app.id}").is_visible("Confirm receipt of API")
    }

    wait(1m)
    (since, authors) = (checkpoint(), authors_of(app))
    tab = bo.client.open_tab("/milestones/{app.id}")
    expect tab.texts(css(".remark, .set-aside")) == [
      "bo disputes the delivery: Refunds fail.",
      "That dispute is set aside while App is withdrawn.",
    ]

    tab.click("Confirm receipt of API")
    wait(1m)
    expect tab.count(css(".remark")) == 0 and tab.has_text(css(".verdict"), "Withdrawn.")
    expect authors_of(app) == ["bo"] + authors and since.outgoing_calls("MAIL").is_empty()
    tab.click("Reopen")
    expect shaky().is_empty() and not bo.client.send(Server.details.get(api.id)).card.is_disputed
  })
}

test "Confirm receipt is stopped once if the delivery has changed under the lead's eyes" {
  play(() => {
    Five { ann, bo, api, app, .. } = with_auth_and_docs(disputed_chain())
    if each(false, true) { set_stage_of(bo, app, :withdrawn) }
    tab = bo.client.open_tab("/milestones/{app.id}")
    set_stage_of(ann, api, :planned)
    wait(15s)
    tab.click("Confirm receipt of API")
    expect tab.count(css(".remark")) == 1
    tab.click("Confirm receipt of API")
    expect tab.count(css(".remark")) == 0
  })
}

test "a lead confirms receipt on the question about a dropped reliance, which stays" {
  play(() => {
    Five { ann, bo, api, app, .. } = with_auth_and_docs(disputed_chain())
    stop_relying(borrow_from(bo), app, api)
    hand_over(bo.team_id, bo.id)
    wait(1m)
    since = checkpoint()
    tab = bo.client.open_tab(each("/inbox", "/milestones/{app.id}"))
    expect tab.texts(css(".remark, .set-aside")) == [
      "bo disputes the delivery: Refunds fail.",
      "That dispute is set aside while App doesn't rely on API.",
    ]

    tab.click("Confirm receipt of API")
    wait(1m)
    expect tab.count(css(".remark")) == 0 and shaky() == ["App: bo", "Launch: bo"]
    expect tab.texts(css(".trouble")) == ["meg dropped API while bo wasn't leading Mobile."]
    tab.click("Rely again on API")
    wait(1m)
    expect shaky().is_empty() and ann.client.send(Server.inbox.count()) == 0
    expect since.outgoing_calls("MAIL").is_empty()
  })
}
