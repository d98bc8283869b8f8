// What happens when a milestone's month ends before it's delivered.
import test_tabs { css }
import time
import server/scenarios { checkpoint, wait }
import ../share/promise { Promise }
import ./account { signed_in }
import ./helpers/actions { accepting, moved, objecting, promised, rely, reworded, set_stage_of }
import ./helpers/calendar { end_of_april, wait_until }
import ./helpers/leads { hand_over }
import ./helpers/outcomes { only_mail, shaky, waits_of, was_asked_at }
import ./helpers/samples { Chain, chain_on_may_3, summer_chain }
import ./main { play }

with scenarios, test_tabs

test "a missed month is one question, for its lead, and all that's further along waits for it" {
  play(() => {
    Chain { bo, api, launch, .. } = summer_chain()
    rely(bo, promised(bo, "Docs", "2027-06"), api)
    wait_until(end_of_april - 1m)
    expect shaky().is_empty()
    wait_until(end_of_april + each(0s, 1h))
    expect shaky() == ["API: ann", "App: ann", "Docs: ann", "Launch: ann"]
    expect waits_of("ann") == [end_of_april] and waits_of(each("bo", "cy")).is_empty()

    tab = signed_in("ann").open_tab("/inbox")
    expect tab.texts(css("nav .badge, #to-answer h3")) == ["1", "API is overdue"]
    tab.visit("/status")
    expect tab.texts(css(".leads h3, .leads .badge, .leads p"))
      == ["ann", "4 milestones waiting", "API is overdue. It was promised for April 2027."]
    expect time.parse(tab.attribute(css(".leads time"), "datetime") else "") == end_of_april
    tab.visit("/milestones/{launch.id}")
    expect tab.texts(css("#further-back small"))
      == ["API is overdue. It was promised for April 2027."]
    tab.visit("/milestones/{api.id}")
    expect tab.has_text(css("#overdue"), "Waiting for ann")
  })
}

test "rewording an overdue promise isn't an answer, and moving it is" {
  play(() => {
    Chain { ann, bo, api, app, .. } = chain_on_may_3()
    less = reworded(ann, api)
    expect less.promise == Promise { ..api.promise, wording: "Less of API is ready." }
    expect shaky() == ["API: ann", "App: ann, bo", "Launch: ann, bo"]
    bo.client.send(accepting(app, less))
    expect shaky() == ["API: ann", "App: ann", "Launch: ann"]
    expect waits_of("ann") == [end_of_april]
    expect bo.client.send(objecting(app, less)) fails e
      and e.message.contains("nothing to object to")

    in_may = moved(ann, less, "2027-05")
    expect shaky() == ["App: bo", "Launch: bo"]
    bo.client.send(accepting(app, in_may))
    expect shaky().is_empty()
  })
}

test "the wait for an overdue milestone starts again at a handover or a reopening" {
  play(() => {
    Chain { ann, cy, api, .. } = chain_on_may_3()
    handed_at = checkpoint().at
    expect only_mail("cy", () => hand_over(ann.team_id, cy.id)) == [
      "API is overdue. Deliver, move or withdraw it.",
      "April 2027: API is ready.",
      "",
      "Answer at https://app.example/inbox",
    ]
    expect shaky() == ["API: cy", "App: cy", "Launch: cy"]
    expect was_asked_at("cy", handed_at)

    expect only_mail("bo", () => set_stage_of(cy, api, :delivered))[0]
      == "Platform has delivered API."
    expect shaky().is_empty()
    wait(48h)
    reopened_at = checkpoint().at
    set_stage_of(cy, api, :planned)
    wait(2h)
    expect shaky() == ["API: cy", "App: cy", "Launch: cy"]
    if each(false, true) { _ = reworded(cy, api) }
    expect was_asked_at("cy", reopened_at)
  })
}

test "a lead answers for a missed month from their inbox, though nothing relies on it" {
  play(() => {
    _ = promised(summer_chain().cy, "Logo", "2027-03")
    wait(24h * 35)
    expect shaky() == ["Logo: cy"]
    tab = signed_in("cy").open_tab("/inbox")
    match each(0..3) {
      0 => tab.click("Mark delivered")
      1 => {
        tab.click("Withdraw")
        tab.click("Withdraw it")
      }
      else => {
        tab.click("Move Logo")
        tab.type("Month", "April 2027")
        tab.click("Save the change")
      }
    }

    expect shaky().is_empty() and tab.count(css("nav .badge")) == 0
  })
}
