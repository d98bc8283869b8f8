import test_tabs { css }
import server/scenarios { becomes_true, wait }
import ./account { signed_in }
import ./helpers/actions { moved, promised, rely }
import ./helpers/outcomes { shaky }
import ./helpers/samples { Chain, firm_chain }
import ./main { play }

with scenarios, test_tabs

test "the inbox has just a lead's own questions, oldest first, and empties as they answer" {
  play(() => {
    Chain { ann, bo, cy, api, app, .. } = firm_chain()
    maps = promised(ann, "Maps", "2027-04")
    rely(bo, app, maps)
    _ = moved(ann, maps, "2027-05")
    wait(2h)
    _ = moved(ann, api, "2027-05")
    expect cy.client.open_tab("/inbox").is_visible("Nobody is waiting for your answer.")

    tab = bo.client.open_tab("/inbox")
    expect tab.texts(css("#to-answer h3")) == ["App relies on Maps", "App relies on API"]
    expect tab.texts(css("nav .badge")) == ["2"]
    tab.click("Accept Maps as it stands")
    expect tab.is_visible("You've accepted Maps.")
    expect tab.texts(css("#to-answer h3")) == ["App relies on API"]
    expect tab.texts(css("nav .badge")) == ["1"]
  })
}

test "an objection goes to the promiser's inbox, and comes back with their reply" {
  play(() => {
    Chain { ann, bo, api, .. } = firm_chain()
    _ = moved(ann, api, "2027-08")
    (anns, bos) = (ann.client.open_tab("/inbox"), bo.client.open_tab("/inbox"))
    bos.click("Object to API")
    bos.type("What do you need instead?", "We need it by May.")
    bos.click("Send")
    expect bos.texts(css("#objected-to .remark")) == ["bo objects: We need it by May."]
    expect not bos.is_visible("Object to API") and not bos.is_visible("Reply about App")

    expect becomes_true(15s, () => anns.is_visible("bo objects: We need it by May."))
    expect not anns.is_visible("Accept API as it stands")
    anns.click("Reply about App")
    anns.type("Why can't it change?", "The audit takes until July.")
    anns.click("Send")
    expect anns.is_visible("Nobody is waiting for your answer.")
    expect becomes_true(
      15s,
      () => bos.has_text(css("#to-answer"), "ann replies: The audit takes until July."),
    )
  })
}

test "a lead accepts a slip, and then moves their own month from the inbox" {
  play(() => {
    Chain { ann, bo, api, .. } = firm_chain()
    _ = moved(ann, api, "2027-06")
    tab = bo.client.open_tab("/inbox")
    tab.click("Accept API as it stands")
    expect tab.texts(css(".trouble")) == ["API is due in June 2027, after App in May 2027."]
    tab.click("Move ours")
    tab.type("Month", "June 2027")
    tab.click("Save the change")
    expect shaky() == ["Launch: cy"] and tab.count(css("dialog")) == 0
  })
}

test "a lead is asked about just their own overdue milestones" {
  play(() => {
    _ = firm_chain()
    wait(24h * 100)  // It's now June 9.
    expect signed_in("bo").open_tab("/inbox").texts(css("#to-answer h3 a")) == ["App"]
  })
}
