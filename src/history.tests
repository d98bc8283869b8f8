import test_tabs { css }
import server/scenarios
import ./helpers/actions { accepting, moved, objecting, replying, set_stage_of }
import ./helpers/outcomes { shaky }
import ./helpers/samples { Chain, firm_chain }
import ./main { play }

with scenarios

test "a milestone's history says who did what, newest first" with test_tabs {
  play(() => {
    Chain { ann, bo, cy, api, app, .. } = firm_chain()
    late = moved(ann, api, "2027-08")
    bo.client.send(objecting(app, late))
    ann.client.send(replying(app, late))
    bo.client.send(accepting(app, late))
    set_stage_of(bo, moved(bo, app, "2027-09"), :delivered)

    tab = cy.client.open_tab("/milestones/{app.id}")
    expect tab.texts(css(".headline")) == [
      "bo marked it delivered",
      "bo changed the promise",
      "bo accepted API for August 2027",
      "ann replied about API",
      "bo objected to API for August 2027",
      "bo accepted API for April 2027",
      "bo promised App for May 2027",
    ]
    expect tab.texts(css(".timeline .month > *"))
      == ["May 2027", "September 2027", "4 months later"]
  })
}

test "an acceptance is saved and recorded once, even if the server crashes or its disk fails" {
  play(() => {
    Chain { ann, bo, api, app, .. } = firm_chain()
    acceptance = accepting(app, moved(ann, api, "2027-05"))
    _ = simulate(() => bo.client.post_call(acceptance))
    bo.client.send(acceptance)
    expect shaky().is_empty()
    expect bo.client.send(Server.history.list(app.id)).size == 3
  })
}
