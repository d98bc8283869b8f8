// Tries each answer that a lead can give against each thing that the promiser can do meanwhile.
import test_tabs { BrowserTab }
import server/scenarios { wait }
import ./helpers/actions { Known, moved, set_stage_of }
import ./helpers/leads { Lead }
import ./helpers/samples { Chain, firm_chain }
import ./history
import ./main { play }

with scenarios, test_tabs

type Answer = object | stop_relying
type Meanwhile = nothing | moved | moved_and_back | delivered | withdrawn | reopened

test "an objection or a Stop relying is saved just when the milestone is as the lead saw it" {
  set_time_limit(5m)
  play(() => {
    Chain { ann, bo, api, app, .. } = firm_chain()
    late = moved(ann, api, "2027-08")
    (answer, meanwhile) = (Answer.all[each(0..2)], Meanwhile.all[each(0..6)])
    if meanwhile == :reopened { set_stage_of(ann, late, :withdrawn) }

    tab = bo.client.open_tab("/milestones/{app.id}")
    last_button = begin(tab, answer)
    is_on_its_way = each(false, true)
    if is_on_its_way {
      tab.set_network(:late_request(2s))
      tab.click(last_button)
    }

    act(ann, late, meanwhile)
    wait(10s)
    if not is_on_its_way { tab.click(last_button) }

    latest = copy bo.client.send(Server.history.list(app.id))[0].deed
    was_saved = latest is :objected(_, _, _) | :stopped_relying(_, _)
    expect was_saved == (meanwhile == :nothing)
  })
}

// Opens the answer's dialog, and returns the label of the button that sends it.
fn begin(tab: BrowserTab, answer: Answer) -> Text {
  if answer == :stop_relying {
    tab.click("Stop relying on API")
    return "We don't need it"
  }

  tab.click("Object to API")
  tab.type("What do you need instead?", "A month sooner.")
  "Send"
}

fn act(promiser: Lead, known: Known, meanwhile: Meanwhile) {
  match meanwhile {
    :nothing => {}
    :moved => _ = moved(promiser, known, "2027-09")
    :moved_and_back => _ = moved(promiser, moved(promiser, known, "2027-09"), "2027-08")
    :delivered => set_stage_of(promiser, known, :delivered)
    :withdrawn => set_stage_of(promiser, known, :withdrawn)
    :reopened => set_stage_of(promiser, known, :planned)
  }
}
