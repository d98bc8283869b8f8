// When a milestone can be delivered, and what that does to those that rely on it.
import calls { Edit }
import tasks
import test_tabs { css }
import server/scenarios { checkpoint, kill, set_peer, start, wait }
import ./account { signed_in }
import ./helpers/actions {
  accepting, moved, objecting, promise_of, promised, rely, replying, reworded, seen_now,
  set_stage_of,
}
import ./helpers/outcomes { only_mail, shaky }
import ./helpers/samples { Chain, firm_chain }
import ./history
import ./inbox
import ./main { play }
import ./milestones
import ./people

with scenarios, test_tabs

test "a delivered promise isn't too late, until it's reopened" {
  play(() => {
    Chain { ann, bo, api, app, .. } = firm_chain()
    bo.client.send(accepting(app, moved(ann, api, "2027-08")))
    expect shaky() == ["App: bo", "Launch: bo"]
    set_stage_of(ann, api, :delivered)
    expect shaky().is_empty() and bo.client.send(Server.inbox.count()) == 0
    set_stage_of(ann, api, :planned)
    expect shaky() == ["App: bo", "Launch: bo"]
  })
}

test "a delivered promise still has to be accepted as it stands" {
  play(() => {
    Chain { ann, bo, api, .. } = firm_chain()
    set_stage_of(ann, moved(ann, api, "2027-08"), :delivered)
    expect shaky() == ["App: bo", "Launch: bo"]
    tab = bo.client.open_tab("/inbox")
    expect tab.texts(css(".trouble")) == ["Platform has changed API since bo accepted it."]
    tab.click("Accept API as it stands")
    expect shaky().is_empty()
  })
}

test "a lead isn't warned about the month of a promise that's been delivered" {
  play(() => {
    Chain { ann, bo, app, .. } = firm_chain()
    set_stage_of(ann, promised(ann, "Search", "2027-07"), :delivered)
    tab = bo.client.open_tab("/milestones/{app.id}")
    tab.click("Rely on a promise")
    tab.type("Search the milestones", "search")
    tab.press("enter")
    expect tab.count(css("dialog .alert")) == 0
    tab.click("Accept and rely on it")
    expect shaky().is_empty() and tab.count(css(".dependency")) == 2
  })
}

test "a milestone can't be delivered with a question of its own, even one that's objected to" {
  play(() => {
    Chain { ann, bo, cy, api, app, launch } = firm_chain()
    less = reworded(ann, api)
    refusal = "Settle the question about “API” before you mark this delivered."
    tab = bo.client.open_tab("/milestones/{app.id}")
    tab.click("Mark delivered")
    expect tab.is_visible(refusal)
    expect bo.client.send(Server.history.list(app.id)).size == 2

    bo.client.send(objecting(app, less))
    expect set_stage_of(bo, app, :delivered) fails e and e.message == refusal
    set_stage_of(cy, launch, :delivered)  // It's shaky only from further back.
    ann.client.send(replying(app, less))
    expect set_stage_of(bo, app, :delivered) fails e and e.message == refusal

    bo.client.send(accepting(app, less))
    set_stage_of(bo, app, :delivered)
  })
}

test "a delivery that races with a change only goes through if it came first" {
  play(() => {
    Chain { ann, bo, api, app, .. } = firm_chain()
    delivering = Server.milestones.set_stage(app.id, seen_now(app), :delivered)
    change = Edit.of(api.promise, promise_of("Less", "2027-04"))
    simulate(only: [], () => {
      _ = tasks.map_index(2, i => match i {
        0 => bo.client.post_call(delivering)
        else => ann.client.post_call(Server.milestones.revise(api.id, change, ""))
      })
    })

    latest = [app, api].map(it => copy bo.client.send(Server.history.list(it.id))[0])
    expect latest[0].id < latest[1].id
    expect shaky().is_empty() == (latest[0].deed == :staged(:delivered))
  })
}

test "a delivery is one mail to each other lead who relies directly on it, with any question" {
  play(() => {
    Chain { ann, bo, cy, api, app, .. } = firm_chain()
    (docs, old) = (promised(ann, "Docs", "2027-09"), promised(cy, "Old", "2027-09"))
    rely(ann, docs, api)
    rely(cy, old, api)
    set_stage_of(cy, old, :withdrawn)
    less = reworded(ann, api)
    watch = promised(bo, "Watch", "2027-09")
    rely(bo, watch, less)
    wait(1m)
    expect only_mail("bo", () => set_stage_of(ann, less, :delivered)) == [
      "Platform has delivered API.",
      "If you haven't received it, say so on the milestone that needs it.",
      "App: https://app.example/milestones/{app.id}",
      "Watch: https://app.example/milestones/{watch.id}",
      "",
      "App relies on API. That has changed.",
      "April 2027: Less of API is ready.",
      "",
      "Answer at https://app.example/inbox",
    ]
  })
}

test "a delivery isn't mailed if it's reopened first, or to a lead who has left" {
  play(() => {
    (Chain { ann, bo, api, .. }, since) = (firm_chain(), checkpoint())
    set_peer("smtp", :down)
    set_stage_of(ann, api, :delivered)
    if each(false, true) {
      set_stage_of(ann, api, :planned)
    } else {
      signed_in("admin").send(Server.people.set_disabled(bo.id, true))
    }

    kill()
    set_peer("smtp", :ok)
    start([])
    wait(1h)
    expect since.outgoing_calls("MAIL").is_empty() and shaky().is_empty()
  })
}
