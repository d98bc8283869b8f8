import calls { Edit }
import tasks
import server/scenarios { kill, start, wait }
import ../share/promise { Promise }
import ./account { signed_in }
import ./helpers/actions { accepting, changed, moved, promise_of, set_stage_of }
import ./helpers/outcomes { shaky }
import ./helpers/samples { Chain, firm_chain }
import ./main { play }
import ./milestones

with scenarios

test "a change makes everything further along shaky until it's accepted, even after a restart" {
  play(() => {
    Chain { ann, bo, api, app, .. } = firm_chain()
    expect shaky().is_empty()
    in_may = moved(ann, api, "2027-05")
    kill()
    start([])
    expect shaky() == ["App: bo", "Launch: bo"]
    bo.client.send(accepting(app, in_may))
    expect shaky().is_empty()
  })
}

test "a slip is passed along one lead at a time" {
  play(() => {
    Chain { ann, bo, cy, api, app, launch } = firm_chain()
    bo.client.send(accepting(app, moved(ann, api, "2027-06")))
    expect shaky() == ["App: bo", "Launch: bo"]
    in_june = moved(bo, app, "2027-06")
    expect shaky() == ["Launch: cy"]
    cy.client.send(accepting(launch, in_june))
    expect shaky().is_empty()
  })
}

test "a promise that's changed back is covered again, unless the one between was accepted" {
  play(() => {
    Chain { ann, bo, api, app, .. } = firm_chain()
    _ = moved(ann, moved(ann, api, "2027-05"), "2027-04")
    expect shaky().is_empty()

    in_may = moved(ann, api, "2027-05")
    bo.client.send(accepting(app, in_may))
    _ = moved(ann, in_may, "2027-04")
    expect shaky() == ["App: bo", "Launch: bo"]
  })
}

test "a space at the end of a promise isn't a change" {
  play(() => {
    Chain { ann, api, .. } = firm_chain()
    _ = changed(ann, api, Promise { ..api.promise, wording: "API is ready. \n" })
    expect shaky().is_empty()
  })
}

test "an acceptance that races with a second change never covers that" {
  play(() => {
    Chain { ann, bo, api, app, .. } = firm_chain()
    seen = moved(ann, api, "2027-05")
    second = Edit.of(seen.promise, promise_of("Less", "2027-05"))
    simulate(only: [], () => {
      _ = tasks.map_index(2, i => match i {
        0 => bo.client.post_call(accepting(app, seen))
        else => ann.client.post_call(Server.milestones.revise(api.id, second, ""))
      })
    })

    expect shaky() == ["App: bo", "Launch: bo"]
  })
}

test "a milestone is overdue once its month has ended, and it and all that's further along are shaky" {
  play(() => {
    _ = firm_chain()
    wait(24h * 70)  // It's now May 10.
    all_cards = signed_in("admin").send(Server.roadmap.overview()).cards
    expect all_cards.map(card => card.is_overdue) == [true, false, false]
    expect shaky() == ["API: ann", "App: ann", "Launch: ann"]
  })
}

test "a delivered milestone isn't shaken by what it used to need, unless it's reopened" {
  play(() => {
    Chain { ann, bo, api, app, .. } = firm_chain()
    set_stage_of(bo, app, :delivered)
    _ = moved(ann, api, "2027-09")
    expect shaky().is_empty()
    set_stage_of(bo, app, :planned)
    expect shaky() == ["App: bo", "Launch: bo"]
  })
}
