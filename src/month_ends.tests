import test_tabs { css }
import server/scenarios {
  Checkpoint, becomes_true, checkpoint, kill, move_clock, set_peer, start, wait,
}
import ./account { signed_in }
import ./helpers/actions { moved, promised, rely, reworded, set_stage_of }
import ./helpers/calendar { end_of_april, wait_until }
import ./helpers/leads { hand_over }
import ./helpers/outcomes { shaky }
import ./helpers/samples { Chain, signed_in_again, summer_chain }
import ./main { play }
import ./people { invite_only, invited }

with scenarios

// Says what each mail calls overdue, as in "bo: API, App".
fn mailed(since: Checkpoint) -> List<Text> {
  ["ann", "bo", "cy", "dee", "meg"].flat_map(name => {
    since.outgoing_calls("MAIL {name}@example.com").map(mail => {
      lines = mail.body.lines().filter(line => line.contains(" is overdue. "))
      "{name}: {lines.map(line => Text(line.cut(' ').0)).join(", ")}"
    })
  })
}

test "a month's end is one mail to each lead whom it shakes, and no restart or later month repeats it" {
  play(() => {
    Chain { bo, api, .. } = summer_chain()
    rely(bo, promised(bo, "Docs", "2027-06"), api)
    _ = invited("meg", :manager)
    since = checkpoint()
    wait_until(end_of_april - 1m)
    expect mailed(since).is_empty()
    wait(1h + 1m)
    expect mailed(since) == ["ann: API", "bo: API", "cy: API"]
    expect since.outgoing_calls("MAIL ann")[0].body.lines() == [
      "API is overdue. Deliver, move or withdraw it.",
      "April 2027: API is ready.",
      "https://app.example/milestones/{api.id}",
      "",
      "Answer at https://app.example/inbox",
    ]
    expect since.outgoing_calls("MAIL cy")[0].body.lines() == [
      "API is overdue. Your plans that depend on it are shaky until Platform answers.",
      "April 2027: API is ready.",
      "https://app.example/milestones/{api.id}",
    ]

    kill()
    start([])
    wait(24h * 40)
    expect since.outgoing_calls("MAIL").size == 3
  })
}

test "the months that ended while the server was down are one mail after it starts" {
  play(() => {
    chain = summer_chain()
    if each(true, false) { wait_until(end_of_april - 24h) }  // Or it's stopped in its first hour.
    since = checkpoint()
    kill()
    wait_until(end_of_april + 24h * 62 + 10m)  // It's now July 2.
    start([])
    wait(1m)
    expect shaky() == ["API: ann", "App: ann, bo", "Launch: ann, bo"]
    expect mailed(since) == ["ann: API", "bo: API, App", "cy: API, App"]

    Chain { bo, app, .. } = signed_in_again(chain)
    set_stage_of(bo, app, :delivered)
    expect shaky() == ["API: ann"]
  })
}

test "a month's mail leaves out what was settled before it could be sent" {
  play(() => {
    chain = summer_chain()
    maps = promised(chain.ann, "Maps", "2027-04")
    wait_until(end_of_april - 1m)
    (Chain { ann, bo, api, app, .. }, since) = (signed_in_again(chain), checkpoint())
    set_peer("smtp", :down)
    wait(5m)
    set_stage_of(bo, app, :delivered)
    if each(false, true) {
      _ = moved(ann, maps, "2027-05")
    } else {
      set_stage_of(ann, maps, :withdrawn)
    }

    _ = reworded(ann, api)
    kill()
    wait(each(0s, 24h * 10))
    set_peer("smtp", :ok)
    start([])
    wait(1h)
    expect mailed(since).filter(it => it.contains("API") or it.contains("Maps")) == ["ann: API"]
  })
}

test "a reopening isn't a month's end, but missing a second month is" {
  play(() => {
    chain = summer_chain()
    set_stage_of(chain.ann, chain.api, :delivered)
    wait_until(end_of_april + 48h)
    (Chain { ann, api, .. }, since) = (signed_in_again(chain), checkpoint())
    set_stage_of(ann, api, :planned)
    wait(3h)
    expect mailed(since).is_empty()

    _ = moved(ann, api, "2027-05")
    wait(1m)
    after_move = checkpoint()
    wait(24h * 30)
    expect mailed(after_move) == ["ann: API", "bo: API", "cy: API"]
  })
}

test "a month's end isn't mailed to a lead who is disabled or hasn't joined" {
  play(() => {
    Chain { bo, cy, .. } = summer_chain()
    wait_until(end_of_april - 1h)
    dee = invite_only("dee")
    hand_over(cy.team_id, dee.id)
    signed_in("admin").send(Server.people.set_disabled(bo.id, true))
    since = checkpoint()
    wait(2h)
    _ = dee.join()
    wait(2h)
    expect mailed(since) == ["ann: API"]
  })
}

test "a month isn't mailed twice if the clock is set back across its end" {
  play(() => {
    (_, since) = (summer_chain(), checkpoint())
    wait_until(end_of_april + 10m)
    move_clock(-3h)
    expect shaky().is_empty()
    wait(6h)
    expect shaky().size == 3 and mailed(since) == ["ann: API", "bo: API", "cy: API"]
  })
}

test "a clock that was years fast doesn't silence the months after it's put right" {
  play(() => {
    _ = invited("meg", :manager)
    move_clock(24h * 1000)
    wait(2h)
    move_clock(-24h * 1000)
    (_, since) = (summer_chain(), checkpoint())
    wait_until(end_of_april + 1h)
    expect mailed(since) == ["ann: API", "bo: API", "cy: API"]
  })
}

test "an open page follows a month's end" with test_tabs {
  play(() => {
    _ = summer_chain()
    wait_until(end_of_april - 1m)
    tab = signed_in("ann").open_tab("/")
    expect tab.count(css(".shaky, nav .badge")) == 0
    expect becomes_true(75s, () => tab.texts(css(".shaky strong")) == ["API", "App", "Launch"])
    expect tab.texts(css("nav .badge")) == ["1"]
  })
}
