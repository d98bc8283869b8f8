import server/scenarios { anonymous, wait }
import ./account { signed_in }
import ./details
import ./helpers/actions { changed, moved, promise_of, promised, set_stage_of }
import ./helpers/leads { lead_of }
import ./main { play }

with scenarios

test "only a team's lead can add or change its milestones, and not even an admin can" {
  play(() => {
    (ann, bo) = (lead_of("Platform", "ann"), lead_of("Mobile", "bo"))
    api = promised(ann, "API", "2027-04")
    adding = Server.milestones.add(ann.team_id, api.promise)
    change = Edit.of(api.promise, promise_of("API", "2027-05"))
    withdrawing = Server.milestones.set_stage(api.id, Seen.of(api.id), :withdrawn)
    for other in [copy bo.client, signed_in("admin")] {
      expect other.send(adding) fails e and e.message == "Only the lead of Platform can do that."
      expect other.send(Server.milestones.revise(api.id, change, "")) fails e
        and e.kind is :forbidden
      expect other.send(withdrawing) fails e and e.kind is :forbidden
    }

    expect anonymous().send(adding) fails e and e.kind is :signed_out
  })
}

test "a promise is for this month, or a later one within five years" {
  play(() => {
    ann = lead_of("Platform", "ann")
    api = moved(ann, promised(ann, "API", "2027-03"), "2032-02")
    wait(3h)  // February has now ended in every time zone.
    expect promised(ann, "Late", "2027-02") fails e
      and e.message == "February 2027 has already ended."
    expect moved(ann, api, "2026-12") fails e and e.message == "December 2026 has already ended."
    expect moved(ann, api, each("2032-04", "9999-12")) fails e and e.message.contains("five years")
  })
}

test "a change from a screen that's out of date doesn't overwrite a newer one" {
  play(() => {
    ann = lead_of("Platform", "ann")
    api = promised(ann, "API", "2027-04")
    _ = moved(ann, api, "2027-05")
    expect moved(ann, api, "2027-06") fails e and e.code == "changed_elsewhere"
  })
}

test "a delivered promise can't be changed or withdrawn, and a late Withdraw can't undo a Reopen" {
  play(() => {
    ann = lead_of("Platform", "ann")
    api = promised(ann, "API", "2027-04")
    first_revision = Seen.of(ann.client.send(Server.details.get(api.id)).revision)
    set_stage_of(ann, api, :delivered)
    refusal = "“API” has been delivered. Reopen it first."
    expect moved(ann, api, "2027-05") fails e and e.message == refusal
    expect set_stage_of(ann, api, :withdrawn) fails e and e.message == refusal

    set_stage_of(ann, api, :planned)
    expect ann.client.send(Server.milestones.set_stage(api.id, first_revision, :withdrawn)) fails e
      and e.code == "changed_elsewhere"
  })
}
