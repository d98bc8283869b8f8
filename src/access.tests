import calls { Seen }
import server/access_test { Customer }
import server/request_search
import server/scenarios { anonymous }
import server/two_worlds
import ./account { joined, signed_in }
import ./details
import ./disputes
import ./helpers/actions {
  accepting, accepting_all, moved, objecting, promise_of, promised, rely, replying,
}
import ./helpers/leads { Lead, hand_over_by, lead_of }
import ./main { play }
import ./milestones
import ./people { id_of, invited }
import ./reliances

// This fails if a user can see or change what's another's, or use what's only for staff. It finds
// each export by itself, so whatever the app is meant to share has to be listed here.
test "each route keeps users apart" with scenarios {
  set_time_limit(5m)
  access_test.run(play, set_up_users, [
    :shared("/_calls/account/join"),
    :shared("/_calls/reset/*"),
    :shared("/_calls/details/*"),
    :shared("/_calls/history/list"),
    :shared("/_calls/roadmap/*"),
    :shared("/_calls/status/get"),
    :shared("/_calls/teams/departed_leads"),
    :shared("/_calls/teams/invited_leads"),
    :shared("/_calls/teams/list"),
    :shared_input("POST /_calls/reliances/add", "relied_id"),  // A lead may rely on any promise.
  ])
}

// The test above lets a `:shared` route send anything. The next two play a scene twice, changing
// only a secret, and fail if any route then sends an outsider something different.
test "only managers can tell what a member's email address is" with scenarios {
  set_time_limit(5m)
  two_worlds.run(play, worlds => {
    (admin, bo) = (signed_in("admin"), lead_of("Mobile", "bo"))
    _ = worlds.secretly_either(
      owner: admin,
      outsiders: [bo.client, anonymous()],
      () => admin.post_call(Server.people.invite("Ann", "ann@example.com", :member)),
      () => admin.post_call(Server.people.invite("Ann", "amy@example.com", :member)),
    )
    do_everything(bo)
  })
}

test "a visitor, or someone who has left, can't tell what's on the roadmap" with scenarios {
  set_time_limit(5m)
  two_worlds.run(play, worlds => {
    (ann, (leaver, leaver_id)) = (lead_of("Platform", "ann"), invited("bo"))
    signed_in("admin").send(Server.people.set_disabled(leaver_id, true))
    do_everything(ann)
    adding = Server.milestones.add(ann.team_id, promise_of("Merger", "2027-04"))
    _ = worlds.secretly(
      owner: ann.client,
      outsiders: [leaver, anonymous()],
      () => ann.client.post_call(adding),
    )
  })
}

test "no request breaks a rule or makes the server panic" (seed: request_search.Seed)
    with scenarios {
  set_time_limit(5m)
  request_search.run(play, seed, set_up_users)
}

// List what a lower role may use after `except`, so that a route that's added later is refused too.
const only_for_admins = """
  /_calls/people/* except /_calls/people/list /_calls/people/invite /_calls/people/withdraw
  /_calls/people/set_disabled
  """

// This is called for each of two users, on one server. If the test can't make an export work, it
// prints a line to add here, and a release waits for that.
fn set_up_users(name: Str) -> Customer {
  // The test takes `name` for a secret, and a team's name isn't one.
  lead = lead_of("Team {name.first_bytes(1)}", name)
  (signed_out, admin) = (joined("old-{name}"), signed_in("admin"))
  do_everything(lead)
  expect signed_out.post("/_calls/sign_out", "").status() == 204
  ((clerk, _), (leaver, leaver_id)) =
    (invited("clerk-{name}", :manager), invited("left-{name}", :manager))
  Customer {
    people: [lead.client],
    staff: [copy admin, copy clerk],  // They may see every user's data.
    staff_only: ["/_calls/people/*", "/_calls/teams/add", "/_calls/teams/update"],
    refused: [(signed_out, "/_calls/account/my_name"), (clerk, only_for_admins)],
    leavers: [(leaver, admin.new_call(Server.people.set_disabled(leaver_id, true)))],
  }
}

// Shows the test a call that works for each of a lead's mutations.
fn do_everything(lead: Lead) {
  (api, app) = (promised(lead, "API", "2027-04"), promised(lead, "App", "2027-05"))
  rely(lead, app, api)
  late = moved(lead, api, "2027-06")
  _ = lead.client.send(accepting_all([(app, late)]))
  lead.client.send(objecting(app, late))
  lead.client.send(replying(app, late))
  lead.client.send(accepting(app, late))

  spare = promised(lead, "Spare", "2027-04")
  rely(lead, app, spare)
  ending = Server.reliances.end(app.id, spare.id, Seen.of(spare.id))
  lead.client.send(ending)

  // The admin signs in just once, since too many sessions would end the one that the search uses.
  rely(lead, app, spare)
  admin = signed_in("admin")
  hand_over_by(admin, lead.team_id, id_of(admin, "admin"))
  admin.send(ending)
  hand_over_by(admin, lead.team_id, lead.id)
  lead.client.send(Server.reliances.agree_to_drop(app.id, spare.id, Seen.of(spare.id)))
  lead.client.send(Server.milestones.set_stage(spare.id, Seen.of(spare.id), :withdrawn))

  done = promised(lead, "Done", "2027-04")
  lead.client.send(Server.milestones.set_stage(done.id, Seen.of(done.id), :delivered))
  rely(lead, app, done)
  revision = Seen.of(lead.client.send(Server.details.get(done.id)).revision)
  lead.client.send(Server.disputes.raise(app.id, done.id, revision, "Where?"))
  lead.client.send(Server.disputes.reply(app.id, done.id, revision, Seen.of("Where?"), "Here."))
  lead.client.send(Server.disputes.confirm_receipt(app.id, done.id, revision))
}
