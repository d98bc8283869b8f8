import tasks
import test_tabs { open_tab }
import server/scenarios { TestClient, anonymous, checkpoint, wait }
import ./account { mailed_code, signed_in }
import ./details
import ./helpers/leads { hand_over }
import ./helpers/samples { Chain, firm_chain }
import ./main { play }
import ./people
import ./reset
import ./roles { Role }
import ./state { empty_state }

// Returns someone whom the admin has invited, and their account's id.
pub fn invited(name: Str, role: Role = :member) -> (TestClient, Text) {
  invitee = invite_only(name, role)
  (invitee.join(), invitee.id)
}

// Someone who has been mailed an invitation, and hasn't used it.
pub data Invitee { name: Text, id: Text, code: Text }

pub fn invite_only(name: Str, role: Role = :member, full_name: Str? = none) -> Invitee {
  (admin, since) = (signed_in("admin"), checkpoint())
  admin.send(Server.people.invite(full_name else name, "{name}@example.com", role))
  Invitee { name, code: mailed_code(name, since), id: id_of(admin, name) }
}

pub fn Invitee.join(self) -> TestClient {
  anonymous().send(Server.reset.set_password(@code, "a-password"))
  signed_in(@name)
}

pub fn id_of(staff: TestClient, name: Str) -> Text {
  everyone = staff.send(Server.people.list())
  copy (everyone.first_where(it => it.email == "{name}@example.com") else panic("not listed")).id
}

test "an admin invites someone as a manager, demotes them, and disables them"
    with scenarios, test_tabs {
  play(() => {
    (office, since) = (signed_in("admin").open_tab("/account"), checkpoint())
    office.click("People")
    office.type("Their name", "ann")
    office.type("Their email", "ann@example.com")
    office.type("Their role", "manager")
    office.click("Invite")
    anonymous().send(Server.reset.set_password(mailed_code("ann", since), "a-password"))

    ann = signed_in("ann")
    expect ann.send(Server.people.list()).size == 2
    office.click("Make ann@example.com member")
    expect ann.send(Server.people.list()) fails e and e.kind is :forbidden
    office.click("Disable ann@example.com")
    expect ann.send(Server.people.list()) fails e and e.kind is :signed_out
  })
}

test "managers can't give a role, or change their equals or an admin" with scenarios {
  play(() => {
    ((ann, _), _) = (invited("ann", :manager), invited("bo", :manager))
    inviting = Server.people.invite("cy", "cy@example.com", :manager)
    expect ann.send(inviting) fails e and e.kind is :forbidden
    for person in ann.send(Server.people.list()) {
      expect ann.send(Server.people.set_disabled(person.id, true)) fails e and e.kind is :forbidden
    }
  })
}

test "an admin can disable another, even the first, but not themselves" with scenarios {
  play(() => {
    ((ann, ann_id), first) = (invited("ann", :admin), signed_in("admin"))
    ann.send(Server.people.set_disabled(id_of(ann, "admin"), true))
    expect first.send(Server.people.list()) fails e and e.kind is :signed_out
    expect ann.send(Server.people.set_disabled(ann_id, true)) fails e and e.kind is :forbidden
  })
}

test "a former lead can't be deleted, since their acceptances still name them" with scenarios {
  play(() => {
    (Chain { bo, cy, app, .. }, admin) = (firm_chain(), signed_in("admin"))
    hand_over(bo.team_id, cy.id)
    admin.send(Server.people.set_disabled(bo.id, each(false, true)))
    expect admin.send(Server.people.withdraw(bo.id)) fails e and e.code == "in_use"
    expect admin.send(Server.details.get(app.id)).relies_on[0].last_accepted.lead == "bo"
  })
}

test "a manager can't invite a second Bo, but can invite the same address again" with scenarios {
  play(() => {
    (_, (meg, _)) = (invited("Bo"), invited("meg", :manager))
    since = checkpoint()
    expect meg.send(Server.people.invite("bo", "other@example.com", :member)) fails e
      and e.message == "Someone else has that name."
    wait(1m)
    expect since.outgoing_calls("MAIL").is_empty()

    for _ in 0..2 {
      meg.send(Server.people.invite("Dee", "dee@example.com", :member))
      wait(1m)
    }

    expect since.outgoing_calls("MAIL dee@example.com").size == 2
    expect meg.send(Server.people.invite("Dee", "other@example.com", :member)) fails e
      and e.message == "Someone else has that name."
  })
}

// Each row has the ways to spell one name.
const spellings: List<List<Text>> = [
  ["Zoé", " ZOÉ\u{a0}", "zoe\u{301}"],
  ["Zoe", "zoe ", "ZOE"],
  ["Admin", "admin", " Admin"],
]

type Account = invited | expired | joined | disabled | deleted

test "an invitation is refused just when its name is another person's" with scenarios {
  set_time_limit(5m)
  play(() => {
    (zoe, account_is) = (invite_only("zoe"), Account.all[each(0..5)])
    if account_is is :joined | :disabled { _ = zoe.join() }
    if account_is is :expired { wait(24h * 8) }
    admin = signed_in("admin")
    if account_is is :disabled { admin.send(Server.people.set_disabled(zoe.id, true)) }
    if account_is is :deleted { admin.send(Server.people.withdraw(zoe.id)) }

    // Inviting an address again can change its name.
    is_new_address = each(false, true)
    if not is_new_address { _ = invite_only("other") }
    row = each(0..3)
    is_taken = [false, account_is != :deleted, true][row]
    for name in spellings[row] {
      everyone = admin.send(Server.people.list())
      reply = admin.post_call(Server.people.invite(name, "other@example.com", :member))
      expect reply.status() == if is_taken { 400 } else { 200 }
      expect (admin.send(Server.people.list()) == everyone) == is_taken
      expect admin.send(
        Server.people.invite(spellings[row][0], "third@example.com", :member)
      ) fails e and e.message == "Someone else has that name."
    }
  })
}

test "of two invitations with one name at the same moment, just one succeeds" with scenarios {
  play(() => {
    admin = signed_in("admin")
    simulate(only: [], () => {
      statuses = tasks.map_index(2, i => {
        admin.post_call(Server.people.invite("Dee", "dee{i}@example.com", :member)).status()
      })

      expect statuses.sorted() == [200, 400]
    })
  })
}

test "someone who already shares a name can be invited again under it" {
  var db = empty_state()
  for id in ["first", "second"] { db.names.put(id, "Bo") }
  check_name_is_free(db, "second", "Bo")
  expect check_name_is_free(db, "third", "Bo") fails _
}
