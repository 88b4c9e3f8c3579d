import test_tabs
import server/scenarios { TestClient, anonymous, checkpoint }
import ./account { mailed_code, signed_in }
import ./counter
import ./main { play }
import ./people
import ./reset
import ./roles { Role }

// Returns someone whom the owner has invited, and their account's id.
pub fn invited(name: Str, role: Role = :reader) -> (TestClient, Text) {
  (owner, since) = (signed_in("owner"), checkpoint())
  owner.send(Server.people.invite(name, "{name}@example.com", role))
  anonymous().send(Server.reset.set_password(mailed_code(name, since), "a-password"))
  (signed_in(name), id_of(owner, name))
}

pub fn id_of(staff: TestClient, name: Str) -> Text {
  everyone = staff.send(Server.people.list())
  copy (everyone.first_where(it => it.email == "{name}@example.com") else panic("not listed")).id
}

test "an owner invites someone as a clerk, demotes them, and disables them"
    with scenarios, test_tabs {
  play(() => {
    (office, since) = (signed_in("owner").open_tab("/account"), checkpoint())
    office.click("Account menu")
    office.click("People")
    office.type("Their name", "ann")
    office.type("Their email", "ann@example.com")
    office.type("Their role", "clerk")
    office.click("Invite")
    anonymous().send(Server.reset.set_password(mailed_code("ann", since), "a-password"))

    ann = signed_in("ann")
    expect ann.send(Server.people.list()).size == 2
    office.click("Change ann@example.com")
    office.click("Make reader")
    expect ann.send(Server.people.list()) fails e and e.kind is :forbidden
    office.click("Change ann@example.com")
    office.click("Disable")
    office.click("Disable it")
    expect ann.send(Server.people.list()) fails e and e.kind is :signed_out
  })
}

test "staff can't give a role, or change their equals or an owner" with scenarios {
  play(() => {
    ((ann, _), _) = (invited("ann", :clerk), invited("bo", :clerk))
    inviting = Server.people.invite("cy", "cy@example.com", :clerk)
    expect ann.send(inviting) fails e and e.kind is :forbidden
    for person in ann.send(Server.people.list()) {
      expect ann.send(Server.people.set_disabled(person.id, true)) fails e and e.kind is :forbidden
    }
  })
}

test "an owner can disable another, even the first, but not themselves" with scenarios {
  play(() => {
    ((ann, ann_id), first) = (invited("ann", :owner), signed_in("owner"))
    _ = ann.send(Server.people.set_disabled(id_of(ann, "owner"), true))
    expect first.send(Server.people.list()) fails e and e.kind is :signed_out
    expect ann.send(Server.people.set_disabled(ann_id, true)) fails e and e.kind is :forbidden
  })
}

test "an invitation can be withdrawn, with its folder, until it's been accepted" with scenarios {
  play(() => {
    ((_, ann_id), owner) = (invited("ann"), signed_in("owner"))
    owner.send(Server.people.invite("bo", "bo@example.com", :reader))
    owner.send(Server.people.withdraw(id_of(owner, "bo")))
    expect owner.send(Server.people.withdraw(ann_id)) fails e and e.code == "in_use"
    expect owner.send(Server.counter.list()).map(it => it.name).sorted() == ["Shop Owner", "ann"]
  })
}
