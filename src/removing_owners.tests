// What happens to invitations when an owner is disabled, or given a lower role.
import server/scenarios { TestClient, anonymous, checkpoint }
import ./account { mailed_code, signed_in }
import ./main { play }
import ./people { id_of, invited }
import ./reset
import ./roles { Role }

with scenarios

// Returns the code in their link.
fn invite(staff: TestClient, name: Str, role: Role) -> Text {
  since = checkpoint()
  staff.send(Server.people.invite(name, "{name}@example.com", role))
  mailed_code(name, since)
}

// Uses a link, and returns the role that it gave, or none if it was refused.
fn accept(name: Str, code: Str) -> Role? {
  anonymous().send(Server.reset.set_password(code, "a-password")) catch e {
    expect e.code == "bad_code"
    return none
  }

  me = signed_in(name).send(Server.account.me())
  if me.is_owner { Role.owner } else if me.is_clerk { Role.clerk } else { Role.reader }
}

test "disabling an owner withdraws the invitations for clerks and owners, for good" {
  play(() => {
    (sam, (pat, pat_id)) = (signed_in("owner"), invited("pat", :owner))
    (a, b, c) = (invite(pat, "a", :owner), invite(pat, "b", :reader), invite(pat, "c", :reader))
    pat.send(Server.people.set_role(id_of(pat, "b"), :clerk))
    d = invite(sam, "d", :clerk)
    for is_disabled in [true, false] {
      sam.send(Server.people.set_disabled(pat_id, is_disabled))
      expect accept("a", a) is none and accept("b", b) is none and accept("d", d) is none
    }

    expect accept("c", c) == Role.reader
    expect accept("d", invite(sam, "d", :clerk)) == Role.clerk
  })
}

test "an invitation outlasts a reader's disabling, but not an owner's demotion" {
  play(() => {
    (sam, (pat, pat_id), (_, ann_id)) = (signed_in("owner"), invited("pat", :owner), invited("ann"))
    a = invite(pat, "a", :owner)
    sam.send(Server.people.set_disabled(ann_id, true))
    expect sam.send(Server.people.list()).any(it => it.email == "a@example.com")
    sam.send(Server.people.set_role(pat_id, each(Role.clerk, Role.reader)))
    expect accept("a", a) is none
  })
}
