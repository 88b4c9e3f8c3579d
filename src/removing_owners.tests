// What happens to invitations when an owner is disabled, or given a lower role.
import tasks
import test_tabs { css }
import server/scenarios { TestClient, anonymous, checkpoint, kill, start, wait }
import ./account { mailed_code, signed_in }
import ./counter
import ./main { play }
import ./people { id_of, invited }
import ./reset
import ./roles { Role }

with scenarios

// Returns the code in their link.
fn invite(staff: TestClient, name: Str, role: Role) -> Text {
  since = checkpoint()
  staff.send(Server.people.invite(name, "{name}@example.com", role))
  mailed_code(name, since)
}

// Uses a link, and returns the role that it gave, or none if it was refused.
fn accept(name: Str, code: Str) -> Role? {
  anonymous().send(Server.reset.set_password(code, "a-password")) catch e {
    expect e.code == "bad-link"
    return none
  }

  me = signed_in(name).send(Server.account.me())
  if me.is_owner { Role.owner } else if me.is_clerk { Role.clerk } else { Role.reader }
}

test "disabling an owner withdraws the invitations for clerks and owners, for good" {
  play(() => {
    (sam, (pat, pat_id)) = (signed_in("owner"), invited("pat", :owner))
    (a, b, c) = (invite(pat, "a", :owner), invite(pat, "b", :reader), invite(pat, "c", :reader))
    _ = pat.send(Server.people.set_role(id_of(pat, "b"), :clerk))
    d = invite(sam, "d", :clerk)
    for is_disabled in [true, false] {
      withdrawn = sam.send(Server.people.set_disabled(pat_id, is_disabled)).join(" ")
      expect withdrawn == if is_disabled { "a@example.com b@example.com d@example.com" } else { "" }
      expect sam.send(Server.people.list()).map(it => it.name) == ["Shop Owner", "pat", "c"]
      expect accept("a", a) is none and accept("b", b) is none and accept("d", d) is none
    }

    expect accept("c", c) == Role.reader
    expect accept("d", invite(sam, "d", :clerk)) == Role.clerk
  })
}

test "an invitation outlasts a reader's disabling, but not an owner's demotion" {
  play(() => {
    (sam, (pat, pat_id), (_, ann_id)) = (signed_in("owner"), invited("pat", :owner), invited("ann"))
    a = invite(pat, "a", :owner)
    expect sam.send(Server.people.set_disabled(ann_id, true)).is_empty()
    expect sam.send(Server.people.list()).any(it => it.email == "a@example.com")
    demoting = Server.people.set_role(pat_id, each(Role.clerk, Role.reader))
    expect sam.send(demoting) == ["a@example.com"]
    expect accept("a", a) is none
  })
}

test "a reader's leftover invitation can't be raised until it's accepted or sent again"
    with test_tabs {
  play(() => {
    (sam, (pat, pat_id)) = (signed_in("owner"), invited("pat", :owner))
    (a, b) = (invite(pat, "a", :reader), invite(pat, "b", :reader))
    _ = sam.send(Server.people.set_disabled(pat_id, true))
    kill()
    start([])
    tab = sam.open_tab("/people")
    tab.click("Change a@example.com")
    tab.click("Make owner")
    expect tab.screen().contains("so it can only make a reader")
    expect accept("a", a) == Role.reader
    _ = sam.send(Server.people.set_role(id_of(sam, "a"), :clerk))

    new_link = invite(sam, "b", :clerk)
    expect accept("b", b) is none and accept("b", new_link) == Role.clerk
  })
}

test "the owner who removes another is told which invitations went" with test_tabs {
  play(() => {
    (pat, _) = invited("pat", :owner)
    _ = (invite(pat, "a", :owner), invite(pat, "b", :clerk), invite(pat, "c", :reader))
    tab = signed_in("owner").open_tab("/people")
    tab.click("Change pat@example.com")
    choice = each("Disable", "Make clerk")
    tab.click(choice)
    if choice == "Disable" { tab.click("Disable it") }
    wait(1m)
    expect tab.screen().contains("Withdrawn: a@example.com and b@example.com.")
    expect tab.texts(css(".list b")) == ["Shop Owner", "pat", "c"]
  })
}

test "an owner can't slip in an invitation as they're being removed" {
  play(() => {
    (sam, (pat, pat_id)) = (signed_in("owner"), invited("pat", :owner))
    _ = invite(pat, "b", :reader)
    raising = Server.people.set_role(id_of(pat, "b"), :owner)
    removing =
      each(Server.people.set_disabled(pat_id, true), Server.people.set_role(pat_id, :clerk))
    simulate(only: [], () => {
      _ = tasks.all(
        () => pat.post_call(Server.people.invite("a", "a@example.com", :owner)),
        () => pat.post_call(raising),
        () => sam.send(removing),
      )
    })

    expect sam.send(Server.people.list()).all(it => not it.is_invited or it.role is :reader)
  })
}

// ## Drawn histories, on the server and on a plain model

type Who = pat | lee | kim

type Step = invite(Who, Role) | accept(Who) | set_role(Who, Role) | set_disabled(Who, Bool)

type Steps = List<Step> where 8 <= it.size <= 20

data Account {
  role: Role,
  code: Text,
  is_pending: Bool = true,
  is_disabled: Bool = false,
  is_link_good: Bool = true,  // Disabling ends it.
  has_outlasted_owner: Bool = false,
}

fn Account.is_active_owner(self) -> Bool {
  @role is :owner and not @is_pending and not @is_disabled
}

data Office { sam: TestClient, accounts: Map<Who, Account> = Map() }

fn Office.invite(edit self, who: Who, role: Role) {
  if @accounts.get(who) is some(known) and (known.is_disabled or not known.is_pending) { return }
  @accounts[who] = Account { role, code: invite(@sam, who.name, role) }
}

fn Office.accept(edit self, who: Who) {
  edit invitee = @accounts.get(who) else return
  if not invitee.is_pending { return }
  role = accept(who.name, invitee.code)
  expect role == if invitee.is_link_good { some(invitee.role) } else { none }
  if invitee.has_outlasted_owner { expect role is none | some(:reader) }
  invitee.is_pending = role is none
}

fn Office.set_role(edit self, who: Who, role: Role) {
  was = copy (@accounts.get(who) else return)
  reply = @sam.post_call(Server.people.set_role(id_of(@sam, who.name), role))
  is_refused = was.is_pending and was.has_outlasted_owner and role is not :reader
  expect reply.status() == if is_refused { 409 } else { 200 }
  if not is_refused { @change(who, was, Account { ..was, role }) }
}

fn Office.set_disabled(edit self, who: Who, is_disabled: Bool) {
  was = copy (@accounts.get(who) else return)
  _ = @sam.send(Server.people.set_disabled(id_of(@sam, who.name), is_disabled))
  @change(who, was, Account {
    ..was,
    is_disabled,
    is_link_good: was.is_link_good and not is_disabled,
  })
}

fn Office.change(edit self, who: Who, was: Account, now: Account) {
  @accounts[who] = now
  if not was.is_active_owner() or now.is_active_owner() { return }
  @accounts.retain((_, it) => not it.is_pending or it.role is :reader)
  for _, edit other in @accounts { other.has_outlasted_owner = true }
}

fn Office.compare_people(self) {
  listed = @sam.send(Server.people.list())
  for who in Who.all {
    shown = listed.first_where(it => it.email == "{who.name}@example.com")
    expect shown.map(it => (it.role, it.is_invited))
      == @accounts.get(who).map(it => (it.role, it.is_pending))
  }

  expect @sam.send(Server.counter.list()).size == listed.size
}

test "no invitation that was pending when an owner was removed makes a clerk or an owner" (
  steps: Steps,
) {
  set_time_limit(5m)
  play(() => {
    var office = Office { sam: signed_in("owner") }
    for (who, role) in [(Who.pat, Role.owner), (:lee, :owner), (:kim, :reader)] {
      office.invite(who, role)
    }

    office.accept(:pat)
    for step in steps {
      match step {
        :invite(who, role) => office.invite(who, role)
        :accept(who) => office.accept(who)
        :set_role(who, role) => office.set_role(who, role)
        :set_disabled(who, is_disabled) => office.set_disabled(who, is_disabled)
      }

      office.compare_people()
    }

    for who in Who.all { office.accept(who) }
  })
}
