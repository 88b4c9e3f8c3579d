// What clerks and owners do to other people's accounts. Each can change those of a lower rank, and
// owners can also demote or disable each other. Nobody can change their own, so an owner is always
// left.
//
// Nothing here sets a password or an address, since whoever can do that can sign in as anyone, and
// read what's private to them. People choose their own passwords, by a link that's mailed to them.
import server/backend { After, Staff, Tx }
import server/members { Member }
import server/password_reset
import ./account { UserName }
import ./account_mail
import ./roles
import ./roles { Role }
import ./state { database, State }

// If the role went to whoever joined first, a stranger could take over a new server. If no owner
// can sign in, a new ADMIN_EMAIL adds another, who can then disable the old ones.
pub fn add_first_admin() {
  members.add_admin_from_env_with(
    "ADMIN_EMAIL",
    "ADMIN_PASSWORD",
    database,
    Role.owner.rank(),
    (draft, owner) => { draft.state.set_name(owner.id, "Shop Owner") },
  )
}

pub data Person {
  key id: Text,
  name: Text,
  email: Text,
  role: Role,
  is_invited: Bool,
  is_disabled: Bool,
  may_change: Bool,
}

export query list(staff: Staff) -> List<Person> {
  database.members().list().items.map(member => Person {
    id: member.id,
    name: database.state().labels.get(member.id)?.name else "",
    email: member.name,
    role: roles.with_rank(member.role),
    is_invited: member.invited,
    is_disabled: member.disabled,
    may_change: member.role < staff.role
      or (member.role == staff.role and staff.role >= Role.owner.rank() and member.id != staff.id),
  })
}

// Adds a member, and mails them a link. Until they've used it, inviting them again sends a new one.
// Checking the mail settings needs a port, which a transaction can't use. So this returns `After`,
// and Invitation's `save` is the transaction.
export mutation invite(_: Staff, name: UserName, email: Text, role: Role) -> After<Invitation, ()> {
  account_mail.check_can_send()
  After(Invitation { name, email, role })
}

data Invitation { name: UserName, email: Text, role: Role }

Invitation is backend.Change {
  fn save(self, staff: Staff, edit db: State, edit tx: Tx) {
    if @role is not :reader { roles.check_at_least(staff.role, :owner) }
    member = password_reset.invite(edit tx, @email, members.as_staff(staff), database)
    members.set_role(edit tx, member.id, @role.rank(), members.as_staff(staff), database)
    db.set_name(member.id, @name)
    db.leftover_invitations.remove(member.id)
  }
}

// Removes someone who hasn't accepted, which ends their link and frees their address.
export mutation withdraw(staff: Staff, edit db: State, edit tx: Tx, id: Text) {
  remove_invitee(staff, edit db, edit tx, id)
}

fn remove_invitee(staff: Staff, edit db: State, edit tx: Tx, id: Str) {
  members.withdraw_invitation(edit tx, id, members.as_staff(staff), database)
  db.labels.remove(id)
  db.leftover_invitations.remove(id)
}

// This and the next return the addresses whose invitations were withdrawn.
export mutation set_role(
  staff: Staff,
  edit db: State,
  edit tx: Tx,
  id: Text,
  role: Role,
) -> List<Text> {
  roles.check_at_least(staff.role, :owner)
  was = tx.members.get(id)
  members.set_role(edit tx, id, role.rank(), members.as_staff(staff), database)
  withdraw_if_owner_left(staff, edit db, edit tx, was, tx.members.get(id))
}

// For someone who has left. They can't sign in and their orders end, but their folder stays.
export mutation set_disabled(
  staff: Staff,
  edit db: State,
  edit tx: Tx,
  id: Text,
  is_disabled: Bool,
) -> List<Text> {
  was = tx.members.get(id)
  if is_disabled {
    members.disable(edit tx, id, members.as_staff(staff), database)
    db.drop_all_orders(staff, id)
  } else {
    members.enable(edit tx, id, members.as_staff(staff), database)
  }

  withdraw_if_owner_left(staff, edit db, edit tx, was, tx.members.get(id))
}

// Call this after any change to an account. A removed owner could have sent or raised any of the
// invitations for clerks and owners, so they all go, and a rule keeps the rest from being raised.
// Returns the addresses of those that went.
fn withdraw_if_owner_left(
  staff: Staff,
  edit db: State,
  edit tx: Tx,
  was: Member?,
  now: Member?,
) -> List<Text> {
  if not is_active_owner(was) or is_active_owner(now) { return [] }
  var withdrawn = List<Text>()
  for invitee in tx.members.list().items.filter(member => member.invited) {
    if roles.is_clerk(invitee.role) {
      remove_invitee(staff, edit db, edit tx, invitee.id)
      withdrawn.push(invitee.name)
    } else {
      db.leftover_invitations.put(invitee.id, tx.now)
    }
  }

  withdrawn
}

fn is_active_owner(member: Member?) -> Bool {
  member is some(it) and it.role >= Role.owner.rank() and not it.disabled and not it.invited
}
