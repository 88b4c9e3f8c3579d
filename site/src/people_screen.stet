// The clerks' list of accounts. For anyone else the query is refused, and they get the error page.
import avatar { Avatar }
import icons { Icon }
import locale
import widgets/dialog
import widgets/menus { Menu, MenuItem }
import widgets/toasts
import ../../src/account
import ../../src/people { Person }
import ../../src/roles { Role }
import ./layout { Field, Shop }

view PeopleScreen() at "/people" in Shop {
  live everyone = await Server.people.list()
  live me = await Server.account.me()

  <title>"People"</title>
  <h1>"People"</h1>
  <div class="columns">
    <ul class="list wide panel">
      for person in @everyone { <PersonRow person={person} is_owner={@me.is_owner}/> }
    </ul>
    <div><InviteForm is_owner={@me.is_owner}/></div>
  </div>
}

view InviteForm(is_owner: Bool) {
  <form
    class="panel"
    on.submit={
      await Server.people.invite(form)
      form.reset()
    }
  >
    <h2>"Invite someone"</h2>
    <Field label="Their name" name="name" required autocomplete="off"/>
    <Field label="Their email" name="email" type="email" required autocomplete="off"/>
    <label>
      "Their role"
      <select name="role">
        for role in Role.all.filter(it => is_owner or it is :reader) key role {
          <option value={role}>{role.name}</option>
        }
      </select>
    </label>
    if is_owner {
      <p class="muted">"An owner can demote or disable any other owner, including you."</p>
    }
    <button class="primary">"Invite"</button>
  </form>
}

view PersonRow(person: Person, is_owner: Bool) {
  <li tabindex="-1">
    <Avatar name={person.name}/>
    <div>
      <b>{person.name}</b>
      <small>
        "{person.email} · {person.role.name}"
        if person.is_invited { " · invited" }
        if person.is_disabled { " · disabled" }
      </small>
    </div>
    if person.may_change { <PersonMenu person={person} is_owner={is_owner}/> }
  </li>
}

view PersonMenu(person: Person, is_owner: Bool) {
  <Menu class="icon ghost" aria-label="Change {person.email}">
    view label() { <Icon name={icons.ellipsis}/> }
    for role in Role.all.filter(it => is_owner and it != person.role) key role {
      <MenuItem on.click={await set_role(person, role)}>"Make {role.name}"</MenuItem>
    }
    <MenuItem on.click={await set_disabled(person, not person.is_disabled)}>
      if person.is_disabled { "Enable" } else { "Disable" }
    </MenuItem>
    if person.is_invited {
      <MenuItem on.click={await Server.people.withdraw(person.id)}>
        "Withdraw the invitation"
      </MenuItem>
    }
  </Menu>
}

fn set_role(person: Person, role: Role) {
  tell_of_withdrawn(await Server.people.set_role(person.id, role))
}

fn set_disabled(person: Person, is_disabled: Bool) {
  if is_disabled {
    is_sure = await dialog.confirm(
      "Disable {person.name}'s account?",
      detail: "Their orders end, and they lose their place in every line for good.",
      accept: "Disable it",
      is_destructive: true,
    )
    if not is_sure { return }
  }

  tell_of_withdrawn(await Server.people.set_disabled(person.id, is_disabled))
}

// This stays until it's dismissed, since the addresses are no longer listed anywhere.
fn tell_of_withdrawn(addresses: [Text]) {
  if addresses.is_empty() { return }
  toasts.show(
    "Removing an owner withdraws the invitations for clerks and owners. Withdrawn: {locale.list(addresses)}.",
    kind: :warning,
    duration: 0s,
  )
}
