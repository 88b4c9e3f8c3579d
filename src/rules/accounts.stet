// Rules on the names on folders, and on invitations.
part of state

fn account_rules(before: State, after: State, edit tx: Tx) {
  is_clerk = roles.is_clerk(tx.role)
  only_own_name = after.labels.all_changes(before.labels, (id, _, _) => id == tx.user_id)
  tx.guard_rule("only a clerk can set someone else's name", is_clerk or only_own_name)

  // Only an invitation that was never accepted can be withdrawn, which a proof can't see.
  tx.guard_rule("a folder with orders or copies keeps its label", labels_are_kept(before, after))

  // The removed owner may have sent it to an address of their own.
  raises_leftover = tx.members.new_roles().any(given => {
    roles.is_clerk(given.role)
      and after.leftover_invitations.has(given.id)
      and tx.members.get(given.id)?.invited == true
  })

  tx.guard_rule(
    "an invitation that has outlasted an owner only makes a reader",
    not raises_leftover,
    message: "This invitation was sent before an owner was removed, so it can only make a reader. If you trust the address, invite it again with the new role.",
  )
}

fn labels_are_kept(before: State, after: State) -> Bool {
  after.labels.all_changes(before.labels, (id, _, label) => {
    label is not none
      or (after.orders.count_by(it => it.reader, id) == 0
        and after.pulls.count_under(id) == 0
        and after.releases.count_under(id) == 0)
  })
}
