// The rules that every change has to follow, whichever mutation makes it. If one is broken, nothing
// is saved. Each `proved require` has `stet prove` show that no mutation ever breaks that rule.
part of state

pub State is saved_state.Stored {
  keeps_members = true
  keeps_jobs = true
  staff_role = Role.clerk.rank()  // The lowest rank for an export that takes `Staff`.

  fn rules(before: State, after: State, edit tx: Tx) {
    // A new table won't compile until it's listed here.
    State { names, catalog, orders: _, last_ticket: _ } = after
    is_clerk = tx.role >= Role.clerk.rank()

    only_own_name = names.all_changes(before.names, (id, _, _) => id == tx.user_id)
    tx.guard_rule("only a clerk can set someone else's name", is_clerk or only_own_name)

    same_catalog = catalog.all_changes(before.catalog, (_, _, _) => false)
    kept_catalog = tx.keeps_rule("only a clerk can change the catalog", is_clerk or same_catalog)
    proved require kept_catalog

    kept_own_orders = tx.keeps_rule(
      "only a reader can start or change their own order",
      only_own_orders(before, after, tx.user_id, is_clerk),
    )
    proved require kept_own_orders

    kept_line = tx.keeps_rule("nobody cuts the line", line_is_kept(before, after))
    proved require kept_line
  }
}

// A clerk can only end someone's orders, which happens when they disable the account.
fn only_own_orders(before: State, after: State, user_id: Str, is_clerk: Bool) -> Bool {
  after.orders.all_changes(
    before.orders,
    (key, _, order) => key.1 == user_id or (is_clerk and order is none),
  )
}

// An order keeps its ticket, and a new one gets a ticket that's later than any before it.
fn line_is_kept(before: State, after: State) -> Bool {
  before.last_ticket <= after.last_ticket
    and after.orders.all_changes(
      before.orders,
      (_, old_order, new_order) => match (old_order, new_order) {
        (_, none) => true
        (none, some(order)) => before.last_ticket < order.ticket <= after.last_ticket
        (some(was), some(order)) => order.ticket == was.ticket
      },
    )
}
