// Rules on standing orders, and on their places in line.
part of state

fn order_rules(before: State, after: State, edit tx: Tx) {
  is_clerk = roles.is_clerk(tx.role)
  kept_own_orders = tx.keeps_rule(
    "only a reader can start or change their own order",
    only_own_orders(before, after, tx.user_id, is_clerk),
  )
  proved require kept_own_orders

  kept_line = tx.keeps_rule("nobody cuts the line", line_is_kept(before, after))
  proved require kept_line
}

// A clerk can only end someone's orders, which happens when they disable the account.
fn only_own_orders(before: State, after: State, user_id: Str, is_clerk: Bool) -> Bool {
  after.orders.all_changes(
    before.orders,
    (key, _, order) => key.1 == user_id or (is_clerk and order is none),
  ) and after.finds.all_changes(before.finds, (key, _, _) => key.0 == user_id)
}

// An order keeps its ticket, and a new one gets a ticket that's later than any before it.
fn line_is_kept(before: State, after: State) -> Bool {
  before.last_ticket <= after.last_ticket
    and after.orders.all_changes(
      before.orders,
      (_, old_order, new_order) => match (old_order, new_order) {
        (_, none) => true
        (none, some(order)) => before.last_ticket < order.ticket <= after.last_ticket
        (some(was), some(order)) => order.ticket == was.ticket
      },
    )
}
