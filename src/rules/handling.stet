// The rule on who may change a delivery, a copy or a release at all.
part of state

fn handling_rules(before: State, after: State, edit tx: Tx) {
  is_clerk = roles.is_clerk(tx.role)
  same_stock = after.deliveries.all_changes(before.deliveries, (_, _, _) => false)
    and after.releases.all_changes(before.releases, (_, _, _) => false)
    and only_marks_or_mail_change(before, after)
  kept_stock = tx.keeps_rule("only a clerk can handle copies", is_clerk or same_stock)
  proved require kept_stock
}

// A reader marks a copy as unwanted, and the mail's job clears its unsent call. waiting.stet has a
// rule for each.
fn only_marks_or_mail_change(before: State, after: State) -> Bool {
  after.pulls.all_changes(before.pulls, (_, old_pull, new_pull) => {
    (some(was), some(pull)) = (old_pull, new_pull) else return false
    pull == Pull { ..was, is_unwanted: pull.is_unwanted, unsent_call: pull.unsent_call }
  })
}
