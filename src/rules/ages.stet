// The rules on taking back tell what came later by its id. The store says that ids sort by age,
// which a proof doesn't know, so these check it on every change.
part of state

fn age_rules(before: State, after: State, edit tx: Tx) {
  is_newest = after.deliveries.all_changes(before.deliveries, (id, was, now) => {
    if was is none and now is some(delivery) {
      not after.has_come_in_again(id, delivery)
    } else {
      true
    }
  })

  tx.guard_rule("a new delivery comes after its issue's others", is_newest)

  is_latest = all_uncorrected_releases(before, after, (key, _, release) => {
    same_issue = after.deliveries.all_with_key(it => it.issue, (key.1, key.2))
    release is some(new) and same_issue.keys().all(id => id < new.id)
  })

  tx.guard_rule("a release comes after its issue's deliveries", is_latest)
}
