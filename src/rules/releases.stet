// Rules on when a copy may be released, and where it goes.
part of state

fn release_rules(before: State, after: State, edit tx: Tx) {
  kept_releases = tx.keeps_rule("a release is final", releases_are_kept(before, after))
  proved require kept_releases

  kept_grounds = tx.keeps_rule(
    "a waiting copy is only released if it's unwanted, past its deadline or in a disabled account",
    releases_have_grounds(before, after, tx.members, tx.now),
  )
  proved require kept_grounds

  kept_moves = tx.keeps_rule(
    "a released copy goes to a follower, or else to the shelf",
    released_copies_move(before, after),
  )
  proved require kept_moves
}

fn releases_are_kept(before: State, after: State) -> Bool {
  all_uncorrected_releases(before, after, (_, was, _) => was is none)
}

fn releases_have_grounds(before: State, after: State, accounts: Members, now: Moment) -> Bool {
  all_uncorrected_releases(before, after, (key, _, _) => {
    pull = before.pulls.get(key) else return false
    pull.picked_up_at is none
      and (pull.is_unwanted
        or (pull.deadline is some(deadline) and deadline <= now)
        or is_disabled(accounts, key.0))
  })
}

// It leaves its folder, and turns up where the record says. The rules for any new copy then see
// that its holder lacked it, and was next in line.
fn released_copies_move(before: State, after: State) -> Bool {
  all_uncorrected_releases(before, after, (key, _, new_release) => {
    Release { delivery_id, to, .. } = new_release else return false
    if before.pulls.get(key)?.delivery_id != delivery_id or after.pulls.has(key) { return false }
    reader_id = to else return after.nobody_lacks(key.1, key.2)
    new_key: PullKey = (reader_id, key.1, key.2)
    not before.pulls.has(new_key) and after.pulls.get(new_key)?.delivery_id == delivery_id
  })
}
