// Rules on what's said of a copy while it waits: its mark, its deadline and that deadline's mail.
part of state

fn waiting_rules(before: State, after: State, edit tx: Tx) {
  kept_marks = tx.keeps_rule(
    "only its reader marks a copy as unwanted, and only while it waits",
    only_own_marks(before, after, tx.user_id),
  )
  proved require kept_marks

  kept_deadlines = tx.keeps_rule(
    "a reader has 28 days, and then 7 more from a last call",
    deadlines_are_fair(before, after, tx.members, tx.now),
  )
  proved require kept_deadlines

  // A job's change has no user. Nor has a visitor's, so main.stet claims which job clears the call.
  has_user = tx.user_id != ""
  kept_warnings = tx.keeps_rule(
    "a last call is unsent until a job says otherwise",
    calls_start_unsent(before, after, has_user),
  )
  proved require kept_warnings
}

// A copy starts out unmarked, and a pickup clears its mark.
fn only_own_marks(before: State, after: State, user_id: Str) -> Bool {
  all_uncorrected_pulls(before, after, (key, old_pull, new_pull) => match (old_pull, new_pull) {
    (_, none) => true
    (some(was), some(pull)) if pull.picked_up_at is none =>
      pull.is_unwanted == was.is_unwanted or key.0 == user_id
    (_, some(pull)) => not pull.is_unwanted
  })
}

// A copy starts out waiting, with that day's date and no deadline. Only a pickup clears one.
fn deadlines_are_fair(before: State, after: State, accounts: Members, now: Moment) -> Bool {
  all_uncorrected_pulls(before, after, (key, old_pull, new_pull) => {
    pull = new_pull else return true
    was = old_pull
      else return pull.set_aside_at == now and pull.picked_up_at is none and pull.deadline is none
    if pull.set_aside_at != was.set_aside_at { return false }
    if pull.picked_up_at is not none { return pull.deadline is none }
    pull.deadline == was.deadline
      or (was.deadline is none
        and was.set_aside_at <= now - 24h * 28
        and pull.deadline == now + 24h * 7
        and not is_disabled(accounts, key.0))
  })
}

// A new deadline's mail is unsent. No user can change that, except by a pickup, which clears both.
fn calls_start_unsent(before: State, after: State, has_user: Bool) -> Bool {
  all_uncorrected_pulls(before, after, (_, old_pull, new_pull) => match (old_pull, new_pull) {
    (_, none) => true
    (some(was), some(pull)) if pull.picked_up_at is none => if pull.deadline != was.deadline {
      pull.unsent_call is not none
    } else {
      pull.unsent_call == was.unsent_call or (pull.unsent_call is none and not has_user)
    }
    (_, some(pull)) => pull.unsent_call is none
  })
}
