// How a last call gives copies a deadline. last_calls.stet has what the page calls, and the mail.
part of state

const day = 24h
const wait_before_last_call = day * 28
const time_to_collect = day * 7

pub fn Pull.is_due_last_call(self, now: Moment) -> Bool {
  @picked_up_at is none and @deadline is none and @set_aside_at <= now - wait_before_last_call
}

// The rule in NOTES.md, with its 28 days worked out apart from the code's constants.
pub spec fn State.is_due_last_call(self, key: PullKey, now: Moment) -> Bool {
  @pulls.row(key) is some(pull)
    and pull.picked_up_at is none
    and pull.deadline is none
    and pull.set_aside_at <= now - 672h
}

// The copies that a last call would cover now.
pub fn State.due_last_call(self, folder: Folder, accounts: Members, now: Moment) -> List<PullKey> {
  claim every key: PullKey {
    result.has(key)
      == (key.0 == folder.reader_id
        and @is_due_last_call(key, now)
        and not is_disabled(accounts, key.0))
  }

  if is_disabled(accounts, folder.reader_id) { return [] }
  @waiting_in(folder).filter(((_, pull)) => pull.is_due_last_call(now)).map(((key, _)) => key)
}

// Returns the copies that it covers, and their deadline.
pub fn State.give_last_call(
  edit self,
  tx: Tx,
  clerk: Staff,
  reader_id: Str,
  call_id: Text,
) -> (List<PullKey>, Moment) {
  // The rules say who may be given a deadline. They wouldn't notice a copy being left out.
  claim succeeds
    == ((old @labels).row(reader_id) is not none
      and not is_disabled(tx.members, reader_id)
      and any key: PullKey { key.0 == reader_id and old @is_due_last_call(key, tx.now) })

  claim if succeeds {
    result.1 == tx.now + 168h and every key: PullKey {
      result.0.has(key) == (key.0 == reader_id and old @is_due_last_call(key, tx.now))
        and @pulls.row(key)
          == called_in((old @pulls).row(key), result.0.has(key), result.1, call_id)
    }
  }

  keys = @due_last_call(@folder_of(clerk, reader_id), tx.members, tx.now)
  if is_disabled(tx.members, reader_id) {
    fail calls.invalid("This account is disabled, so its copies can be released with no last call.")
  }

  if keys.is_empty() {
    fail calls.invalid("No copy in this folder is due a last call.")
  }

  deadline = tx.now + time_to_collect
  for done, key in keys {
    invariant every other: PullKey {
      @pulls.row(other)
        == called_in((old @pulls).row(other), keys[..done].has(other), deadline, call_id)
    }

    invariant every id: Text { @in_folders(id) == old @in_folders(id) }

    _ = @pulls.update(key, pull => { (pull.deadline, pull.unsent_call) = (deadline, call_id) })
  }

  (keys, deadline)
}

pub spec fn called_in(row: Pull?, is_covered: Bool, deadline: Moment, call_id: Text) -> Pull? {
  if is_covered and row is some(pull) {
    Pull { ..pull, deadline, unsent_call: call_id }
  } else {
    row
  }
}

// For when the relay has accepted a last call's mail. A copy may have been corrected since, or
// picked up, put back and given another last call. So this goes by the call's id, and not by the
// issues that the mail names.
pub fn State.clear_unsent_call(edit self, reader_id: Str, call_id: Str) {
  claim every key: PullKey {
    @pulls.row(key) == without_unsent_call((old @pulls).row(key), key.0 == reader_id, call_id)
  }

  keys = @pulls
    .all_with_key(it => it.waiting, reader_id)
    .to_list()
    .filter(((_, pull)) => pull.unsent_call == call_id)
    .map(((key, _)) => key)
  for done, key in keys {
    invariant every other: PullKey {
      @pulls.row(other)
        == without_unsent_call((old @pulls).row(other), keys[..done].has(other), call_id)
    }

    invariant every id: Text { @in_folders(id) == old @in_folders(id) }

    _ = @pulls.update(key, pull => { pull.unsent_call = none })
  }
}

pub spec fn without_unsent_call(row: Pull?, is_chosen: Bool, call_id: Str) -> Pull? {
  pull = try row
  is_covered = is_chosen and pull.picked_up_at is none and pull.unsent_call == call_id
  if is_covered { Pull { ..pull, unsent_call: none } } else { pull }
}
