// How a copy that nobody will collect is marked as unwanted, or given a deadline.
part of state

const day = 24h
const wait_before_last_call = day * 28
const time_to_collect = day * 7

pub fn State.mark_unwanted(edit self, tx: Tx, series_id: Str, issue: Int, is_unwanted: Bool) {
  spec was = old @copy_of(tx.user_id, series_id, issue)
  claim succeeds == (was is some(pull) and pull.picked_up_at is none)
  claim if succeeds and was is some(pull) {
    @copy_of(tx.user_id, series_id, issue) == Pull { ..pull, is_unwanted }
  }

  claim @pulls.differs_only_at(old @pulls, (tx.user_id, series_id, issue))

  key: PullKey = (tx.user_id, series_id, issue)
  saved = @pulls.get(key) else fail calls.not_found("That copy is no longer in your folder.")
  if saved.picked_up_at is not none { fail calls.invalid("That copy has already been picked up.") }

  @pulls.put(key, Pull { ..saved, is_unwanted })
}

pub fn Pull.is_due_last_call(self, now: Moment) -> Bool {
  @picked_up_at is none and @deadline is none and @set_aside_at <= now - wait_before_last_call
}

// From the ticket, in its own numbers.
pub spec fn State.is_overdue(self, key: PullKey, now: Moment) -> Bool {
  @pulls.row(key) is some(pull)
    and pull.picked_up_at is none
    and pull.deadline is none
    and pull.set_aside_at <= now - 672h
}

// The copies that a last call would cover now.
pub fn State.due_last_call(self, folder: Folder, accounts: Members, now: Moment) -> List<PullKey> {
  claim every key: PullKey {
    result.has(key)
      == (key.0 == folder.reader_id and @is_overdue(key, now) and not is_disabled(accounts, key.0))
  }

  if is_disabled(accounts, folder.reader_id) { return [] }
  @waiting_in(folder).filter(((_, pull)) => pull.is_due_last_call(now)).map(((key, _)) => key)
}

// Returns the copies that it covers, and their deadline.
pub fn State.give_last_call(
  edit self,
  tx: Tx,
  clerk: Staff,
  reader_id: Str,
  call_id: Text,
) -> (List<PullKey>, Moment) {
  // The rules say who may be given a deadline. They wouldn't notice a copy being left out.
  claim succeeds
    == ((old @labels).row(reader_id) is not none
      and not is_disabled(tx.members, reader_id)
      and any key: PullKey { key.0 == reader_id and old @is_overdue(key, tx.now) })

  claim if succeeds {
    result.1 == tx.now + 168h and every key: PullKey {
      result.0.has(key) == (key.0 == reader_id and old @is_overdue(key, tx.now))
        and @pulls.row(key)
          == called_in((old @pulls).row(key), result.0.has(key), result.1, call_id)
    }
  }

  keys = @due_last_call(@folder_of(clerk, reader_id), tx.members, tx.now)
  if is_disabled(tx.members, reader_id) {
    fail calls.invalid("This account is disabled, so its copies can be released with no last call.")
  }

  if keys.is_empty() {
    fail calls.invalid("No copy in this folder is due a last call.")
  }

  deadline = tx.now + time_to_collect
  for done, key in keys {
    invariant every other: PullKey {
      @pulls.row(other)
        == called_in((old @pulls).row(other), keys[..done].has(other), deadline, call_id)
    }

    invariant every id: Text { @in_folders(id) == old @in_folders(id) }

    _ = @pulls.update(key, pull => { (pull.deadline, pull.unsent_call) = (deadline, call_id) })
  }

  (keys, deadline)
}

pub spec fn called_in(row: Pull?, is_covered: Bool, deadline: Moment, call_id: Text) -> Pull? {
  if is_covered and row is some(pull) {
    Pull { ..pull, deadline, unsent_call: call_id }
  } else {
    row
  }
}

// A copy may have been corrected since its last call, or picked up, put back and given another. So
// this goes by the call's id, and not by the issues that the mail names.
pub fn State.mark_mailed(edit self, reader_id: Str, call_id: Str) {
  claim every key: PullKey {
    @pulls.row(key) == mailed((old @pulls).row(key), key.0 == reader_id, call_id)
  }

  keys = @pulls
    .all_with_key(it => it.waiting, reader_id)
    .to_list()
    .filter(((_, pull)) => pull.unsent_call == call_id)
    .map(((key, _)) => key)
  for done, key in keys {
    invariant every other: PullKey {
      @pulls.row(other) == mailed((old @pulls).row(other), keys[..done].has(other), call_id)
    }

    invariant every id: Text { @in_folders(id) == old @in_folders(id) }

    _ = @pulls.update(key, pull => { pull.unsent_call = none })
  }
}

pub spec fn mailed(row: Pull?, is_chosen: Bool, call_id: Str) -> Pull? {
  pull = try row
  is_covered = is_chosen and pull.picked_up_at is none and pull.unsent_call == call_id
  if is_covered { Pull { ..pull, unsent_call: none } } else { pull }
}
