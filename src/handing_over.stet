// How a copy leaves the shop with its reader.
part of state

// With none, the copies are waiting again, for when a clerk has marked the wrong ones.
pub fn State.mark_picked_up(edit self, _clerk: Staff, keys: [PullKey], at: Moment?) {
  // Just these copies are marked. A pickup clears what was said of them while they waited.
  claim every key: PullKey {
    @pulls.row(key) == marked((old @pulls).row(key), keys.has(key), at)
  }

  for done, key in keys {
    invariant every other: PullKey {
      @pulls.row(other) == marked((old @pulls).row(other), keys[..done].has(other), at)
    }

    invariant every id: Text { @in_folders(id) == old @in_folders(id) }

    _ = @pulls.update(key, pull => {
      pull.picked_up_at = at
      if at is not none {
        (pull.is_unwanted, pull.deadline, pull.unsent_call) = (false, none, none)
      }
    })
  }
}

pub spec fn marked(row: Pull?, is_chosen: Bool, at: Moment?) -> Pull? {
  pull = try row
  if not is_chosen { return pull }
  if at is none { return Pull { ..pull, picked_up_at: none } }
  Pull { ..pull, picked_up_at: at, is_unwanted: false, deadline: none, unsent_call: none }
}
