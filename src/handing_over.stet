// How a copy leaves the shop with its reader.
part of state

// With none, the copies are waiting again, for when a clerk has marked the wrong ones.
pub fn State.mark_picked_up(edit self, _clerk: Staff, keys: [PullKey], at: Moment?) {
  for key in keys {
    invariant every other: PullKey {
      (@pulls.row(other) is none) == ((old @pulls).row(other) is none)
    }

    invariant every other: PullKey {
      @pulls.row(other)?.delivery_id == (old @pulls).row(other)?.delivery_id
    }

    invariant every id: Text { @in_folders(id) == old @in_folders(id) }

    _ = @pulls.update(key, pull => { pull.picked_up_at = at })
  }
}
