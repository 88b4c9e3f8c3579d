// How a copy leaves the shop with its reader.
part of state

// With none, the copy is waiting again, for when a clerk has marked the wrong one.
pub fn State.mark_picked_up(edit self, _clerk: Staff, key: PullKey, at: Moment?) {
  _ = @pulls.update(key, pull => { pull.picked_up_at = at })
}
