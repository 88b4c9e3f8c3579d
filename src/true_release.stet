// What a release should do, written from NOTES.md. The claims in releasing.stet compare the code
// with this.
part of state

pub spec fn State.may_release(self, key: PullKey, accounts: Members, now: Moment) -> Bool {
  @pulls.row(key) is some(pull)
    and pull.picked_up_at is none
    and (pull.is_unwanted
      or (pull.deadline is some(deadline) and deadline <= now)
      or accounts.get(key.0)?.disabled == true)
}

// Whether `to` is the longest-standing follower who lacks the issue, or is none and nobody does.
pub spec fn State.is_first_in_line(self, to: Text?, series_id: Str, issue: Int) -> Bool {
  (if to is some(reader_id) { @is_owed(reader_id, series_id, issue) }) and every other_id: Text {
    if @is_owed(other_id, series_id, issue) {
      to is some(reader_id)
        and @order_of(reader_id, series_id) is some(first)
        and @order_of(other_id, series_id) is some(other)
        and first.ticket <= other.ticket
    }
  }
}

pub spec fn State.release_of(self, reader_id: Str, choice: Choice) -> Release? {
  @releases.row((reader_id, choice.series_id, choice.issue))
}

// Each new release is of a copy that could be released from this folder, to whoever was first in
// line.
spec fn are_fair_releases(
  before: State,
  after: State,
  from: Str,
  accounts: Members,
  now: Moment,
) -> Bool {
  every key: PullKey {
    after.releases.row(key) == before.releases.row(key)
      or (before.releases.row(key) is none
        and after.releases.row(key) is some(release)
        and key.0 == from
        and before.may_release(key, accounts, now)
        and before.pulls.row(key)?.delivery_id == release.delivery_id
        and before.is_first_in_line(release.to, key.1, key.2)
        and before.deliveries.row(release.delivery_id) is some(delivery)
        and delivery.series_id == key.1
        and delivery.issue == key.2)
  }
}

// What the folders have, given the new releases. No other copy is touched.
spec fn copy_afterward(before: State, after: State, from: Str, now: Moment, key: PullKey) -> Pull? {
  old_key: PullKey = (from, key.1, key.2)
  if before.releases.row(old_key) is none and after.releases.row(old_key) is some(release) {
    if key.0 == from { return none }
    if release.to == key.0 {
      order = before.order_of(key.0, key.1)
      (ticket, ordered) = (order?.ticket, order?.span)
      return Pull { delivery_id: release.delivery_id, set_aside_at: now, ticket, ordered }
    }
  }

  before.pulls.row(key)
}

// A delivery keeps all of its copies, though some may have gone from folders to the shelf.
spec fn keeps_its_copies(before: State, after: State, id: Str) -> Bool {
  match (before.deliveries.row(id), after.deliveries.row(id)) {
    (some(was), some(now)) => now.pulled <= was.pulled
      and (now.pulled == was.pulled or before.is_first_in_line(none, was.series_id, was.issue))
      and now.pulled + now.released_to_shelf == was.pulled + was.released_to_shelf
      and now == Delivery { ..was, pulled: now.pulled, released_to_shelf: now.released_to_shelf }
      and after.in_folders(id) - now.pulled == before.in_folders(id) - was.pulled
    (none, none) => after.in_folders(id) == before.in_folders(id)
    else => false
  }
}
