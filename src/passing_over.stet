// Copies of an issue pass over the readers who already have it. If one of those then loses theirs,
// a newer follower may be left served ahead of them. An undo or a lowering mostly avoids that by
// being of the newest delivery, but a correction brings in copies out of that order.
part of state

// Where a copy's reader stood in line when it was set aside. If that wasn't saved, today's order is
// no further forward, and with no order either, they may have been behind anyone.
fn State.ticket_for(self, key: PullKey, pull: Pull) -> Int {
  pull.ticket else @orders.get((key.1, key.0))?.ticket else Int.max_value()
}

// The other copies of this delivery's issue that readers have been given since it has had that
// number, whether by a delivery, a release or a correction.
fn State.served_since(self, id: Str, delivery: Delivery) -> List<(PullKey, Pull)> {
  since = delivery.numbered_since(id)
  same_issue = @deliveries.all_with_key(it => it.issue, (delivery.series_id, delivery.issue))
  var served = List<(PullKey, Pull)>()
  for (other_id, other) in same_issue.to_list() {
    if other_id == id { continue }
    is_later = other.numbered_since(other_id) > since
    releases = @releases.all_with_key(it => it.delivery, other_id).values()
    passed_to = Set.of(releases.filter(it => it.id > since).filter_map(it => it.to))
    copies = @pulls.all_with_key(it => it.delivery, other_id).to_list()
    served.append(copies.filter(((key, _)) => is_later or passed_to.has(key.0)))
  }

  served
}

// If the delivery no longer gave these readers its issue, one of them who would then lack it,
// though a newer follower has been served since.
fn State.passed_over(self, id: Str, keys: [PullKey]) -> Text? {
  served = @served_since(id, try @deliveries.get(id))
  newest = try served.map(((key, pull)) => @ticket_for(key, pull)).max()
  found = keys.first_where(key => {
    order = @orders.get((key.1, key.0)) else return false
    order.ticket < newest and order.span.covers(key.2) and not @finds.has(key)
  })

  found?.0
}
