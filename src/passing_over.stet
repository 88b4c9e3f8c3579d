// Copies of an issue pass over the readers who already have it. If one of those then loses theirs,
// a newer follower may be left served ahead of them. An undo or a lowering mostly avoids that by
// being of the newest delivery, but a correction brings in copies out of that order.
part of state

// Where a copy's reader stood in line when it was set aside. If that wasn't saved, today's order is
// no further forward, and with no order either, they may have been behind anyone.
fn State.ticket_for(self, key: PullKey, pull: Pull) -> Int {
  pull.ticket else @orders.get((key.1, key.0))?.ticket else Int.max_value()
}

// The other copies of this delivery's issue that readers have been given since it has had that
// number, whether by a delivery, a release or a correction.
fn State.served_since(self, id: Str) -> List<(PullKey, Pull)> {
  claim every (key, pull) in result { @pulls.row(key) == pull and @came_after(key, id) }
  claim every key: PullKey {
    if @came_after(key, id) and @pulls.row(key) is some(pull) { result.has((key, pull)) }
  }

  delivery = @deliveries.get(id) else return []
  since = delivery.numbered_since(id)
  same_issue = @deliveries.all_with_key(it => it.issue, (delivery.series_id, delivery.issue))
  others = same_issue.to_list()
  var served = List<(PullKey, Pull)>()
  for done, (other_id, other) in others {
    invariant every (key, pull) in served { @pulls.row(key) == pull and @came_after(key, id) }
    invariant every key: PullKey {
      if @came_after(key, id)
          and @pulls.row(key) is some(pull)
          and any i in 0..done { others[i].0 == pull.delivery_id } {
        served.has((key, pull))
      }
    }

    if other_id == id { continue }
    is_later = other.numbered_since(other_id) > since
    passed_to = @released_to(other_id, since)
    copies = @pulls.all_with_key(it => it.delivery, other_id).to_list()
    served.append(copies.filter(((key, _)) => is_later or passed_to.has(key.0)))
  }

  served
}

fn State.released_to(self, delivery_id: Str, since: Str) -> Set<Text> {
  claim every reader_id: Text {
    result.has(reader_id) == @was_released_to(reader_id, delivery_id, since)
  }

  releases = @releases.all_with_key(it => it.delivery, delivery_id).to_list()
  var readers = Set<Text>()
  for done, (_, release) in releases {
    invariant every reader_id: Text {
      readers.has(reader_id)
        == any i in 0..done { releases[i].1.to == reader_id and releases[i].1.id > since }
    }

    if release.id > since and release.to is some(reader_id) { readers.add(reader_id) }
  }

  readers
}

// If the delivery no longer gave these readers its issue, one of them who would then lack it,
// though a newer follower has been served since.
fn State.passed_over(self, id: Str, keys: [PullKey]) -> Text? {
  // The rules and the code both call this, so only this claim would notice a mistake in it.
  claim (result is none) == every key in keys { not @is_passed_over(key, id) }

  served = @served_since(id)
  newest = try served.map(((key, pull)) => @ticket_for(key, pull)).max()
  found = keys.first_where(key => {
    order = @orders.get((key.1, key.0)) else return false
    order.ticket < newest and order.span.covers(key.2) and not @finds.has(key)
  })

  found?.0
}
