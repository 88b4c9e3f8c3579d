// Copies of an issue pass over the readers who already have it. If one of those then loses theirs,
// a newer follower may be left served ahead of them. An undo or a lowering mostly avoids that by
// being of the newest delivery, but a correction brings in copies out of that order.
part of state

fn State.has_come_in_again(self, id: Str, delivery: Delivery) -> Bool {
  @has_later_delivery(id, delivery) or @has_later_release(id, delivery)
}

// A later delivery passed over the readers whom this one served. If they lost their copies now,
// newer followers would have been served ahead of them. Ids sort in the order that they were made.
fn State.has_later_delivery(self, id: Str, delivery: Delivery) -> Bool {
  // The rules and the code both call this, so only this claim would notice a mistake in it.
  claim result == any other_id: Text {
    other_id > id
      and @deliveries.row(other_id) is some(other)
      and other.series_id == delivery.series_id
      and other.issue == delivery.issue
  }

  same_issue = @deliveries.all_with_key(it => it.issue, (delivery.series_id, delivery.issue))
  same_issue.keys().any(other_id => other_id > id)
}

// A release counts as the issue coming in again, since it passes over the same readers. It always
// comes after its own delivery, which a proof can't tell from the ids.
fn State.has_later_release(self, id: Str, delivery: Delivery) -> Bool {
  // The rules and the code both call this, so only this claim would notice a mistake in it.
  claim result == any key: PullKey {
    @releases.row(key) is some(release)
      and (release.delivery_id == id
        or (key.1 == delivery.series_id and key.2 == delivery.issue and release.id > id))
  }

  same_issue = @releases.all_with_key(it => it.issue, (delivery.series_id, delivery.issue))
  @releases.count_by(it => it.delivery, id) > 0 or same_issue.values().any(it => it.id > id)
}

// The other copies of this delivery's issue that readers have been given since it has had that
// number, whether by a delivery, a release or a correction.
fn State.served_since(self, id: Str) -> List<(PullKey, Pull)> {
  claim every (key, pull) in result { @pulls.row(key) == pull and @came_after(key, id) }
  claim every key: PullKey {
    if @came_after(key, id) and @pulls.row(key) is some(pull) { result.has((key, pull)) }
  }

  delivery = @deliveries.get(id) else return []
  since = delivery.numbered_since(id)
  same_issue = @deliveries.all_with_key(it => it.issue, (delivery.series_id, delivery.issue))
  others = same_issue.to_list()
  var served = List<(PullKey, Pull)>()
  for done, (other_id, other) in others {
    invariant every (key, pull) in served { @pulls.row(key) == pull and @came_after(key, id) }
    invariant every key: PullKey {
      if @came_after(key, id)
          and @pulls.row(key) is some(pull)
          and any i in 0..done { others[i].0 == pull.delivery_id } {
        served.has((key, pull))
      }
    }

    if other_id == id { continue }
    is_later = other.numbered_since(other_id) > since
    passed_to = @released_to(other_id, since)
    copies = @pulls.all_with_key(it => it.delivery, other_id).to_list()
    served.append(copies.filter(((key, _)) => is_later or passed_to.has(key.0)))
  }

  served
}

fn State.released_to(self, delivery_id: Str, since: Str) -> Set<Text> {
  claim every reader_id: Text {
    result.has(reader_id) == @was_released_to(reader_id, delivery_id, since)
  }

  releases = @releases.all_with_key(it => it.delivery, delivery_id).to_list()
  var readers = Set<Text>()
  for done, (_, release) in releases {
    invariant every reader_id: Text {
      readers.has(reader_id)
        == any i in 0..done { releases[i].1.to == reader_id and releases[i].1.id > since }
    }

    if release.id > since and release.to is some(reader_id) { readers.add(reader_id) }
  }

  readers
}

// If the delivery no longer gave these readers its issue, one of them who would then lack it,
// though a newer follower has been served since.
fn State.passed_over(self, id: Str, keys: [PullKey]) -> Text? {
  // The rules and the code both call this, so only this claim would notice a mistake in it.
  claim (result is none) == every key in keys { not @is_passed_over(key, id) }

  served = @served_since(id)
  newest = try served.map(((key, pull)) => @ticket_for(key, pull)).max()
  found = keys.first_where(key => {
    order = @orders.get((key.1, key.0)) else return false
    order.ticket < newest and order.span.covers(key.2) and not @finds.has(key)
  })

  found?.0
}
