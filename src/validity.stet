// How the tables agree with one another. It's proved here that a new shop is valid, and in
// rules.stet that every change keeps it so. None of this runs: `State.invariants` tests the
// references and the counts, on the rows that change and on those that a new version starts with.
part of state

pub spec fn State.is_valid(self) -> Bool {
  @carries_what_is_used()
    and @copies_match_deliveries()
    and @copies_add_up()
    and @releases_match_deliveries()
    and @passed_on_stays_gone()
    and @deadlines_leave_time()
}

pub proof fn new_shop_is_valid() { claim State {}.is_valid() }

spec fn State.carries_what_is_used(self) -> Bool {
  (every key: OrderKey { @orders.row(key) is none or @catalog.row(key.0) is not none })
    and (every id: Text {
      if @deliveries.row(id) is some(delivery) { @catalog.row(delivery.series_id) is not none }
    })
}

spec fn State.copies_match_deliveries(self) -> Bool {
  every key: PullKey {
    if @pulls.row(key) is some(pull) {
      @deliveries.row(pull.delivery_id) is some(delivery)
        and delivery.series_id == key.1
        and delivery.issue == key.2
    }
  }
}

spec fn State.releases_match_deliveries(self) -> Bool {
  every key: PullKey {
    if @releases.row(key) is some(release) {
      @deliveries.row(release.delivery_id) is some(delivery)
        and delivery.series_id == key.1
        and delivery.issue == key.2
    }
  }
}

spec fn State.passed_on_stays_gone(self) -> Bool {
  every key: PullKey { @releases.row(key) is none or @pulls.row(key) is none }
}

spec fn State.deadlines_leave_time(self) -> Bool {
  every key: PullKey {
    if @pulls.row(key) is some(pull) and pull.deadline is some(deadline) {
      pull.set_aside_at + 24h * 35 <= deadline
    }
  }
}

spec fn State.copies_add_up(self) -> Bool {
  every id: Text { @in_folders(id) == (@deliveries.row(id)?.pulled else 0) }
}

// How many of a delivery's copies are on record in folders, whether or not they've been picked up.
pub spec fn State.in_folders(self, delivery_id: Str) -> Int { count_from(@pulls, delivery_id) }

spec fn count_from<Row: CopyRow, By: store.Indexes<PullKey, Row>>(
  rows: CopyTable<Row, By>,
  delivery_id: Str,
) -> Int {
  rows.sum(row => if row.delivery() == delivery_id { 1 } else { 0 })
}

// The folders never have more copies than arrived, and the slip sends just the rest to the shelf.
pub proof fn no_copy_is_lost_or_invented(shop: State, id: Str) {
  require shop.is_valid()

  claim if shop.deliveries.row(id) is some(delivery) {
    delivery.for_shelf() >= 0 and shop.in_folders(id) + delivery.for_shelf() == delivery.copies
  } else {
    shop.in_folders(id) == 0
  }
}

// A reader who is still a customer, and wants their copy, has at least five weeks to come for it.
pub proof fn nobody_loses_a_copy_early(shop: State, key: PullKey, accounts: Members, now: Moment) {
  require shop.is_valid() and shop.may_release(key, accounts, now)

  claim shop.pulls.row(key) is some(pull)
    and (pull.is_unwanted or is_disabled(accounts, key.0) or pull.set_aside_at + 24h * 35 <= now)
}

proof fn none_in_folders(shop: State, id: Str) {
  require every key: PullKey { shop.pulls.row(key)?.delivery_id != id }
  claim shop.in_folders(id) == 0

  prove every entry in shop.pulls.contents().entry_list() {
    shop.pulls.row(entry.key) == entry.value
  }

  prove every entry in shop.pulls.contents().entry_list() { entry.value.delivery_id != id }
}
