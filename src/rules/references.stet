// The checks for `State.invariants`. validity.stet says the same of all the rows, for the proofs.
part of state

// A reference can be broken from either end, so each of these looks at both.
fn series_are_carried(before: State, after: State) -> Bool {
  after.orders.all_changes(before.orders, (key, was, _) => {
    was is not none or after.catalog.has(key.0)
  })
    and after.deliveries.all_new_values(
      before.deliveries,
      delivery => delivery.series_id,
      id => after.catalog.has(id),
    )
    and after.catalog.all_changes(before.catalog, (id, _, series) => {
      series is not none or not after.is_in_use(id)
    })
}

fn pulls_have_deliveries(before: State, after: State) -> Bool {
  have_deliveries(before, after, before.pulls, after.pulls, it => it.delivery)
}

fn releases_have_deliveries(before: State, after: State) -> Bool {
  have_deliveries(before, after, before.releases, after.releases, it => it.delivery)
}

fn have_deliveries<Row: CopyRow, By: store.Indexes<PullKey, Row>>(
  before: State,
  after: State,
  old_rows: CopyTable<Row, By>,
  new_rows: CopyTable<Row, By>,
  by_delivery: pure fn(By) -> store.Index<Text>,
) -> Bool {
  new_rows.all_changes(old_rows, (key, was, row) => {
    id = row?.delivery() else return true
    was?.delivery() == id or is_of_issue(after.deliveries.get(id), key)
  })
    and after.deliveries.all_changes(before.deliveries, (id, was, delivery) => {
      was is none
        or (was?.series_id == delivery?.series_id and was?.issue == delivery?.issue)
        or new_rows.all_with_key(by_delivery, id).keys().all(key => is_of_issue(delivery, key))
    })
}

fn is_of_issue(delivery: Delivery?, key: PullKey) -> Bool {
  delivery?.series_id == key.1 and delivery?.issue == key.2
}
