// The checks for `State.invariants`. validity.stet says the same of all the rows, for the proofs.
part of state

// A reference can be broken from either end, so this and the next look at both.
fn series_are_carried(before: State, after: State) -> Bool {
  after.orders.all_changes(before.orders, (key, was, _) => {
    was is not none or after.catalog.has(key.0)
  })
    and after.deliveries.all_new_values(
      before.deliveries,
      delivery => delivery.series_id,
      id => after.catalog.has(id),
    )
    and after.catalog.all_changes(before.catalog, (id, _, series) => {
      series is not none or not after.is_in_use(id)
    })
}

fn pulls_have_deliveries(before: State, after: State) -> Bool {
  after.pulls.all_changes(before.pulls, (key, was, pull) => {
    id = pull?.delivery_id else return true
    was?.delivery_id == id
      or (after.deliveries.get(id) is some(delivery)
        and delivery.series_id == key.1
        and delivery.issue == key.2)
  })
    and after.deliveries.all_changes(before.deliveries, (id, was, delivery) => {
      was is none
        or (was?.series_id == delivery?.series_id and was?.issue == delivery?.issue)
        or after.pulls
          .all_with_key(it => it.delivery, id)
          .keys()
          .all(key => { delivery?.series_id == key.1 and delivery?.issue == key.2 })
    })
}

fn releases_have_deliveries(before: State, after: State) -> Bool {
  after.releases.all_changes(before.releases, (key, _, release) => {
    id = release?.delivery_id else return true
    after.deliveries.get(id) is some(delivery)
      and delivery.series_id == key.1
      and delivery.issue == key.2
  })
    and after.deliveries.all_changes(before.deliveries, (id, was, delivery) => {
      was is none
        or (was?.series_id == delivery?.series_id and was?.issue == delivery?.issue)
        or after.releases
          .all_with_key(it => it.delivery, id)
          .keys()
          .all(key => { delivery?.series_id == key.1 and delivery?.issue == key.2 })
    })
}
