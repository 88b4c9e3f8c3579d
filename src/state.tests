// These tests break each rule in rules.stet on purpose. The mutations never do, so nothing else
// would notice if a rule were weakened or removed.

// Ann, Bo and Cy follow Night Ferry, in that order.
fn sample_shop() -> State {
  var shop = State {}
  shop.catalog.insert("ferry", Series { title: "Night Ferry" })
  for reader_id in ["ann", "bo", "cy"] {
    shop.follow(tx_for(reader_id), "ferry", Span { first: 1 })
  }

  shop
}

// Sam is the clerk.
fn tx_for(user_id: Str) -> Tx {
  role = if user_id == "sam" { Role.clerk } else { Role.reader }
  saved_state.fake_tx(user_id, Moment.epoch(), role.rank())
}

fn put_order(edit shop: State, reader_id: Str, ticket: Int, first: comics.IssueNumber = 1) {
  shop.orders.put(("ferry", reader_id), Order {
    span: Span { first },
    ticket,
    since: Moment.epoch(),
  })
}

// Returns the name of the first rule that `user_id` would break by making this edit to the sample
// shop.
fn broken_by(user_id: Str, make_edit: fn(edit State)) -> Text? {
  before = sample_shop()
  var after = copy before, tx = tx_for(user_id)
  make_edit(edit after)
  saved_state.run_rules(before, after, edit tx)
  tx.broken_rule.map(rule => Text("{rule.text()}"))
}

test "only a clerk can set someone else's name" {
  expect broken_by(each("ann", "sam"), shop => shop.names.put("ann", "Ann")) is none
  expect broken_by("bo", shop => shop.names.put("ann", "Ann"))
    == "only a clerk can set someone else's name"
}

test "only a clerk can change the catalog" {
  renamed = Series { title: "Day Ferry" }
  expect broken_by("sam", shop => shop.catalog.put("ferry", renamed)) is none
  expect broken_by("ann", shop => shop.catalog.put(each("ferry", "new"), renamed))
    == "only a clerk can change the catalog"
}

test "only a reader can start or change their own order" {
  rule = "only a reader can start or change their own order"
  expect broken_by("ann", shop => put_order(edit shop, "ann", 1, first: 5)) is none
  expect broken_by(each("bo", "sam"), shop => put_order(edit shop, "ann", 1, first: 5)) == rule
  expect broken_by("bo", shop => shop.orders.remove(("ferry", "ann"))) == rule
}

test "nobody cuts the line" {
  rule = "nobody cuts the line"
  expect broken_by("cy", shop => put_order(edit shop, "cy", 0)) == rule
  expect broken_by("di", shop => put_order(edit shop, "di", each(0, 3, 4))) == rule
  expect broken_by("sam", shop => { shop.last_ticket = 0 }) == rule
}
