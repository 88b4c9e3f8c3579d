// These tests break each rule in rules.stet on purpose. The mutations never do, so nothing else
// would notice if a rule were weakened or removed.

fn sample_shop() -> State {
  var shop = State {}
  shop.catalog.insert("ferry", Series { title: "Night Ferry" })
  shop
}

// Returns the name of the first rule that `user_id` would break by making this edit to the sample
// shop. Sam is the clerk.
fn broken_by(user_id: Str, make_edit: fn(edit State)) -> Text? {
  before = sample_shop()
  role = if user_id == "sam" { Role.clerk } else { Role.reader }
  var after = copy before, tx = saved_state.fake_tx(user_id, Moment.epoch(), role.rank())
  make_edit(edit after)
  saved_state.run_rules(before, after, edit tx)
  tx.broken_rule.map(rule => Text("{rule.text()}"))
}

test "only a clerk can set someone else's name" {
  expect broken_by(each("ann", "sam"), shop => shop.names.put("ann", "Ann")) is none
  expect broken_by("bo", shop => shop.names.put("ann", "Ann"))
    == "only a clerk can set someone else's name"
}

test "only a clerk can change the catalog" {
  renamed = Series { title: "Day Ferry" }
  expect broken_by("sam", shop => shop.catalog.put("ferry", renamed)) is none
  expect broken_by("ann", shop => shop.catalog.put(each("ferry", "new"), renamed))
    == "only a clerk can change the catalog"
}
