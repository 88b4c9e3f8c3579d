// These tests break each rule in rules.stet and rules/ on purpose. The mutations never do, so
// nothing else would notice if a rule were weakened or removed.

// Ann, Bo and Cy follow Night Ferry, in that order. Ann has the only copy of #1.
fn sample_shop() -> State {
  var shop = State {}
  shop.catalog.insert("ferry", Series { title: "Night Ferry" })
  for reader_id in ["ann", "bo", "cy"] {
    shop.follow(tx_for(reader_id), "ferry", Span { first: 1 })
  }

  force_delivery(edit shop, "first", 1, 1, ["ann"])
  shop
}

// Records a delivery, and gives copies to these readers whether or not it's their turn.
fn force_delivery(edit shop: State, id: Str, issue: IssueNumber, copies: Quantity, readers: [Str]) {
  shop.deliveries.put(id, Delivery {
    series_id: "ferry",
    issue,
    copies,
    source: :shipment,
    pulled: readers.size,
    clerk_id: "sam",
    received_at: Moment.epoch(),
  })

  for reader_id in readers {
    shop.pulls.put((reader_id, "ferry", issue), new_copy(shop, reader_id, id))
  }
}

fn new_copy(shop: State, reader_id: Str, delivery_id: Str) -> Pull {
  order = shop.orders.get(("ferry", reader_id))
  Pull { delivery_id, set_aside_at: Moment.epoch(), ticket: order?.ticket, ordered: order?.span }
}

// Edits Ann's copy of #1.
fn edit_copy(edit shop: State, make_edit: fn(edit Pull)) {
  _ = shop.pulls.update(("ann", "ferry", 1), make_edit)
}

fn force_mark(edit shop: State) {
  edit_copy(edit shop, pull => { pull.is_unwanted = true })
}

fn force_pickup(edit shop: State) {
  edit_copy(edit shop, pull => { pull.picked_up_at = Moment.epoch() })
}

// Sam is the clerk.
fn tx_for(user_id: Str, now: Moment = Moment.epoch()) -> Tx {
  role = if user_id == "sam" { Role.clerk } else { Role.reader }
  saved_state.fake_tx(user_id, now, role.rank())
}

fn put_order(edit shop: State, reader_id: Str, ticket: Int, first: IssueNumber = 1) {
  shop.orders.put(("ferry", reader_id), Order {
    span: Span { first },
    ticket,
    since: Moment.epoch(),
  })
}

fn broken_by(user_id: Str, make_edit: fn(edit State)) -> Text? {
  broken_in(sample_shop(), user_id, make_edit)
}

// Returns the name of the first rule that `user_id` would break by making this edit.
fn broken_in(
  before: State,
  user_id: Str,
  now: Moment = Moment.epoch(),
  make_edit: fn(edit State),
) -> Text? {
  var after = copy before, tx = tx_for(user_id, now: now)
  make_edit(edit after)
  saved_state.run_rules(before, after, edit tx)
  tx.broken_rule.map(rule => Text("{rule.text()}"))
}

test "only a clerk can set someone else's name" {
  expect broken_by(each("ann", "sam"), shop => shop.set_name("ann", "Ann")) is none
  expect broken_by("bo", shop => shop.set_name("ann", "Ann"))
    == "only a clerk can set someone else's name"
}

test "a folder with orders or copies keeps its label" {
  var before = sample_shop()
  before.drop_order(tx_for("ann"), "ferry")
  for reader_id in ["ann", "bo", "di"] { before.set_name(reader_id, "A reader") }
  expect broken_in(before, "sam", shop => shop.labels.remove("di")) is none
  if each(true, false) { force_release(edit before, "bo") }
  expect broken_in(before, "sam", shop => shop.labels.remove(each("ann", "bo")))
    == "a folder with orders or copies keeps its label"
}

test "only a clerk can change the catalog" {
  renamed = Series { title: "Day Ferry" }
  expect broken_by("sam", shop => shop.catalog.put("ferry", renamed)) is none
  expect broken_by("ann", shop => shop.catalog.put(each("ferry", "new"), renamed))
    == "only a clerk can change the catalog"
}

test "no series is given another's title" {
  twin = Series { title: "NightFerry" }
  expect broken_by("sam", shop => shop.catalog.put("twin", twin))
    == "no series is given another's title"

  // A twin that an earlier release let in can still be edited.
  var before = sample_shop()
  before.catalog.put("twin", twin)
  edited = Series { ..twin, title: each("Night Ferry", "Day Ferry"), ink: :teal }
  expect broken_in(before, "sam", shop => shop.catalog.put("twin", edited)) is none
}

test "no kind of space or invisible character makes a title a new one" {
  for code in 0..=0xe0fff {
    char = Char.of(code) else continue
    is_unseen = "{char}".is_blank() or unicode.is_default_ignorable(char)
    expect (title_key("Night{char}Ferry") == title_key("Night Ferry")) == is_unseen
  }
}

test "only a reader can start or change their own order" {
  rule = "only a reader can start or change their own order"
  expect broken_by("ann", shop => put_order(edit shop, "ann", 1, first: 5)) is none
  expect broken_by(each("bo", "sam"), shop => put_order(edit shop, "ann", 1, first: 5)) == rule
  expect broken_by("bo", shop => shop.orders.remove(("ferry", "ann"))) == rule
  expect broken_by(each("bo", "sam"), shop => shop.finds.put(("ann", "ferry", 2), Moment.epoch()))
    == rule
}

test "nobody cuts the line" {
  rule = "nobody cuts the line"
  expect broken_by("cy", shop => put_order(edit shop, "cy", 0)) == rule
  expect broken_by("di", shop => put_order(edit shop, "di", each(0, 3, 4))) == rule
  expect broken_by("sam", shop => { shop.last_ticket = 0 }) == rule
}

fn broken_by_delivery(issue: IssueNumber, copies: Quantity, readers: [Str]) -> Text? {
  broken_by("sam", shop => force_delivery(edit shop, "second", issue, copies, readers))
}

test "only a clerk can handle copies" {
  rule = "only a clerk can handle copies"
  expect broken_by("bo", shop => force_delivery(edit shop, "second", 0, 1, [])) == rule
  expect broken_by("ann", force_pickup) == rule
}

test "only its reader marks a copy as unwanted, and only while it waits" {
  rule = "only its reader marks a copy as unwanted, and only while it waits"
  expect broken_by("ann", force_mark) is none
  expect broken_by(each("bo", "sam"), force_mark) == rule
  expect broken_by("sam", shop => {
    force_delivery(edit shop, "second", 2, 1, ["ann"])
    _ = shop.pulls.update(("ann", "ferry", 2), pull => { pull.is_unwanted = true })
  }) == rule

  var marked = sample_shop(), picked_up = sample_shop()
  force_mark(edit marked)
  force_pickup(edit picked_up)
  expect broken_in(marked, "sam", force_pickup) == rule
  expect broken_in(picked_up, "ann", force_mark) == rule
  expect broken_in(marked, "sam", shop => {
    edit_copy(edit shop, pull => { pull.is_unwanted = false })
  }) == rule
}

// Gives Ann's copy this deadline, on a day that's counted from when it was set aside.
fn broken_by_deadline(before: State, after_waiting: Duration, deadline: Duration?) -> Text? {
  broken_in(before, "sam", now: Moment.epoch() + after_waiting, shop => {
    edit_copy(edit shop, pull => {
      (pull.deadline, pull.unsent_call) = (deadline.map(it => Moment.epoch() + it), "call")
    })
  })
}

test "a reader has 28 days, and then 7 more from a last call" {
  rule = "a reader has 28 days, and then 7 more from a last call"
  var shop = sample_shop()
  expect broken_by_deadline(shop, day * 28, day * 35) is none
  expect broken_by_deadline(shop, day * 28 - 1ms, day * 35 - 1ms) == rule
  expect broken_by_deadline(shop, day * 28, day * 35 + each(-1ms, 1ms)) == rule
  expect broken_by("sam", it => {
    edit_copy(edit it, pull => { pull.set_aside_at = Moment.epoch() - day })
  }) == rule

  // A new copy that's dated a day early.
  expect broken_in(shop, "sam", now: Moment.epoch() + day, it => {
    force_delivery(edit it, "second", 2, 1, ["ann"])
  }) == rule

  edit_copy(edit shop, pull => { pull.deadline = Moment.epoch() + day * 35 })
  expect broken_by_deadline(shop, day * 30, each(none, some(day * 37))) == rule
  expect broken_in(shop, "sam", force_pickup) == rule
}

test "a last call is unsent until a job says otherwise" {
  rule = "a last call is unsent until a job says otherwise"
  (now, deadline) = (Moment.epoch() + day * 28, Moment.epoch() + day * 35)
  var before = sample_shop()
  expect broken_in(before, "sam", now: now, shop => {
    edit_copy(edit shop, pull => { pull.deadline = deadline })
  }) == rule

  edit_copy(edit before, pull => { (pull.deadline, pull.unsent_call) = (deadline, "call") })
  expect broken_in(before, "", shop => shop.clear_unsent_call("ann", "call")) is none
  expect broken_in(before, each("ann", "sam"), shop => shop.clear_unsent_call("ann", "call"))
    == rule
  expect broken_in(before, "", shop => {
    edit_copy(edit shop, pull => { pull.unsent_call = "another" })
  }) == rule

  expect broken_in(before, "sam", shop => {
    edit_copy(edit shop, pull => { (pull.picked_up_at, pull.deadline) = (now, none) })
  }) == rule
}

test "a copy only goes to a follower who lacks it" {
  rule = "a copy only goes to a follower who lacks it"
  expect broken_by_delivery(1, 1, ["bo"]) is none
  expect broken_by_delivery(1, 1, ["ann"]) == rule
  expect broken_by_delivery(0, 1, ["ann"]) == rule
  expect broken_by_delivery(1, 3, ["bo", "cy", "di"]) == rule
}

test "the longest-standing followers come first" {
  rule = "the longest-standing followers come first"
  expect broken_by_delivery(1, 1, ["cy"]) == rule
  expect broken_by_delivery(2, 2, ["ann", "cy"]) == rule
}

test "followers come before the shelf" {
  expect broken_by_delivery(1, 3, ["bo", "cy"]) is none
  expect broken_by_delivery(1, 2, ["bo"]) == "followers come before the shelf"
}

test "a reader keeps what's set aside" {
  expect broken_by("sam", shop => {
    shop.orders.remove(("ferry", "ann"))
    shop.pulls.remove(("ann", "ferry", 1))
  }) == "a reader keeps what's set aside"
}

fn force_undo(edit shop: State) {
  shop.deliveries.remove("first")
  shop.pulls.remove(("ann", "ferry", 1))
}

test "undoing a delivery can't take back a copy that's been picked up" {
  expect broken_by("sam", force_undo) is none
  var before = sample_shop()
  force_pickup(edit before)
  expect broken_in(before, "sam", force_undo) == "a reader keeps what's set aside"
}

test "an issue's newest delivery is taken back first" {
  var before = sample_shop()
  force_delivery(edit before, "second", 1, 1, ["bo"])
  expect broken_in(before, "sam", force_undo) == "an issue's newest delivery is taken back first"
}

// All three have a copy of #2, and two more are for the shelf.
fn well_stocked_shop() -> State {
  var shop = sample_shop()
  force_delivery(edit shop, "second", 2, 5, ["ann", "bo", "cy"])
  shop
}

// Lowers that delivery's count, and takes these readers' copies whether or not it's their turn.
fn broken_by_lowering(
  before: State,
  copies: Quantity,
  losers: [Str],
  user_id: Str = "sam",
) -> Text? {
  broken_in(before, user_id, shop => {
    was = shop.deliveries.get("second") else panic("it's well stocked")
    shop.deliveries.put("second", Delivery {
      ..was,
      copies,
      pulled: 3 - losers.size,
      first_entered_as: 5,
    })

    for reader_id in losers { shop.pulls.remove((reader_id, "ferry", 2)) }
  })
}

test "only a clerk lowers a count, at the cost of the shelf and then of the back of the line" {
  shop = well_stocked_shop()
  expect broken_by_lowering(shop, 3, []) is none
  expect broken_by_lowering(shop, 1, ["bo", "cy"]) is none
  expect broken_by_lowering(shop, 4, [], user_id: "bo") == "only a clerk can handle copies"
  expect broken_by_lowering(shop, 3, ["cy"]) == "a reader keeps what's set aside"
  expect broken_by_lowering(shop, 2, [each("ann", "bo")])
    == "those furthest back in line lose their copies first"
}

test "the shelf's share can shrink even when no folder may lose a copy" {
  var shop = well_stocked_shop()
  shop.follow(tx_for("di"), "ferry", Span { first: 1 })
  rule = match each(0..3) {
    0 => {
      _ = shop.pulls.update(("cy", "ferry", 2), pull => { pull.picked_up_at = Moment.epoch() })
      "a reader keeps what's set aside"
    }
    1 => {
      force_delivery(edit shop, "third", 2, 1, ["di"])
      "an issue's newest delivery is taken back first"
    }
    else => {
      _ = shop.pulls.update((each("ann", "cy"), "ferry", 2), pull => { pull.ticket = none })
      "those furthest back in line lose their copies first"
    }
  }

  expect broken_by_lowering(shop, 4, []) is none
  expect broken_by_lowering(shop, 2, ["cy"]) == rule
}

test "a delivery's line can't be told unless each of its copies has a ticket" {
  var shop = well_stocked_shop()
  expect shop.back_of_line("second", 2)?.map(((key, _)) => key.0).join(" ") == "bo cy"
  _ = shop.pulls.update((each("ann", "cy"), "ferry", 2), pull => { pull.ticket = none })
  expect shop.back_of_line("second", 1) is none
}

test "a copy remembers its reader's order and place in line" {
  expect broken_by("sam", shop => {
    force_delivery(edit shop, "second", 1, 1, ["bo"])
    _ = shop.pulls.update((each("ann", "bo"), "ferry", 1), pull => {
      if each(true, false) {
        pull.ticket = each(none, some(3))
      } else {
        pull.ordered = each(none, some(Span { first: 0 }))
      }
    })
  }) == "a copy remembers its reader's order and place in line"
}

test "a new delivery comes after its issue's others" {
  expect broken_by("sam", shop => force_delivery(edit shop, "earlier", 2, 1, ["ann"])) is none
  expect broken_by("sam", shop => force_delivery(edit shop, "earlier", 1, 1, ["bo"]))
    == "a new delivery comes after its issue's others"
}

test "a delivery only changes by a lowering, a release or a correction" {
  expect broken_in(well_stocked_shop(), "sam", shop => {
    _ = shop.deliveries.update("second", delivery => {
      if each(true, false) {
        delivery.copies = 4
        delivery.first_entered_as = 5
      }

      match each(0..6) {
        0 => delivery.issue = 0  // which nobody lacks, but the first number isn't kept
        1 => delivery.series_id = "moth"
        2 => delivery.source = :shelf
        3 => delivery.copies = 6
        4 => delivery.first_entered_as = 9
        else => delivery.clerk_id = "ann"
      }
    })
  }) == "a delivery only changes by a lowering, a release or a correction"
}

test "a series with followers or deliveries is in the catalog" {
  rule = "a series with followers or deliveries is in the catalog"
  var before = State {}
  expect broken_in(before, "sam", shop => force_delivery(edit shop, "first", 1, 1, [])) == rule
  expect broken_in(before, "ann", shop => {
    shop.last_ticket = 1
    put_order(edit shop, "ann", 1)
  }) == rule

  before.catalog.insert("ferry", Series { title: "Night Ferry" })
  expect broken_in(before, "sam", shop => shop.catalog.remove("ferry")) is none
  if each(true, false) {
    put_order(edit before, "ann", 1)
  } else {
    force_delivery(edit before, "first", 1, 1, [])
  }

  expect broken_in(before, "sam", shop => shop.catalog.remove("ferry")) == rule
}

test "a copy comes from a delivery of its own series and issue" {
  rule = "a copy comes from a delivery of its own series and issue"
  var before = sample_shop()
  before.catalog.insert("moth", Series { title: "Moth" })
  before.follow(tx_for("ann"), "moth", Span { first: 1 })

  // One copy of Night Ferry #2 arrives, and Ann is given something else in its place.
  expect broken_in(before, "sam", shop => {
    force_delivery(edit shop, "second", 2, 1, ["ann"])
    pull = shop.pulls.get(("ann", "ferry", 2)) else panic("it was just set aside")
    shop.pulls.remove(("ann", "ferry", 2))
    key: PullKey = each(("ann", "ferry", 3), ("ann", "moth", 2))
    shop.pulls.put(key, Pull { ..pull, ticket: shop.orders.get((key.1, "ann"))?.ticket })
  }) == rule

  stray = new_copy(sample_shop(), "bo", "nowhere")
  expect broken_by("sam", shop => shop.pulls.put(("bo", "ferry", 1), stray)) == rule
  expect broken_by("sam", shop => shop.deliveries.remove("first")) == rule
}

test "every copy is counted once" {
  rule = "every copy is counted once"
  extra = new_copy(sample_shop(), "bo", "first")
  expect broken_by("sam", shop => shop.pulls.put(("bo", "ferry", 1), extra)) == rule

  // This delivery says that two copies went into folders, and only Bo's did.
  expect broken_by_delivery(1, 2, ["bo", "bo"]) == rule
}

// ## Releases

// Moves Ann's copy of #1, whether or not it may go there.
fn force_release(edit shop: State, to: Text?, id: Str = "release", now: Moment = Moment.epoch()) {
  release = Release { id, delivery_id: "first", to, clerk_id: "sam", released_at: now }
  shop.pass_on(("ann", "ferry", 1), release)
}

fn shop_with_unwanted_copy() -> State {
  var shop = sample_shop()
  force_mark(edit shop)
  shop
}

test "only a clerk releases a copy, while it's waiting, and with a ground" {
  rule =
    "a waiting copy is only released if it's unwanted, past its deadline or in a disabled account"
  marked = shop_with_unwanted_copy()
  expect broken_in(marked, "sam", shop => force_release(edit shop, "bo")) is none
  expect broken_in(marked, each("ann", "bo"), shop => force_release(edit shop, "bo"))
    == "only a clerk can handle copies"

  var before = sample_shop()
  before.drop_order(tx_for("ann"), "ferry")
  expect broken_in(before, "sam", shop => force_release(edit shop, "bo")) == rule

  deadline = Moment.epoch() + day * 35
  edit_copy(edit before, pull => { pull.deadline = deadline })
  now = deadline - each(0ms, 1ms)
  broken = broken_in(before, "sam", now: now, shop => force_release(edit shop, "bo", now: now))
  expect if now == deadline { broken is none } else { broken == rule }

  force_pickup(edit before)
  expect broken_in(before, "sam", now: now, shop => force_release(edit shop, "bo", now: now))
    == rule
}

test "a released copy still belongs to its delivery" {
  var before = shop_with_unwanted_copy()
  force_release(edit before, "bo")
  _ = before.releases.update(("ann", "ferry", 1), release => { release.delivery_id = "other" })
  expect not releases_have_deliveries(State {}, before)
  force_delivery(edit before, "other", 2, 1, [])
  expect not releases_have_deliveries(State {}, before)
  force_delivery(edit before, "other", 1, 1, [])
  expect releases_have_deliveries(State {}, before)

  var after = copy before
  after.deliveries.remove("other")
  expect not releases_have_deliveries(before, after)
}

test "a release doesn't skip a follower, or make or lose a copy" {
  rule = "a released copy goes to a follower, or else to the shelf"
  before = shop_with_unwanted_copy()
  expect broken_in(before, "sam", shop => force_release(edit shop, "cy"))
    == "the longest-standing followers come first"
  expect broken_in(before, "sam", shop => force_release(edit shop, "di"))
    == "a copy only goes to a follower who lacks it"
  expect broken_in(before, "sam", shop => force_release(edit shop, none))
    == "followers come before the shelf"
  expect broken_in(before, "sam", shop => {
    force_release(edit shop, "bo")
    _ = shop.releases.update(("ann", "ferry", 1), release => { release.to = none })
  }) == rule

  expect broken_in(before, "sam", shop => {
    pull = shop.pulls.get(("ann", "ferry", 1)) else panic("she has it")
    force_release(edit shop, "bo")
    if each(true, false) {
      shop.pulls.put(("ann", "ferry", 1), pull)
    } else {
      shop.pulls.remove(("bo", "ferry", 1))
    }
  }) == rule

  expect broken_in(before, "sam", shop => force_release(edit shop, "bo", id: "earlier"))
    == "a release comes after its issue's deliveries"
}

test "a release is final, and its old holder isn't given the issue again" {
  var before = shop_with_unwanted_copy()
  force_release(edit before, "bo")
  expect broken_in(before, "sam", shop => shop.releases.remove(("ann", "ferry", 1)))
    == "a release is final"
  expect broken_in(before, "sam", shop => force_delivery(edit shop, "second", 1, 1, ["ann"]))
    == "a copy only goes to a follower who lacks it"
  expect broken_in(before, "sam", shop => force_delivery(edit shop, "later", 1, 1, ["cy"]))
    == "a new delivery comes after its issue's others"
  expect broken_in(before, "sam", shop => {
    shop.deliveries.remove("first")
    shop.pulls.remove(("bo", "ferry", 1))
  }) == "an issue's newest delivery is taken back first"
}

test "a copy that was released to the shelf stays in its delivery's count" {
  var before = State {}
  before.catalog.insert("ferry", Series { title: "Night Ferry" })
  force_delivery(edit before, "first", 1, 3, ["ann", "bo"])
  force_release(edit before, none)
  expect broken_in(before, "sam", shop => {
    _ = shop.deliveries.update("first", delivery => {
      delivery = Delivery { ..delivery, copies: 1, released_to_shelf: 0, first_entered_as: 3 }
    })
  }) == "a delivery only changes by a lowering, a release or a correction"
}

// ## Corrections

// Corrects Ann's #1, whether or not it may have that number.
fn force_correction(edit shop: State, issue: IssueNumber = 5) {
  shop.renumber("first", issue, "third")
}

test "only a clerk corrects a number, and the delivery keeps the rest" {
  expect broken_by("sam", shop => force_correction(edit shop)) is none
  expect broken_by("ann", shop => force_correction(edit shop)) == "only a clerk can handle copies"
  expect broken_by("sam", shop => {
    force_correction(edit shop)
    _ = shop.deliveries.update("first", delivery => match each(0..4) {
      0 => delivery.correction = Correction { id: "third", first_issue: 2 }
      1 => delivery.source = :shelf
      2 => delivery.received_at = Moment.epoch() + day
      else => delivery.clerk_id = "ann"
    })
  }) == "a delivery only changes by a lowering, a release or a correction"
}

test "a correction changes nothing about a copy but its number" {
  rule = "a correction changes nothing about a copy but its number"
  expect broken_in(shop_with_unwanted_copy(), "sam", shop => {
    force_correction(edit shop)
    key: PullKey = ("ann", "ferry", 5)
    pull = shop.pulls.get(key) else panic("it was just corrected")
    match each(0..6) {
      0 => shop.pulls.remove(key)
      1 => shop.pulls.put(("bo", "ferry", 5), pull)
      2 => {
        shop.pulls.remove(key)
        shop.pulls.put(("bo", "ferry", 5), pull)
      }
      3 => shop.pulls.put(key, Pull { ..pull, is_unwanted: false })
      4 => shop.pulls.put(key, Pull { ..pull, deadline: Moment.epoch() })
      else => shop.pulls.put(key, Pull { ..pull, picked_up_at: Moment.epoch() })
    }
  }) == rule

  var released = shop_with_unwanted_copy()
  force_release(edit released, "bo")
  expect broken_in(released, "sam", shop => force_correction(edit shop)) is none
  expect broken_in(released, "sam", shop => {
    force_correction(edit shop)
    if each(true, false) {
      shop.releases.remove(("ann", "ferry", 5))
    } else {
      _ = shop.releases.update(("ann", "ferry", 5), release => { release.to = none })
    }
  }) == rule

  // Ann passed on this delivery's copy, and has #5 from another.
  force_delivery(edit released, "second", 5, 1, ["ann"])
  expect broken_in(released, "sam", shop => force_correction(edit shop)) == rule
}

test "a correction leaves no copy or release under the old number" {
  var before = shop_with_unwanted_copy()
  force_release(edit before, "bo")
  before.drop_order(tx_for("ann"), "ferry")
  expect broken_in(before, "sam", shop => {
    force_correction(edit shop)
    shop.pulls.remove(("bo", "ferry", 5))
    for (key, pull) in before.pulls.all().to_list() { shop.pulls.put(key, pull) }
  }) == "a copy comes from a delivery of its own series and issue"

  expect broken_in(before, "sam", shop => {
    force_correction(edit shop)
    shop.releases.remove(("ann", "ferry", 5))
    for (key, release) in before.releases.all().to_list() { shop.releases.put(key, release) }
  }) == "a released copy still belongs to its delivery"
}

test "the rules on who gets a copy hold for a correction" {
  expect broken_by("sam", shop => force_correction(edit shop, issue: 0))
    == "a copy only goes to a follower who lacks it"

  var before = sample_shop()
  force_delivery(edit before, "second", 1, 1, ["bo"])
  expect broken_in(before, "sam", shop => shop.renumber("second", 5, "third"))
    == "the longest-standing followers come first"

  // These copies were on the shelf already.
  force_delivery(edit before, "spare", 0, 1, [])
  expect broken_in(before, "sam", shop => shop.renumber("spare", 5, "third")) is none
}

test "a crossed-off issue is only given by correcting a copy that's been picked up" {
  var before = sample_shop()
  before.mark_found(tx_for("ann"), "ferry", 5)
  if each(true, false) {
    edit_copy(edit before, pull => { pull.ordered = none })
  }

  expect broken_in(before, "sam", shop => force_correction(edit shop))
    == "a copy only goes to a follower who lacks it"
  force_pickup(edit before)
  expect broken_in(before, "sam", shop => force_correction(edit shop)) is none
  expect broken_in(before, "sam", shop => force_correction(edit shop, issue: 0))
    == "a copy only goes to a follower who lacks it"
}

test "only by a correction does anyone lose an issue that a newer follower has been given since" {
  rule = "nobody loses an issue that a newer follower has been given since"
  var before = shop_with_unwanted_copy()
  if each(true, false) { force_release(edit before, "bo") }
  force_delivery(edit before, "second", 1, 1, ["cy"])
  expect broken_in(before, "sam", shop => force_correction(edit shop)) is none

  // Bo's copy came before Ann's, but it only became #1 afterward.
  before = sample_shop()
  force_delivery(edit before, "earlier", 7, 1, ["bo"])
  before.renumber("earlier", 1, "second")
  expect broken_in(before, "sam", force_undo) == rule
}

test "a copy with no saved ticket goes by today's order, or else as the last in line" {
  var shop = sample_shop()
  pull = Pull { delivery_id: "first", set_aside_at: Moment.epoch() }
  expect shop.ticket_for(("bo", "ferry", 1), Pull { ..pull, ticket: 1 }) == 1
  expect shop.ticket_for(("bo", "ferry", 1), pull) == 2
  shop.drop_order(tx_for("bo"), "ferry")
  expect shop.ticket_for(("bo", "ferry", 1), pull) > shop.last_ticket
}

test "a dropped reader's copy is only corrected to an issue that they're known to have ordered" {
  rule = "a copy only goes to a follower who lacks it"
  var before = sample_shop()
  for reader_id in ["ann", "bo", "cy"] { before.drop_order(tx_for(reader_id), "ferry") }
  expect broken_in(before, "sam", shop => force_correction(edit shop)) is none
  expect broken_in(before, "sam", shop => force_correction(edit shop, issue: 0)) == rule

  if each(true, false) {
    before.finds.put(("ann", "ferry", 5), Moment.epoch())
  } else {
    edit_copy(edit before, pull => { pull.ordered = none })
  }

  expect broken_in(before, "sam", shop => force_correction(edit shop)) == rule
}

test "a copy that an early version saved goes by today's order" {
  var before = sample_shop()
  edit_copy(edit before, pull => { (pull.ticket, pull.ordered) = (none, none) })
  expect broken_in(before, "sam", shop => force_correction(edit shop)) is none
}
