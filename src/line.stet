// Who lacks an issue, and where they stand in line for it. Deliveries, releases, corrections and
// the rules all go by this.
part of state

spec fn State.has_on_order(self, reader_id: Str, series_id: Str, issue: Int) -> Bool {
  @order_of(reader_id, series_id) is some(order)
    and order.span.first <= issue
    and (if order.span.last is some(last) { issue <= last })
}

// Whether this reader has ordered the issue, and hasn't been given it, found it or passed it on.
pub spec fn State.is_owed(self, reader_id: Str, series_id: Str, issue: Int) -> Bool {
  @orders.row((series_id, reader_id)) is some(order)
    and order.span.first <= issue
    and (if order.span.last is some(last) { issue <= last })
    and @pulls.row((reader_id, series_id, issue)) is none
    and @finds.row((reader_id, series_id, issue)) is none
    and @releases.row((reader_id, series_id, issue)) is none
}

// Whether the reader is owed this issue, and it's still to come.
pub spec fn State.awaits(self, reader_id: Str, series_id: Str, issue: Int) -> Bool {
  issue <= 9_999 and @is_owed(reader_id, series_id, issue) and not @has_reached(series_id, issue)
}

fn State.lacks(self, reader_id: Str, series_id: Str, issue: Int) -> Bool {
  // The rules and the code both call this, so only this claim would notice a mistake in it.
  claim result == @is_owed(reader_id, series_id, issue)

  order = @orders.get((series_id, reader_id)) else return false
  key: PullKey = (reader_id, series_id, issue)
  order.span.covers(issue)
    and not @pulls.has(key)
    and not @finds.has(key)
    and not @releases.has(key)
}

// Whether the reader has this issue from the shop, or had it and passed it on.
fn State.was_given(self, key: PullKey) -> Bool { @pulls.has(key) or @releases.has(key) }

// A reader keeps what's set aside, so it's enough if they had ordered the key's issue then.
fn State.was_ordered(self, key: PullKey, pull: Pull) -> Bool {
  (pull.ordered is some(span) and span.covers(key.2))
    or (@orders.get((key.1, key.0)) is some(order) and order.span.covers(key.2))
}

// How many followers lack an issue, counted over all of the shop's orders.
pub spec fn State.count_lacking(self, series_id: Str, issue: Int) -> Int {
  @orders.entries().count(((key, _)) => key.0 == series_id and @is_owed(key.1, series_id, issue))
}

fn State.orders_for(self, series_id: Str) -> List<(OrderKey, Order)> {
  claim result == @orders.entries().filter(((key, _)) => key.0 == series_id)
  claim every (key, order) in result { key.0 == series_id and @orders.row(key) == order }
  claim every key: OrderKey {
    if key.0 == series_id and @orders.row(key) is some(order) { result.has((key, order)) }
  }

  found = @orders.all().under(series_id).to_list()
  spec expected = @orders.entries().filter(((key, _)) => key.0 == series_id)
  prove every entry in found { @orders.entries().has(entry) }
  prove every entry in expected { found.has(entry) }
  proof same_members_sorted(found, expected, (a, b) => a.0 < b.0)
  found
}

// The orders of the followers who lack an issue, with the longest-standing first.
fn State.line_for(self, series_id: Str, issue: Int) -> List<(OrderKey, Order)> {
  claim every (key, order) in result {
    key.0 == series_id and @orders.row(key) == order and @lacks(key.1, series_id, issue)
  }

  claim every key: OrderKey {
    if key.0 == series_id and @orders.row(key) is some(order) and @lacks(key.1, series_id, issue) {
      result.has((key, order))
    }
  }

  claim result.size == @count_lacking(series_id, issue)
  claim every j in 0..result.size {
    every i in 0..j { result[i].1.ticket <= result[j].1.ticket }
  }

  all_orders = @orders_for(series_id)
  unfilled = all_orders.filter(((key, _)) => @lacks(key.1, series_id, issue))
  prove unfilled.size == all_orders.count(((key, _)) => @is_owed(key.1, series_id, issue))
  unfilled.sorted_by(((_, order)) => order.ticket)
}

// Where a copy's reader stood in line when it was set aside. If that wasn't saved, today's order is
// no further forward, and with no order either, they may have been behind anyone.
fn State.ticket_for(self, key: PullKey, pull: Pull) -> Int {
  pull.ticket else @orders.get((key.1, key.0))?.ticket else Int.max_value()
}
