// Who gets each copy that arrives.
part of state

// Whether this reader has ordered the issue, and hasn't been given it, found it or passed it on.
pub spec fn State.is_owed(self, reader_id: Str, series_id: Str, issue: Int) -> Bool {
  @orders.row((series_id, reader_id)) is some(order)
    and order.span.first <= issue
    and (if order.span.last is some(last) { issue <= last })
    and @pulls.row((reader_id, series_id, issue)) is none
    and @finds.row((reader_id, series_id, issue)) is none
    and @releases.row((reader_id, series_id, issue)) is none
}

// Whether the reader is owed this issue, and it's still to come.
pub spec fn State.awaits(self, reader_id: Str, series_id: Str, issue: Int) -> Bool {
  issue <= 9_999 and @is_owed(reader_id, series_id, issue) and not @has_reached(series_id, issue)
}

fn State.lacks(self, reader_id: Str, series_id: Str, issue: Int) -> Bool {
  // The rules and the code both call this, so only this claim would notice a mistake in it.
  claim result == @is_owed(reader_id, series_id, issue)

  order = @orders.get((series_id, reader_id)) else return false
  key: PullKey = (reader_id, series_id, issue)
  order.span.covers(issue)
    and not @pulls.has(key)
    and not @finds.has(key)
    and not @releases.has(key)
}

// How many followers lack an issue, counted over all of the shop's orders.
pub spec fn State.count_lacking(self, series_id: Str, issue: Int) -> Int {
  @orders.entries().count(((key, _)) => key.0 == series_id and @is_owed(key.1, series_id, issue))
}

fn State.orders_for(self, series_id: Str) -> List<(OrderKey, Order)> {
  claim result == @orders.entries().filter(((key, _)) => key.0 == series_id)
  claim every (key, order) in result { key.0 == series_id and @orders.row(key) == order }
  claim every key: OrderKey {
    if key.0 == series_id and @orders.row(key) is some(order) { result.has((key, order)) }
  }

  found = @orders.all().under(series_id).to_list()
  spec expected = @orders.entries().filter(((key, _)) => key.0 == series_id)
  prove every entry in found { @orders.entries().has(entry) }
  prove every entry in expected { found.has(entry) }
  proof same_members_sorted(found, expected, (a, b) => a.0 < b.0)
  found
}

// The orders of the followers who lack an issue, with the longest-standing first.
fn State.line_for(self, series_id: Str, issue: Int) -> List<(OrderKey, Order)> {
  claim every (key, order) in result {
    key.0 == series_id and @orders.row(key) == order and @lacks(key.1, series_id, issue)
  }

  claim every key: OrderKey {
    if key.0 == series_id and @orders.row(key) is some(order) and @lacks(key.1, series_id, issue) {
      result.has((key, order))
    }
  }

  claim result.size == @count_lacking(series_id, issue)
  claim every j in 0..result.size {
    every i in 0..j { result[i].1.ticket <= result[j].1.ticket }
  }

  all_orders = @orders_for(series_id)
  unfilled = all_orders.filter(((key, _)) => @lacks(key.1, series_id, issue))
  prove unfilled.size == all_orders.count(((key, _)) => @is_owed(key.1, series_id, issue))
  unfilled.sorted_by(((_, order)) => order.ticket)
}

// Records a delivery, sets its copies aside, and returns its id.
pub fn State.receive(
  edit self,
  edit tx: Tx,
  series_id: Str,
  issue: IssueNumber,
  copies: Quantity,
  source: Source,
) -> Text {
  // A shop that refused every delivery, or saved some other one, would keep all the rules too.
  claim succeeds == ((old @catalog).row(series_id) is not none)
  claim if succeeds {
    @deliveries.row(result) is some(saved)
      and saved.series_id == series_id
      and saved.issue == issue
      and saved.copies == copies
      and saved.source == source
  }

  // Whatever it adds to a folder is waiting there, and the other copies stay as they were.
  claim every key: PullKey {
    @pulls.row(key) == (old @pulls).row(key)
      or ((old @pulls).row(key) is none and @pulls.row(key)?.picked_up_at is none)
  }

  _ = @series(series_id)
  id = tx.new_id()
  pulled = @set_aside(series_id, issue, copies, Pull { delivery_id: id, set_aside_at: tx.now })
  @deliveries.insert(id, Delivery {
    series_id,
    issue,
    copies,
    source,
    pulled,
    clerk_id: tx.user_id,
    received_at: tx.now,
  })

  id
}

// Gives each reader in line a copy until they run out, and returns how many that took.
fn State.set_aside(edit self, series_id: Str, issue: Int, copies: Quantity, pull: Pull) -> Int {
  claim @pulls.size() == (old @pulls).size() + result and result <= copies

  line = @line_for(series_id, issue)
  var served = 0
  while served < copies and served < line.size {
    // The readers at the front of the line have been served, and nobody else has.
    invariant every i in 0..served { @pulls.row((line[i].0.1, series_id, issue)) is not none }
    invariant every key: PullKey {
      @pulls.row(key) == (old @pulls).row(key)
        or ((old @pulls).row(key) is none
          and @order_of(key.0, series_id) is some(served_order)
          and @pulls.row(key)
            == Pull { ..pull, ticket: served_order.ticket, ordered: served_order.span }
          and any i in 0..served { key == (line[i].0.1, series_id, issue) })
    }

    invariant every id: Text {
      @in_folders(id) == old @in_folders(id) + if id == pull.delivery_id { served } else { 0 }
    }

    ((_, reader_id), order) = line[served]
    @pulls.insert((reader_id, series_id, issue), Pull {
      ..pull,
      ticket: order.ticket,
      ordered: order.span,
    })

    served += 1
  }

  served
}
