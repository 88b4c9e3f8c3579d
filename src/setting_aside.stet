// Who gets each copy that arrives.
part of state

// Records a delivery, sets its copies aside, and returns its id.
pub fn State.receive(
  edit self,
  edit tx: Tx,
  series_id: Str,
  issue: IssueNumber,
  copies: Quantity,
  source: Source,
) -> Text {
  // A shop that refused every delivery, or saved some other one, would keep all the rules too.
  claim succeeds == ((old @catalog).row(series_id) is not none)
  claim if succeeds {
    @deliveries.row(result) is some(saved)
      and saved.series_id == series_id
      and saved.issue == issue
      and saved.copies == copies
      and saved.source == source
  }

  // Whatever it adds to a folder is waiting there, and the other copies stay as they were.
  claim every key: PullKey {
    @pulls.row(key) == (old @pulls).row(key)
      or ((old @pulls).row(key) is none and @pulls.row(key)?.picked_up_at is none)
  }

  _ = @series(series_id)
  id = tx.new_id()
  pulled = @set_aside(series_id, issue, copies, id, tx.now)
  @deliveries.insert(id, Delivery {
    series_id,
    issue,
    copies,
    source,
    pulled,
    clerk_id: tx.user_id,
    received_at: tx.now,
  })

  id
}

// Gives each reader in line a copy until they run out, and returns how many that took.
fn State.set_aside(
  edit self,
  series_id: Str,
  issue: Int,
  copies: Quantity,
  delivery_id: Str,
  now: Moment,
) -> Int {
  claim @pulls.size() == (old @pulls).size() + result and result <= copies

  line = @line_for(series_id, issue)
  var served = 0
  while served < copies and served < line.size {
    // The readers at the front of the line have been served, and nobody else has.
    invariant every i in 0..served { @pulls.row((line[i].0.1, series_id, issue)) is not none }
    invariant every key: PullKey {
      @pulls.row(key) == (old @pulls).row(key)
        or ((old @pulls).row(key) is none
          and @order_of(key.0, series_id) is some(served_order)
          and @pulls.row(key) == Pull(delivery_id, now, served_order)
          and any i in 0..served { key == (line[i].0.1, series_id, issue) })
    }

    invariant every id: Text {
      @in_folders(id) == old @in_folders(id) + if id == delivery_id { served } else { 0 }
    }

    ((_, reader_id), order) = line[served]
    @pulls.insert((reader_id, series_id, issue), Pull(delivery_id, now, order))
    served += 1
  }

  served
}
