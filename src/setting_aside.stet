// Who gets each copy that arrives.
part of state

// Whether this reader has ordered the issue, and has never been given it.
fn State.lacks(self, reader_id: Str, series_id: Str, issue: Int) -> Bool {
  // The rules and the code both call this, so only this claim would notice a mistake in it.
  claim result
    == (@orders.row((series_id, reader_id)) is some(order)
      and order.span.first <= issue
      and (if order.span.last is some(last) { issue <= last })
      and @pulls.row((reader_id, series_id, issue)) is none)

  order = @orders.get((series_id, reader_id)) else return false
  order.span.covers(issue) and not @pulls.has((reader_id, series_id, issue))
}

// The orders of the followers who lack an issue, longest-standing first.
fn State.line_for(self, series_id: Str, issue: Int) -> List<(OrderKey, Order)> {
  @orders.all()
    .under(series_id)
    .to_list()
    .filter(((key, _)) => @lacks(key.1, series_id, issue))
    .sorted_by(((_, order)) => order.ticket)
}

// Sets a copy aside for each reader in line until they run out, and returns the delivery's id.
pub fn State.receive(
  edit self,
  edit tx: Tx,
  series_id: Str,
  issue: IssueNumber,
  copies: Quantity,
  source: Source,
) -> Text {
  _ = @series(series_id)
  line = @line_for(series_id, issue)
  pulled = min(copies, line.size)
  delivery_id = tx.new_id()
  for place in 0..pulled {
    (_, reader_id) = line[place].0
    @pulls.insert((reader_id, series_id, issue), Pull { delivery_id, set_aside_at: tx.now })
  }

  delivery = Delivery {
    series_id,
    issue,
    copies,
    source,
    pulled,
    clerk_id: tx.user_id,
    received_at: tx.now,
  }

  @deliveries.insert(delivery_id, delivery)
  delivery_id
}
