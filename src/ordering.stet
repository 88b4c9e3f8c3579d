// How standing orders begin, change and end.
part of state

pub fn State.follow(edit self, tx: Tx, series_id: Str, span: Span) {
  title = @series(series_id).title
  if @orders.has((series_id, tx.user_id)) { fail calls.invalid("You already follow {title}.") }

  @last_ticket += 1
  @orders.insert((series_id, tx.user_id), Order { span, ticket: @last_ticket, since: tx.now })
}

pub fn State.change_order(edit self, tx: Tx, series_id: Str, span: Span) {
  _ = @orders.update((series_id, tx.user_id), order => { order.span = span })
}

pub fn State.drop_order(edit self, tx: Tx, series_id: Str) {
  @orders.remove((series_id, tx.user_id))
}

// For a reader who has left, so that scarce copies stop going to a folder that nobody will collect.
pub fn State.drop_all_orders(edit self, _clerk: Staff, reader_id: Str) {
  for key in @orders.all_with_key(it => it.reader, reader_id).keys() { @orders.remove(key) }
}
