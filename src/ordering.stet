// How standing orders begin, change and end. orders.stet has what the page calls.
part of state

pub fn State.follow(edit self, tx: Tx, series_id: Str, span: Span) {
  claim succeeds
    == ((old @catalog).row(series_id) is not none and old @order_of(tx.user_id, series_id) is none)
  claim if succeeds { @order_of(tx.user_id, series_id)?.span == span }

  title = @series(series_id).title
  if @orders.has((series_id, tx.user_id)) { fail calls.invalid("You already follow {title}.") }

  @last_ticket += 1
  @orders.insert((series_id, tx.user_id), Order { span, ticket: @last_ticket, since: tx.now })
}

pub fn State.change_order(edit self, tx: Tx, series_id: Str, span: Span) {
  claim every key: OrderKey {
    was = (old @orders).row(key)
    @orders.row(key)
      == if key == (series_id, tx.user_id) and was is some(order) {
        some(Order { ..order, span })
      } else {
        was
      }
  }

  _ = @orders.update((series_id, tx.user_id), order => { order.span = span })
}

pub fn State.drop_order(edit self, tx: Tx, series_id: Str) {
  // The rules let a reader end any of their orders, so they wouldn't notice if this ended another.
  claim every key: OrderKey {
    @orders.row(key) == if key == (series_id, tx.user_id) { none } else { (old @orders).row(key) }
  }

  @orders.remove((series_id, tx.user_id))
}

// For a reader who has left, so that scarce copies stop going to a folder that nobody will collect.
pub fn State.drop_all_orders(edit self, _clerk: Staff, reader_id: Str) {
  // The rules let a clerk end anyone's order, so they wouldn't notice if this ended the wrong ones.
  claim every key: OrderKey {
    @orders.row(key) == if key.1 == reader_id { none } else { (old @orders).row(key) }
  }

  keys = @orders.all_with_key(it => it.reader, reader_id).keys()
  for done, key in keys {
    invariant every other: OrderKey {
      @orders.row(other) == if keys[..done].has(other) { none } else { (old @orders).row(other) }
    }

    @orders.remove(key)
  }
}

// For an issue that the reader got somewhere else, so that they aren't given a second.
pub fn State.mark_found(edit self, tx: Tx, series_id: Str, issue: IssueNumber) {
  key: PullKey = (tx.user_id, series_id, issue)
  if @finds.has(key) { return }
  if @pulls.has(key) {
    fail calls.invalid("The shop has already set #{issue} aside for you.")
  }

  if @releases.has(key) { fail calls.invalid("Your copy of #{issue} was passed on.") }
  if not @lacks(tx.user_id, series_id, issue) {
    fail calls.invalid("#{issue} isn't part of your order.")
  }

  @finds.insert(key, tx.now)
}

pub fn State.unmark_found(edit self, tx: Tx, series_id: Str, issue: Int) {
  @finds.remove((tx.user_id, series_id, issue))
}
