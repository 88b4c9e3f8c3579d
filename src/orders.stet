// What the page calls for a reader's own standing orders. ordering.stet edits the tables.
import calls { Edit, Seen }
import server/backend { Tx, User }
import ../share/comics { IssueNumber, Span }
import ./state { Folder, own_folder, State }

// `since` tells an order from a later one for the same issues, so a late Drop can't end that one.
pub data OwnOrder { series_id: Text, span: Span, since: Moment }

pub fn OwnOrder.new(series_id: Str, order: state.Order) -> OwnOrder {
  OwnOrder { series_id, span: order.span, since: order.since }
}

pub data Standing { order: OwnOrder, place: Int }

pub fn standing_in(db: State, folder: Folder, series_id: Str) -> Standing? {
  order = try db.order_in(folder, series_id)
  Standing { order: OwnOrder(series_id, order), place: try db.place_in_line(folder, series_id) }
}

export mutation follow(edit db: State, edit tx: Tx, series_id: Text, span: Span) {
  db.follow(tx, series_id, span)
}

export mutation change(
  user: User,
  edit db: State,
  edit tx: Tx,
  series_id: Text,
  span: Edit<Span>,
) -> Span {
  new_span = span.over(own_order(db, user, series_id).span)
  db.change_order(tx, series_id, new_span)
  new_span
}

export mutation drop(user: User, edit db: State, edit tx: Tx, seen: Seen<OwnOrder>) {
  series_id = seen.value.series_id
  seen.check_unchanged(own_order(db, user, series_id))
  db.drop_order(tx, series_id)
}

export mutation mark_found(edit db: State, edit tx: Tx, series_id: Text, issue: IssueNumber) {
  db.mark_found(tx, series_id, issue)
}

export mutation unmark_found(edit db: State, edit tx: Tx, series_id: Text, issue: Int) {
  db.unmark_found(tx, series_id, issue)
}

fn own_order(db: State, user: User, series_id: Str) -> OwnOrder {
  order = db.order_in(own_folder(user), series_id)
    else fail calls.not_found("You aren't following that series.")
  OwnOrder(series_id, order)
}
