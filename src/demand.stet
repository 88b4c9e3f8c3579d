// What the shop's readers are waiting for, so that a clerk knows what to order.
import fields
import extra/text_order
import server/backend { Staff }
import ../share/comics { Series, Span }
import ./account { Reader }
import ./folders
import ./runs { Stretch }
import ./state { Delivery, State }

pub data Follower { reader: Reader, span: Span, since: Moment, stretches: List<Stretch> }

// The longest-standing come first.
export query followers(clerk: Staff, db: State, series_id: Text) -> List<Follower> {
  db.followers_of(clerk, series_id).map(((reader_id, order)) => Follower {
    reader: Reader(db, reader_id),
    span: order.span,
    since: order.since,
    stretches: folders.stretches_in(db, db.folder_of(clerk, reader_id), series_id),
  })
}

// Issues in a row, of each of which the shop needs the same number of copies. `shelved` is how many
// were last known to be on the shelf, though they may have been sold since.
pub data Need {
  series_id: Text,
  title: Text,
  publisher: Text,
  first: Int,
  last: Int,
  copies: Int,
  shelved: Int,
}

pub Need is fields.Fields

fn Need.new(series_id: Str, series: Series, issue: Int, copies: Int, shelved: Int = 0) -> Need {
  Series { title, publisher, .. } = series
  Need { series_id, title, publisher, first: issue, last: issue, copies, shelved }
}

pub data Needs { gaps: List<Need> = [], next_issues: List<Need> = [] }

export query needs(clerk: Staff, db: State) -> Needs {
  var catalog = db.catalog.all().to_list(), found = Needs {}
  text_order.sort_by(edit catalog, ((_, series)) => series.title)
  for (series_id, series) in catalog {
    shelf = shelf_counts(db.deliveries_of_series(clerk, series_id))
    for issue, copies in gap_counts(db, clerk, series_id) {
      add_need(edit found.gaps, Need(series_id, series, issue, copies, shelf.get(issue) else 0))
    }

    next = awaited_issue(db, clerk, series_id)
    copies = db.readers_in_line(clerk, series_id, next).size
    add_need(edit found.next_issues, Need(series_id, series, next, copies))
  }

  found
}

// A series that's new to the shop needn't be at #1, so until a copy comes, this goes by the orders.
fn awaited_issue(db: State, clerk: Staff, series_id: Str) -> Int {
  if db.latest_issue(series_id) is some(latest) { return latest + 1 }
  db.followers_of(clerk, series_id).map(((_, order)) => order.span.first).min() else 1
}

// How many followers are missing each issue, by its number.
fn gap_counts(db: State, clerk: Staff, series_id: Str) -> List<Int> {
  latest = db.latest_issue(series_id) else return []
  var counts = List.filled(latest + 1, 0)
  for follower in followers(clerk, db, series_id) {
    for gap in follower.stretches.filter(it => it.status is :missing) {
      for issue in gap.first..=gap.last { counts[issue] += 1 }
    }
  }

  counts
}

// Copies that a clerk took from the shelf were counted when they went there, if the app knew of
// them.
fn shelf_counts(deliveries: [Delivery]) -> Map<Int, Int> {
  var counts = Map<Int, Int>()
  for delivery in deliveries {
    taken = if delivery.source is :shelf { delivery.copies } else { 0 }
    left = max(0, (counts.get(delivery.issue) else 0) - taken)
    counts[delivery.issue] = left + delivery.for_shelf()
  }

  counts
}

// Extends the last row instead, if that says the same of the issue before.
fn add_need(edit rows: List<Need>, need: Need) {
  if need.copies == 0 { return }
  if rows.last() is some(previous)
      and previous == Need { ..need, first: previous.first, last: need.first - 1 } {
    rows[rows.size - 1].last = need.last
  } else {
    rows.push(need)
  }
}
