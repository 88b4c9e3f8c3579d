// What the shop's readers are waiting for, so that a clerk knows what to order.
part true_demand

import fields
import extra/text_order
import server/backend { Staff }
import ../share/comics { Series, Span }
import ./account { Reader }
import ./folders
import ./runs { Stretch }
import ./state { State }

pub data Follower { reader: Reader, span: Span, since: Moment, stretches: List<Stretch> }

// The longest-standing come first.
export query followers(clerk: Staff, db: State, series_id: Text) -> List<Follower> {
  claim if succeeds {
    every it in result { folders.draws_run(it.stretches, db, it.reader.id, series_id) }
  }

  claim if succeeds {
    every issue: Int {
      result.count(it => db.is_owed(it.reader.id, series_id, issue))
        == db.count_lacking(series_id, issue)
    }
  }

  line = db.followers_of(clerk, series_id)
  shown = line.map(((reader_id, order)) => Follower {
    reader: Reader(db, reader_id),
    span: order.span,
    since: order.since,
    stretches: folders.stretches_in(db, db.folder_of(clerk, reader_id), series_id),
  })

  prove every i in 0..line.size { shown[i].reader.id == line[i].0 }
  shown
}

// Issues in a row, of each of which the shop needs the same number of copies. `shelved` is how many
// were last known to be on the shelf, though they may have been sold since.
pub data Need {
  series_id: Text,
  title: Text,
  publisher: Text,
  first: Int,
  last: Int,
  copies: Int,
  shelved: Int,
}

pub Need is fields.Fields

fn Need.new(series_id: Str, series: Series, issue: Int, copies: Int, shelved: Int = 0) -> Need {
  Series { title, publisher, .. } = series
  Need { series_id, title, publisher, first: issue, last: issue, copies, shelved }
}

pub data Needs { gaps: List<Need> = [], next_issues: List<Need> = [] }

export query needs(clerk: Staff, db: State) -> Needs {
  claim if succeeds {
    every id: Text {
      every issue: Int {
        asked_for(result.gaps, id, issue)
          == if db.catalog.row(id) is none { 0 } else { true_gap(db, id, issue) }
      }
    }
  }

  claim if succeeds {
    every row in result.next_issues { is_for_next_issue(row, db) }
  }

  claim if succeeds {
    every id: Text {
      db.catalog.row(id) is none or lists_next_issue(result.next_issues, db, id)
    }
  }

  var catalog = db.catalog.all().to_list(), found = Needs {}
  text_order.sort_by(edit catalog, ((_, series)) => series.title)
  prove every id: Text {
    (db.catalog.row(id) is not none) == any i in 0..catalog.size { catalog[i].0 == id }
  }

  prove every j in 0..catalog.size {
    every i in 0..j { catalog[i].0 != catalog[j].0 }
  }

  for done, (series_id, series) in catalog {
    invariant every id: Text {
      every issue: Int {
        asked_for(found.gaps, id, issue)
          == if any i in 0..done { catalog[i].0 == id } { true_gap(db, id, issue) } else { 0 }
      }
    }

    invariant every row in found.next_issues { is_for_next_issue(row, db) }
    invariant every i in 0..done { lists_next_issue(found.next_issues, db, catalog[i].0) }

    found.gaps.append(gap_rows(db, clerk, series_id, series))
    if next_row(db, clerk, series_id, series) is some(row) { found.next_issues.push(row) }
  }

  found
}

fn gap_rows(db: State, clerk: Staff, series_id: Str, series: Series) -> List<Need> {
  claim if succeeds {
    every id: Text {
      every issue: Int {
        asked_for(result, id, issue) == if id == series_id { true_gap(db, id, issue) } else { 0 }
      }
    }
  }

  shelf = shelf_counts(shelf_changes(db, clerk, series_id))
  counts = gap_counts(db, clerk, series_id)
  var rows = List<Need>()
  for issue, copies in counts {
    invariant every id: Text {
      every other: Int {
        asked_for(rows, id, other)
          == if id == series_id and 0 <= other < issue { counts[other] } else { 0 }
      }
    }

    add_need(edit rows, Need(series_id, series, issue, copies, shelf.get(issue) else 0))
  }

  rows
}

fn next_row(db: State, clerk: Staff, series_id: Str, series: Series) -> Need? {
  claim if result is some(row) { row.series_id == series_id and is_for_next_issue(row, db) }
  claim every reader_id: Text {
    every issue: Int {
      if db.awaits(reader_id, series_id, issue) { result is some(row) and row.first <= issue }
    }
  }

  next = try db.awaited_issue(clerk, series_id)
  Need(series_id, series, next, db.readers_in_line(clerk, series_id, next).size)
}

// How many followers are missing each issue, by its number.
fn gap_counts(db: State, clerk: Staff, series_id: Str) -> List<Int> {
  claim if succeeds {
    every issue: Size { (issue < result.size) == db.has_reached(series_id, issue) }
  }

  claim if succeeds {
    every issue in 0..result.size { result[issue] == db.count_lacking(series_id, issue) }
  }

  latest = db.latest_issue(series_id) else return []
  line = followers(clerk, db, series_id)
  var counts = List.filled(latest + 1, 0)
  for done, follower in line {
    invariant every issue in 0..counts.size {
      counts[issue] == line[..done].count(it => db.is_owed(it.reader.id, series_id, issue))
    }

    prove every issue in 0..counts.size {
      shows_missing(follower.stretches, issue) == db.is_owed(follower.reader.id, series_id, issue)
    }

    count_gaps(edit counts, follower.stretches)
  }

  counts
}

// Adds one to the count of each issue that's missing from this run.
fn count_gaps(edit counts: List<Int>, run: [Stretch]) {
  proved require runs.are_tidy(run)
  claim counts.size == old counts.size
  claim every issue in 0..counts.size {
    counts[issue] == (old counts)[issue] + if shows_missing(run, issue) { 1 } else { 0 }
  }

  for gap in run {
    if gap.status is not :missing { continue }
    for issue in gap.first..gap.last + 1 { counts[issue] += 1 }
  }
}

// What a delivery or a release did to the shelf.
data ShelfChange { id: Text, issue: Int, taken: Int = 0, added: Int }

// Oldest first. A released copy only counts from its release, and not from its delivery.
fn shelf_changes(db: State, clerk: Staff, series_id: Str) -> List<ShelfChange> {
  var changes = db.deliveries_of_series(clerk, series_id).map(((id, delivery)) => ShelfChange {
    id,
    issue: delivery.issue,
    taken: if delivery.source is :shelf { delivery.copies } else { 0 },
    added: delivery.copies - delivery.given_out(),
  })

  for ((_, _, issue), release) in db.releases_of_series(clerk, series_id) {
    if release.to is none {
      changes.push(ShelfChange { id: release.id, issue, added: 1 })
    }
  }

  changes.sorted_by(change => change.id)
}

// Copies that a clerk took from the shelf were counted when they went there, if the app knew of
// them.
fn shelf_counts(changes: [ShelfChange]) -> Map<Int, Int> {
  var counts = Map<Int, Int>()
  for change in changes {
    left = max(0, (counts.get(change.issue) else 0) - change.taken)
    counts[change.issue] = left + change.added
  }

  counts
}

// Extends the last row instead, if that says the same of the issue before.
fn add_need(edit rows: List<Need>, need: Need) {
  proved require need.first == need.last and every row in rows { row.first <= row.last }
  claim every row in rows { row.first <= row.last }
  claim every id: Text {
    every issue: Int {
      asked_for(rows, id, issue)
        == asked_for(old rows, id, issue)
          + if id == need.series_id and issue == need.first { need.copies } else { 0 }
    }
  }

  if need.copies == 0 { return }
  if rows.last() is some(previous)
      and previous == Need { ..need, first: previous.first, last: need.first - 1 } {
    rows[rows.size - 1].last = need.last
  } else {
    rows.push(need)
  }
}
