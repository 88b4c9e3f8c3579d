// What the wanted list should ask for. The claims in demand.stet compare the code with this.
part of demand

// How many copies of one issue these rows ask for.
pub spec fn asked_for(rows: [Need], series_id: Str, issue: Int) -> Int {
  rows.sum(row => if row.series_id == series_id and row.first <= issue <= row.last {
    row.copies
  } else {
    0
  })
}

// One copy for each follower who lacks the issue, once the shop has received it or a later one.
pub spec fn true_gap(db: State, series_id: Str, issue: Int) -> Int {
  if issue >= 0 and db.has_reached(series_id, issue) {
    db.count_lacking(series_id, issue)
  } else {
    0
  }
}

pub spec fn is_for_next_issue(row: Need, db: State) -> Bool {
  row.first == row.last
    and row.first <= 9_999
    and row.copies > 0
    and not db.has_reached(row.series_id, row.first)
    and row.copies == db.count_lacking(row.series_id, row.first)
}

// Nobody is left out: whatever a reader awaits, there's a row for that issue or an earlier one.
pub spec fn lists_next_issue(rows: [Need], db: State, series_id: Str) -> Bool {
  every reader_id: Text {
    every issue: Int {
      if db.awaits(reader_id, series_id, issue) {
        any row in rows { row.series_id == series_id and row.first <= issue }
      }
    }
  }
}

spec fn shows_missing(stretches: [Stretch], issue: Int) -> Bool {
  any stretch in stretches {
    stretch.status is :missing and stretch.first <= issue <= stretch.last
  }
}
