// What a reader should be shown, written from SPEC.md. The claims in folders.stet compare the
// code with this. It reads nobody's orders, copies or crossed-off issues but that reader's.
part of folders

pub spec fn how_held(db: State, reader_id: Str, series_id: Str, issue: Int) -> Status? {
  if db.copy_of(reader_id, series_id, issue) is some(pull) {
    return if pull.picked_up_at is none { :waiting } else { :picked_up }
  }

  if db.has_passed_on(reader_id, series_id, issue) { return :passed_on }
  if db.has_crossed_off(reader_id, series_id, issue) { :found } else { none }
}

// An issue's status, from SPEC.md and the saved rows. It's none if it's no part of the run.
pub spec fn true_status(db: State, reader_id: Str, series_id: Str, issue: Int) -> Status? {
  if how_held(db, reader_id, series_id, issue) is some(status) { return status }
  span = try db.order_of(reader_id, series_id)?.span
  if issue < span.first or (span.last is some(last) and issue > last) { return none }
  if db.has_reached(series_id, issue) { return :missing }
  if span.last is not none or is_next(db, reader_id, series_id, issue) { :to_come } else { none }
}

pub spec fn is_next(db: State, reader_id: Str, series_id: Str, issue: Int) -> Bool {
  db.awaits(reader_id, series_id, issue)
    and every other: Int { other >= issue or not db.awaits(reader_id, series_id, other) }
}

// Each issue of the run is drawn once, with its true status, and no other issue is.
pub spec fn draws_run(stretches: [Stretch], db: State, reader_id: Str, series_id: Str) -> Bool {
  runs.are_tidy(stretches)
    and (every stretch in stretches {
      every issue in stretch.first..=stretch.last {
        true_status(db, reader_id, series_id, issue) == stretch.status
      }
    })
    and (every issue: Int {
      true_status(db, reader_id, series_id, issue) is none or runs.is_drawn(stretches, issue)
    })
}

// This leaves out the place in line, which is the one thing that depends on other readers.
pub spec fn is_run_of(run: Run, db: State, reader_id: Str) -> Bool {
  opaque

  (shown, saved) = (run.standing?.order, db.order_of(reader_id, run.series_id))
  db.catalog.row(run.series_id) == run.series
    and shown?.span == saved?.span
    and shown?.since == saved?.since
    and (if shown is some(order) { order.series_id == run.series_id })
    and draws_run(run.stretches, db, reader_id, run.series_id)
}

pub spec fn is_folder_of(contents: Contents, db: State, reader_id: Str) -> Bool {
  contents.reader.id == reader_id
    and lists_runs(contents.runs, db, reader_id)
    and lists_waiting(contents.waiting, db, reader_id)
}

pub spec fn lists_runs(shown: [Run], db: State, reader_id: Str) -> Bool {
  (every run in shown {
    db.has_run(reader_id, run.series_id) and is_run_of(run, db, reader_id)
  })
    and (every id: Text {
      if db.has_run(reader_id, id) {
        any run in shown { run.series_id == id }
      }
    })
}

pub spec fn lists_waiting(shown: [Comic], db: State, reader_id: Str) -> Bool {
  (every comic in shown {
    comic.pulled.reader_id == reader_id
      and how_held(db, reader_id, comic.pulled.series_id, comic.pulled.issue) == :waiting
  })
    and (every key: (Text, Int) {
      if how_held(db, reader_id, key.0, key.1) == :waiting {
        any comic in shown {
          comic.pulled.series_id == key.0 and comic.pulled.issue == key.1
        }
      }
    })
}
