// What's in a reader's folder, and how each of their runs stands.
import extra/text_order
import server/backend { User }
import ../share/comics { Series }
import ./account { Reader }
import ./orders { Standing }
import ./runs { Status, Stretch }
import ./state { Folder, own_folder, Pull, PullKey, State }

// A series that a reader follows, or has issues of.
pub data Run { key series_id: Text, series: Series, standing: Standing?, stretches: List<Stretch> }

// One reader's copy of an issue. A clerk's page sends this back to say which copy they saw.
pub data PulledCopy {
  reader_id: Text,
  series_id: Text,
  issue: Int,
  delivery_id: Text,
  picked_up_at: Moment?,
}

// A copy, with the rest of what's shown for it.
pub data Comic { pulled: PulledCopy, name: Text, series: Series, set_aside_at: Moment }

pub data Contents { reader: Reader, waiting: List<Comic>, runs: List<Run> }

export query mine(user: User, db: State) -> Contents { contents_of(db, own_folder(user)) }

export query my_run(user: User, db: State, series_id: Text) -> Run {
  run_in(db, own_folder(user), series_id)
}

pub fn contents_of(db: State, folder: Folder) -> Contents {
  // No folder is ever refused for naming a series that the shop no longer carries.
  claim if db.is_valid() { succeeds }

  var all_runs = db.series_in(folder).map(series_id => run_in(db, folder, series_id))
  text_order.sort_by(edit all_runs, run => run.series.title)
  all_runs.sort_by(run => run.standing is none)  // Those that were dropped go last.
  var waiting = db.waiting_in(folder).map(((key, pull)) => Comic(db, key, pull))
  text_order.sort_by(edit waiting, comic => comic.series.title)
  Contents { reader: Reader(db, folder.reader_id), waiting, runs: all_runs }
}

pub fn PulledCopy.new(key: PullKey, pull: Pull) -> PulledCopy {
  (reader_id, series_id, issue) = key
  Pull { delivery_id, picked_up_at, .. } = pull
  PulledCopy { reader_id, series_id, issue, delivery_id, picked_up_at }
}

pub fn Comic.new(db: State, key: PullKey, pull: Pull) -> Comic {
  pulled = PulledCopy(key, pull)
  series = db.series(pulled.series_id)
  Comic { pulled, name: "{series.title} #{pulled.issue}", series, set_aside_at: pull.set_aside_at }
}

fn run_in(db: State, folder: Folder, series_id: Str) -> Run {
  Run {
    series_id,
    series: db.series(series_id),
    standing: orders.standing_in(db, folder, series_id),
    stretches: stretches_in(db, folder, series_id),
  }
}

pub fn stretches_in(db: State, folder: Folder, series_id: Str) -> List<Stretch> {
  claim draws_run(result, db, folder.reader_id, series_id)

  span = db.order_in(folder, series_id)?.span
  latest = db.latest_issue(series_id)
  prove every issue: Int {
    db.has_reached(series_id, issue) == (latest is some(it) and issue <= it)
  }

  facts = runs.Facts { span, held: held_in(db, folder, series_id), latest }
  prove every issue: Int {
    facts.status(issue) == true_status(db, folder.reader_id, series_id, issue)
  }

  facts.stretches()
}

// The issues that a reader has, at home or in their folder.
fn held_in(db: State, folder: Folder, series_id: Str) -> Map<Int, Status> {
  claim every issue: Int {
    result.get(issue) == how_held(db, folder.reader_id, series_id, issue)
  }

  (found, pulls) = (db.found_issues(folder, series_id), db.pulls_in(folder, series_id))
  var held = Map<Int, Status>()
  for done, issue in found {
    invariant every other: Int {
      held.get(other) == if found[..done].has(other) { some(Status.found) } else { none }
    }

    held[issue] = :found
  }

  spec crossed_off = held
  for done, ((_, _, issue), pull) in pulls {
    invariant every other: Int {
      held.get(other)
        == if any i in 0..done { pulls[i].0.2 == other } {
          how_held(db, folder.reader_id, series_id, other)
        } else {
          crossed_off.get(other)
        }
    }

    held[issue] = if pull.picked_up_at is none { :waiting } else { :picked_up }
  }

  held
}

// ## What a reader should be shown, which the claims above compare with the code

pub spec fn how_held(db: State, reader_id: Str, series_id: Str, issue: Int) -> Status? {
  if db.copy_of(reader_id, series_id, issue) is some(pull) {
    return if pull.picked_up_at is none { :waiting } else { :picked_up }
  }

  if db.has_crossed_off(reader_id, series_id, issue) { :found } else { none }
}

// An issue's status, from the brief and the saved rows. It's none if it's no part of the run.
pub spec fn true_status(db: State, reader_id: Str, series_id: Str, issue: Int) -> Status? {
  if how_held(db, reader_id, series_id, issue) is some(status) { return status }
  span = try db.order_of(reader_id, series_id)?.span
  if issue < span.first or (span.last is some(last) and issue > last) { return none }
  if db.has_reached(series_id, issue) { return :missing }
  is_next = issue == span.first or db.has_reached(series_id, issue - 1)
  if span.last is not none or is_next { :to_come } else { none }
}

// Each issue of the run is drawn once, with its true status, and no other issue is.
pub spec fn draws_run(stretches: [Stretch], db: State, reader_id: Str, series_id: Str) -> Bool {
  runs.are_tidy(stretches)
    and (every stretch in stretches {
      every issue in stretch.first..=stretch.last {
        true_status(db, reader_id, series_id, issue) == stretch.status
      }
    })
    and (every issue: Int {
      true_status(db, reader_id, series_id, issue) is none or runs.is_drawn(stretches, issue)
    })
}
