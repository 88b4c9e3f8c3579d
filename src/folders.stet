// What's in a reader's folder, and how each of their runs stands.
part true_folder

import calls { Seen }
import extra/text_order
import server/backend { Tx, User }
import ../share/comics { Series }
import ./account { Reader }
import ./orders { Standing }
import ./runs { Status, Stretch }
import ./state { Folder, own_folder, Pull, PullKey, State }

// A series that a reader follows, or has issues of.
pub data Run { key series_id: Text, series: Series, standing: Standing?, stretches: List<Stretch> }

// The part of a saved `Pull` that a pickup or a mark depends on. The page sends it back to say
// which copy was seen, and is refused if any of it has changed.
pub data PulledCopy {
  reader_id: Text,
  series_id: Text,
  issue: Int,
  delivery_id: Text,
  picked_up_at: Moment?,
  is_unwanted: Bool,
}

// A copy as it's shown. What's outside `pulled` can change without stopping a pickup or a mark.
pub data Comic {
  pulled: PulledCopy,
  name: Text,
  series: Series,
  set_aside_at: Moment,
  deadline: Moment?,
  is_mail_unsent: Bool,  // that deadline's
}

pub data Contents { reader: Reader, waiting: List<Comic>, runs: List<Run> }

export query mine(user: User, db: State) -> Contents {
  claim if db.is_valid() { succeeds and is_folder_of(result, db, user.id) }

  contents_of(db, own_folder(user))
}

export query my_run(user: User, db: State, series_id: Text) -> Run {
  claim succeeds == (db.catalog.row(series_id) is not none)
  claim if succeeds {
    result.series_id == series_id and is_run_of(result, db, user.id)
  }

  run_in(db, own_folder(user), series_id)
}

// With false, this takes the mark back.
export mutation mark_unwanted(
  user: User,
  edit db: State,
  edit tx: Tx,
  seen: Seen<PulledCopy>,
  is_unwanted: Bool,
) {
  PulledCopy { series_id, issue, .. } = seen.value
  pull = db.pull_in(own_folder(user), series_id, issue)
    else fail calls.not_found("That copy is no longer in your folder.")
  seen.check_unchanged(PulledCopy((user.id, series_id, issue), pull))
  db.mark_unwanted(tx, series_id, issue, is_unwanted)
}

pub fn contents_of(db: State, folder: Folder) -> Contents {
  // No folder is ever refused for naming a series that the shop no longer carries.
  claim if db.is_valid() { succeeds }
  claim if succeeds { is_folder_of(result, db, folder.reader_id) }

  Contents {
    reader: Reader(db, folder.reader_id),
    waiting: comics_in(db, folder),
    runs: runs_in(db, folder),
  }
}

fn comics_in(db: State, folder: Folder) -> List<Comic> {
  claim if db.is_valid() { succeeds }
  claim if succeeds { lists_waiting(result, db, folder.reader_id) }

  pulls = db.waiting_in(folder)

  var waiting = List<Comic>()
  for done, (key, pull) in pulls {
    invariant waiting.size == done and every i in 0..done { waiting[i].pulled.key() == pulls[i].0 }

    waiting.push(Comic(db, key, pull))
  }

  prove lists_waiting(waiting, db, folder.reader_id)
  spec unsorted = waiting
  text_order.sort_by(edit waiting, comic => comic.series.title)
  prove every comic in waiting { unsorted.has(comic) }
  prove every comic in unsorted { waiting.has(comic) }
  waiting
}

fn runs_in(db: State, folder: Folder) -> List<Run> {
  claim if db.is_valid() { succeeds }
  claim if succeeds { lists_runs(result, db, folder.reader_id) }

  ids = db.series_in(folder)
  prove if db.is_valid() {
    every id in ids { db.catalog.row(id) is not none }
  }

  var all_runs = List<Run>()
  for done, id in ids {
    invariant all_runs.size == done and every i in 0..done {
      all_runs[i].series_id == ids[i] and is_run_of(all_runs[i], db, folder.reader_id)
    }

    all_runs.push(run_in(db, folder, id))
  }

  prove lists_runs(all_runs, db, folder.reader_id)
  text_order.sort_by(edit all_runs, run => run.series.title)
  prove lists_runs(all_runs, db, folder.reader_id)
  all_runs.sort_by(run => run.standing is none)  // Those that were dropped go last.
  all_runs
}

pub fn PulledCopy.new(key: PullKey, pull: Pull) -> PulledCopy {
  (reader_id, series_id, issue) = key
  Pull { delivery_id, picked_up_at, is_unwanted, .. } = pull
  PulledCopy { reader_id, series_id, issue, delivery_id, picked_up_at, is_unwanted }
}

pub fn PulledCopy.key(self) -> PullKey { (@reader_id, @series_id, @issue) }

pub fn Comic.new(db: State, key: PullKey, pull: Pull) -> Comic {
  claim succeeds == (db.catalog.row(key.1) is not none)
  claim if succeeds { result.pulled.key() == key }
  claim if succeeds { result.is_mail_unsent == (pull.unsent_call is not none) }

  pulled = PulledCopy(key, pull)
  series = db.series(pulled.series_id)
  Pull { set_aside_at, deadline, .. } = pull
  Comic {
    pulled,
    name: series.comic_name(pulled.issue),
    series,
    set_aside_at,
    deadline,
    is_mail_unsent: pull.is_mail_unsent(),
  }
}

fn run_in(db: State, folder: Folder, series_id: Str) -> Run {
  claim succeeds == (db.catalog.row(series_id) is not none)
  claim if succeeds {
    result.series_id == series_id and is_run_of(result, db, folder.reader_id)
  }

  Run {
    series_id,
    series: db.series(series_id),
    standing: orders.standing_in(db, folder, series_id),
    stretches: stretches_in(db, folder, series_id),
  }
}

pub fn stretches_in(db: State, folder: Folder, series_id: Str) -> List<Stretch> {
  claim draws_run(result, db, folder.reader_id, series_id)

  // A run only looks complete when the shop owes the reader nothing more.
  claim (any stretch in result { stretch.status is :missing | :to_come })
    == any issue in 0..=9_999 { db.is_owed(folder.reader_id, series_id, issue) }

  span = db.order_in(folder, series_id)?.span
  latest = db.latest_issue(series_id)
  prove every issue: Int {
    db.has_reached(series_id, issue) == (latest is some(it) and issue <= it)
  }

  next = db.next_issue_in(folder, series_id)
  facts = runs.Facts { span, held: held_in(db, folder, series_id), latest, next }

  facts.stretches()
}

// The issues that a reader has, at home or in their folder, or has passed on.
fn held_in(db: State, folder: Folder, series_id: Str) -> Map<Int, Status> {
  claim every issue: Int {
    result.get(issue) == how_held(db, folder.reader_id, series_id, issue)
  }

  (found, pulls) = (db.found_issues(folder, series_id), db.pulls_in(folder, series_id))
  var held = Map<Int, Status>()
  for done, issue in found {
    invariant every other: Int {
      held.get(other) == if found[..done].has(other) { some(Status.found) } else { none }
    }

    held[issue] = :found
  }

  spec crossed_off = held
  passed_on = db.passed_on_issues(folder, series_id)
  for done, issue in passed_on {
    invariant every other: Int {
      held.get(other)
        == if passed_on[..done].has(other) {
          some(Status.passed_on)
        } else {
          crossed_off.get(other)
        }
    }

    held[issue] = :passed_on
  }

  spec without_copy = held
  for done, ((_, _, issue), pull) in pulls {
    invariant every other: Int {
      held.get(other)
        == if any i in 0..done { pulls[i].0.2 == other } {
          how_held(db, folder.reader_id, series_id, other)
        } else {
          without_copy.get(other)
        }
    }

    held[issue] = if pull.picked_up_at is none { :waiting } else { :picked_up }
  }

  held
}
