// What's in a reader's folder, and how each of their runs stands.
import extra/text_order
import server/backend { User }
import ../share/comics { Series }
import ./account { Reader }
import ./orders { Standing }
import ./runs { Status, Stretch }
import ./state { Folder, own_folder, Pull, PullKey, State }

// A series that a reader follows, or has issues of.
pub data Run { key series_id: Text, series: Series, standing: Standing?, stretches: List<Stretch> }

// One reader's copy of an issue. A clerk's page sends this back to say which copy they saw.
pub data PulledCopy {
  reader_id: Text,
  series_id: Text,
  issue: Int,
  delivery_id: Text,
  picked_up_at: Moment?,
}

// A copy, with the rest of what's shown for it.
pub data Comic { pulled: PulledCopy, name: Text, series: Series, set_aside_at: Moment }

pub data Contents { reader: Reader, waiting: List<Comic>, runs: List<Run> }

export query mine(user: User, db: State) -> Contents { contents_of(db, own_folder(user)) }

export query my_run(user: User, db: State, series_id: Text) -> Run {
  run_in(db, own_folder(user), series_id)
}

pub fn contents_of(db: State, folder: Folder) -> Contents {
  // No folder is ever refused for naming a series that the shop no longer carries.
  claim if db.is_valid() { succeeds }

  var all_runs = db.series_in(folder).map(series_id => run_in(db, folder, series_id))
  text_order.sort_by(edit all_runs, run => run.series.title)
  all_runs.sort_by(run => run.standing is none)  // Those that were dropped go last.
  var waiting = db.waiting_in(folder).map(((key, pull)) => Comic(db, key, pull))
  text_order.sort_by(edit waiting, comic => comic.series.title)
  Contents { reader: Reader(db, folder.reader_id), waiting, runs: all_runs }
}

pub fn PulledCopy.new(key: PullKey, pull: Pull) -> PulledCopy {
  (reader_id, series_id, issue) = key
  Pull { delivery_id, picked_up_at, .. } = pull
  PulledCopy { reader_id, series_id, issue, delivery_id, picked_up_at }
}

pub fn Comic.new(db: State, key: PullKey, pull: Pull) -> Comic {
  pulled = PulledCopy(key, pull)
  series = db.series(pulled.series_id)
  Comic { pulled, name: "{series.title} #{pulled.issue}", series, set_aside_at: pull.set_aside_at }
}

fn run_in(db: State, folder: Folder, series_id: Str) -> Run {
  Run {
    series_id,
    series: db.series(series_id),
    standing: orders.standing_in(db, folder, series_id),
    stretches: stretches_in(db, folder, series_id),
  }
}

pub fn stretches_in(db: State, folder: Folder, series_id: Str) -> List<Stretch> {
  var held = Map<Int, Status>()
  for issue in db.found_issues(folder, series_id) { held[issue] = :found }
  for ((_, _, issue), pull) in db.pulls_in(folder, series_id) {
    held[issue] = if pull.picked_up_at is none { :waiting } else { :picked_up }
  }

  span = db.order_in(folder, series_id)?.span
  runs.Facts { span, held, latest: db.latest_issue(series_id) }.stretches()
}
