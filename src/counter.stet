// At the counter, a clerk finds a reader's folder and hands over what's in it.
import calls { Seen }
import fields
import server/backend { Now, Staff, Tx }
import ./folders { Comic, Contents, PulledCopy }
import ./state { database, State }

pub data FolderSummary {
  reader_id: Text,
  name: Text,
  number: Int,
  waiting: Int,
  waiting_since: Moment?,
  releasable: Int,
  due_last_call: Int,
  following: Int,
}

pub FolderSummary is fields.Fields

// This reads the store itself, since a query that takes `db` can't see the accounts.
export query list(clerk: Staff, now: Now) -> List<FolderSummary> {
  (db, accounts) = (database.state(), database.members())
  db.labels.all().to_list().map(((reader_id, label)) => {
    folder = db.folder_of(clerk, reader_id)
    times = db.waiting_in(folder).map(((_, pull)) => pull.set_aside_at)
    FolderSummary {
      reader_id,
      name: label.name,
      number: label.number,
      waiting: times.size,
      waiting_since: times.min(),
      releasable: db.releasable(folder, accounts, now).size,
      due_last_call: db.due_last_call(folder, accounts, now).size,
      following: db.order_count(folder),
    }
  })
}

export query open(clerk: Staff, db: State, reader_id: Text) -> Contents {
  folders.contents_of(db, db.folder_of(clerk, reader_id))
}

// The last copy that the reader picked up, and any others from the 24 hours before that.
export query last_visit(clerk: Staff, db: State, reader_id: Text) -> List<Comic> {
  var picked_up = db.picked_up_from(db.folder_of(clerk, reader_id))
  latest = picked_up.filter_map(((_, pull)) => pull.picked_up_at).max() else return []
  picked_up.retain(((_, pull)) => pull.picked_up_at is some(at) and latest - at < 24h)
  picked_up.map(((key, pull)) => Comic(db, key, pull))
}

// `seen` is the folder as the clerk was shown it, and `ticked` names the copies that are leaving,
// by their deliveries. Either all of those are marked or none.
export mutation pick_up(
  clerk: Staff,
  edit db: State,
  edit tx: Tx,
  seen: Seen<List<PulledCopy>>,
  ticked: List<Text>,
) {
  current = seen.value.map(shown => as_saved(db, clerk, shown))
  if current.any(it => it.picked_up_at is not none) {
    fail calls.invalid("One of those copies has already been picked up. Check the folder again.")
  }

  seen.check_unchanged(current)
  leaving = current.filter(it => ticked.has(it.delivery_id))
  db.mark_picked_up(clerk, leaving.map(it => it.key()), tx.now)
}

export mutation put_back(clerk: Staff, edit db: State, seen: Seen<PulledCopy>) {
  seen.check_unchanged(as_saved(db, clerk, seen.value))
  db.mark_picked_up(clerk, [seen.value.key()], none)
}

fn as_saved(db: State, clerk: Staff, shown: PulledCopy) -> PulledCopy {
  PulledCopy(shown.key(), db.pull(clerk, shown.key()))
}
