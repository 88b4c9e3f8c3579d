// The series that the shop carries. Everyone who is signed in sees them, and clerks keep the list.
import calls { Edit, Seen }
import extra/text_order
import server/backend { Staff, Tx, User }
import ../share/comics { IssueNumber, Series }
import ./roles { is_clerk, Role }
import ./state { own_folder, State }

pub data Listing { key id: Text, series: Series }

// A series, with what can change about it as the shop goes about its day.
pub data Entry {
  listing: Listing,
  latest_issue: Int?,
  next_issue: IssueNumber?,
  is_followed: Bool,
  may_remove: Bool,
}

fn Entry.new(db: State, user: User, id: Str) -> Entry {
  // Neither of these may tell a reader that someone else follows the series.
  claim if succeeds { result.is_followed == (db.order_of(user.id, id) is not none) }
  claim if succeeds and result.may_remove { user.role >= Role.clerk.rank() }

  latest_issue = db.latest_issue(id)
  Entry {
    listing: Listing { id, series: db.series(id) },
    latest_issue,
    next_issue: IssueNumber.of((latest_issue else 0) + 1),
    is_followed: db.order_in(own_folder(user), id) is not none,
    may_remove: is_clerk(user.role) and not db.is_in_use(id),
  }
}

export query list(user: User, db: State) -> List<Entry> {
  var entries = db.catalog.all().keys().map(id => Entry(db, user, id))
  text_order.sort_by(edit entries, entry => entry.listing.series.title)
  entries
}

export query one(user: User, db: State, id: Text) -> Entry { Entry(db, user, id) }

// Returns the new series' id.
// allow(mass-assignment): A clerk may set every field of a series.
export mutation add(_: Staff, edit db: State, edit tx: Tx, series: Series) -> Text {
  id = tx.new_id()
  check_title_is_free(db, id, series.title)
  db.catalog.insert(id, series)
  id
}

// allow(mass-assignment): A clerk may set every field of a series.
export mutation update(_: Staff, edit db: State, id: Text, change: Edit<Series>) -> Series {
  series = change.over(db.series(id))
  check_title_is_free(db, id, series.title)
  db.catalog.put(id, series)
  series
}

// allow(mass-assignment): The series that is sent is only compared.
export mutation remove(_: Staff, edit db: State, seen: Seen<Listing>) {
  id = seen.value.id
  seen.check_unchanged(Listing { id, series: db.series(id) })
  if db.is_in_use(id) {
    fail calls.invalid("That series has followers or deliveries, so it stays in the catalog.")
  }

  db.catalog.remove(id)
}

fn check_title_is_free(db: State, id: Str, title: Str) {
  holders = db.catalog.all_with_key(it => it.title, state.title_key(title)).keys()
  if holders.first() is some(other_id) and not holders.has(id) {
    fail calls.invalid("The shop already carries {db.series(other_id).title}.", field: "title")
  }
}
