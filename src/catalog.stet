// The series that the shop carries. Everyone who is signed in sees them, and clerks keep the list.
import calls { Edit, Seen }
import extra/text_order
import server/backend { Staff, Tx, User }
import ../share/comics { Series }
import ./state { State }

pub data Listing { key id: Text, series: Series }

export query list(_: User, db: State) -> List<Listing> {
  var listings = db.catalog.all().map(row => Listing { id: row.key(), series: row.value() })
  text_order.sort_by(edit listings, listing => listing.series.title)
  listings
}

export query one(_: User, db: State, id: Text) -> Listing { Listing { id, series: db.series(id) } }

// Returns the new series' id.
// allow(mass-assignment): A clerk may set every field of a series.
export mutation add(_: Staff, edit db: State, edit tx: Tx, series: Series) -> Text {
  id = tx.new_id()
  check_title_is_free(db, id, series.title)
  db.catalog.insert(id, series)
  id
}

// allow(mass-assignment): A clerk may set every field of a series.
export mutation update(_: Staff, edit db: State, id: Text, change: Edit<Series>) -> Series {
  series = change.over(db.series(id))
  check_title_is_free(db, id, series.title)
  db.catalog.put(id, series)
  series
}

// allow(mass-assignment): The series that is sent is only compared.
export mutation remove(_: Staff, edit db: State, seen: Seen<Listing>) {
  id = seen.value.id
  seen.check_unchanged(Listing { id, series: db.series(id) })
  if db.is_in_use(id) {
    fail calls.invalid("That series has followers or deliveries, so it stays in the catalog.")
  }

  db.catalog.remove(id)
}

fn check_title_is_free(db: State, id: Str, title: Str) {
  (other_id, other) = db.catalog.find(it => it.title, state.title_key(title)) else return
  if other_id != id {
    fail calls.invalid("The shop already carries {other.title}.", field: "title")
  }
}
