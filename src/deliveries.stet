// Clerks enter copies as they arrive, and are told where each one goes.
import calls { Seen }
import fields
import text_search
import extra/data_table { Query, ServerPage }
import server/backend { Staff, Tx }
import ../share/comics { IssueNumber, Quantity, Series, Source }
import ./account { Reader }
import ./state { State }

pub data Arrival {
  series_id: Text,
  issue: IssueNumber,
  copies: Quantity,
  source: Source = :shipment,
}

// One of a delivery's copies that was released. With no reader in `to`, it went to the shelf.
pub data Released { key id: Text, from: Reader, to: Reader?, clerk: Text, released_at: Moment }

// A follower whose order would start past the series' next issue, though it doesn't now.
pub data LateStart { reader: Reader, first: Int }

// If the delivery were corrected to this number, or with none, undone.
fn late_starts(db: State, clerk: Staff, id: Str, to: IssueNumber?) -> List<LateStart> {
  db.starting_late(clerk, id, to)
    .map(((reader_id, first)) => LateStart { reader: Reader(db, reader_id), first })
}

// How to sort a delivery, and where its copies are now. The two fields that begin with `first` are
// easily mixed up, and keep their names since they're part of the reply.
pub data Slip {
  arrival: Arrival,
  first_entered_as: Quantity?,  // a count, if it's been lowered: "2 copies, first entered as 3"
  first_issue: IssueNumber,     // a number: "First entered as #12"
  series: Series,
  clerk: Text,
  received_at: Moment,
  folders: List<Reader>,  // by number, as they stand in the shop
  for_shelf: Int,
  releases: List<Released>,     // oldest first
  still_in_line: List<Reader>,  // as of now, with whoever is next first
  undo_refusal: Text?,
  no_longer_ordering: List<Reader>,  // those in `folders` whose copy an undo would take for good
}

// Returns the delivery's id.
export mutation receive(_: Staff, edit db: State, edit tx: Tx, arrival: Arrival) -> Text {
  db.receive(edit tx, arrival.series_id, arrival.issue, arrival.copies, arrival.source)
}

// What a clerk is shown before they undo a delivery.
pub data Undoing { slip: Slip, late_starts: List<LateStart> }

export query undoing(clerk: Staff, db: State, id: Text) -> Undoing {
  Undoing { slip: slip(clerk, db, id), late_starts: late_starts(db, clerk, id, none) }
}

// `warned_of` has the ids of the readers whom the clerk's warning named.
export mutation undo(clerk: Staff, edit db: State, id: Text, warned_of: List<Text>) {
  db.undo_delivery(clerk, id, warned_of)
}

// What a clerk is shown before they lower a count.
pub data Lowering {
  from: Quantity,
  losing: List<Reader>,  // by number, as they stand in the shop
}

// This is refused whenever `lower` would be.
export query lowering(clerk: Staff, db: State, id: Text, to: Quantity) -> Lowering {
  losing = db.copies_beyond(clerk, id, to).map(key => Reader(db, key.0))
  Lowering {
    from: db.delivery(clerk, id).copies,
    losing: losing.sorted_by(reader => reader.folder_number),
  }
}

// Counts only go down, so if `from` is still the count, the same folders lose a copy as the clerk
// was shown.
export mutation lower(clerk: Staff, edit db: State, id: Text, from: Seen<Quantity>, to: Quantity) {
  from.check_unchanged(
    db.delivery(clerk, id).copies,
    message: "Someone has changed this count meanwhile, so nothing was saved.",
  )
  db.lower_count(clerk, id, to)
}

// A delivery's number, as a clerk is shown it before they correct it. It may be corrected and then
// corrected back, which only the id tells.
pub data Numbering { issue: IssueNumber, correction_id: Text? }

fn Numbering.new(delivery: state.Delivery) -> Numbering {
  Numbering { issue: delivery.issue, correction_id: delivery.correction?.id }
}

// What a clerk is shown before they correct a number. Only `from` is sent back, since the names
// are just warnings.
pub data Correcting {
  from: Numbering,
  still_lacking: List<Reader>,  // if there are copies for the shelf, with whoever is next first
  late_starts: List<LateStart>,
}

// This is refused whenever `correct` would be.
export query correcting(clerk: Staff, db: State, id: Text, to: IssueNumber) -> Correcting {
  db.check_correction(clerk, id, to)
  Correcting {
    from: Numbering(db.delivery(clerk, id)),
    still_lacking: db.still_lacking(clerk, id, to).map(reader_id => Reader(db, reader_id)),
    late_starts: late_starts(db, clerk, id, to),
  }
}

export mutation correct(
  clerk: Staff,
  edit db: State,
  edit tx: Tx,
  id: Text,
  from: Seen<Numbering>,
  to: IssueNumber,
) {
  from.check_unchanged(
    Numbering(db.delivery(clerk, id)),
    message: "Someone has corrected this number meanwhile, so nothing was saved.",
  )
  db.correct_issue(edit tx, clerk, id, to)
}

export query slip(clerk: Staff, db: State, id: Text) -> Slip {
  claim if succeeds {
    every reader_id: Text {
      (any reader in result.folders { reader.id == reader_id }) == db.was_served(reader_id, id)
    }
  }

  claim if succeeds and db.is_valid() {
    db.in_folders(id) + result.for_shelf == result.arrival.copies
  }

  delivery = db.delivery(clerk, id)
  state.Delivery { series_id, issue, copies, source, .. } = delivery
  var folders = db.readers_served_by(clerk, id).map(reader_id => Reader(db, reader_id))
  folders.sort_by(reader => reader.folder_number)
  at_risk = Set.of(db.no_longer_ordering(clerk, id))
  no_longer_ordering = folders.filter(reader => at_risk.has(reader.id))

  Slip {
    arrival: Arrival { series_id, issue, copies, source },
    first_entered_as: delivery.first_entered_as,
    first_issue: delivery.first_issue(),
    series: db.series(series_id),
    clerk: Reader(db, delivery.clerk_id).name,
    received_at: delivery.received_at,
    folders,
    undo_refusal: db.undo_refusal(clerk, id),
    no_longer_ordering,
    for_shelf: delivery.for_shelf(),
    releases: db.releases_from(clerk, id).map(((key, release)) => Released {
      id: release.id,
      from: Reader(db, key.0),
      to: release.to.map(reader_id => Reader(db, reader_id)),
      clerk: Reader(db, release.clerk_id).name,
      released_at: release.released_at,
    }),
    still_in_line: db.readers_in_line(clerk, series_id, issue)
      .map(reader_id => Reader(db, reader_id)),
  }
}

// The followers who lack an issue, with whoever is next first.
pub data Line { readers: List<Reader>, last_received: Moment? }

export query line(clerk: Staff, db: State, series_id: Text, issue: Int) -> Line {
  Line {
    readers: db.readers_in_line(clerk, series_id, issue).map(id => Reader(db, id)),
    last_received: db.deliveries_of(clerk, series_id, issue).last()?.received_at,
  }
}

pub data Logged {
  id: Text,
  comic: Text,
  received_at: Moment,
  source: Source,
  copies: Int,
  pulled: Int,
  for_shelf: Int,
}

pub Logged is fields.Fields

export query log(clerk: Staff, db: State, query: Query) -> ServerPage<Logged> {
  words = query.search_words()
  var rows = List<Logged>()
  for (id, delivery) in reverse db.all_deliveries(clerk) {
    state.Delivery { series_id, issue, received_at, source, copies, pulled, .. } = delivery
    comic = db.comic_name(series_id, issue)
    if words.all(word => text_search.contains(comic, word)) {
      rows.push(Logged {
        id,
        comic,
        received_at,
        source,
        copies,
        pulled,
        for_shelf: delivery.for_shelf(),
      })
    }
  }

  query.page_of(rows)
}
