// A clerk passes on the copies that nobody will collect.
import server/backend { Now, Staff, Tx }
import ./account { Reader }
import ./state { Choice, database, Move, State }

// Where a copy goes. With no reader, it's for the shelf.
pub data Routing { choice: Choice, comic: Text, to: Reader? }

// What a clerk is shown before they confirm. This reads the store itself, since a query that takes
// `db` can't see the accounts.
export query preview(
  clerk: Staff,
  now: Now,
  reader_id: Text,
  chosen: List<Choice>,
) -> List<Routing> {
  (db, accounts) = (database.state(), database.members())
  chosen.map(choice => Routing(db, choice, db.destination(clerk, accounts, now, reader_id, choice)))
}

fn Routing.new(db: State, choice: Choice, to: Text?) -> Routing {
  Routing {
    choice,
    comic: db.comic_name(choice.series_id, choice.issue),
    to: to.map(reader_id => Reader(db, reader_id)),
  }
}

// `moves` says where the clerk was shown that each copy would go. Returns the release's id.
export mutation confirm(
  clerk: Staff,
  edit db: State,
  edit tx: Tx,
  reader_id: Text,
  moves: List<Move>,
) -> Text {
  db.release(edit tx, clerk, reader_id, moves)
}
