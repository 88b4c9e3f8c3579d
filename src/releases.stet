// What the page calls for a clerk to pass on the copies that nobody will collect. releasing.stet
// edits the tables.
import calls
import extra/text_order
import server/backend { Now, Staff, Tx }
import ./account { Reader }
import ./state { Choice, database, Ground, Move, State }

pub data Candidate { choice: Choice, comic: Text, ground: Ground, is_mail_unsent: Bool }

// The copies that can be released from a folder. This and the next read the store themselves, since
// a query that takes `db` can't see the accounts.
export query candidates(clerk: Staff, now: Now, reader_id: Text) -> List<Candidate> {
  db = database.state()
  var found = db.releasable(db.folder_of(clerk, reader_id), database.members(), now)
  text_order.sort_by(edit found, ((key, _)) => db.title_of(key))
  found.map(((key, ground)) => {
    pull = db.pull(clerk, key)
    Candidate {
      choice: Choice { series_id: key.1, issue: key.2, delivery_id: pull.delivery_id },
      comic: db.comic_name(key.1, key.2),
      ground,
      is_mail_unsent: pull.is_mail_unsent(),
    }
  })
}

// Where a copy goes. With no reader, it's for the shelf.
pub data Routing { choice: Choice, comic: Text, to: Reader? }

// What a clerk is shown before they confirm. `unmailed` names the copies for which `is_mail_unsent`
// is true. It keeps that name since it's part of the reply.
pub data Preview { routings: List<Routing>, unmailed: List<Text> }

export query preview(clerk: Staff, now: Now, reader_id: Text, chosen: List<Choice>) -> Preview {
  (db, accounts) = (database.state(), database.members())
  routings = chosen.map(choice => {
    Routing(db, choice, db.destination(clerk, accounts, now, reader_id, choice))
  })

  unmailed = routings
    .filter(
      it => db.pull(clerk, (reader_id, it.choice.series_id, it.choice.issue)).is_mail_unsent()
    )
    .map(it => it.comic)
  Preview { routings, unmailed }
}

fn Routing.new(db: State, choice: Choice, to: Text?) -> Routing {
  Routing {
    choice,
    comic: db.comic_name(choice.series_id, choice.issue),
    to: to.map(reader_id => Reader(db, reader_id)),
  }
}

// `moves` says where the clerk was shown that each copy would go. Returns the release's id.
export mutation confirm(
  clerk: Staff,
  edit db: State,
  edit tx: Tx,
  reader_id: Text,
  moves: List<Move>,
) -> Text {
  db.release(edit tx, clerk, reader_id, moves)
}

// The list to sort a release by.
pub data Receipt { from: Reader, clerk: Text, released_at: Moment, routings: List<Routing> }

export query receipt(clerk: Staff, db: State, id: Text) -> Receipt {
  var released = db.released_together(clerk, id)
  text_order.sort_by(edit released, ((key, _)) => db.title_of(key))
  ((from, _, _), first) = released.first() else fail calls.not_found("There's no such release.")
  Receipt {
    from: Reader(db, from),
    clerk: Reader(db, first.clerk_id).name,
    released_at: first.released_at,
    routings: released.map((((_, series_id, issue), release)) => {
      Routing(db, Choice { series_id, issue, delivery_id: release.delivery_id }, release.to)
    }),
  }
}
