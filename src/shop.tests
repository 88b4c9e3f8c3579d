// Steps that many scenes take. Each calls the server as the page would.
import calls { Seen }
import server/scenarios { TestClient }
import ../share/comics { IssueNumber, Quantity, Series, Span }
import ./account { joined, signed_in }
import ./catalog
import ./deliveries { Arrival }
import ./orders { Standing }

// Returns someone who can act as a clerk, and the id of Night Ferry, the shop's one series.
pub fn open_shop() -> (TestClient, Text) {
  clerk = signed_in("owner")
  (clerk, add_series(clerk, "Night Ferry"))
}

pub fn add_series(clerk: TestClient, title: Str) -> Text {
  clerk.send(Server.catalog.add(Series { title }))
}

// Has someone join, and follow a series.
pub fn follower(
  name: Str,
  series_id: Str,
  first: IssueNumber = 1,
  last: IssueNumber? = none,
) -> TestClient {
  reader = joined(name)
  follow(reader, series_id, first, last)
  reader
}

pub fn follow(
  reader: TestClient,
  series_id: Str,
  first: IssueNumber = 1,
  last: IssueNumber? = none,
) {
  reader.send(Server.orders.follow(series_id, Span { first, last }))
}

pub fn standing(reader: TestClient, series_id: Str) -> Standing {
  reader.send(Server.orders.standing(series_id)) else panic("they don't follow it")
}

pub fn drop_series(reader: TestClient, series_id: Str) {
  reader.send(Server.orders.drop(Seen.of(standing(reader, series_id).order)))
}

// Returns the delivery's id.
pub fn deliver(clerk: TestClient, series_id: Str, issue: IssueNumber, copies: Quantity) -> Text {
  clerk.send(Server.deliveries.receive(Arrival { series_id, issue, copies }))
}
