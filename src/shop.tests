// Steps that many scenes take. Each calls the server as the page would. One that returns an
// `ExportCall` doesn't send it, so that a test can send it late, twice or as someone else.
import calls { ExportCall, Seen }
import server/scenarios { Checkpoint, TestClient, checkpoint, move_clock, wait }
import ../share/comics { IssueNumber, Quantity, Series, Source, Span }
import ./account { joined, Reader }
import ./catalog
import ./counter
import ./deliveries { Arrival }
import ./demand
import ./folders { Comic, PulledCopy }
import ./orders { Standing }
import ./people { invited }
import ./releases
import ./state { Choice, Move }

// ## Series and orders

// Returns the clerk, and the id of Night Ferry, the shop's one series.
pub fn open_shop() -> (TestClient, Text) {
  (clerk, _) = invited("sam", :clerk)
  (clerk, add_series(clerk, "Night Ferry"))
}

pub fn add_series(clerk: TestClient, title: Str) -> Text {
  clerk.send(Server.catalog.add(Series { title }))
}

// Has someone join, and follow a series.
pub fn follower(
  name: Str,
  series_id: Str,
  first: IssueNumber = 1,
  last: IssueNumber? = none,
) -> TestClient {
  reader = joined(name)
  follow(reader, series_id, first, last)
  reader
}

pub fn three_followers(series_id: Str) -> (TestClient, TestClient, TestClient) {
  (follower("ann", series_id), follower("bo", series_id), follower("cy", series_id))
}

pub fn follow(
  reader: TestClient,
  series_id: Str,
  first: IssueNumber = 1,
  last: IssueNumber? = none,
) {
  reader.send(Server.orders.follow(series_id, Span { first, last }))
}

pub fn standing(reader: TestClient, series_id: Str) -> Standing {
  reader.send(Server.folders.my_run(series_id)).standing else panic("they don't follow it")
}

pub fn drop_series(reader: TestClient, series_id: Str) {
  reader.send(Server.orders.drop(Seen.of(standing(reader, series_id).order)))
}

// ## Deliveries

// Returns the delivery's id.
pub fn deliver(
  clerk: TestClient,
  series_id: Str,
  issue: IssueNumber,
  copies: Quantity,
  source: Source = :shipment,
) -> Text {
  clerk.send(Server.deliveries.receive(Arrival { series_id, issue, copies, source }))
}

// The call with which a clerk who saw `from` copies would lower that count.
pub fn lowering(id: Str, from: Quantity, to: Quantity) -> ExportCall<()> {
  Server.deliveries.lower(id, Seen.of(from), to)
}

// The call with which a clerk would confirm this correction, if they were asked now.
pub fn correcting(clerk: TestClient, id: Str, to: IssueNumber) -> ExportCall<()> {
  Server.deliveries.correct(id, Seen.of(clerk.send(Server.deliveries.correcting(id, to)).from), to)
}

pub fn correct(clerk: TestClient, id: Str, to: IssueNumber) {
  clerk.send(correcting(clerk, id, to))
}

// A slip in a line, such as "2 of 5: folders [ann bo], shelf 0" for a count that was lowered
// from 5.
pub fn slip_of(clerk: TestClient, id: Str) -> Text {
  slip = clerk.send(Server.deliveries.slip(id))
  first = if slip.first_entered_as is some(count) { " of {count}" } else { "" }
  "{slip.arrival.copies}{first}: folders [{names(slip.folders)}], shelf {slip.for_shelf}"
}

// The wanted list's gaps, such as "2 of 4-6, 1 shelved" for two copies each of #4 to #6.
pub fn gaps(clerk: TestClient) -> Text {
  rows = clerk.send(Server.demand.needs()).gaps
  rows.map(it => "{it.copies} of {it.first}-{it.last}, {it.shelved} shelved").join("; ")
}

pub fn names(readers: [Reader]) -> Text { readers.map(reader => reader.name).join(" ") }

// ## Folders

pub fn folder_id(reader: TestClient) -> Text { reader.send(Server.folders.mine()).reader.id }

pub fn waiting_for(reader: TestClient) -> List<Text> {
  reader.send(Server.folders.mine()).waiting.map(comic => comic.name)
}

// The reader's waiting copy of this issue, in a shop with one series.
pub fn waiting_copy(reader: TestClient, issue: Int) -> Comic {
  waiting = reader.send(Server.folders.mine()).waiting
  copy (waiting.first_where(it => it.pulled.issue == issue) else panic("it isn't waiting"))
}

pub fn run_of(reader: TestClient, series_id: Str) -> Text {
  run = reader.send(Server.folders.my_run(series_id))
  run.stretches.map(it => "{it.first}-{it.last} {it.status.name}").join(", ")
}

// The call with which a clerk would hand over all that's in this reader's folder now.
pub fn picking_up_all(reader: TestClient) -> ExportCall<()> {
  waiting = reader.send(Server.folders.mine()).waiting.map(comic => comic.pulled)
  Server.counter.pick_up(Seen.of(waiting), waiting.map(it => it.delivery_id))
}

// The first copy that the counter offers to put back.
pub fn last_pickup(clerk: TestClient, reader_id: Str) -> PulledCopy {
  copy clerk.send(Server.counter.last_visit(reader_id))[0].pulled
}

// The call with which a clerk who was shown this copy would put it back.
pub fn putting_back(shown: PulledCopy) -> ExportCall<()> { Server.counter.put_back(Seen.of(shown)) }

// ## Copies that nobody collects

// The call with which the reader would mark that copy as unwanted, or take that back.
pub fn marking(reader: TestClient, issue: Int, is_unwanted: Bool = true) -> ExportCall<()> {
  Server.folders.mark_unwanted(Seen.of(waiting_copy(reader, issue).pulled), is_unwanted)
}

// The day of each waiting copy's deadline, counted from `day_0`.
pub fn deadlines(reader: TestClient, day_0: Moment) -> Text {
  waiting = reader.send(Server.folders.mine()).waiting
  waiting
    .map(it => if it.deadline is some(at) { "{(at - day_0).ms() / 86_400_000}" } else { "-" })
    .join(" ")
}

// The text of each mail that has been sent to them, once the queue has had time to run.
pub fn mails_to(name: Str, since: Checkpoint) -> List<Text> {
  wait(10s)
  since.outgoing_calls("MAIL {name}@example.com").map(call => call.body)
}

// The folder's waiting copies of these issues, as a clerk would pick them.
pub fn choices(clerk: TestClient, reader_id: Str, issues: [Int]) -> List<Choice> {
  waiting = clerk.send(Server.counter.open(reader_id)).waiting.map(comic => comic.pulled)
  waiting
    .filter(it => issues.has(it.issue))
    .map(it => Choice { series_id: it.series_id, issue: it.issue, delivery_id: it.delivery_id })
}

// The call with which a clerk would confirm what they're shown now.
pub fn releasing(clerk: TestClient, reader_id: Str, issues: [Int]) -> ExportCall<Text> {
  shown = clerk.send(Server.releases.preview(reader_id, choices(clerk, reader_id, issues))).routings
  Server.releases.confirm(reader_id, shown.map(it => Move { choice: it.choice, to: it.to?.id }))
}

// Has the reader mark their copy as unwanted, and the clerk release it. Returns the release's id.
pub fn pass_on(clerk: TestClient, reader: TestClient, issue: Int) -> Text {
  reader.send(marking(reader, issue))
  clerk.send(releasing(clerk, folder_id(reader), [issue]))
}

// ## Time

// Sets the clock to this long after `start`. After 30 days, everyone has to sign in again.
pub fn go_to(start: Moment, later: Duration) { move_clock(start + later - shop_time()) }

pub fn shop_time() -> Moment {
  Moment.checked_from_ms(checkpoint().at) else panic("it's 2027")
}

pub fn days(count: Int) -> Duration { 24h * count }
