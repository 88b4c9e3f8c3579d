// What the server saves. rules.stet says how it may change, and access.stet who may see it.
//
// Only this module's parts can touch the tables about readers, so a feature has two halves: a part
// that edits them, such as releasing.stet, and a module that the page calls, such as releases.stet.
part access
part calling_in
part correcting
part handing_over
part line
part lowering
part marking_unwanted
part ordering
part passing_over
part readers
part releasing
part rules
part rules/accounts
part rules/ages
part rules/catalog
part rules/corrections
part rules/handling
part rules/orders
part rules/references
part rules/releases
part rules/serving
part rules/taking_back
part rules/waiting
part setting_aside
part starting_late
part true_correction
part true_passing_over
part true_release
part undoing
part validity

import calls
import unicode
import server/backend { Staff, User }
import server/members
import server/members { Members }
import server/saved_state { Tx }
import server/store
import ../share/comics { IssueNumber, Quantity, Series, Source, Span }
import ./roles { Role }

// A form shows the message that follows the `where`.
pub type UserName = Text
  where not it.is_blank() and it.char_count() <= 100, "Enter a name of up to 100 characters."

// What's written on a reader's folder. The number tells apart two readers who have the same name.
pub data Label { name: UserName, number: Int }

pub data LabelIndexes { number: store.Index<Int> }

pub LabelIndexes is store.Indexes<Text, Label> {
  fn add_keys(edit self, _id: Text, label: Label) { @number.add_unique(label.number) }
}

// Titles that differ only in their capitals, spacing or invisible characters have the same key.
pub fn title_key(title: Str) -> Text {
  var visible = ""
  for char in title.chars {
    if not (char.is_space() or unicode.is_default_ignorable(char)) { visible.push_char(char) }
  }

  unicode.name_key(visible)
}

// A rule keeps titles apart. With a unique index, the server wouldn't start on a catalog in which
// an earlier version had let two in.
pub data SeriesIndexes { title: store.Index<Text> }

pub SeriesIndexes is store.Indexes<Text, Series> {
  fn add_keys(edit self, _id: Text, series: Series) { @title.add(title_key(series.title)) }
}

// A standing order. As at a deli counter, the lowest ticket is served first. Going by `since` would
// allow ties, and would let a clock that's set back reorder the line.
pub data Order { span: Span, ticket: Int, since: Moment }

pub type OrderKey = (Text, Text)  // the series and the reader

pub data OrderIndexes { reader: store.Index<Text> }

pub OrderIndexes is store.Indexes<OrderKey, Order> {
  fn add_keys(edit self, key: OrderKey, _order: Order) { @reader.add(key.1) }
}

// The latest correction of a delivery's number. Its id sorts among the deliveries' ids by age.
pub data Correction { id: Text, first_issue: IssueNumber }

// Copies of one issue that arrived together. `pulled` of them are in folders, or were picked up.
pub data Delivery {
  series_id: Text,
  issue: IssueNumber,
  copies: Quantity,
  source: Source,
  pulled: Int,
  clerk_id: Text,
  received_at: Moment,
  first_entered_as: Quantity? = none,  // the first count, once `copies` has been lowered
  released_to_shelf: Int = 0,
  correction: Correction? = none,
} where 0 <= pulled <= copies and 0 <= released_to_shelf <= copies - pulled

pub fn Delivery.for_shelf(self) -> Int { @copies - @pulled }

// The issue number that was first entered. `first_entered_as` is only a count, and keeps its name
// since saved rows and the slip's reply both have it.
pub fn Delivery.first_issue(self) -> IssueNumber { @correction?.first_issue else @issue }

// Since when the delivery with this id has had its present number, as an id.
fn Delivery.numbered_since(self, id: Text) -> Text { @correction?.id else id }

// The copies that the delivery put into folders, wherever they are now.
pub fn Delivery.given_out(self) -> Int { @pulled + @released_to_shelf }

pub data DeliveryIndexes { issue: store.Index<(Text, Int)> }

pub DeliveryIndexes is store.Indexes<Text, Delivery> {
  fn add_keys(edit self, _id: Text, delivery: Delivery) {
    @issue.add((delivery.series_id, delivery.issue))
  }
}

// A copy that was set aside for a reader. It stays on record once it's picked up, so that they
// aren't given that issue again.
//
// The page never sees a Pull. It's shown a `folders.Comic`, and says which copy it means by a
// `folders.PulledCopy`, or for a release, by a `Choice`.
pub data Pull {
  delivery_id: Text,
  set_aside_at: Moment,
  picked_up_at: Moment? = none,
  ticket: Int? = none,  // their order's, at that time. Early versions didn't save it.
  is_unwanted: Bool = false,
  deadline: Moment? = none,   // from a last call
  unsent_call: Text? = none,  // that last call's id, until the relay has accepted its mail
  ordered: Span? = none,      // what their order covered at that time, if that was saved
}

// A copy that's new to a folder, and remembers its reader's order.
fn Pull.new(delivery_id: Str, set_aside_at: Moment, order: Order?) -> Pull {
  Pull { delivery_id, set_aside_at, ticket: order?.ticket, ordered: order?.span }
}

// All that the page is told of `unsent_call`. The replies' fields have this name too.
pub fn Pull.is_mail_unsent(self) -> Bool { @unsent_call is not none }

pub type PullKey = (Text, Text, Int)  // the reader, the series and the issue

pub data PullIndexes {
  delivery: store.Index<Text>,
  waiting: store.Index<Text>,  // by reader
}

pub PullIndexes is store.Indexes<PullKey, Pull> {
  fn add_keys(edit self, key: PullKey, pull: Pull) {
    @delivery.add(pull.delivery_id)
    if pull.picked_up_at is none { @waiting.add(key.0) }
  }
}

// A copy that a clerk took out of a folder, under the key that it would have there. It stays on
// record, so that the old holder isn't given that issue again.
pub data Release {
  id: Text,  // shared by the copies that left together. It sorts among the deliveries' ids by age.
  delivery_id: Text,
  to: Text?,  // a reader, or none for the shelf
  clerk_id: Text,
  released_at: Moment,
}

pub data ReleaseIndexes {
  id: store.Index<Text>,
  delivery: store.Index<Text>,
  issue: store.Index<(Text, Int)>,
}

pub ReleaseIndexes is store.Indexes<PullKey, Release> {
  fn add_keys(edit self, key: PullKey, release: Release) {
    @id.add(release.id)
    @delivery.add(release.delivery_id)
    @issue.add((key.1, key.2))
  }
}

// Copies and releases are both saved under a reader and an issue, and both belong to a delivery.
trait CopyRow: Copy + Owned + Equal { delivery(self) -> Text }

Pull is CopyRow {
  fn delivery(self) -> Text { @delivery_id }
}

Release is CopyRow {
  fn delivery(self) -> Text { @delivery_id }
}

type CopyTable<Row, By: store.Indexes<PullKey, Row>> = store.Table<PullKey, Row, store.InMemory, By>

pub type State {
  pub labels: store.Table<Text, Label, store.InMemory, LabelIndexes> = store.Table(),  // by reader
  pub catalog: store.Table<Text, Series, store.InMemory, SeriesIndexes> = store.Table(),
  orders: store.Table<OrderKey, Order, store.InMemory, OrderIndexes> = store.Table(),
  last_ticket: Int = 0,
  deliveries: store.Table<Text, Delivery, store.InMemory, DeliveryIndexes> = store.Table(),
  pulls: store.Table<PullKey, Pull, store.InMemory, PullIndexes> = store.Table(),
  finds: store.Table<PullKey, Moment> = store.Table(),  // issues that readers got somewhere else
  releases: store.Table<PullKey, Release, store.InMemory, ReleaseIndexes> = store.Table(),

  // The readers whose latest invitation was pending when an owner was removed, and when that was.
  pub leftover_invitations: store.Table<Text, Moment> = store.Table(),
}

pub State is store.Tables

pub fn State.series(self, id: Str) -> Series {
  @catalog.get(id) else fail calls.not_found("The shop doesn't carry that series.")
}

// For sorting saved copies.
pub fn State.title_of(self, key: PullKey) -> Text {
  @catalog.get(key.1)?.title else panic("a series with deliveries is in the catalog")
}

pub fn State.comic_name(self, series_id: Str, issue: Int) -> Text {
  @series(series_id).comic_name(issue)
}

pub spec fn State.has_received(self, series_id: Str, issue: Int) -> Bool {
  any id: Text {
    @deliveries.row(id) is some(delivery)
      and delivery.series_id == series_id
      and delivery.issue == issue
  }
}

// Whether the shop has received this issue or a later one.
pub spec fn State.has_reached(self, series_id: Str, issue: Int) -> Bool {
  any received: Int { received >= issue and @has_received(series_id, received) }
}

// The highest number that the shop has received.
pub fn State.latest_issue(self, series_id: Str) -> IssueNumber? {
  claim if result is some(latest) { @has_received(series_id, latest) }
  claim every issue: Int {
    if @has_received(series_id, issue) { result is some(latest) and issue <= latest }
  }

  highest = @deliveries.all_by(it => it.issue).under(series_id).reversed().limit(1).values()
  highest.first()?.issue
}

pub fn State.is_in_use(self, series_id: Str) -> Bool {
  @orders.count_under(series_id) > 0 or @latest_issue(series_id) is not none
}

pub const database = saved_state.Database<State>.new()

// Users sign in with an email address that they've shown is theirs. Their session is in a cookie.
pub const store_options: saved_state.Options = saved_state.Options {
  members: members.Options {
    token_transport: :cookie,
    names: :confirmed_emails,
    top_role: Role.owner.rank(),  // so that one who leaves can be removed by another
  },
}
