// Plays made-up days at the shop on the real server and on a plain model of the brief, and compares
// what the readers and the clerk are shown after each step. The model shares no code with the
// server.
import calls { Edit, Seen }
import server/scenarios { TestClient, move_clock, power_loss, start }
import ../share/comics { Source, Span }
import ./account { joined, signed_in }
import ./counter
import ./deliveries
import ./demand
import ./folders
import ./last_calls
import ./main { play }
import ./orders
import ./people
import ./releases
import ./shop {
  add_series, correct, days, deliver, drop_series, folder_id, follow, lowering, names, open_shop,
  pass_on, picking_up_all, putting_back, shop_time, standing,
}
import ./state { Choice, Move }

with scenarios

type Who = ann | bo | cy
type Issue = Int where 1 <= it <= 3
type Copies = Int where 1 <= it <= 4

// These are in the order of their titles.
table Book | title: Str {
  moth     | "Moth"
  ferry    | "Night Ferry"
}

data Comic { book: Book, issue: Issue }

fn all_comics() -> List<Comic> {
  Book.all.flat_map(book => [1, 2, 3].map(issue => Comic { book, issue }))
}

type Step =
  | order(Who, Book, Issue, Issue?)  // follows the series, or changes the order
  | drop(Who, Book)
  | find(Who, Comic)
  | lose(Who)  // takes back the first issue that they crossed off
  | arrive(Comic, Copies, Source)
  | arrive_again(Copies, Source)  // more of whatever came last
  | pick_up(Who)
  | put_back(Who)
  | undo_latest
  | undo_oldest
  | lower_latest(Copies)
  | lower_oldest(Copies)
  | correct_latest(Issue)
  | correct_oldest(Issue)
  | flip_mark(Who)  // on the first copy in their folder
  | last_call(Who)
  | release(Who)  // whatever can be
  | leave(Who)    // is disabled, has their first copy released, and comes back
  | pass_a_week
  | pass_four_weeks
  | power_cut

type Steps = List<Step> where 24 <= it.size <= 56

// Turns count up as things happen. This one is when they began to follow the series.
data Wish { who: Who, book: Book, first: Int, last: Int, turn: Int }

// Its times are in whole days.
data Held {
  who: Who,
  comic: Comic,
  status: Text,
  delivery_id: Text = "",
  since: Int = 0,
  picked_up_on: Int = 0,
  is_unwanted: Bool = false,
  deadline: Int? = none,
  given_for: Wish? = none,  // if it's a copy
  turn: Int = 0,            // when they got it, or it got this number
}

data Parcel {
  id: Text,
  comic: Comic,
  source: Source,
  line: List<Who>,  // when it was entered
  entered: Copies,
  copies: Copies,
  first_issue: Issue,
  turn: Int,
  numbered_turn: Int,  // when it was entered or last corrected
  releases: List<Passing> = [],
}

data Passing { from: Who, to: Who?, turn: Int }

fn Parcel.served(self) -> List<Who> { @line[..min(@copies, @line.size)] }
fn Parcel.to_shelf(self) -> Int { @copies - @served().size }
fn Parcel.released_to_shelf(self) -> Int { @releases.count(it => it.to is none) }

fn Parcel.from_shelf(self) -> Int {
  if @source is :shelf { @copies } else { 0 }
}

data Model {
  wishes: List<Wish> = [],  // longest-standing first
  held: List<Held> = [],
  arrived: List<Parcel> = [],  // oldest first
  today: Int = 0,
  turn: Int = 0,
  disabled: Who? = none,
}

fn Model.followers(self, book: Book) -> List<Who> {
  @wishes.filter(it => it.book == book).map(it => it.who)
}

fn Model.wish(self, who: Who, book: Book) -> Wish? {
  copy @wishes.first_where(it => it.who == who and it.book == book)
}

fn Model.lacks(self, who: Who, comic: Comic) -> Bool {
  @wishes.any(it => it.who == who and it.book == comic.book and it.first <= comic.issue <= it.last)
    and not @held.any(it => it.who == who and it.comic == comic)
}

fn Model.line(self, comic: Comic) -> List<Who> {
  @followers(comic.book).filter(who => @lacks(who, comic))
}

fn Model.status(self, who: Who, comic: Comic) -> Text {
  own = @held.filter(it => it.who == who and it.comic == comic)
  if own.min_by(it => it.status == "found") is some(held) { return held.status }

  is_out = @arrived.any(it => it.comic.book == comic.book and it.comic.issue >= comic.issue)
  if is_out and @lacks(who, comic) { "missing" } else { "" }
}

fn Model.waiting(self, who: Who) -> List<Text> {
  all_comics().filter(it => @status(who, it) == "waiting").map(it => "{it.book.title} #{it.issue}")
}

fn Model.in_folder(self, who: Who) -> List<Held> {
  @held
    .filter(it => it.who == who and it.status == "waiting")
    .sorted_by(it => (Int(it.comic.book), it.comic.issue))
}

fn Model.may_release(self, held: Held) -> Bool {
  held.is_unwanted or (held.deadline is some(day) and day <= @today) or @disabled == held.who
}

fn Model.due(self, who: Who) -> List<Held> {
  @in_folder(who).filter(it => it.deadline is none and @today - it.since >= 28 and @disabled != who)
}

fn Model.give(edit self, who: Who, comic: Comic, delivery_id: Text) {
  @held.push(Held {
    who,
    comic,
    status: "waiting",
    delivery_id,
    since: @today,
    given_for: @wish(who, comic.book),
    turn: @turn,
  })
}

fn Model.order(edit self, who: Who, book: Book, first: Int, last: Int?) {
  @turn += 1
  wish = Wish { who, book, first, last: last else 99, turn: @wish(who, book)?.turn else @turn }
  if @wishes.find_where(it => it.who == who and it.book == book) is some(place) {
    @wishes[place] = wish
  } else {
    @wishes.push(wish)
  }
}

// Returns whether they now have it crossed off.
fn Model.find(edit self, who: Who, comic: Comic) -> Bool {
  if @lacks(who, comic) { @held.push(Held { who, comic, status: "found" }) }
  @held.has(Held { who, comic, status: "found" })
}

fn Model.arrive(edit self, id: Text, comic: Comic, copies: Copies, source: Source) {
  parcel = Parcel {
    id,
    comic,
    source,
    line: @line(comic),
    entered: copies,
    copies,
    first_issue: comic.issue,
    turn: @turn,
    numbered_turn: @turn,
  }

  for who in parcel.served() { @give(who, comic, id) }

  @arrived.push(parcel)
}

fn Model.pick_up(edit self, who: Who) {
  today = copy @today
  for edit held in @held {
    if held.who == who and held.status == "waiting" {
      held = Held {
        ..held,
        status: "picked_up",
        picked_up_on: today,
        is_unwanted: false,
        deadline: none,
      }
    }
  }
}

// How many copies they took on the last day that they took any.
fn Model.last_visit_size(self, who: Who) -> Int {
  visits = @held.filter(it => it.who == who and it.status == "picked_up").map(it => it.picked_up_on)
  visits.count(day => day == visits.max())
}

fn Model.put_back(edit self, who: Who, delivery_id: Str) {
  for edit held in @held {
    if held.who == who and held.delivery_id == delivery_id { held.status = "waiting" }
  }
}

fn Model.flip_mark(edit self, chosen: Held) {
  for edit held in @held {
    if held == chosen { held.is_unwanted = not chosen.is_unwanted }
  }
}

// Returns false if no copy is due one.
fn Model.last_call(edit self, who: Who) -> Bool {
  (due, deadline) = (@due(who), @today + 7)
  for edit held in @held {
    if due.has(held) { held.deadline = deadline }
  }

  not due.is_empty()
}

fn Model.release(edit self, held: Held) {
  Held { who, comic, delivery_id, .. } = held
  to = copy @line(comic).first()
  @held.retain(it => it != held)
  @held.push(Held { who, comic, status: "passed_on" })
  if to is some(next) { @give(next, comic, delivery_id) }

  passing = Passing { from: who, to, turn: @turn }
  for edit parcel in @arrived {
    if parcel.id == delivery_id { parcel.releases.push(passing) }
  }
}

fn Model.releases_of(self, comic: Comic) -> List<Passing> {
  @arrived.filter(it => it.comic == comic).flat_map(it => it.releases)
}

// Whether a copy of its issue has been released since it was entered.
fn Model.is_settled(self, parcel: Parcel) -> Bool {
  @releases_of(parcel.comic).any(it => it.turn > parcel.turn)
}

fn Model.on_shelf(self, comic: Comic) -> Int {
  var count = 0
  for turn in 0..=@turn {
    for parcel in @arrived {
      if parcel.comic != comic or parcel.turn != turn { continue }
      count += parcel.to_shelf() - min(count, parcel.from_shelf())
    }

    count += @releases_of(comic).count(it => it.turn == turn and it.to is none)
  }

  count
}

// Whether the reader lacks this copy's issue, and stands ahead of where its holder stood.
fn Model.is_skipped(self, who: Who, held: Held) -> Bool {
  @lacks(who, held.comic)
    and @wish(who, held.comic.book) is some(wish)
    and held.given_for is some(served)
    and wish.turn < served.turn
}

fn Model.may_take_back(self, parcel: Parcel, lost: [Held]) -> Bool {
  rest = Model { ..self, held: @held.filter(it => not lost.has(it)) }
  later = rest.held.filter(it => it.comic == parcel.comic and it.turn > parcel.numbered_turn)
  not later.any(held => lost.any(it => rest.is_skipped(it.who, held)))
}

fn Model.starts_late(self, wish: Wish) -> Bool {
  latest = @arrived.filter(it => it.comic.book == wish.book).map(it => Int(it.comic.issue)).max()
  wish.first > (latest else 0) + 1
}

// The orders that only start past their series' next issue once the shop is as in `after`.
fn Model.late_starts(self, after: Model) -> List<Text> {
  late = @wishes.filter(it => after.starts_late(it) and not @starts_late(it))
  late.map(it => "{it.who.name} {it.first}")
}

// The shop with only the number changed, or none if that breaks one of its rules.
fn Model.corrected(self, at: Int, issue: Issue) -> Model? {
  parcel = @arrived[at]
  comic = Comic { ..parcel.comic, issue }
  if comic == parcel.comic { return none }

  var after = copy self
  after.arrived[at] = Parcel { ..parcel, comic, numbered_turn: @turn }
  for edit held in after.held {
    was_passed_on = held.status == "passed_on"
      and held.comic == parcel.comic
      and parcel.releases.any(it => it.from == held.who)
    if held.delivery_id == parcel.id or was_passed_on { (held.comic, held.turn) = (comic, @turn) }
  }

  for who in Who.all {
    own = after.held.filter(it => it.who == who and it.comic == comic)
    if own.count(it => it.status != "found") > 1 { return none }
    held = own.first_where(it => it.delivery_id == parcel.id) else continue
    is_ordered = [held.given_for, @wish(who, comic.book)].any(
      it => it is some(w) and w.first <= issue <= w.last
    )
    is_crossed_off = own.any(it => it.status == "found")
    if (is_crossed_off and held.status == "waiting") or not is_ordered { return none }
    if Who.all.any(other => after.is_skipped(other, held)) { return none }
  }

  after
}

// The shop without this delivery. A reader who has only crossed an issue off can take that back, so
// this leaves out what they've found too.
fn Model.without(self, parcel: Parcel) -> Model {
  kept = @held.filter(it => it.delivery_id != parcel.id and it.status != "found")
  Model { ..self, held: kept, arrived: @arrived.filter(it => it != parcel) }
}

fn Model.copies_of(self, parcel: Parcel) -> List<Held> {
  @held.filter(it => it.delivery_id == parcel.id)
}

fn Model.has_later_parcel(self, at: Int) -> Bool {
  @arrived[at + 1..].any(it => it.comic == @arrived[at].comic)
}

// Returns false if it's too late.
fn Model.undo(edit self, at: Int) -> Bool {
  parcel = copy @arrived[at]
  lost = @copies_of(parcel)
  is_too_late = lost.any(it => it.status == "picked_up")
    or @has_later_parcel(at)
    or @is_settled(parcel)
    or not @may_take_back(parcel, lost)
  if is_too_late { return false }

  @held.retain(it => it.delivery_id != parcel.id)
  @arrived.retain(it => it.id != parcel.id)
  true
}

// The copies end up with whoever would have had them, if this count had been entered at first.
// Returns who loses one, or none if it's refused.
fn Model.lower(edit self, at: Int, copies: Copies) -> List<Who>? {
  parcel = copy @arrived[at]
  mended = Parcel { ..parcel, copies }
  holders = @copies_of(parcel)
  is_settled = @is_settled(parcel)
  lost = holders.filter(it => not is_settled and not mended.served().has(it.who))
  is_refused = copies >= parcel.copies
    or (is_settled and copies < holders.size + parcel.released_to_shelf())
    or lost.any(it => it.status == "picked_up")
    or not @may_take_back(parcel, lost)
    or (not lost.is_empty() and @has_later_parcel(at))
  if is_refused { return none }

  @held.retain(it => not lost.has(it))
  @arrived[at] = mended
  lost.map(it => it.who)
}

data Scene {
  clerk: TestClient,
  series_ids: List<Text>,
  readers: List<TestClient>,
  reader_ids: List<Text>,
  day_0: Moment,
  model: Model = Model {},
}

fn Scene.id_of(self, book: Book) -> Text { @series_ids[Int(book)] }

// ## Steps, each taken on both the server and the model

fn Scene.order(edit self, who: Who, book: Book, first: Issue, last: Issue?) {
  span = Span { first, last: last.map(it => comics.IssueNumber(max(first, it))) }
  (reader, series_id) = (@readers[Int(who)], @id_of(book))
  if @model.followers(book).has(who) {
    change = Edit.of(standing(reader, series_id).order.span, span)
    _ = reader.send(Server.orders.change(series_id, change))
  } else {
    follow(reader, series_id, span.first, span.last)
  }

  @model.order(who, book, first, span.last)
}

fn Scene.drop(edit self, who: Who, book: Book) {
  if @model.followers(book).has(who) { drop_series(@readers[Int(who)], @id_of(book)) }
  @model.wishes.retain(it => it.who != who or it.book != book)
}

fn Scene.find(edit self, who: Who, comic: Comic) {
  reply = @readers[Int(who)].post_call(Server.orders.mark_found(@id_of(comic.book), comic.issue))
  is_found = @model.find(who, comic)
  expect reply.status() == if is_found { 200 } else { 400 }
}

fn Scene.lose(edit self, who: Who) {
  at = @model.held.find_where(it => it.who == who and it.status == "found") else return
  comic = @model.held.remove(at).comic
  @readers[Int(who)].send(Server.orders.unmark_found(@id_of(comic.book), comic.issue))
}

fn Scene.arrive(edit self, comic: Comic, copies: Copies, source: Source) {
  id = deliver(@clerk, @id_of(comic.book), comic.issue, copies, source: source)
  @model.arrive(id, comic, copies, source)
}

fn Scene.arrive_again(edit self, copies: Copies, source: Source) {
  comic = copy (@model.arrived.last() else return).comic
  @arrive(comic, copies, source)
}

fn Scene.pick_up(edit self, who: Who) {
  @clerk.send(picking_up_all(@readers[Int(who)]))
  @model.pick_up(who)
}

fn Scene.put_back(edit self, who: Who) {
  offered = @clerk.send(Server.counter.last_visit(@reader_ids[Int(who)]))
  expect offered.size == @model.last_visit_size(who)
  pulled = offered.first()?.pulled else return
  @clerk.send(putting_back(pulled))
  @model.put_back(who, pulled.delivery_id)
}

fn Scene.undo(edit self, at: Int) {
  id = copy (@model.arrived.get(at) else return).id
  warned_of = @clerk.send(Server.deliveries.slip(id)).no_longer_ordering.map(it => it.id)
  for left_out in warned_of {
    undoing = Server.deliveries.undo(id, warned_of.filter(it => it != left_out))
    expect @clerk.post_call(undoing).status() == 400
  }

  is_undone = @model.undo(at)
  expect @clerk.post_call(Server.deliveries.undo(id, warned_of)).status()
    == if is_undone { 200 } else { 400 }
}

fn Scene.lower(edit self, at: Int, copies: Copies) {
  parcel = copy (@model.arrived.get(at) else return)
  (asking, saving) =
    (Server.deliveries.lowering(parcel.id, copies), lowering(parcel.id, parcel.copies, copies))
  losers = @model.lower(at, copies) else {
    expect @clerk.post_call(asking).status() == 400 and @clerk.post_call(saving).status() == 400
    return
  }

  expect names(@clerk.send(asking).losing) == losers.map(it => it.name).sorted().join(" ")
  @clerk.send(saving)
}

fn Scene.correct(edit self, at: Int, issue: Issue) {
  id = copy (@model.arrived.get(at) else return).id
  before = copy @model
  @model = before.corrected(at, issue) else {
    expect @clerk.post_call(Server.deliveries.correcting(id, issue)).status() == 400
    return
  }

  parcel = @model.arrived[at]
  is_shelved = parcel.to_shelf() + parcel.released_to_shelf() > 0
  shown = @clerk.send(Server.deliveries.correcting(id, issue))
  expect names(shown.still_lacking)
    == if is_shelved { @model.line(parcel.comic).map(it => it.name).join(" ") } else { "" }
  expect shown.late_starts.map(it => "{it.reader.name} {it.first}") == before.late_starts(@model)
  correct(@clerk, id, issue)
}

fn Scene.flip_mark(edit self, who: Who) {
  first = copy (@model.in_folder(who).first() else return)
  reader = @readers[Int(who)]
  seen = Seen.of(reader.send(Server.folders.mine()).waiting[0].pulled)
  reader.send(Server.folders.mark_unwanted(seen, not first.is_unwanted))
  @model.flip_mark(first)
}

fn Scene.last_call(edit self, who: Who) {
  is_sent = @model.last_call(who)
  expect @clerk.post_call(Server.last_calls.send(@reader_ids[Int(who)])).status()
    == if is_sent { 200 } else { 400 }
}

fn Scene.move_of(self, held: Held) -> Move {
  Held { comic, delivery_id, .. } = held
  Move {
    choice: Choice { series_id: @id_of(comic.book), issue: comic.issue, delivery_id },
    to: @model.line(comic).first().map(who => copy @reader_ids[Int(who)]),
  }
}

fn Scene.try_release(edit self, who: Who, picked: [Held]) {
  (reader_id, moves) = (@reader_ids[Int(who)], picked.map(held => @move_of(held)))
  saving = Server.releases.confirm(reader_id, moves)
  if picked.is_empty() or not picked.all(held => @model.may_release(held)) {
    expect @clerk.post_call(saving).status() == 400
    return
  }

  shown = @clerk.send(Server.releases.preview(reader_id, moves.map(it => it.choice))).routings
  expect shown.map(it => Move { choice: it.choice, to: it.to?.id }) == moves
  expect @clerk.send(Server.releases.receipt(@clerk.send(saving))).routings == shown
  for held in picked { @model.release(held) }
}

// The clerk first tries the whole folder.
fn Scene.release(edit self, who: Who) {
  @try_release(who, @model.in_folder(who))
  @try_release(who, @model.in_folder(who).filter(held => @model.may_release(held)))
}

fn Scene.leave(edit self, who: Who) {
  _ = @clerk.send(Server.people.set_disabled(@reader_ids[Int(who)], true))
  @model.wishes.retain(it => it.who != who)
  @model.disabled = who
  @compare_counter()
  @last_call(who)
  if @model.in_folder(who).first() is some(first) { @try_release(who, [first]) }
  _ = @clerk.send(Server.people.set_disabled(@reader_ids[Int(who)], false))
  @model.disabled = none
  @readers[Int(who)] = signed_in(who.name)
  @order(who, :ferry, 1, none)
}

fn Scene.pass_days(edit self, count: Int) {
  move_clock(days(count))
  @model.today += count
  @clerk = signed_in("sam")
  @readers = Who.all.map(who => signed_in(who.name))
}

// ## What everyone is shown

fn Scene.day_of(self, moment: Moment) -> Int { (moment - @day_0).ms() / days(1).ms() }

fn Scene.compare_folder(self, who: Who) {
  reader = @readers[Int(who)]
  waiting = reader.send(Server.folders.mine()).waiting
  expect waiting.map(it => it.name) == @model.waiting(who)
  expect waiting.map(
    it => (@day_of(it.set_aside_at), it.pulled.is_unwanted, it.deadline.map(at => @day_of(at)))
  ) == @model.in_folder(who).map(it => (it.since, it.is_unwanted, it.deadline))
  for book in Book.all {
    run = reader.send(Server.folders.my_run(@id_of(book)))
    expect (run.standing?.place else 0) == (@model.followers(book).find(who) else -1) + 1
    past = run.stretches.filter(it => it.status is not :to_come)
    for issue in 1..=3 {
      shown = past.first_where(it => it.first <= issue <= it.last)?.status.name else ""
      expect shown == @model.status(who, Comic { book, issue })
    }
  }
}

fn Scene.compare_wanted(self) {
  gaps = @clerk.send(Server.demand.needs()).gaps
  for comic in all_comics() {
    rows = gaps.filter(it => it.title == comic.book.title and it.first <= comic.issue <= it.last)
    missing = Who.all.count(who => @model.status(who, comic) == "missing")
    expect rows.size == min(missing, 1)
    expect rows.all(it => it.copies == missing and it.shelved == @model.on_shelf(comic))
  }
}

// The wanted list only tells of the shelf where there's a gap, so this brings in a reader who lacks
// every issue.
fn Scene.compare_shelf(self) {
  newcomer = joined("di")
  for series_id in @series_ids { follow(newcomer, series_id) }
  gaps = @clerk.send(Server.demand.needs()).gaps
  for comic in all_comics() {
    rows = gaps.filter(it => it.title == comic.book.title and it.first <= comic.issue <= it.last)
    expect rows.sum(it => it.shelved) == @model.on_shelf(comic)
  }
}

fn Scene.compare_slips(self) {
  for parcel in @model.arrived {
    slip = @clerk.send(Server.deliveries.slip(parcel.id))
    served =
      Who.all.filter(who => @model.held.any(it => it.who == who and it.delivery_id == parcel.id))
    expect names(slip.folders) == served.map(it => it.name).join(" ")

    // Those whom a second try at the delivery would pass over, however many copies it had.
    undone = @model.without(parcel)
    expect names(slip.no_longer_ordering)
      == served.filter(who => not undone.lacks(who, parcel.comic)).map(it => it.name).join(" ")

    late_starts = @clerk.send(Server.deliveries.undoing(parcel.id)).late_starts
    expect late_starts.map(it => "{it.reader.name} {it.first}") == @model.late_starts(undone)
    expect slip.arrival.copies == parcel.copies
      and slip.for_shelf == parcel.to_shelf() + parcel.released_to_shelf()
    expect slip.releases.map(it => "{it.from.name} {it.to?.name else "shelf"}")
      == parcel.releases.map(it => "{it.from.name} {it.to?.name else "shelf"}")
    expect slip.arrival.issue == parcel.comic.issue and slip.first_issue == parcel.first_issue
    expect (slip.first_entered_as else 0)
      == if parcel.copies < parcel.entered { parcel.entered } else { 0 }
    expect names(slip.still_in_line) == @model.line(parcel.comic).map(it => it.name).join(" ")
  }
}

fn Scene.compare_counter(self) {
  listed = @clerk.send(Server.counter.list())
  for who in Who.all {
    folder = listed.first_where(it => it.name == who.name) else panic("they have no folder")
    expect folder.waiting == @model.waiting(who).size
    expect folder.releasable == @model.in_folder(who).count(held => @model.may_release(held))
    expect folder.due_last_call == @model.due(who).size
    expect folder.following == @model.wishes.count(it => it.who == who)
  }
}

test "the shop agrees with a plain model" (steps: Steps) {
  set_time_limit(5m)
  play_steps(steps)
}

// In the test above, a correction seldom meets other copies of both its numbers.
type BusyStep =
  | order(Who, Issue, Issue?)
  | arrive(Issue, is_scarce: Bool)
  | correct_latest(Issue)
  | correct_oldest(Issue)
  | pass_on(Who)
  | pick_up_and_find(Who, Issue)
  | put_back(Who)
  | undo_latest
  | lower_latest

type BusySteps = List<BusyStep> where 12 <= it.size <= 24

test "corrections in one busy series agree with the model" (steps: BusySteps) {
  set_time_limit(5m)
  play_steps(steps.flat_map(step => match step {
    :order(who, first, last) => [Step.order(who, :ferry, first, last)]
    :arrive(issue, is_scarce) => [
      Step.arrive(Comic { book: :ferry, issue }, if is_scarce { 1 } else { 2 }, :shipment),
    ]
    :correct_latest(issue) => [Step.correct_latest(issue)]
    :correct_oldest(issue) => [Step.correct_oldest(issue)]
    :pass_on(who) => [Step.flip_mark(who), :release(who)]
    :pick_up_and_find(who, issue) => [Step.pick_up(who), :find(who, Comic { book: :ferry, issue })]
    :put_back(who) => [Step.put_back(who)]
    :undo_latest => [Step.undo_latest]
    :lower_latest => [Step.lower_latest(1)]
  }))
}

fn play_steps(steps: [Step]) {
  play(() => {
    (clerk, ferry) = open_shop()
    series_ids = [add_series(clerk, "Moth"), ferry]
    readers = Who.all.map(who => joined(who.name))
    reader_ids = readers.map(folder_id)
    var scene = Scene { clerk, series_ids, readers, reader_ids, day_0: shop_time() }
    for who in [Who.cy, :ann, :bo] { scene.order(who, :ferry, 1, none) }
    for who in [Who.bo, :cy] { scene.order(who, :moth, 1, none) }
    for step in steps {
      scene.model.turn += 1
      match step {
        :order(who, book, first, last) => scene.order(who, book, first, last)
        :drop(who, book) => scene.drop(who, book)
        :find(who, comic) => scene.find(who, comic)
        :lose(who) => scene.lose(who)
        :arrive(comic, copies, source) => scene.arrive(comic, copies, source)
        :arrive_again(copies, source) => scene.arrive_again(copies, source)
        :pick_up(who) => scene.pick_up(who)
        :put_back(who) => scene.put_back(who)
        :undo_latest => scene.undo(scene.model.arrived.size - 1)
        :undo_oldest => scene.undo(0)
        :lower_latest(copies) => scene.lower(scene.model.arrived.size - 1, copies)
        :lower_oldest(copies) => scene.lower(0, copies)
        :correct_latest(issue) => scene.correct(scene.model.arrived.size - 1, issue)
        :correct_oldest(issue) => scene.correct(0, issue)
        :flip_mark(who) => scene.flip_mark(who)
        :last_call(who) => scene.last_call(who)
        :release(who) => scene.release(who)
        :leave(who) => scene.leave(who)
        :pass_a_week => scene.pass_days(7)
        :pass_four_weeks => scene.pass_days(28)
        :power_cut => {
          power_loss()
          start([])
        }
      }

      for who in Who.all { scene.compare_folder(who) }
      scene.compare_wanted()
      scene.compare_slips()
      scene.compare_counter()
    }

    scene.compare_shelf()
  })
}
