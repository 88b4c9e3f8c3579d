// A plain model of the shop, written from SPEC.md and NOTES.md. It never calls the server, and
// shares no code with it. model_histories.tests plays the two side by side.
import ../share/comics { Source }

pub type Who = ann | bo | cy
pub type Issue = Int where 1 <= it <= 3
pub type Copies = Int where 1 <= it <= 4

// These are in the order of their titles.
pub table Book | title: Str {
  moth         | "Moth"
  ferry        | "Night Ferry"
}

pub data Comic { book: Book, issue: Issue }

pub fn all_comics() -> List<Comic> {
  Book.all.flat_map(book => [1, 2, 3].map(issue => Comic { book, issue }))
}

// Turns count up as things happen. This one is when they began to follow the series.
pub data Wish { who: Who, book: Book, first: Int, last: Int, turn: Int }

// Its times are in whole days.
pub data Held {
  who: Who,
  comic: Comic,
  status: Text,
  delivery_id: Text = "",
  since: Int = 0,
  picked_up_on: Int = 0,
  is_unwanted: Bool = false,
  deadline: Int? = none,
  given_for: Wish? = none,  // if it's a copy
  turn: Int = 0,            // when they got it, or it got this number
}

pub data Parcel {
  id: Text,
  comic: Comic,
  source: Source,
  line: List<Who>,  // when it was entered
  entered: Copies,
  copies: Copies,
  first_issue: Issue,
  turn: Int,
  numbered_turn: Int,  // when it was entered or last corrected
  releases: List<Passing> = [],
}

pub data Passing { from: Who, to: Who?, turn: Int }

fn Parcel.served(self) -> List<Who> { @line[..min(@copies, @line.size)] }
pub fn Parcel.to_shelf(self) -> Int { @copies - @served().size }
pub fn Parcel.released_to_shelf(self) -> Int { @releases.count(it => it.to is none) }

fn Parcel.from_shelf(self) -> Int {
  if @source is :shelf { @copies } else { 0 }
}

pub data Model {
  wishes: List<Wish> = [],  // longest-standing first
  held: List<Held> = [],
  arrived: List<Parcel> = [],  // oldest first
  today: Int = 0,
  turn: Int = 0,
  disabled: Who? = none,
}

// ## How things stand

pub fn Model.followers(self, book: Book) -> List<Who> {
  @wishes.filter(it => it.book == book).map(it => it.who)
}

fn Model.wish(self, who: Who, book: Book) -> Wish? {
  copy @wishes.first_where(it => it.who == who and it.book == book)
}

pub fn Model.lacks(self, who: Who, comic: Comic) -> Bool {
  @wishes.any(it => it.who == who and it.book == comic.book and it.first <= comic.issue <= it.last)
    and not @held.any(it => it.who == who and it.comic == comic)
}

pub fn Model.line(self, comic: Comic) -> List<Who> {
  @followers(comic.book).filter(who => @lacks(who, comic))
}

pub fn Model.status(self, who: Who, comic: Comic) -> Text {
  own = @held.filter(it => it.who == who and it.comic == comic)
  if own.min_by(it => it.status == "found") is some(held) { return held.status }

  is_out = @arrived.any(it => it.comic.book == comic.book and it.comic.issue >= comic.issue)
  if is_out and @lacks(who, comic) { "missing" } else { "" }
}

pub fn Model.waiting(self, who: Who) -> List<Text> {
  all_comics().filter(it => @status(who, it) == "waiting").map(it => "{it.book.title} #{it.issue}")
}

pub fn Model.in_folder(self, who: Who) -> List<Held> {
  @held
    .filter(it => it.who == who and it.status == "waiting")
    .sorted_by(it => (Int(it.comic.book), it.comic.issue))
}

pub fn Model.may_release(self, held: Held) -> Bool {
  held.is_unwanted or (held.deadline is some(day) and day <= @today) or @disabled == held.who
}

pub fn Model.due(self, who: Who) -> List<Held> {
  @in_folder(who).filter(it => it.deadline is none and @today - it.since >= 28 and @disabled != who)
}

// How many copies they took on the last day that they took any.
pub fn Model.last_visit_size(self, who: Who) -> Int {
  visits = @held.filter(it => it.who == who and it.status == "picked_up").map(it => it.picked_up_on)
  visits.count(day => day == visits.max())
}

fn Model.copies_of(self, parcel: Parcel) -> List<Held> {
  @held.filter(it => it.delivery_id == parcel.id)
}

fn Model.releases_of(self, comic: Comic) -> List<Passing> {
  @arrived.filter(it => it.comic == comic).flat_map(it => it.releases)
}

pub fn Model.on_shelf(self, comic: Comic) -> Int {
  var count = 0
  for turn in 0..=@turn {
    for parcel in @arrived {
      if parcel.comic != comic or parcel.turn != turn { continue }
      count += parcel.to_shelf() - min(count, parcel.from_shelf())
    }

    count += @releases_of(comic).count(it => it.turn == turn and it.to is none)
  }

  count
}

// ## What readers and clerks do, and what comes of it

fn Model.give(edit self, who: Who, comic: Comic, delivery_id: Text) {
  @held.push(Held {
    who,
    comic,
    status: "waiting",
    delivery_id,
    since: @today,
    given_for: @wish(who, comic.book),
    turn: @turn,
  })
}

pub fn Model.order(edit self, who: Who, book: Book, first: Int, last: Int?) {
  @turn += 1
  wish = Wish { who, book, first, last: last else 99, turn: @wish(who, book)?.turn else @turn }
  if @wishes.find_where(it => it.who == who and it.book == book) is some(place) {
    @wishes[place] = wish
  } else {
    @wishes.push(wish)
  }
}

// Returns whether they now have it crossed off.
pub fn Model.find(edit self, who: Who, comic: Comic) -> Bool {
  if @lacks(who, comic) { @held.push(Held { who, comic, status: "found" }) }
  @held.has(Held { who, comic, status: "found" })
}

pub fn Model.arrive(edit self, id: Text, comic: Comic, copies: Copies, source: Source) {
  parcel = Parcel {
    id,
    comic,
    source,
    line: @line(comic),
    entered: copies,
    copies,
    first_issue: comic.issue,
    turn: @turn,
    numbered_turn: @turn,
  }

  for who in parcel.served() { @give(who, comic, id) }

  @arrived.push(parcel)
}

pub fn Model.pick_up(edit self, who: Who) {
  today = copy @today
  for edit held in @held {
    if held.who == who and held.status == "waiting" {
      held = Held {
        ..held,
        status: "picked_up",
        picked_up_on: today,
        is_unwanted: false,
        deadline: none,
      }
    }
  }
}

pub fn Model.put_back(edit self, who: Who, delivery_id: Str) {
  for edit held in @held {
    if held.who == who and held.delivery_id == delivery_id { held.status = "waiting" }
  }
}

pub fn Model.flip_mark(edit self, chosen: Held) {
  for edit held in @held {
    if held == chosen { held.is_unwanted = not chosen.is_unwanted }
  }
}

// Returns false if no copy is due one.
pub fn Model.last_call(edit self, who: Who) -> Bool {
  (due, deadline) = (@due(who), @today + 7)
  for edit held in @held {
    if due.has(held) { held.deadline = deadline }
  }

  not due.is_empty()
}

pub fn Model.release(edit self, held: Held) {
  Held { who, comic, delivery_id, .. } = held
  to = copy @line(comic).first()
  @held.retain(it => it != held)
  @held.push(Held { who, comic, status: "passed_on" })
  if to is some(next) { @give(next, comic, delivery_id) }

  passing = Passing { from: who, to, turn: @turn }
  for edit parcel in @arrived {
    if parcel.id == delivery_id { parcel.releases.push(passing) }
  }
}

// ## Mending a delivery

// Whether a copy of its issue has been released since it was entered.
fn Model.is_settled(self, parcel: Parcel) -> Bool {
  @releases_of(parcel.comic).any(it => it.turn > parcel.turn)
}

// Whether the reader lacks this copy's issue, and stands ahead of where its holder stood.
fn Model.is_skipped(self, who: Who, held: Held) -> Bool {
  @lacks(who, held.comic)
    and @wish(who, held.comic.book) is some(wish)
    and held.given_for is some(served)
    and wish.turn < served.turn
}

fn Model.may_take_back(self, parcel: Parcel, lost: [Held]) -> Bool {
  rest = Model { ..self, held: @held.filter(it => not lost.has(it)) }
  later = rest.held.filter(it => it.comic == parcel.comic and it.turn > parcel.numbered_turn)
  not later.any(held => lost.any(it => rest.is_skipped(it.who, held)))
}

fn Model.starts_late(self, wish: Wish) -> Bool {
  latest = @arrived.filter(it => it.comic.book == wish.book).map(it => Int(it.comic.issue)).max()
  wish.first > (latest else 0) + 1
}

// The orders that only start past their series' next issue once the shop is as in `after`.
pub fn Model.late_starts(self, after: Model) -> List<Text> {
  late = @wishes.filter(it => after.starts_late(it) and not @starts_late(it))
  late.map(it => "{it.who.name} {it.first}")
}

// The shop with only the number changed, or none if that breaks one of its rules.
pub fn Model.corrected(self, at: Int, issue: Issue) -> Model? {
  parcel = @arrived[at]
  comic = Comic { ..parcel.comic, issue }
  if comic == parcel.comic { return none }

  var after = copy self
  after.arrived[at] = Parcel { ..parcel, comic, numbered_turn: @turn }
  for edit held in after.held {
    was_passed_on = held.status == "passed_on"
      and held.comic == parcel.comic
      and parcel.releases.any(it => it.from == held.who)
    if held.delivery_id == parcel.id or was_passed_on { (held.comic, held.turn) = (comic, @turn) }
  }

  for who in Who.all {
    own = after.held.filter(it => it.who == who and it.comic == comic)
    if own.count(it => it.status != "found") > 1 { return none }
    held = own.first_where(it => it.delivery_id == parcel.id) else continue
    is_ordered = [held.given_for, @wish(who, comic.book)].any(
      it => it is some(w) and w.first <= issue <= w.last
    )
    is_crossed_off = own.any(it => it.status == "found")
    if (is_crossed_off and held.status == "waiting") or not is_ordered { return none }
    if Who.all.any(other => after.is_skipped(other, held)) { return none }
  }

  after
}

// The shop without this delivery. A reader who has only crossed an issue off can take that back, so
// this leaves out what they've found too.
pub fn Model.without(self, parcel: Parcel) -> Model {
  kept = @held.filter(it => it.delivery_id != parcel.id and it.status != "found")
  Model { ..self, held: kept, arrived: @arrived.filter(it => it != parcel) }
}

fn Model.has_later_parcel(self, at: Int) -> Bool {
  @arrived[at + 1..].any(it => it.comic == @arrived[at].comic)
}

// Returns false if it's too late.
pub fn Model.undo(edit self, at: Int) -> Bool {
  parcel = copy @arrived[at]
  lost = @copies_of(parcel)
  is_too_late = lost.any(it => it.status == "picked_up")
    or @has_later_parcel(at)
    or @is_settled(parcel)
    or not @may_take_back(parcel, lost)
  if is_too_late { return false }

  @held.retain(it => it.delivery_id != parcel.id)
  @arrived.retain(it => it.id != parcel.id)
  true
}

// The copies end up with whoever would have had them, if this count had been entered at first.
// Returns who loses one, or none if it's refused.
pub fn Model.lower(edit self, at: Int, copies: Copies) -> List<Who>? {
  parcel = copy @arrived[at]
  mended = Parcel { ..parcel, copies }
  holders = @copies_of(parcel)
  is_settled = @is_settled(parcel)
  lost = holders.filter(it => not is_settled and not mended.served().has(it.who))
  is_refused = copies >= parcel.copies
    or (is_settled and copies < holders.size + parcel.released_to_shelf())
    or lost.any(it => it.status == "picked_up")
    or not @may_take_back(parcel, lost)
    or (not lost.is_empty() and @has_later_parcel(at))
  if is_refused { return none }

  @held.retain(it => not lost.has(it))
  @arrived[at] = mended
  lost.map(it => it.who)
}
