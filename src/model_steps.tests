// The steps of a made-up history, each taken on both the real server and the plain model.
import calls { Edit, Seen }
import server/scenarios { TestClient, move_clock, power_loss, start }
import ../share/comics { Source, Span }
import ./account { joined, signed_in }
import ./counter
import ./deliveries
import ./folders
import ./last_calls
import ./model { Book, Comic, Copies, Held, Issue, Model, Who }
import ./model_comparisons { compare_counter }
import ./orders
import ./people
import ./releases
import ./shop {
  add_series, correct, days, deliver, drop_series, folder_id, follow, lowering, names, open_shop,
  picking_up_all, putting_back, shop_time, standing,
}
import ./state { Choice, Move }

pub type Step =
  | order(Who, Book, Issue, Issue?)  // follows the series, or changes the order
  | drop(Who, Book)
  | find(Who, Comic)
  | lose(Who)  // takes back the first issue that they crossed off
  | arrive(Comic, Copies, Source)
  | arrive_again(Copies, Source)  // more of whatever came last
  | pick_up(Who)
  | put_back(Who)
  | undo_latest
  | undo_oldest
  | lower_latest(Copies)
  | lower_oldest(Copies)
  | correct_latest(Issue)
  | correct_oldest(Issue)
  | flip_mark(Who)  // on the first copy in their folder
  | last_call(Who)
  | release(Who)  // whatever can be
  | leave(Who)    // is disabled, has their first copy released, and comes back
  | pass_a_week
  | pass_four_weeks
  | power_cut

pub data Scene {
  clerk: TestClient,
  series_ids: List<Text>,
  readers: List<TestClient>,
  reader_ids: List<Text>,
  day_0: Moment,
  model: Model = Model {},
}

pub fn Scene.id_of(self, book: Book) -> Text { @series_ids[Int(book)] }

// Cy, Ann and Bo follow Night Ferry, in that order, and Bo and Cy follow Moth.
pub fn Scene.new() -> Scene {
  (clerk, ferry) = open_shop()
  series_ids = [add_series(clerk, "Moth"), ferry]
  readers = Who.all.map(who => joined(who.name))
  reader_ids = readers.map(folder_id)
  var scene = Scene { clerk, series_ids, readers, reader_ids, day_0: shop_time() }
  for who in [Who.cy, :ann, :bo] { scene.order(who, :ferry, 1, none) }
  for who in [Who.bo, :cy] { scene.order(who, :moth, 1, none) }
  scene
}

pub fn Scene.take_step(edit self, step: Step) {
  @model.turn += 1
  match step {
    :order(who, book, first, last) => @order(who, book, first, last)
    :drop(who, book) => @drop(who, book)
    :find(who, comic) => @find(who, comic)
    :lose(who) => @lose(who)
    :arrive(comic, copies, source) => @arrive(comic, copies, source)
    :arrive_again(copies, source) => @arrive_again(copies, source)
    :pick_up(who) => @pick_up(who)
    :put_back(who) => @put_back(who)
    :undo_latest => @undo(@model.arrived.size - 1)
    :undo_oldest => @undo(0)
    :lower_latest(copies) => @lower(@model.arrived.size - 1, copies)
    :lower_oldest(copies) => @lower(0, copies)
    :correct_latest(issue) => @correct(@model.arrived.size - 1, issue)
    :correct_oldest(issue) => @correct(0, issue)
    :flip_mark(who) => @flip_mark(who)
    :last_call(who) => @last_call(who)
    :release(who) => @release(who)
    :leave(who) => @leave(who)
    :pass_a_week => @pass_days(7)
    :pass_four_weeks => @pass_days(28)
    :power_cut => {
      power_loss()
      start([])
    }
  }
}

fn Scene.order(edit self, who: Who, book: Book, first: Issue, last: Issue?) {
  span = Span { first, last: last.map(it => comics.IssueNumber(max(first, it))) }
  (reader, series_id) = (@readers[Int(who)], @id_of(book))
  if @model.followers(book).has(who) {
    change = Edit.of(standing(reader, series_id).order.span, span)
    _ = reader.send(Server.orders.change(series_id, change))
  } else {
    follow(reader, series_id, span.first, span.last)
  }

  @model.order(who, book, first, span.last)
}

fn Scene.drop(edit self, who: Who, book: Book) {
  if @model.followers(book).has(who) { drop_series(@readers[Int(who)], @id_of(book)) }
  @model.wishes.retain(it => it.who != who or it.book != book)
}

fn Scene.find(edit self, who: Who, comic: Comic) {
  reply = @readers[Int(who)].post_call(Server.orders.mark_found(@id_of(comic.book), comic.issue))
  is_found = @model.find(who, comic)
  expect reply.status() == if is_found { 200 } else { 400 }
}

fn Scene.lose(edit self, who: Who) {
  at = @model.held.find_where(it => it.who == who and it.status == "found") else return
  comic = @model.held.remove(at).comic
  @readers[Int(who)].send(Server.orders.unmark_found(@id_of(comic.book), comic.issue))
}

fn Scene.arrive(edit self, comic: Comic, copies: Copies, source: Source) {
  id = deliver(@clerk, @id_of(comic.book), comic.issue, copies, source: source)
  @model.arrive(id, comic, copies, source)
}

fn Scene.arrive_again(edit self, copies: Copies, source: Source) {
  comic = copy (@model.arrived.last() else return).comic
  @arrive(comic, copies, source)
}

fn Scene.pick_up(edit self, who: Who) {
  @clerk.send(picking_up_all(@readers[Int(who)]))
  @model.pick_up(who)
}

fn Scene.put_back(edit self, who: Who) {
  offered = @clerk.send(Server.counter.last_visit(@reader_ids[Int(who)]))
  expect offered.size == @model.last_visit_size(who)
  pulled = offered.first()?.pulled else return
  @clerk.send(putting_back(pulled))
  @model.put_back(who, pulled.delivery_id)
}

fn Scene.undo(edit self, at: Int) {
  id = copy (@model.arrived.get(at) else return).id
  warned_of = @clerk.send(Server.deliveries.slip(id)).no_longer_ordering.map(it => it.id)
  for left_out in warned_of {
    undoing = Server.deliveries.undo(id, warned_of.filter(it => it != left_out))
    expect @clerk.post_call(undoing).status() == 400
  }

  is_undone = @model.undo(at)
  expect @clerk.post_call(Server.deliveries.undo(id, warned_of)).status()
    == if is_undone { 200 } else { 400 }
}

fn Scene.lower(edit self, at: Int, copies: Copies) {
  parcel = copy (@model.arrived.get(at) else return)
  (asking, saving) =
    (Server.deliveries.lowering(parcel.id, copies), lowering(parcel.id, parcel.copies, copies))
  losers = @model.lower(at, copies) else {
    expect @clerk.post_call(asking).status() == 400 and @clerk.post_call(saving).status() == 400
    return
  }

  expect names(@clerk.send(asking).losing) == losers.map(it => it.name).sorted().join(" ")
  @clerk.send(saving)
}

fn Scene.correct(edit self, at: Int, issue: Issue) {
  id = copy (@model.arrived.get(at) else return).id
  before = copy @model
  @model = before.corrected(at, issue) else {
    expect @clerk.post_call(Server.deliveries.correcting(id, issue)).status() == 400
    return
  }

  parcel = @model.arrived[at]
  is_shelved = parcel.to_shelf() + parcel.released_to_shelf() > 0
  shown = @clerk.send(Server.deliveries.correcting(id, issue))
  expect names(shown.still_lacking)
    == if is_shelved { @model.line(parcel.comic).map(it => it.name).join(" ") } else { "" }
  expect shown.late_starts.map(it => "{it.reader.name} {it.first}") == before.late_starts(@model)
  correct(@clerk, id, issue)
}

fn Scene.flip_mark(edit self, who: Who) {
  first = copy (@model.in_folder(who).first() else return)
  reader = @readers[Int(who)]
  seen = Seen.of(reader.send(Server.folders.mine()).waiting[0].pulled)
  reader.send(Server.folders.mark_unwanted(seen, not first.is_unwanted))
  @model.flip_mark(first)
}

fn Scene.last_call(edit self, who: Who) {
  is_sent = @model.last_call(who)
  expect @clerk.post_call(Server.last_calls.send(@reader_ids[Int(who)])).status()
    == if is_sent { 200 } else { 400 }
}

fn Scene.move_of(self, held: Held) -> Move {
  Held { comic, delivery_id, .. } = held
  Move {
    choice: Choice { series_id: @id_of(comic.book), issue: comic.issue, delivery_id },
    to: @model.line(comic).first().map(who => copy @reader_ids[Int(who)]),
  }
}

fn Scene.try_release(edit self, who: Who, picked: [Held]) {
  (reader_id, moves) = (@reader_ids[Int(who)], picked.map(held => @move_of(held)))
  saving = Server.releases.confirm(reader_id, moves)
  if picked.is_empty() or not picked.all(held => @model.may_release(held)) {
    expect @clerk.post_call(saving).status() == 400
    return
  }

  shown = @clerk.send(Server.releases.preview(reader_id, moves.map(it => it.choice))).routings
  expect shown.map(it => Move { choice: it.choice, to: it.to?.id }) == moves
  expect @clerk.send(Server.releases.receipt(@clerk.send(saving))).routings == shown
  for held in picked { @model.release(held) }
}

// The clerk first tries the whole folder.
fn Scene.release(edit self, who: Who) {
  @try_release(who, @model.in_folder(who))
  @try_release(who, @model.in_folder(who).filter(held => @model.may_release(held)))
}

fn Scene.leave(edit self, who: Who) {
  _ = @clerk.send(Server.people.set_disabled(@reader_ids[Int(who)], true))
  @model.wishes.retain(it => it.who != who)
  @model.disabled = who
  compare_counter(self)
  @last_call(who)
  if @model.in_folder(who).first() is some(first) { @try_release(who, [first]) }
  _ = @clerk.send(Server.people.set_disabled(@reader_ids[Int(who)], false))
  @model.disabled = none
  @readers[Int(who)] = signed_in(who.name)
  @order(who, :ferry, 1, none)
}

fn Scene.pass_days(edit self, count: Int) {
  move_clock(days(count))
  @model.today += count
  @clerk = signed_in("sam")
  @readers = Who.all.map(who => signed_in(who.name))
}
