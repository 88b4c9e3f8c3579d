// Plays made-up days at the shop on the real server and on a plain model of the brief, and compares
// what every reader is shown after each step. The model shares no code with the server.
import calls { Edit }
import server/scenarios { TestClient, power_loss, start }
import ../share/comics { Span }
import ./account { joined }
import ./deliveries
import ./folders
import ./main { play }
import ./orders
import ./shop { deliver, drop_series, follow, open_shop, picking_up_all, standing }

with scenarios

type Who = ann | bo | cy
type Issue = Int where 1 <= it <= 3
type Copies = Int where 1 <= it <= 4

type Step =
  | order(Who, Issue, Issue?)  // follows the series, or changes the order
  | drop(Who)
  | find(Who, Issue)
  | arrive(Issue, Copies)
  | pick_up(Who)
  | undo_latest
  | power_cut

type Steps = List<Step> where 8 <= it.size <= 24

data Wish { who: Who, first: Int, last: Int }
data Held { who: Who, issue: Int, status: Text, delivery_id: Text = "" }

data Model {
  line: List<Wish> = [],  // longest-standing first
  held: List<Held> = [],
  arrived: List<(Text, Int)> = [],  // each delivery's id and issue
}

fn Model.lacks(self, who: Who, issue: Int) -> Bool {
  @line.any(it => it.who == who and it.first <= issue <= it.last)
    and not @held.any(it => it.who == who and it.issue == issue)
}

fn Model.status(self, who: Who, issue: Int) -> Text {
  if @held.first_where(it => it.who == who and it.issue == issue) is some(held) {
    return held.status
  }

  if @lacks(who, issue) and @arrived.any(it => it.1 >= issue) { "missing" } else { "" }
}

data Scene {
  clerk: TestClient,
  series_id: Text,
  readers: List<TestClient>,
  model: Model = Model {},
}

fn Scene.shown_status(self, who: Who) -> List<Text> {
  run = @readers[Int(who)].send(Server.folders.my_run(@series_id))
  past = run.stretches.filter(it => it.status is not :to_come)
  [1, 2, 3].map(
    issue => Text(past.first_where(it => it.first <= issue <= it.last)?.status.name else "")
  )
}

fn Scene.order(edit self, who: Who, first: Issue, last: Issue?) {
  span = Span { first, last: last.map(it => comics.IssueNumber(max(first, it))) }
  wish = Wish { who, first, last: span.last else 99 }
  reader = @readers[Int(who)]
  if @model.line.find_where(it => it.who == who) is some(place) {
    change = Edit.of(standing(reader, @series_id).order.span, span)
    _ = reader.send(Server.orders.change(@series_id, change))
    @model.line[place] = wish
  } else {
    follow(reader, @series_id, span.first, span.last)
    @model.line.push(wish)
  }
}

fn Scene.drop(edit self, who: Who) {
  if @model.line.any(it => it.who == who) { drop_series(@readers[Int(who)], @series_id) }
  @model.line.retain(it => it.who != who)
}

fn Scene.find(edit self, who: Who, issue: Issue) {
  reply = @readers[Int(who)].post_call(Server.orders.mark_found(@series_id, issue))
  if @model.lacks(who, issue) { @model.held.push(Held { who, issue, status: "found" }) }
  expect reply.status() == if @model.status(who, issue) == "found" { 200 } else { 400 }
}

fn Scene.arrive(edit self, issue: Issue, copies: Copies) {
  delivery_id = deliver(@clerk, @series_id, issue, copies)
  var left: Int = copies
  for who in @model.line.map(it => it.who) {
    if left > 0 and @model.lacks(who, issue) {
      @model.held.push(Held { who, issue, status: "waiting", delivery_id })
      left -= 1
    }
  }

  @model.arrived.push((delivery_id, issue))
  expect @clerk.send(Server.deliveries.slip(delivery_id)).for_shelf == left
}

fn Scene.pick_up(edit self, who: Who) {
  @clerk.send(picking_up_all(@readers[Int(who)]))
  for edit held in @model.held {
    if held.who == who and held.status == "waiting" { held.status = "picked_up" }
  }
}

fn Scene.undo_latest(edit self) {
  (id, _) = copy (@model.arrived.last() else return)
  is_too_late = @model.held.any(it => it.delivery_id == id and it.status == "picked_up")
  expect @clerk.post_call(Server.deliveries.undo(id)).status()
    == if is_too_late { 400 } else { 200 }
  if is_too_late { return }

  @model.held.retain(it => it.delivery_id != id)
  @model.arrived.retain(it => it.0 != id)
}

test "the shop agrees with a plain model" (steps: Steps) {
  set_time_limit(5m)
  play(() => {
    (clerk, series_id) = open_shop()
    var scene = Scene { clerk, series_id, readers: Who.all.map(who => joined(who.name)) }
    for who in [Who.cy, :ann, :bo] { scene.order(who, 1, none) }
    for step in steps {
      match step {
        :order(who, first, last) => scene.order(who, first, last)
        :drop(who) => scene.drop(who)
        :find(who, issue) => scene.find(who, issue)
        :arrive(issue, copies) => scene.arrive(issue, copies)
        :pick_up(who) => scene.pick_up(who)
        :undo_latest => scene.undo_latest()
        :power_cut => {
          power_loss()
          start([])
        }
      }

      for who in Who.all {
        expect scene.shown_status(who) == [1, 2, 3].map(issue => scene.model.status(who, issue))
      }
    }
  })
}
