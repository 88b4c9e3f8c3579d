// A clerk is told of a last call whose mail the relay hasn't accepted.
import calls { Seen }
import test_tabs { BrowserTab, css }
import server/scenarios { PeerResponse, checkpoint, kill, move_clock, set_peer, start, wait }
import ./account { signed_in }
import ./counter
import ./last_calls
import ./main { play, play_with_relay }
import ./shop {
  add_series, correct, days, deliver, folder_id, follow, follower, mails_to, marking, open_shop,
  picking_up_all, putting_back, three_followers, waiting_copy, waiting_for,
}

with scenarios

const warning = "mail hasn't been sent"

// Whether each copy in one of the counter's lists has the warning beside it.
fn warnings(tab: BrowserTab, list: Str = ".to-collect") -> List<Bool> {
  tab.texts(css("{list} li")).map(row => row.contains(warning))
}

// A mail that has failed is tried again within ten minutes.
fn let_queue_run() {
  wait(5s)
  move_clock(15m)
  wait(30s)
}

test "the counter says that a last call wasn't mailed, until the relay is back" with test_tabs {
  play(() => {
    (clerk, ferry) = open_shop()
    (ann, _, _) = three_followers(ferry)
    _ = deliver(clerk, ferry, 1, 1)
    move_clock(days(28))
    _ = deliver(clerk, ferry, 2, 1)
    set_peer("smtp", :down)
    tab = clerk.open_tab("/counter/{folder_id(ann)}")
    tab.click("Send a last call")
    tab.click("Send it")
    expect warnings(tab) == [true, false]
    wait(1m)
    move_clock(1h)
    wait(5s)
    expect warnings(tab) == [true, false]

    since = checkpoint()
    set_peer("smtp", :ok)
    let_queue_run()
    expect mails_to("ann", since).size == 1 and warnings(tab) == [false, false]
    expect tab.count(css(".deadline")) == 1
  })
}

test "a clerk is warned before releasing a copy whose reader was never mailed" with test_tabs {
  play(() => {
    (clerk, ferry) = open_shop()
    (ann, _, _) = three_followers(ferry)
    (ann_id, _) = (folder_id(ann), deliver(clerk, ferry, 1, 1))
    move_clock(days(28))
    _ = deliver(clerk, ferry, 2, 1)
    ann.send(marking(ann, 2))
    set_peer("smtp", :down)
    clerk.send(Server.last_calls.send(ann_id))
    wait(1m)
    kill()
    start([])
    move_clock(days(8))
    let_queue_run()

    tab = signed_in("sam").open_tab("/counter/{ann_id}")
    expect warnings(tab) == [true, false] and warnings(tab, list: ".to-release") == [true, false]
    tab.click("Release Night Ferry #2")
    tab.click("Release 1 copy…")
    expect not tab.has_text(css("dialog"), warning)
    tab.click("Cancel")
    tab.click("Tick all")
    tab.click("Release 2 copies…")
    expect tab.has_text(css("dialog"), "{warning} for Night Ferry #1, so ann may not know")
    tab.click("Release for good")
    bo = signed_in("bo")
    expect waiting_for(bo) == ["Night Ferry #1", "Night Ferry #2"]
    tab.visit("/counter/{folder_id(bo)}")
    expect warnings(tab) == [false, false]
  })
}

test "a corrected copy is unsent until its mail goes, which names the old number" with test_tabs {
  play(() => {
    (clerk, ferry) = open_shop()
    (ann, _, _) = three_followers(ferry)
    id = deliver(clerk, ferry, 12, 1)
    move_clock(days(28))
    set_peer("smtp", :down)
    clerk.send(Server.last_calls.send(folder_id(ann)))
    deadline = waiting_copy(ann, 12).deadline else panic("she has had a last call")
    correct(clerk, id, 2)
    tab = clerk.open_tab("/counter/{folder_id(ann)}")
    wait(1m)
    expect tab.texts(css(".to-collect b")) == ["Night Ferry #2"] and warnings(tab) == [true]

    since = checkpoint()
    set_peer("smtp", :ok)
    let_queue_run()
    [mail] = mails_to("ann", since) else panic("she should get one mail")
    expect mail.lines().filter(line => line.contains("#")) == ["Night Ferry #12"]
    expect warnings(tab) == [false] and waiting_copy(ann, 2).deadline == deadline
  })
}

test "a last call stands, and is shown as unsent, if mail isn't set up" with test_tabs {
  play_with_relay("", () => {
    owner = signed_in("owner")
    ferry = add_series(owner, "Night Ferry")
    follow(owner, ferry)
    _ = deliver(owner, ferry, 1, 1)
    move_clock(days(28))
    owner.send(Server.last_calls.send(folder_id(owner)))
    wait(10m)
    expect waiting_copy(owner, 1).deadline is not none
    expect warnings(owner.open_tab("/counter/{folder_id(owner)}")) == [true]
  })
}

type Relay = accepting | down | rejecting

// The relay may change before each of these.
type Step = last_call | put_back | pick_up_first | correct_first | restart | pass_four_days
type Steps = List<(Relay?, Step)> where 12 <= it.size <= 20

type Mail = queued | accepted | given_up

// One of Ann's copies, and the mail of the last call that covers it.
data Copy { delivery_id: Text, is_waiting: Bool, mail: Mail? = none }

table response(relay: Relay) -> PeerResponse {
  :accepting => :ok
  :down      => :down
  :rejecting => :status(550)
}

// What comes of a queued mail, once the queue has had time to run.
table tried(relay: Relay, step: Step) -> Mail {
  :accepting | _               => :accepted
  :rejecting | _               => :given_up
  :down      | :pass_four_days => :given_up
  :down      | _               => :queued
}

test "a copy has the warning just while its own last call's mail hasn't been accepted" (
  steps: Steps,
) with test_tabs {
  set_time_limit(5m)
  play(() => {
    (sam, ferry) = open_shop()
    ann = follower("ann", ferry)
    var copies =
      [1, 2, 3].map(issue => Copy { delivery_id: deliver(sam, ferry, issue, 1), is_waiting: false })

    sam.send(picking_up_all(ann))
    ann_id = folder_id(ann)
    move_clock(days(28))
    var relay = Relay.down, clerk = signed_in("sam")
    for number, (change, step) in [(none, Step.put_back), (none, :last_call)] + steps {
      relay = change else relay
      set_peer("smtp", response(relay), optional: true)
      match step {
        :last_call => {
          _ = clerk.post_call(Server.last_calls.send(ann_id))
          for edit it in copies {
            if it.is_waiting and it.mail is none { it.mail = :queued }
          }
        }
        :put_back => if clerk.send(Server.counter.last_visit(ann_id)).first() is some(comic) {
          clerk.send(putting_back(comic.pulled))
          for edit it in copies {
            if it.delivery_id == comic.pulled.delivery_id { it.is_waiting = true }
          }
        }
        :pick_up_first => {
          waiting = clerk.send(Server.counter.open(ann_id)).waiting.map(comic => comic.pulled)
          clerk.send(Server.counter.pick_up(Seen.of(waiting), [copies[0].delivery_id]))
          copies[0] = Copy { delivery_id: copies[0].delivery_id, is_waiting: false }
        }
        :correct_first => {
          correct(clerk, copies[0].delivery_id, 10 + number)
          copies.push(copies.remove(0))
        }
        :restart => {
          kill()
          start([])
        }
        :pass_four_days => {
          move_clock(days(4))
          clerk = signed_in("sam")
        }
      }

      let_queue_run()
      for edit it in copies {
        if it.mail == :queued { it.mail = tried(relay, step) }
      }

      tab = clerk.open_tab("/counter/{ann_id}")
      expect warnings(tab)
        == copies.filter(it => it.is_waiting).map(it => it.mail is some(:queued | :given_up))
      tab.close()
    }
  })
}
