// A correction can't move a copy, so it's refused where that would break a rule on who gets one.
// Each test has a refusal, and some go on to remove its cause.
import calls { Seen }
import server/scenarios { TestClient }
import ../share/comics { IssueNumber }
import ./deliveries { Numbering }
import ./demand
import ./main { play }
import ./orders
import ./shop {
  correct, deliver, drop_series, follower, open_shop, pass_on, picking_up_all, run_of, slip_of,
  three_followers, waiting_for,
}

with scenarios

// Why a delivery's first correction is refused. The question and the save have to agree.
fn refusal(clerk: TestClient, id: Str, to: IssueNumber) -> Text {
  (slip, needs) = (clerk.send(Server.deliveries.slip(id)), clerk.send(Server.demand.needs()))
  seen = Seen.of(Numbering { issue: slip.arrival.issue, correction_id: none })
  _ = clerk.send(Server.deliveries.correcting(id, to)) catch asking {
    expect clerk.send(Server.deliveries.correct(id, seen, to)) fails e
      and e.message == asking.message
    expect clerk.send(Server.deliveries.slip(id)) == slip
    expect clerk.send(Server.demand.needs()) == needs
    return asking.message
  }

  "It isn't refused."
}

test "a correction gives nobody an issue twice, even if either copy was passed on" {
  play(() => {
    (clerk, ferry) = open_shop()
    ann = follower("ann", ferry)
    (_, id) = (deliver(clerk, ferry, 2, 1), deliver(clerk, ferry, 12, 1))
    for issue in [2, 12] {
      if each(true, false) { _ = pass_on(clerk, ann, issue) }
    }

    if each(true, false) { clerk.send(picking_up_all(ann)) }
    expect refusal(clerk, id, 2)
      == "It can't be corrected to #2, since ann (no. 3) has already been given that issue by another delivery."
  })
}

test "a correction gives nobody an issue that they haven't ordered" {
  play(() => {
    (clerk, ferry) = open_shop()
    (_, bo) = (follower("ann", ferry), follower("bo", ferry, first: 10, last: 20))
    id = deliver(clerk, ferry, 12, 2)
    if each(true, false) { drop_series(bo, ferry) }
    expect refusal(clerk, id, each(9, 21))
      .ends_with("since bo (no. 4) has a copy, but no order for that issue.")
    correct(clerk, id, each(10, 20))
  })
}

test "a correction waits until a holder takes back crossing the issue off" {
  play(() => {
    (clerk, ferry) = open_shop()
    ann = follower("ann", ferry)
    id = deliver(clerk, ferry, 12, 1)
    ann.send(Server.orders.mark_found(ferry, 2))
    expect refusal(clerk, id, 2)
      .ends_with("ann (no. 3) has a copy, but has crossed that issue off.")
    ann.send(Server.orders.unmark_found(ferry, 2))
    correct(clerk, id, 2)
    expect waiting_for(ann) == ["Night Ferry #2"]
  })
}

test "crossing off only blocks a correction while the copy waits, and later counts again" {
  play(() => {
    (clerk, ferry) = open_shop()
    (ann, bo, _) = three_followers(ferry)
    id = deliver(clerk, ferry, 12, 3)
    clerk.send(picking_up_all(ann))
    for reader in [ann, bo] { reader.send(Server.orders.mark_found(ferry, 2)) }
    expect refusal(clerk, id, 2).contains("since bo (no. 4) has a")

    bo.send(Server.orders.unmark_found(ferry, 2))
    correct(clerk, id, 2)
    expect run_of(ann, ferry) == "1-1 missing, 2-2 picked_up, 3-3 to_come"
    correct(clerk, id, 3)
    expect run_of(ann, ferry) == "1-1 missing, 2-2 found, 3-3 picked_up, 4-4 to_come"
  })
}

test "a correction waits until a longer-standing follower has the issue too" {
  play(() => {
    (clerk, ferry) = open_shop()
    (ann, bo) = (follower("ann", ferry, last: 5), follower("bo", ferry))
    id = deliver(clerk, ferry, 12, 1)
    expect refusal(clerk, id, 2)
      .ends_with("ann (no. 3) would lack that issue while a newer follower has it.")
    _ = deliver(clerk, ferry, 2, 1)
    correct(clerk, id, 2)
    for reader in [ann, bo] { expect waiting_for(reader) == ["Night Ferry #2"] }
  })
}

test "two boxes with the same wrong number are corrected, the earlier one first" {
  play(() => {
    (clerk, ferry) = open_shop()
    (ann, bo, cy) = three_followers(ferry)
    (earlier, later) = (deliver(clerk, ferry, 12, 2), deliver(clerk, ferry, 12, 1))
    for reader in [ann, cy] { clerk.send(picking_up_all(reader)) }
    expect refusal(clerk, later, 2)
      .ends_with("ann (no. 3) would lack that issue while a newer follower has it.")

    for id in [earlier, later] { correct(clerk, id, 2) }
    for reader in [ann, cy] {
      expect run_of(reader, ferry) == "1-1 missing, 2-2 picked_up, 3-3 to_come"
    }

    expect waiting_for(bo) == ["Night Ferry #2"]
    expect slip_of(clerk, deliver(clerk, ferry, 12, 3)) == "3: folders [ann bo cy], shelf 0"
  })
}

test "two boxes whose readers alternate in line each block the other's correction" {
  play(() => {
    (clerk, ferry) = open_shop()
    (_, bo, _) = three_followers(ferry)
    bo.send(Server.orders.mark_found(ferry, 12))
    first = deliver(clerk, ferry, 12, 2)
    bo.send(Server.orders.unmark_found(ferry, 12))
    second = deliver(clerk, ferry, 12, 1)
    expect slip_of(clerk, first) == "2: folders [ann cy], shelf 0"
    expect slip_of(clerk, second) == "1: folders [bo], shelf 0"
    for (id, reader) in [(first, "bo (no. 4)"), (second, "ann (no. 3)")] {
      expect refusal(clerk, id, 2)
        == "It can't be corrected to #2, since {reader} would lack that issue while a newer follower has it."
    }
  })
}
