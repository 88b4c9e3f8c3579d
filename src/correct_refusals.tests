// A correction can't move a copy, so it's refused where that would break a rule on who gets one.
import calls { Edit, Seen }
import server/scenarios { TestClient }
import ../share/comics { IssueNumber, Span }
import ./deliveries { Numbering }
import ./demand
import ./main { play }
import ./orders
import ./releases
import ./shop {
  correct, deliver, drop_series, folder_id, follow, follower, gaps, last_pickup, lowering,
  open_shop, pass_on, picking_up_all, putting_back, run_of, slip_of, three_followers, waiting_for,
}

with scenarios

// Why a delivery's first correction is refused. The question and the save have to agree.
fn refusal(clerk: TestClient, id: Str, to: IssueNumber) -> Text {
  (slip, needs) = (clerk.send(Server.deliveries.slip(id)), clerk.send(Server.demand.needs()))
  seen = Seen.of(Numbering { issue: slip.arrival.issue, correction_id: none })
  _ = clerk.send(Server.deliveries.correcting(id, to)) catch asking {
    expect clerk.send(Server.deliveries.correct(id, seen, to)) fails e
      and e.message == asking.message
    expect clerk.send(Server.deliveries.slip(id)) == slip
    expect clerk.send(Server.demand.needs()) == needs
    return asking.message
  }

  "It isn't refused."
}

test "a correction gives nobody an issue twice, even if either copy was passed on" {
  play(() => {
    (clerk, ferry) = open_shop()
    ann = follower("ann", ferry)
    (_, id) = (deliver(clerk, ferry, 2, 1), deliver(clerk, ferry, 12, 1))
    for issue in [2, 12] {
      if each(true, false) { _ = pass_on(clerk, ann, issue) }
    }

    if each(true, false) { clerk.send(picking_up_all(ann)) }
    expect refusal(clerk, id, 2)
      == "It can't be corrected to #2, since ann (no. 3) has already been given that issue by another delivery."
  })
}

test "a correction gives nobody an issue that they haven't ordered" {
  play(() => {
    (clerk, ferry) = open_shop()
    (_, bo) = (follower("ann", ferry), follower("bo", ferry, first: 10, last: 20))
    id = deliver(clerk, ferry, 12, 2)
    if each(true, false) { drop_series(bo, ferry) }
    expect refusal(clerk, id, each(9, 21))
      .ends_with("since bo (no. 4) has a copy, but no order for that issue.")
    correct(clerk, id, each(10, 20))
  })
}

test "a reader who has dropped the series keeps their copy, under the right number" {
  play(() => {
    (clerk, ferry) = open_shop()
    (ann, bo, cy) = three_followers(ferry)
    id = deliver(clerk, ferry, 12, 2)
    _ = pass_on(clerk, bo, 12)
    for leaver in [ann, bo, cy] { drop_series(leaver, ferry) }
    correct(clerk, id, 2)
    expect [ann, bo, cy].map(reader => run_of(reader, ferry)).join("; ")
      == "2-2 waiting; 2-2 passed_on; 2-2 waiting"
  })
}

test "a correction goes ahead once the holder has ordered that issue" {
  play(() => {
    (clerk, ferry) = open_shop()
    ann = follower("ann", ferry, first: 10)
    id = deliver(clerk, ferry, 12, 1)
    _ = ann.send(Server.orders.change(ferry, Edit.of(Span { first: 10 }, Span { first: 2 })))
    correct(clerk, id, 2)
    expect waiting_for(ann) == ["Night Ferry #2"]
  })
}

test "a correction waits until a holder takes back crossing the issue off" {
  play(() => {
    (clerk, ferry) = open_shop()
    ann = follower("ann", ferry)
    id = deliver(clerk, ferry, 12, 1)
    ann.send(Server.orders.mark_found(ferry, 2))
    expect refusal(clerk, id, 2)
      .ends_with("ann (no. 3) has a copy, but has crossed that issue off.")
    ann.send(Server.orders.unmark_found(ferry, 2))
    correct(clerk, id, 2)
    expect waiting_for(ann) == ["Night Ferry #2"]
  })
}

test "crossing off doesn't block a correction once the copy is picked up, and later counts again" {
  play(() => {
    (clerk, ferry) = open_shop()
    (ann, bo, _) = three_followers(ferry)
    id = deliver(clerk, ferry, 12, 3)
    clerk.send(picking_up_all(ann))
    for reader in [ann, bo] { reader.send(Server.orders.mark_found(ferry, 2)) }
    expect refusal(clerk, id, 2).contains("since bo (no. 4) has a")

    bo.send(Server.orders.unmark_found(ferry, 2))
    correct(clerk, id, 2)
    expect run_of(ann, ferry) == "1-1 missing, 2-2 picked_up, 3-3 to_come"
    correct(clerk, id, 3)
    expect run_of(ann, ferry) == "1-1 missing, 2-2 found, 3-3 picked_up, 4-4 to_come"
  })
}

test "a crossing-off counts again if the corrected copy is put back and its delivery undone" {
  play(() => {
    (clerk, ferry) = open_shop()
    ann = follower("ann", ferry, first: 10)
    id = deliver(clerk, ferry, 12, 1)
    clerk.send(picking_up_all(ann))
    _ = ann.send(Server.orders.change(ferry, Edit.of(Span { first: 10 }, Span { first: 2 })))
    ann.send(Server.orders.mark_found(ferry, 2))
    correct(clerk, id, 2)
    clerk.send(putting_back(last_pickup(clerk, folder_id(ann))))
    expect run_of(ann, ferry) == "2-2 waiting, 3-3 to_come"
    clerk.send(Server.deliveries.undo(id, []))
    expect run_of(ann, ferry) == "2-2 found, 3-3 to_come"
    expect slip_of(clerk, deliver(clerk, ferry, 2, 1)) == "1: folders [], shelf 1"
  })
}

test "a correction waits until a longer-standing follower has the issue too" {
  play(() => {
    (clerk, ferry) = open_shop()
    (ann, bo) = (follower("ann", ferry, last: 5), follower("bo", ferry))
    id = deliver(clerk, ferry, 12, 1)
    expect refusal(clerk, id, 2)
      .ends_with("ann (no. 3) would lack that issue while a newer follower has it.")
    _ = deliver(clerk, ferry, 2, 1)
    correct(clerk, id, 2)
    for reader in [ann, bo] { expect waiting_for(reader) == ["Night Ferry #2"] }
  })
}

test "a holder keeps the place that they had when the copy was set aside" {
  play(() => {
    (clerk, ferry) = open_shop()
    (ann, _, _) = three_followers(ferry)
    id = deliver(clerk, ferry, 12, 1)
    drop_series(ann, ferry)
    follow(ann, ferry)
    correct(clerk, id, 2)
    expect waiting_for(ann) == ["Night Ferry #2"]
  })
}

test "a correction leaves its shelf copies there, until a clerk enters them for a follower" {
  play(() => {
    (clerk, ferry) = open_shop()
    (_, bo) = (follower("ann", ferry), follower("bo", ferry, last: 5))
    id = deliver(clerk, ferry, 12, 3)
    correct(clerk, id, 2)
    expect slip_of(clerk, id) == "3: folders [ann], shelf 2" and waiting_for(bo).is_empty()
    expect slip_of(clerk, deliver(clerk, ferry, 2, 2, source: :shelf)) == "2: folders [bo], shelf 1"
    expect waiting_for(bo) == ["Night Ferry #2"]
  })
}

// Ann already had #2, which is why she didn't want this copy.
test "a release follows its delivery's number" {
  play(() => {
    (clerk, ferry) = open_shop()
    (ann, bo, cy) = three_followers(ferry)
    ann.send(Server.orders.mark_found(ferry, 2))
    id = deliver(clerk, ferry, 12, 2)
    (to_cy, to_shelf) = (pass_on(clerk, ann, 12), pass_on(clerk, bo, 12))
    releases = clerk.send(Server.deliveries.slip(id)).releases

    correct(clerk, id, 2)
    for reader in [ann, bo] {
      expect run_of(reader, ferry) == "1-1 missing, 2-2 passed_on, 3-3 to_come"
    }

    expect waiting_for(cy) == ["Night Ferry #2"]
    expect clerk.send(Server.deliveries.slip(id)).releases == releases
    for release in [to_cy, to_shelf] {
      expect clerk.send(Server.releases.receipt(release)).routings.map(it => it.comic)
        == ["Night Ferry #2"]
    }

    expect clerk.send(Server.deliveries.undo(id, [])) fails e and e.message.contains("released")
    expect slip_of(clerk, deliver(clerk, ferry, 2, 1)) == "1: folders [], shelf 1"
    expect slip_of(clerk, deliver(clerk, ferry, 12, 3)) == "3: folders [ann bo cy], shelf 0"
  })
}

// ## The old number

test "a correction goes ahead though a newer follower has the real old number" {
  play(() => {
    (clerk, ferry) = open_shop()
    (ann, bo, cy) = three_followers(ferry)
    id = deliver(clerk, ferry, 3, 3)
    clerk.send(picking_up_all(ann))
    di = follower("di", ferry, first: 3)
    expect slip_of(clerk, deliver(clerk, ferry, 3, 4)) == "4: folders [di], shelf 3"

    correct(clerk, id, 2)
    expect run_of(ann, ferry) == "1-1 missing, 2-2 picked_up, 3-3 missing, 4-4 to_come"
    for reader in [bo, cy] {
      expect run_of(reader, ferry) == "1-1 missing, 2-2 waiting, 3-3 missing, 4-4 to_come"
    }

    expect waiting_for(di) == ["Night Ferry #3"]
    expect gaps(clerk) == "3 of 1-1, 0 shelved; 3 of 3-3, 3 shelved"
    expect slip_of(clerk, deliver(clerk, ferry, 3, 3, source: :shelf))
      == "3: folders [ann bo cy], shelf 0"
  })
}

test "two boxes with the same wrong number are corrected, the earlier one first" {
  play(() => {
    (clerk, ferry) = open_shop()
    (ann, bo, cy) = three_followers(ferry)
    (earlier, later) = (deliver(clerk, ferry, 12, 2), deliver(clerk, ferry, 12, 1))
    for reader in [ann, cy] { clerk.send(picking_up_all(reader)) }
    expect refusal(clerk, later, 2)
      .ends_with("ann (no. 3) would lack that issue while a newer follower has it.")

    for id in [earlier, later] { correct(clerk, id, 2) }
    for reader in [ann, cy] {
      expect run_of(reader, ferry) == "1-1 missing, 2-2 picked_up, 3-3 to_come"
    }

    expect waiting_for(bo) == ["Night Ferry #2"]
    expect slip_of(clerk, deliver(clerk, ferry, 12, 3)) == "3: folders [ann bo cy], shelf 0"
  })
}

test "a correction's readers lack the old number again, at their own places in line" {
  play(() => {
    (clerk, ferry) = open_shop()
    (ann, bo, cy) = three_followers(ferry)
    (id, _) = (deliver(clerk, ferry, 12, 1), deliver(clerk, ferry, 12, 1))
    correct(clerk, id, 2)
    expect slip_of(clerk, deliver(clerk, ferry, 12, 1)) == "1: folders [ann], shelf 0"
    expect waiting_for(ann) == ["Night Ferry #2", "Night Ferry #12"]
    expect waiting_for(bo) == ["Night Ferry #12"] and waiting_for(cy).is_empty()
  })
}

test "a correction goes ahead if the real issue has only gone to the shelf" {
  play(() => {
    (clerk, ferry) = open_shop()
    _ = three_followers(ferry)
    id = deliver(clerk, ferry, 12, 3)
    _ = deliver(clerk, ferry, 12, 4)
    correct(clerk, id, 2)
    expect gaps(clerk) == "3 of 1-1, 0 shelved; 3 of 3-11, 0 shelved; 3 of 12-12, 4 shelved"
  })
}

// Ann only lacks #12 once Bo has it.
test "a newer follower's earlier copy doesn't stand in the way, even if it's been released since" {
  play(() => {
    (clerk, ferry) = open_shop()
    (ann, bo, _) = three_followers(ferry)
    ann.send(Server.orders.mark_found(ferry, 12))
    _ = deliver(clerk, ferry, 12, 1)
    ann.send(Server.orders.unmark_found(ferry, 12))
    id = deliver(clerk, ferry, 12, 1)
    if each(true, false) { _ = pass_on(clerk, bo, 12) }
    correct(clerk, id, 2)
    expect run_of(ann, ferry) == "1-1 missing, 2-2 waiting, 3-12 missing, 13-13 to_come"
  })
}

// ## No undo or lowering leaves a newer follower served ahead of an older one

test "a delivery can't be taken back from a follower whom a later correction counted on" {
  play(() => {
    (clerk, ferry) = open_shop()
    (ann, _) = (follower("ann", ferry, last: 5), follower("bo", ferry))
    (id, newest) = (deliver(clerk, ferry, 12, 1), deliver(clerk, ferry, 2, 1))
    correct(clerk, id, 2)
    expect clerk.send(Server.deliveries.undo(id, [])) fails e
      and e.message.contains("come in again")
    expect clerk.send(Server.deliveries.undo(newest, [])) fails e
      and e.message.contains("a newer follower has this issue")

    drop_series(ann, ferry)
    clerk.send(Server.deliveries.undo(newest, [folder_id(ann)]))
  })
}

// Cy crosses #2 off, so that the real one goes to the others.
test "a count can be lowered as far as the follower whom a later correction served" {
  play(() => {
    (clerk, ferry) = open_shop()
    _ = (follower("ann", ferry, last: 5), follower("bo", ferry, last: 5))
    (cy, _) = (follower("cy", ferry), follower("di", ferry, last: 5))
    cy.send(Server.orders.mark_found(ferry, 2))
    (id, newest) = (deliver(clerk, ferry, 12, 1), deliver(clerk, ferry, 2, 3))
    cy.send(Server.orders.unmark_found(ferry, 2))
    correct(clerk, id, 2)
    expect clerk.send(lowering(newest, 3, 1)) fails e
      and e.message.contains("a newer follower has this issue")
    clerk.send(lowering(newest, 3, 2))
    expect slip_of(clerk, newest) == "2 of 3: folders [ann bo], shelf 0"
  })
}
