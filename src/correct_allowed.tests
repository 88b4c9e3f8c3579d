// What might seem to stand in a correction's way, and doesn't.
import calls { Edit }
import server/scenarios
import ../share/comics { Span }
import ./deliveries
import ./main { play }
import ./orders
import ./releases
import ./shop {
  correct, deliver, drop_series, folder_id, follow, follower, gaps, last_pickup, open_shop, pass_on,
  picking_up_all, putting_back, run_of, slip_of, three_followers, waiting_for,
}

with scenarios

// ## What has become of its copies and their readers

test "a reader who has dropped the series keeps their copy, under the right number" {
  play(() => {
    (clerk, ferry) = open_shop()
    (ann, bo, cy) = three_followers(ferry)
    id = deliver(clerk, ferry, 12, 2)
    _ = pass_on(clerk, bo, 12)
    for leaver in [ann, bo, cy] { drop_series(leaver, ferry) }
    correct(clerk, id, 2)
    expect [ann, bo, cy].map(reader => run_of(reader, ferry)).join("; ")
      == "2-2 waiting; 2-2 passed_on; 2-2 waiting"
  })
}

test "a correction goes ahead once the holder has ordered that issue" {
  play(() => {
    (clerk, ferry) = open_shop()
    ann = follower("ann", ferry, first: 10)
    id = deliver(clerk, ferry, 12, 1)
    _ = ann.send(Server.orders.change(ferry, Edit.of(Span { first: 10 }, Span { first: 2 })))
    correct(clerk, id, 2)
    expect waiting_for(ann) == ["Night Ferry #2"]
  })
}

test "a crossing-off counts again if the corrected copy is put back and its delivery undone" {
  play(() => {
    (clerk, ferry) = open_shop()
    ann = follower("ann", ferry, first: 10)
    id = deliver(clerk, ferry, 12, 1)
    clerk.send(picking_up_all(ann))
    _ = ann.send(Server.orders.change(ferry, Edit.of(Span { first: 10 }, Span { first: 2 })))
    ann.send(Server.orders.mark_found(ferry, 2))
    correct(clerk, id, 2)
    clerk.send(putting_back(last_pickup(clerk, folder_id(ann))))
    expect run_of(ann, ferry) == "2-2 waiting, 3-3 to_come"
    clerk.send(Server.deliveries.undo(id, []))
    expect run_of(ann, ferry) == "2-2 found, 3-3 to_come"
    expect slip_of(clerk, deliver(clerk, ferry, 2, 1)) == "1: folders [], shelf 1"
  })
}

test "a holder keeps the place that they had when the copy was set aside" {
  play(() => {
    (clerk, ferry) = open_shop()
    (ann, _, _) = three_followers(ferry)
    id = deliver(clerk, ferry, 12, 1)
    drop_series(ann, ferry)
    follow(ann, ferry)
    correct(clerk, id, 2)
    expect waiting_for(ann) == ["Night Ferry #2"]
  })
}

test "a correction leaves its shelf copies there, until a clerk enters them for a follower" {
  play(() => {
    (clerk, ferry) = open_shop()
    (_, bo) = (follower("ann", ferry), follower("bo", ferry, last: 5))
    id = deliver(clerk, ferry, 12, 3)
    correct(clerk, id, 2)
    expect slip_of(clerk, id) == "3: folders [ann], shelf 2" and waiting_for(bo).is_empty()
    expect slip_of(clerk, deliver(clerk, ferry, 2, 2, source: :shelf)) == "2: folders [bo], shelf 1"
    expect waiting_for(bo) == ["Night Ferry #2"]
  })
}

// Ann already had #2, which is why she didn't want this copy.
test "a release follows its delivery's number" {
  play(() => {
    (clerk, ferry) = open_shop()
    (ann, bo, cy) = three_followers(ferry)
    ann.send(Server.orders.mark_found(ferry, 2))
    id = deliver(clerk, ferry, 12, 2)
    (to_cy, to_shelf) = (pass_on(clerk, ann, 12), pass_on(clerk, bo, 12))
    releases = clerk.send(Server.deliveries.slip(id)).releases

    correct(clerk, id, 2)
    for reader in [ann, bo] {
      expect run_of(reader, ferry) == "1-1 missing, 2-2 passed_on, 3-3 to_come"
    }

    expect waiting_for(cy) == ["Night Ferry #2"]
    expect clerk.send(Server.deliveries.slip(id)).releases == releases
    for release in [to_cy, to_shelf] {
      expect clerk.send(Server.releases.receipt(release)).routings.map(it => it.comic)
        == ["Night Ferry #2"]
    }

    expect clerk.send(Server.deliveries.undo(id, [])) fails e and e.message.contains("released")
    expect slip_of(clerk, deliver(clerk, ferry, 2, 1)) == "1: folders [], shelf 1"
    expect slip_of(clerk, deliver(clerk, ferry, 12, 3)) == "3: folders [ann bo cy], shelf 0"
  })
}

// ## Who has the old number

test "a correction goes ahead though a newer follower has the real old number" {
  play(() => {
    (clerk, ferry) = open_shop()
    (ann, bo, cy) = three_followers(ferry)
    id = deliver(clerk, ferry, 3, 3)
    clerk.send(picking_up_all(ann))
    di = follower("di", ferry, first: 3)
    expect slip_of(clerk, deliver(clerk, ferry, 3, 4)) == "4: folders [di], shelf 3"

    correct(clerk, id, 2)
    expect run_of(ann, ferry) == "1-1 missing, 2-2 picked_up, 3-3 missing, 4-4 to_come"
    for reader in [bo, cy] {
      expect run_of(reader, ferry) == "1-1 missing, 2-2 waiting, 3-3 missing, 4-4 to_come"
    }

    expect waiting_for(di) == ["Night Ferry #3"]
    expect gaps(clerk) == "3 of 1-1, 0 shelved; 3 of 3-3, 3 shelved"
    expect slip_of(clerk, deliver(clerk, ferry, 3, 3, source: :shelf))
      == "3: folders [ann bo cy], shelf 0"
  })
}

test "a correction's readers lack the old number again, at their own places in line" {
  play(() => {
    (clerk, ferry) = open_shop()
    (ann, bo, cy) = three_followers(ferry)
    (id, _) = (deliver(clerk, ferry, 12, 1), deliver(clerk, ferry, 12, 1))
    correct(clerk, id, 2)
    expect slip_of(clerk, deliver(clerk, ferry, 12, 1)) == "1: folders [ann], shelf 0"
    expect waiting_for(ann) == ["Night Ferry #2", "Night Ferry #12"]
    expect waiting_for(bo) == ["Night Ferry #12"] and waiting_for(cy).is_empty()
  })
}

test "a correction goes ahead if the real issue has only gone to the shelf" {
  play(() => {
    (clerk, ferry) = open_shop()
    _ = three_followers(ferry)
    id = deliver(clerk, ferry, 12, 3)
    _ = deliver(clerk, ferry, 12, 4)
    correct(clerk, id, 2)
    expect gaps(clerk) == "3 of 1-1, 0 shelved; 3 of 3-11, 0 shelved; 3 of 12-12, 4 shelved"
  })
}

// Ann only lacks #12 once Bo has it.
test "a newer follower's earlier copy doesn't stand in the way, even if it's been released since" {
  play(() => {
    (clerk, ferry) = open_shop()
    (ann, bo, _) = three_followers(ferry)
    ann.send(Server.orders.mark_found(ferry, 12))
    _ = deliver(clerk, ferry, 12, 1)
    ann.send(Server.orders.unmark_found(ferry, 12))
    id = deliver(clerk, ferry, 12, 1)
    if each(true, false) { _ = pass_on(clerk, bo, 12) }
    correct(clerk, id, 2)
    expect run_of(ann, ferry) == "1-1 missing, 2-2 waiting, 3-12 missing, 13-13 to_come"
  })
}
