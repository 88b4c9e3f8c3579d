import calls { ExportCall }
import test_tabs { css }
import extra/data_table { Query }
import server/scenarios { TestClient, move_clock }
import ./account { signed_in }
import ./deliveries
import ./demand
import ./folders
import ./main { play }
import ./orders
import ./people
import ./shop {
  choices, deliver, drop_series, folder_id, follow, follower, lowering, marking, open_shop, pass_on,
  releasing, run_of, slip_of, three_followers, waiting_copy, waiting_for,
}
import ./state { Move }

with scenarios

const no_ground = "isn't marked unwanted or past a deadline, and the account isn't disabled."

// The call to release these copies to one reader, made without asking where they'd go.
fn releasing_to(clerk: TestClient, from: Str, issues: [Int], to: Str) -> ExportCall<Text> {
  moves = choices(clerk, from, issues).map(choice => Move { choice, to: Text(to) })
  Server.releases.confirm(from, moves)
}

// Each gap's first and last issue, the copies that it needs, and how many may be on the shelf.
fn wanted(clerk: TestClient) -> List<(Int, Int, Int, Int)> {
  clerk.send(Server.demand.needs()).gaps.map(it => (it.first, it.last, it.copies, it.shelved))
}

test "an unwanted copy is passed on, and its old holder is never given that issue again" {
  play(() => {
    (clerk, ferry) = open_shop()
    (ann, bo, _) = three_followers(ferry)
    _ = deliver(clerk, ferry, 1, 1)
    drop_series(ann, ferry)
    to_bo = releasing_to(clerk, folder_id(ann), [1], folder_id(bo))
    expect clerk.send(to_bo) fails e and e.message.ends_with(no_ground)
    ann.send(marking(ann, 1))
    ann.send(marking(ann, 1, is_unwanted: false))
    expect clerk.send(to_bo) fails e and e.message.ends_with(no_ground)
    expect releasing(clerk, folder_id(ann), [1]) fails e and e.message.ends_with(no_ground)

    ann.send(marking(ann, 1))
    expect waiting_for(ann) == ["Night Ferry #1"]
    _ = clerk.send(to_bo)
    expect waiting_for(ann).is_empty() and waiting_for(bo) == ["Night Ferry #1"]
    expect run_of(ann, ferry) == "1-1 passed_on" and ann.send(Server.folders.mine()).runs.size == 1

    follow(ann, ferry)
    expect ann.send(Server.orders.mark_found(ferry, 1)) fails e and e.message.contains("passed on")
    expect run_of(ann, ferry) == "1-1 passed_on, 2-2 to_come" and wanted(clerk) == [(1, 1, 1, 0)]
    expect slip_of(clerk, deliver(clerk, ferry, 1, 3, source: :reprint))
      == "3: folders [cy], shelf 2"
  })
}

test "once a copy is released, its issue's earlier deliveries stay, and later ones can be undone" {
  play(() => {
    (clerk, ferry) = open_shop()
    (ann, _, cy) = three_followers(ferry)
    (first, reprint) = (deliver(clerk, ferry, 1, 1), deliver(clerk, ferry, 1, 1, source: :reprint))
    other_issue = deliver(clerk, ferry, 2, 1)
    _ = pass_on(clerk, ann, 1)
    expect waiting_for(cy) == ["Night Ferry #1"]
    expect clerk.send(Server.deliveries.undo(each(first, reprint), [])) fails e
      and e.message.contains("has been released")

    third = deliver(clerk, ferry, 1, 2)
    expect slip_of(clerk, third) == "2: folders [], shelf 2"
    for id in [third, other_issue] { clerk.send(Server.deliveries.undo(id, [])) }
    expect clerk.send(Server.deliveries.undo(reprint, [])) fails e
      and e.message.contains("has been released")
  })
}

test "lowering a count can't remove a copy that was released to the shelf" {
  play(() => {
    (clerk, ferry) = open_shop()
    (ann, _, _) = three_followers(ferry)
    id = deliver(clerk, ferry, 1, 5)
    _ = pass_on(clerk, ann, 1)
    expect slip_of(clerk, id) == "5: folders [bo cy], shelf 3"
    expect clerk.send(lowering(id, 5, 2)) fails e
      and e.message == "The count can't go below 3, with 2 in folders and 1 released to the shelf."
    clerk.send(lowering(id, 5, 3))
    expect slip_of(clerk, id) == "3 of 5: folders [bo cy], shelf 1"
  })
}

test "a disabled account's copies are released together, and the slips and lists agree" {
  play(() => {
    (clerk, ferry) = open_shop()
    (ann, bo, _) = three_followers(ferry)
    ann_id = folder_id(ann)
    (_, _, third) =
      (deliver(clerk, ferry, 1, 1), deliver(clerk, ferry, 2, 1), deliver(clerk, ferry, 3, 3))
    _ = clerk.send(Server.people.set_disabled(ann_id, true))
    _ = clerk.send(releasing(clerk, ann_id, [1, 2, 3]))
    expect run_of(bo, ferry) == "1-3 waiting, 4-4 to_come"
    expect slip_of(clerk, third) == "3: folders [bo cy], shelf 1"
    logged = clerk.send(Server.deliveries.log(Query {})).rows
    expect logged.map(it => (it.copies, it.pulled, it.for_shelf))
      == [(3, 2, 1), (1, 1, 0), (1, 1, 0)]

    _ = follower("di", ferry, first: 3)
    expect wanted(clerk) == [(1, 2, 1, 0), (3, 3, 1, 1)]
  })
}

test "a released copy counts as on the shelf from its release, whatever the clock says" {
  play(() => {
    (clerk, ferry) = open_shop()
    (ann, _) = (follower("ann", ferry), follower("bo", ferry))
    _ = (deliver(clerk, ferry, 1, 1), deliver(clerk, ferry, 1, 1, source: :shelf))
    move_clock(-1h)
    _ = pass_on(clerk, ann, 1)
    _ = (follower("cy", ferry), follower("di", ferry))
    expect wanted(clerk) == [(1, 1, 2, 1)]
    move_clock(-1h)
    _ = deliver(clerk, ferry, 1, 1, source: :shelf)
    expect wanted(clerk) == [(1, 1, 1, 0)]
  })
}

test "nothing is released if a copy would now go elsewhere, and the slip lists each release"
    with test_tabs {
  play(() => {
    (clerk, ferry) = open_shop()
    (ann, bo, cy) = three_followers(ferry)
    id = deliver(clerk, ferry, 1, 1)
    ann.send(marking(ann, 1))
    to_bo = releasing(clerk, folder_id(ann), [1])
    bo.send(Server.orders.mark_found(ferry, 1))
    expect clerk.send(to_bo) fails e
      and e.message == "Nothing was released, since Night Ferry #1 would now go to cy (no. 5)."
    expect slip_of(clerk, id) == "1: folders [ann], shelf 0"

    _ = clerk.send(releasing(clerk, folder_id(ann), [1]))
    expect not waiting_copy(cy, 1).pulled.is_unwanted
    move_clock(2h)
    _ = pass_on(signed_in("owner"), cy, 1)
    tab = clerk.open_tab("/deliveries/{id}")
    expect tab.texts(css(".figures dd")) == ["0", "1", "0"]
    expect tab.is_visible("None of its copies is in a folder now.")
    expect tab.texts(css(".releases b"))
      == ["From ann (no. 3) to cy (no. 5)", "From cy (no. 5) to the shelf"]
    expect tab.texts(css(".releases small"))
      == ["By sam, Mar 1, 2027, 9:00 AM", "By Shop Owner, Mar 1, 2027, 11:00 AM"]
    expect not tab.is_visible("Undo this delivery")
  })
}
