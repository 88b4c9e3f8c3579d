import calls { ExportCall }
import tasks
import test_tabs { css }
import extra/data_table { Query }
import server/scenarios { TestClient, checkpoint, kill, move_clock, start, wait }
import ./account { signed_in }
import ./deliveries
import ./folders
import ./last_calls
import ./main { play }
import ./orders
import ./people
import ./shop {
  choices, correct, days, deadlines, deliver, drop_series, folder_id, follow, follower, gaps, go_to,
  last_pickup, mails_to, marking, open_shop, pass_on, picking_up_all, putting_back, releasing,
  run_of, slip_of, three_followers, waiting_copy, waiting_for,
}
import ./state { Move }

with scenarios

const no_ground = "isn't marked unwanted or past a deadline, and the account isn't disabled."

// The call to release these copies to one reader, made without asking where they'd go.
fn releasing_to(clerk: TestClient, from: Str, issues: [Int], to: Str) -> ExportCall<Text> {
  moves = choices(clerk, from, issues).map(choice => Move { choice, to: Text(to) })
  Server.releases.confirm(from, moves)
}

test "an unwanted copy is passed on, and its old holder is never given that issue again" {
  play(() => {
    (clerk, ferry) = open_shop()
    (ann, bo, _) = three_followers(ferry)
    _ = deliver(clerk, ferry, 1, 1)
    drop_series(ann, ferry)
    to_bo = releasing_to(clerk, folder_id(ann), [1], folder_id(bo))
    expect clerk.send(to_bo) fails e and e.message.ends_with(no_ground)
    ann.send(marking(ann, 1))
    ann.send(marking(ann, 1, is_unwanted: false))
    expect clerk.send(to_bo) fails e and e.message.ends_with(no_ground)
    expect releasing(clerk, folder_id(ann), [1]) fails e and e.message.ends_with(no_ground)

    ann.send(marking(ann, 1))
    expect waiting_for(ann) == ["Night Ferry #1"]
    _ = clerk.send(to_bo)
    expect waiting_for(ann).is_empty() and waiting_for(bo) == ["Night Ferry #1"]
    expect run_of(ann, ferry) == "1-1 passed_on" and ann.send(Server.folders.mine()).runs.size == 1

    follow(ann, ferry)
    expect ann.send(Server.orders.mark_found(ferry, 1)) fails e and e.message.contains("passed on")
    expect run_of(ann, ferry) == "1-1 passed_on, 2-2 to_come"
      and gaps(clerk) == "1 of 1-1, 0 shelved"
    expect slip_of(clerk, deliver(clerk, ferry, 1, 3, source: :reprint))
      == "3: folders [cy], shelf 2"
  })
}

test "a disabled account's copies are released together, and the slips and lists agree" {
  play(() => {
    (clerk, ferry) = open_shop()
    (ann, bo, _) = three_followers(ferry)
    ann_id = folder_id(ann)
    (_, _, third) =
      (deliver(clerk, ferry, 1, 1), deliver(clerk, ferry, 2, 1), deliver(clerk, ferry, 3, 3))
    _ = clerk.send(Server.people.set_disabled(ann_id, true))
    _ = clerk.send(releasing(clerk, ann_id, [1, 2, 3]))
    expect run_of(bo, ferry) == "1-3 waiting, 4-4 to_come"
    expect slip_of(clerk, third) == "3: folders [bo cy], shelf 1"
    logged = clerk.send(Server.deliveries.log(Query {})).rows
    expect logged.map(it => (it.copies, it.pulled, it.for_shelf))
      == [(3, 2, 1), (1, 1, 0), (1, 1, 0)]

    _ = follower("di", ferry, first: 3)
    expect gaps(clerk) == "1 of 1-2, 0 shelved; 1 of 3-3, 1 shelved"
  })
}

test "a released copy counts as on the shelf from its release, whatever the clock says" {
  play(() => {
    (clerk, ferry) = open_shop()
    (ann, _) = (follower("ann", ferry), follower("bo", ferry))
    _ = (deliver(clerk, ferry, 1, 1), deliver(clerk, ferry, 1, 1, source: :shelf))
    move_clock(-1h)
    _ = pass_on(clerk, ann, 1)
    _ = (follower("cy", ferry), follower("di", ferry))
    expect gaps(clerk) == "2 of 1-1, 1 shelved"
    move_clock(-1h)
    _ = deliver(clerk, ferry, 1, 1, source: :shelf)
    expect gaps(clerk) == "1 of 1-1, 0 shelved"
  })
}

test "nothing is released if a copy would now go elsewhere, and the slip lists each release"
    with test_tabs {
  play(() => {
    (clerk, ferry) = open_shop()
    (ann, bo, cy) = three_followers(ferry)
    id = deliver(clerk, ferry, 1, 1)
    ann.send(marking(ann, 1))
    to_bo = releasing(clerk, folder_id(ann), [1])
    bo.send(Server.orders.mark_found(ferry, 1))
    expect clerk.send(to_bo) fails e
      and e.message == "Nothing was released, since Night Ferry #1 would now go to cy (no. 5)."
    expect slip_of(clerk, id) == "1: folders [ann], shelf 0"

    _ = clerk.send(releasing(clerk, folder_id(ann), [1]))
    expect not waiting_copy(cy, 1).pulled.is_unwanted
    move_clock(2h)
    _ = pass_on(signed_in("owner"), cy, 1)
    tab = clerk.open_tab("/deliveries/{id}")
    expect tab.texts(css(".figures dd")) == ["0", "1", "0"]
    expect tab.is_visible("None of its copies is in a folder now.")
    expect tab.texts(css(".releases b"))
      == ["From ann (no. 3) to cy (no. 5)", "From cy (no. 5) to the shelf"]
    expect tab.texts(css(".releases small"))
      == ["By sam, Mar 1, 2027, 9:00 AM", "By Shop Owner, Mar 1, 2027, 11:00 AM"]
    expect not tab.is_visible("Undo this delivery")
  })
}

test "a copy can be released once its deadline has come, and its new holder starts afresh" {
  play(() => {
    (sam, ferry) = open_shop()
    (ann, bo, _) = three_followers(ferry)
    (ann_id, bo_id) = (folder_id(ann), folder_id(bo))
    _ = deliver(sam, ferry, 1, 1)
    day_0 = waiting_copy(ann, 1).set_aside_at
    go_to(day_0, days(3))
    _ = deliver(sam, ferry, 2, 1)

    (calling, since) = (Server.last_calls.send(ann_id), checkpoint())
    go_to(day_0, days(28) - 1m)
    expect sam.send(calling) fails e and e.message.contains("No copy")
    go_to(day_0, days(28))
    sam.send(calling)
    expect deadlines(ann, day_0) == "35 -"
    expect mails_to("ann", since).map(mail => mail.contains("April 5, 2027 at 09:00")) == [true]
    go_to(day_0, days(31) + 1s)
    (clerk, ann_again, bo_again) = (signed_in("sam"), signed_in("ann"), signed_in("bo"))
    clerk.send(calling)
    expect deadlines(ann_again, day_0) == "35 38"

    kill()
    start([])
    go_to(day_0, days(35) - 1m)
    expect clerk.send(releasing_to(clerk, ann_id, [1], bo_id)) fails e
      and e.message.ends_with(no_ground)
    go_to(day_0, days(35) + 1s)
    expect clerk.send(releasing_to(clerk, ann_id, [1, 2], bo_id)) fails e
      and e.message == "Nothing was released, since Night Ferry #2 {no_ground}"
    expect deadlines(ann_again, day_0) == "35 38" and waiting_for(bo_again).is_empty()
    _ = clerk.send(releasing_to(clerk, ann_id, [1], bo_id))
    expect deadlines(ann_again, day_0) == "38" and deadlines(bo_again, day_0) == "-"

    go_to(day_0, days(63) - 1m)
    expect signed_in("sam").send(Server.last_calls.due(bo_id)).is_empty()
    go_to(day_0, days(63) + 2s)
    expect signed_in("sam").send(Server.last_calls.due(bo_id)) == ["Night Ferry #1"]
  })
}

test "a pickup after the deadline clears it, and putting the copy back doesn't restore it" {
  play(() => {
    (sam, ferry) = open_shop()
    readers = three_followers(ferry)
    (ann_id, bo_id) = (folder_id(readers.0), folder_id(readers.1))
    _ = deliver(sam, ferry, 1, 1)
    day_0 = waiting_copy(readers.0, 1).set_aside_at
    go_to(day_0, days(28))
    sam.send(Server.last_calls.send(ann_id))

    go_to(day_0, days(40))
    (clerk, ann) = (signed_in("sam"), signed_in("ann"))
    to_bo = releasing_to(clerk, ann_id, [1], bo_id)
    expect waiting_for(ann) == ["Night Ferry #1"]
    clerk.send(picking_up_all(ann))
    expect clerk.send(to_bo) fails e and e.message.ends_with("has been picked up.")
    clerk.send(putting_back(last_pickup(clerk, ann_id)))
    expect clerk.send(to_bo) fails e and e.message.ends_with(no_ground)
    clerk.send(Server.last_calls.send(ann_id))
    expect deadlines(ann, day_0) == "47"
  })
}

test "a release is refused if it's empty, lists a copy twice, or the account is enabled again" {
  play(() => {
    (clerk, ferry) = open_shop()
    (ann, bo, _) = three_followers(ferry)
    (ann_id, id) = (folder_id(ann), deliver(clerk, ferry, 1, 1))
    _ = clerk.send(Server.people.set_disabled(ann_id, true))
    move = Move { choice: choices(clerk, ann_id, [1])[0], to: folder_id(bo) }
    expect clerk.send(Server.releases.confirm(ann_id, [])) fails e and e.message.contains("Pick")
    expect clerk.send(Server.releases.confirm(ann_id, [move, move])) fails e
      and e.message.ends_with("is no longer in the folder.")
    _ = clerk.send(Server.people.set_disabled(ann_id, false))
    expect clerk.send(Server.releases.confirm(ann_id, [move])) fails e
      and e.message.ends_with(no_ground)
    expect slip_of(clerk, id) == "1: folders [ann], shelf 0"
  })
}

test "a crossed-off copy that's put back and released shows as passed on" {
  play(() => {
    (clerk, ferry) = open_shop()
    (ann, bo, _) = three_followers(ferry)
    id = deliver(clerk, ferry, 12, 1)
    clerk.send(picking_up_all(ann))
    ann.send(Server.orders.mark_found(ferry, 2))
    correct(clerk, id, 2)
    clerk.send(putting_back(last_pickup(clerk, folder_id(ann))))
    _ = pass_on(clerk, ann, 2)
    expect run_of(ann, ferry) == "1-1 missing, 2-2 passed_on, 3-3 to_come"
    expect waiting_for(bo) == ["Night Ferry #2"]
  })
}

// ## Several at once

test "of two clerks who release a copy at once, only one is saved, and no reader can" {
  play(() => {
    (clerk, ferry) = open_shop()
    (ann, bo, cy) = three_followers(ferry)
    (clerks, id) = ([clerk, signed_in("owner")], deliver(clerk, ferry, 1, 1))
    ann.send(marking(ann, 1))
    (ann_id, bo_id) = (folder_id(ann), folder_id(bo))
    call = releasing(clerk, ann_id, [1])
    expect ann.send(call) fails e and e.kind is :forbidden
    expect ann.send(Server.last_calls.send(ann_id)) fails e and e.kind is :forbidden
    simulate(only: [], () => {
      expect tasks.map_index(2, i => clerks[i].post_call(call).status()).sorted() == [200, 400]
    })

    expect clerk.send(Server.deliveries.slip(id)).releases.size == 1
    expect waiting_for(bo) == ["Night Ferry #1"] and run_of(cy, ferry).starts_with("1-1 missing")
    (to_ann, to_bo) = (ann.post_call(Server.folders.mine()), bo.post_call(Server.folders.mine()))
    expect not to_ann.contains(bo_id) and not to_ann.contains(`"bo"`)
    expect not to_bo.contains(ann_id) and not to_bo.contains(`"ann"`)
  })
}

test "a copy is either released or kept, if a pickup, an undo or a change of mind comes at once" {
  play(() => {
    (clerk, ferry) = open_shop()
    (ann, bo) = (follower("ann", ferry), follower("bo", ferry))
    id = deliver(clerk, ferry, 1, 1)
    ann.send(marking(ann, 1))
    call = releasing(clerk, folder_id(ann), [1])
    (rival, rivals_call) = match each(0..3) {
      0 => (clerk, picking_up_all(ann))
      1 => (clerk, Server.deliveries.undo(id, []))
      else => (ann, marking(ann, 1, is_unwanted: false))
    }

    simulate(only: [], () => {
      (is_released, rival_won) = tasks.all(
        () => clerk.post_call(call).status() == 200,
        () => rival.post_call(rivals_call).status() == 200,
      )
      expect is_released != rival_won and waiting_for(bo).is_empty() == rival_won
    })
  })
}

test "a release is saved whole and once, even if the server crashes or its disk fails" {
  set_time_limit(5m)
  play(() => {
    (clerk, ferry) = open_shop()
    (ann, bo, cy) = three_followers(ferry)
    (_, second) = (deliver(clerk, ferry, 1, 1), deliver(clerk, ferry, 2, 3))
    for issue in [1, 2] { ann.send(marking(ann, issue)) }
    same_call = clerk.with_header("idempotency-key", "anns-folder")
    call = releasing(clerk, folder_id(ann), [1, 2])
    _ = simulate(() => same_call.post_call(call))
    _ = same_call.send(call)
    expect [ann, bo, cy].map(reader => waiting_for(reader).size) == [0, 2, 1]
    expect slip_of(clerk, second) == "3: folders [bo cy], shelf 1"
  })
}

// ## Through the page

test "a clerk picks copies, sees where each will go, and gets a list to print" with test_tabs {
  play(() => {
    (clerk, ferry) = open_shop()
    (ann, bo, _) = three_followers(ferry)
    (ann_id, first) = (folder_id(ann), deliver(clerk, ferry, 1, 1))
    _ = (deliver(clerk, ferry, 2, 1), deliver(clerk, ferry, 3, 3))
    ann.send(marking(ann, 3))
    _ = clerk.send(Server.people.set_disabled(ann_id, true))
    tab = clerk.open_tab("/counter/{ann_id}")
    expect tab.texts(css(".to-release small"))
      == ["The account is disabled", "The account is disabled", "Marked unwanted"]
    expect tab.is_disabled("Release 0 copies…")
    tab.click("Tick all")
    tab.click("Release Night Ferry #2")
    tab.click("Release 2 copies…")
    expect tab.has_text(css("dialog"), "A release is final.") and waiting_for(bo).size == 1
    moves: List<Text> = ["Night Ferry #1", "to bo (no. 4)", "Night Ferry #3", "to the shelf"]
    expect tab.texts(css("dialog .moves li > *")) == moves

    tab.set_network(each(:ok, :lost_reply(1)))
    tab.click("Release for good")
    wait(45s)
    expect tab.texts(css("h1")) == ["Released from ann (no. 3)"] and tab.is_visible("Print")
    expect tab.texts(css(".moves li > *")) == moves
    tab.click("Back to the folder")
    expect tab.texts(css(".to-collect b")) == ["Night Ferry #2"]
    expect tab.texts(css(".strip .passed_on")) == ["1", "3"]
    tab.visit("/deliveries/{first}")
    tab.click("List of moves")
    expect tab.texts(css(".moves li > *")) == moves
  })
}

test "a clerk is told why nothing was released, and can ask again" with test_tabs {
  play(() => {
    (clerk, ferry) = open_shop()
    (ann, bo, cy) = three_followers(ferry)
    _ = deliver(clerk, ferry, 1, 1)
    ann.send(marking(ann, 1))
    tab = clerk.open_tab("/counter/{folder_id(ann)}")
    tab.click("Release Night Ferry #1")
    tab.click("Release 1 copy…")
    bo.send(Server.orders.mark_found(ferry, 1))
    wait(each(0s, 5s))
    expect tab.texts(css("dialog .moves span")) == ["to bo (no. 4)"]
    tab.click("Release for good")
    expect tab.is_visible("Nothing was released, since Night Ferry #1 would now go to cy (no. 5).")

    tab.click("Release 1 copy…")
    expect tab.texts(css("dialog .moves span")) == ["to cy (no. 5)"]
    ann.send(marking(ann, 1, is_unwanted: false))
    wait(5s)
    tab.click("Release for good")
    expect tab.is_visible("Nothing was released, since Night Ferry #1 {no_ground}")
    expect not tab.is_visible("Can be released") and waiting_for(cy).is_empty()
  })
}

test "a reader whose copy was passed on sees that, and isn't told that they have it"
    with test_tabs {
  play(() => {
    (clerk, ferry) = open_shop()
    ann = follower("ann", ferry, last: 2)
    _ = (deliver(clerk, ferry, 1, 1), deliver(clerk, ferry, 2, 1))
    _ = pass_on(clerk, ann, 1)
    phone = ann.open_tab("/folder")
    expect phone.attribute(css(".strip .passed_on"), "aria-label") == "#1: Passed on"
    expect phone.texts(css(".figures dd")) == ["1", "0", "1"]
    phone.visit("/series/{ferry}")
    expect phone.has_text(css(".standing"), "that you ordered, apart from any passed on.")
  })
}
