// A clerk lowers a count that was too high.
import tasks
import test_tabs { css }
import extra/data_table { Query }
import server/scenarios { kill, start, wait }
import ./deliveries
import ./main { play }
import ./orders
import ./screens { ask_to_lower }
import ./shop {
  correct, deliver, drop_series, follow, follower, gaps, lowering, open_shop, pass_on,
  picking_up_all, run_of, slip_of, three_followers, waiting_for,
}

with scenarios

test "the shelf's share shrinks first, even after a drop and a pickup" {
  play(() => {
    (clerk, ferry) = open_shop()
    (ann, bo, cy) = three_followers(ferry)
    id = deliver(clerk, ferry, 1, 50)
    drop_series(ann, ferry)
    clerk.send(picking_up_all(bo))
    clerk.send(lowering(id, 50, 5))
    expect waiting_for(ann) == ["Night Ferry #1"] and waiting_for(cy) == ["Night Ferry #1"]
    expect run_of(bo, ferry) == "1-1 picked_up, 2-2 to_come"

    to_nothing = clerk.post("/_calls/deliveries/lower", "\{\"id\":\"{id}\",\"from\":5,\"to\":0}")
    expect to_nothing.contains("Enter from 1 to 999 copies.")
    expect clerk.send(lowering(id, 5, each(5, 6))) fails e and e.message.contains("fewer than 5")
    expect bo.send(lowering(id, 5, 4)) fails e and e.kind is :forbidden
    expect slip_of(clerk, id) == "5 of 50: folders [ann bo cy], shelf 2"
  })
}

test "folders lose their copies by the line as it was when the delivery was entered" {
  play(() => {
    (clerk, ferry) = open_shop()
    (ann, _, cy) = three_followers(ferry)
    id = deliver(clerk, ferry, 1, 5)
    drop_series(ann, ferry)
    follow(ann, ferry)
    kill()
    start([])
    expect clerk.send(Server.deliveries.lowering(id, 2)).losing.map(it => it.name) == ["cy"]
    clerk.send(lowering(id, 5, 2))
    expect slip_of(clerk, id) == "2 of 5: folders [ann bo], shelf 0"
    expect run_of(cy, ferry) == "1-1 missing, 2-2 to_come"

    expect gaps(clerk) == "1 of 1-1, 0 shelved"
    logged = clerk.send(Server.deliveries.log(Query {})).rows
    expect logged.map(it => (it.copies, it.pulled, it.for_shelf)) == [(2, 2, 0)]
    expect slip_of(clerk, deliver(clerk, ferry, 1, 1)) == "1: folders [cy], shelf 0"
  })
}

test "lowering a count never takes back a copy that's been picked up" {
  play(() => {
    (clerk, ferry) = open_shop()
    (_, bo, _) = three_followers(ferry)
    id = deliver(clerk, ferry, 1, 5)
    clerk.send(picking_up_all(bo))
    expect clerk.send(lowering(id, 5, 1)) fails e and e.message.contains("picked up")
    expect slip_of(clerk, id) == "5: folders [ann bo cy], shelf 2"
    clerk.send(lowering(id, 5, 2))
    expect slip_of(clerk, id) == "2 of 5: folders [ann bo], shelf 0"
  })
}

test "once an issue has come in again, only the shelf's share can shrink" {
  play(() => {
    (clerk, ferry) = open_shop()
    _ = three_followers(ferry)
    first = deliver(clerk, ferry, 1, 2)
    reprint = deliver(clerk, ferry, 1, 4, source: :reprint)
    expect clerk.send(lowering(first, 2, 1)) fails e and e.message.contains("has come in again")
    expect slip_of(clerk, deliver(clerk, ferry, 1, 1)) == "1: folders [], shelf 1"
    clerk.send(lowering(reprint, 4, 1))
    expect slip_of(clerk, reprint) == "1 of 4: folders [cy], shelf 0"
  })
}

test "lowering a count can't remove a copy that was released to the shelf" {
  play(() => {
    (clerk, ferry) = open_shop()
    (ann, _, _) = three_followers(ferry)
    id = deliver(clerk, ferry, 1, 5)
    _ = pass_on(clerk, ann, 1)
    expect slip_of(clerk, id) == "5: folders [bo cy], shelf 3"
    expect clerk.send(lowering(id, 5, 2)) fails e
      and e.message == "The count can't go below 3, with 2 in folders and 1 released to the shelf."
    clerk.send(lowering(id, 5, 3))
    expect slip_of(clerk, id) == "3 of 5: folders [bo cy], shelf 1"
  })
}

test "after a release, only the shelf's share of an earlier delivery can shrink" {
  play(() => {
    (clerk, ferry) = open_shop()
    (ann, _) = (follower("ann", ferry), follower("bo", ferry))
    id = deliver(clerk, ferry, 1, 4)
    _ = follower("cy", ferry)
    _ = pass_on(clerk, ann, 1)
    expect clerk.send(lowering(id, 4, 1)) fails e and e.message.contains("has been released")
    clerk.send(lowering(id, 4, 2))
    expect slip_of(clerk, id) == "2 of 4: folders [bo cy], shelf 0"

    _ = (follower("di", ferry), follower("ed", ferry))
    later = deliver(clerk, ferry, 1, 2)
    clerk.send(lowering(later, 2, 1))
    expect slip_of(clerk, later) == "1 of 2: folders [di], shelf 0"
  })
}

// Cy crosses #2 off, so that the real one goes to the others.
test "a count can be lowered as far as the follower whom a later correction served" {
  play(() => {
    (clerk, ferry) = open_shop()
    _ = (follower("ann", ferry, last: 5), follower("bo", ferry, last: 5))
    (cy, _) = (follower("cy", ferry), follower("di", ferry, last: 5))
    cy.send(Server.orders.mark_found(ferry, 2))
    (id, newest) = (deliver(clerk, ferry, 12, 1), deliver(clerk, ferry, 2, 3))
    cy.send(Server.orders.unmark_found(ferry, 2))
    correct(clerk, id, 2)
    expect clerk.send(lowering(newest, 3, 1)) fails e
      and e.message.contains("a newer follower has this issue")
    clerk.send(lowering(newest, 3, 2))
    expect slip_of(clerk, newest) == "2 of 3: folders [ann bo], shelf 0"
  })
}

test "of two clerks who lower a count at once, only one is saved" {
  play(() => {
    (clerk, ferry) = open_shop()
    id = deliver(clerk, ferry, 1, 5)
    simulate(only: [], () => {
      (four, two) = tasks.all(
        () => clerk.post_call(lowering(id, 5, 4)).status() == 200,
        () => clerk.post_call(lowering(id, 5, 2)).status() == 200,
      )
      expect four != two
      expect slip_of(clerk, id).starts_with(if four { "4 of 5" } else { "2 of 5" })
    })
  })
}

test "a copy is either picked up or taken back, if both are tried at once" {
  play(() => {
    (clerk, ferry) = open_shop()
    (_, bo) = (follower("ann", ferry), follower("bo", ferry))
    id = deliver(clerk, ferry, 1, 2)
    picking_up = picking_up_all(bo)
    simulate(only: [], () => {
      (is_picked_up, is_lowered) = tasks.all(
        () => clerk.post_call(picking_up).status() == 200,
        () => clerk.post_call(lowering(id, 2, 1)).status() == 200,
      )
      expect is_picked_up != is_lowered
      expect run_of(bo, ferry).starts_with(if is_lowered { "1-1 missing" } else { "1-1 picked_up" })
    })
  })
}

// ## Through the page

test "mending a count doesn't cost a reader who has dropped their copy" with test_tabs {
  play(() => {
    (clerk, ferry) = open_shop()
    ann = follower("ann", ferry)
    tab = clerk.open_tab("/deliveries/{deliver(clerk, ferry, 1, 50)}")
    drop_series(ann, ferry)
    ask_to_lower(tab, 5)
    expect tab.is_visible("Only the shelf's share shrinks. No folder loses a copy.")
    tab.click("Lower it")
    expect tab.has_text(css("hgroup"), "5 copies, first entered as 50 · Shipment · Entered by sam")
    expect tab.texts(css(".figures dd")) == ["1", "4", "0"]
    expect waiting_for(ann) == ["Night Ferry #1"]
  })
}

test "a clerk is first told whose folders lose a copy, or why none can" with test_tabs {
  play(() => {
    (clerk, ferry) = open_shop()
    (_, bo, cy) = three_followers(ferry)
    tab = clerk.open_tab("/deliveries/{deliver(clerk, ferry, 1, 5)}")
    clerk.send(picking_up_all(bo))
    ask_to_lower(tab, 1)
    expect tab.has_text(css("dialog"), "that would take back a copy that's been picked up.")
    tab.type("Copies that arrived", "2")
    tab.click("Continue")
    expect tab.screen().contains("These folders lose their copy: cy (no. 5).")
    expect waiting_for(cy) == ["Night Ferry #1"]

    tab.set_network(each(:ok, :lost_reply(1)))
    tab.click("Lower it")
    wait(45s)
    expect tab.count(css("dialog")) == 0
    expect tab.texts(css(".figures dd")) == ["2", "0", "1"]
    expect tab.texts(css(".folders b")) == ["ann", "bo"]
      and tab.is_visible("The next copies go to cy.")
  })
}

test "nothing is saved if the count changes while the question is open" with test_tabs {
  play(() => {
    (clerk, ferry) = open_shop()
    id = deliver(clerk, ferry, 1, 5)
    tab = clerk.open_tab("/deliveries/{id}")
    ask_to_lower(tab, 1)
    clerk.send(lowering(id, 5, 4))
    wait(5s)
    tab.click("Lower it")
    expect tab.has_text(css("dialog"), "Someone has changed this count meanwhile")
    expect slip_of(clerk, id) == "4 of 5: folders [], shelf 4"

    tab.click("Continue")
    expect tab.is_visible("Lower the count from 4 to 1?")
    tab.click("Lower it")
    expect tab.has_text(css("hgroup"), "1 copy, first entered as 5")
    expect not tab.is_visible("Lower the count")
  })
}

test "a count is still lowered if the number is corrected while the question is open"
    with test_tabs {
  play(() => {
    (clerk, ferry) = open_shop()
    (ann, bo, cy) = three_followers(ferry)
    id = deliver(clerk, ferry, 12, 3)
    tab = clerk.open_tab("/deliveries/{id}")
    ask_to_lower(tab, 2)
    correct(clerk, id, 2)
    wait(each(0s, 5s))
    tab.click("Lower it")
    expect tab.count(css("dialog")) == 0 and tab.is_visible("The count is now 2.")
    expect tab.texts(css("h1")) == ["Night Ferry #2"] and tab.is_visible("First entered as #12")
    expect tab.has_text(css("hgroup"), "2 copies, first entered as 3")
    for reader in [ann, bo] { expect waiting_for(reader) == ["Night Ferry #2"] }
    expect run_of(cy, ferry) == "1-2 missing, 3-3 to_come"
  })
}

test "lowering a count shows one dialog at a time, and a no goes back to the form" with test_tabs {
  play(() => {
    (clerk, ferry) = open_shop()
    id = deliver(clerk, ferry, 1, 5)
    tab = clerk.open_tab("/deliveries/{id}")
    ask_to_lower(tab, 3)
    expect tab.texts(css("dialog h2")) == ["Lower the count from 5 to 3?"]
    tab.click("Cancel")
    expect tab.texts(css("dialog h2")) == ["How many really arrived?"]
    expect tab.value("Copies that arrived") == "3" and tab.is_focused("Copies that arrived")
    tab.click("Cancel")
    expect tab.count(css("dialog")) == 0 and tab.is_focused("Lower the count")
    expect slip_of(clerk, id) == "5: folders [], shelf 5"
  })
}
