import tasks
import test_tabs { css }
import server/scenarios { becomes_true, move_clock, wait }
import ./account { joined }
import ./last_calls
import ./main { play }
import ./people
import ./shop {
  add_series, days, deliver, drop_series, folder_id, follow, follower, last_pickup, marking,
  open_shop, picking_up_all, putting_back, run_of, three_followers, waiting_copy, waiting_for,
}

with scenarios

test "an issue that's been picked up isn't set aside again" {
  play(() => {
    (clerk, ferry) = open_shop()
    ann = follower("ann", ferry)
    _ = deliver(clerk, ferry, 1, 1)
    clerk.send(picking_up_all(ann))
    _ = deliver(clerk, ferry, 1, 5)
    expect waiting_for(ann).is_empty() and run_of(ann, ferry) == "1-1 picked_up, 2-2 to_come"
  })
}

test "a copy that the clerk wasn't shown stays in the folder" {
  play(() => {
    (clerk, ferry) = open_shop()
    ann = follower("ann", ferry)
    _ = deliver(clerk, ferry, 1, 1)
    late_call = picking_up_all(ann)
    _ = deliver(clerk, ferry, 2, 1)
    clerk.send(late_call)
    expect waiting_for(ann) == ["Night Ferry #2"]
  })
}

test "of two clerks who mark a copy at once, one is told that it's gone" {
  play(() => {
    (clerk, ferry) = open_shop()
    ann = follower("ann", ferry)
    _ = deliver(clerk, ferry, 1, 1)
    call = picking_up_all(ann)
    simulate(only: [], () => {
      replies = tasks.map_index(2, _ => clerk.post_call(call))
      expect replies.count(reply => reply.status() == 200) == 1
      expect replies.count(reply => reply.contains("already been picked up")) == 1
    })
  })
}

test "a reader can't open a folder, or mark even their own copies" {
  play(() => {
    (clerk, ferry) = open_shop()
    (ann, bo) = (follower("ann", ferry), joined("bo"))
    _ = deliver(clerk, ferry, 1, 1)
    pulled = waiting_copy(ann, 1).pulled
    expect bo.send(Server.counter.list()) fails e and e.kind is :forbidden
    expect bo.send(Server.counter.open(pulled.reader_id)) fails e and e.kind is :forbidden
    expect bo.send(Server.counter.last_visit(pulled.reader_id)) fails e and e.kind is :forbidden
    expect ann.send(picking_up_all(ann)) fails e and e.kind is :forbidden
    expect ann.send(putting_back(pulled)) fails e and e.kind is :forbidden
  })
}

test "a late Put back doesn't undo a newer pickup, and earlier visits aren't listed" {
  play(() => {
    (clerk, ferry) = open_shop()
    ann = follower("ann", ferry)
    listing = Server.counter.last_visit(folder_id(ann))
    for issue in [1, 2] {
      move_clock(25h)
      _ = deliver(clerk, ferry, issue, 1)
      clerk.send(picking_up_all(ann))
    }

    expect clerk.send(listing).map(comic => comic.name) == ["Night Ferry #2"]
    late_call = putting_back(last_pickup(clerk, folder_id(ann)))
    clerk.send(late_call)
    wait(1s)
    clerk.send(picking_up_all(ann))
    expect clerk.send(late_call) fails e and e.code == "changed_elsewhere"
  })
}

// ## Through the page

test "a clerk finds a folder, hands its copies over, and corrects a mistake" with test_tabs {
  play(() => {
    (clerk, ferry) = open_shop()
    (ann, bo) = (follower("ann", ferry), follower("bo", ferry))
    follow(bo, add_series(clerk, "Moth"))
    _ = deliver(clerk, ferry, 1, 1)
    move_clock(72h)
    _ = (deliver(clerk, ferry, 2, 2), deliver(clerk, ferry, 3, 1))
    move_clock(2h)
    drop_series(ann, ferry)

    (tab, phone) = (clerk.open_tab("/"), ann.open_tab("/"))
    expect tab.texts(css(".figures dd")) == ["4", "2"]
    expect tab.texts(css("td b")) == ["ann", "bo", "sam", "Shop Owner"]
    expect tab.texts(css("td .waiting")) == ["3", "1"]
    expect tab.texts(css("td time")) == ["3 days ago", "2 hours ago"]
    expect tab.texts(css("td:last-child")) == ["0", "2", "0", "0"]

    tab.click("ann")
    expect tab.texts(css(".to-collect small")) == [1, 4, 4].map(day => "Set aside Mar {day}, 2027")
    tab.click("Take Night Ferry #2")
    tab.click("Mark 2 copies as picked up")
    expect tab.texts(css(".to-collect b")) == ["Night Ferry #2"]
    tab.click("Take Night Ferry #2")
    tab.click("Mark 1 copy as picked up")
    expect tab.is_visible("This folder is empty.")
    tab.click("Put back Night Ferry #3")
    expect tab.texts(css(".picked-up b")) == ["Night Ferry #1", "Night Ferry #2"]
    expect tab.texts(css(".picked-up small"))[0] == "Mar 4, 2027, 11:00 AM"
    expect becomes_true(5s, () => phone.texts(css(".strip .picked_up")) == ["1", "2"])
    expect phone.texts(css(".pocket b")) == ["Night Ferry #3"] and not phone.is_visible("Counter")
  })
}

test "a pickup is stopped once if a copy has just turned up in the list" with test_tabs {
  play(() => {
    (clerk, ferry) = open_shop()
    ann = follower("ann", ferry)
    _ = (deliver(clerk, ferry, 1, 1), deliver(clerk, ferry, 2, 1))
    tab = clerk.open_tab("/counter/{folder_id(ann)}")
    _ = deliver(clerk, ferry, 3, 1)
    wait(5s)
    tab.click("Mark 3 copies as picked up")
    expect tab.has_text(css("body"), "has changed since") and waiting_for(ann).size == 3
    tab.click("Mark 3 copies as picked up")
    expect waiting_for(ann).is_empty()
  })
}

test "the folders sort by what can be released or is due a last call, on a phone too"
    with test_tabs {
  play(() => {
    (clerk, ferry) = open_shop()
    (ann, bo, cy) = three_followers(ferry)
    _ = (deliver(clerk, ferry, 1, 1), deliver(clerk, ferry, 2, 2), deliver(clerk, ferry, 3, 3))
    cy.send(marking(cy, 3))
    move_clock(days(28))
    _ = clerk.send(Server.people.set_disabled(folder_id(ann), true))
    tab = clerk.open_tab("/counter")
    expect tab.texts(css("td:nth-child(4)")) == ["3", "0", "1", "0", "0"]
    expect tab.texts(css("td:nth-child(5)")) == ["0", "2", "1", "0", "0"]
    for _ in 0..2 { tab.click("Can be released") }
    expect tab.texts(css("td b"))[..2] == ["ann", "cy"]

    tab.resize(390, 800)
    tab.type("Sort by", "Due a last call, descending")
    expect tab.texts(css("td b"))[..2] == ["bo", "cy"]
    tab.type("Sort by", "Can be released, descending")
    expect tab.texts(css("td b"))[..2] == ["ann", "cy"]

    clerk.send(Server.last_calls.send(folder_id(bo)))
    expect becomes_true(5s, () => tab.texts(css(".to-do")) == ["3", "1", "1"])
  })
}
