import test_tabs { css }
import server/scenarios { move_clock, wait }
import ./account { joined }
import ./catalog
import ./demand
import ./folders
import ./main { play }
import ./people { invited }
import ./shop {
  add_series, deliver, drop_series, follower, open_shop, standing, three_followers, waiting_for,
}

with scenarios

test "readers stand in the order that they followed, even if the clock is set back" {
  play(() => {
    (clerk, ferry) = open_shop()
    ann = follower("ann", add_series(clerk, "Moth"))
    bo = follower("bo", ferry)
    move_clock(-1h)
    shop.follow(ann, ferry)
    expect standing(bo, ferry).place == 1 and standing(ann, ferry).place == 2
  })
}

test "changing an order keeps its place, and dropping it gives that up" {
  play(() => {
    (_, ferry) = open_shop()
    (ann, bo) = (follower("ann", ferry), follower("bo", ferry))
    shorter = Span { first: 3, last: 6 }
    _ = ann.send(Server.orders.change(ferry, Edit.of(Span { first: 1 }, shorter)))
    expect standing(ann, ferry).order.span == shorter and standing(ann, ferry).place == 1

    drop_series(ann, ferry)
    shop.follow(ann, ferry)
    expect standing(bo, ferry).place == 1 and standing(ann, ferry).place == 2
  })
}

test "a screen that's out of date can't follow twice, or drop a newer order" {
  play(() => {
    (_, ferry) = open_shop()
    ann = follower("ann", ferry)
    expect shop.follow(ann, ferry) fails e and e.message == "You already follow Night Ferry."

    late_drop = Server.orders.drop(Seen.of(standing(ann, ferry).order))
    drop_series(ann, ferry)
    expect ann.send(late_drop) fails e and e.message == "You aren't following that series."
    wait(1s)
    shop.follow(ann, ferry)
    expect ann.send(late_drop) fails e and e.code == "changed_elsewhere"
  })
}

test "the server refuses an order that makes no sense" {
  play(() => {
    ((_, ferry), ann) = (open_shop(), joined("ann"))
    expect shop.follow(ann, "nothing") fails e
      and e.message == "The shop doesn't carry that series."
    for span in [
      `{"first":5,"last":4}`,
      `{"first":-1}`,
      `{"first":10000}`,
      `{"first":5,"last":5}`,
    ] {
      expect ann.send(Server.folders.my_run(ferry)).standing is none
      _ = ann.post("/_calls/orders/follow", "\{\"series_id\":\"{ferry}\",\"span\":{span}}")
    }

    expect standing(ann, ferry).order.span == Span { first: 5, last: 5 }
  })
}

test "a reader whose account is disabled leaves the line" {
  play(() => {
    ((clerk, ferry), (ann, ann_id)) = (open_shop(), invited("ann"))
    shop.follow(ann, ferry)
    bo = follower("bo", ferry)
    _ = clerk.send(Server.people.set_disabled(ann_id, true))
    expect standing(bo, ferry).place == 1
  })
}

test "a series can't be removed once it has a follower or a delivery" {
  play(() => {
    (clerk, ferry) = open_shop()
    seen = Seen.of(clerk.send(Server.catalog.one(ferry)).listing)
    if each(true, false) { _ = follower("ann", ferry) } else { _ = deliver(clerk, ferry, 1, 1) }
    expect clerk.send(Server.catalog.remove(seen)) fails e and e.message.contains("has followers")
  })
}

// ## Through the page

test "a reader follows a series, changes the order, and drops it" with test_tabs {
  play(() => {
    (clerk, ferry) = open_shop()
    _ = (add_series(clerk, "Moth"), follower("bo", ferry), deliver(clerk, ferry, 3, 1))
    tab = joined("ann").open_tab("/series/{ferry}")
    expect tab.is_visible("Up to #3") and tab.value("From issue") == "4"
    expect not tab.is_visible("Edit")
    tab.type("From issue", "2")
    tab.type("Last issue, if any", "1")
    tab.click("Follow")
    expect tab.is_visible("The last issue can't come before the first.")
    tab.type("Last issue, if any", "5")
    tab.click("Follow")
    expect tab.is_visible("From #2 to #5 · 2nd in line") and tab.is_visible("Missing #2–3")
    expect tab.has_text(css(".standing"), "since Mar 1, 2027. Any delivery of 2 or more copies")

    tab.click("Change issues")
    tab.type("From issue", "3")
    tab.type("Last issue, if any", "")
    tab.click("Save my order")
    expect tab.is_visible("From #3 on · 2nd in line") and tab.is_visible("Missing #3")
    tab.click("Series")
    expect tab.texts(css("li:has(.badge) b")) == ["Night Ferry"]
    expect tab.texts(css(".rack .corner")) == ["#3"]

    _ = deliver(clerk, ferry, 4, 2)
    tab.click("Night Ferry")
    tab.click("Drop this series")
    tab.click("Drop it")
    expect tab.is_visible("Follow") and tab.texts(css(".strip li")) == ["4"]
  })
}

test "an order starts from the issue that the reader was shown, though it has just come in"
    with test_tabs {
  play(() => {
    (clerk, ferry) = open_shop()
    tab = joined("ann").open_tab("/series/{ferry}")
    tab.type("Last issue, if any", "6")
    _ = deliver(clerk, ferry, 1, 1)
    wait(5s)
    tab.click("Follow")
    expect tab.texts(css(".summary")) == ["From #1 to #6 · 1st in line"]
  })
}

test "a lost reply doesn't make following fail" with test_tabs {
  play(() => {
    (_, ferry) = open_shop()
    tab = joined("ann").open_tab("/series/{ferry}")
    tab.set_network(:lost_reply(1))
    tab.click("Follow")
    wait(45s)
    expect tab.is_visible("From #1 on · 1st in line")
    expect not tab.has_text(css("body"), "already follow")
  })
}

test "an issue that a reader found elsewhere goes to the next in line" with test_tabs {
  play(() => {
    (clerk, ferry) = open_shop()
    (ann, bo) = (follower("ann", ferry), follower("bo", ferry))
    _ = deliver(clerk, ferry, 3, 1)
    tab = ann.open_tab("/series/{ferry}")
    for (issue, answer) in [
      ("3", "The shop has already set #3 aside for you."),
      ("0", "#0 isn't part of your order."),
      ("2", "Missing #1"),
    ] {
      tab.type("Issue that you found", issue)
      tab.click("I have this one")
      expect tab.is_visible(answer)
    }

    expect tab.texts(css(".strip .found")) == ["2"]
    _ = deliver(clerk, ferry, 2, 1)
    expect waiting_for(ann) == ["Night Ferry #3"] and waiting_for(bo) == ["Night Ferry #2"]

    tab.click("I still need #2")
    expect tab.is_visible("Missing #1–2")
    _ = deliver(clerk, ferry, 2, 1)
    expect waiting_for(ann) == ["Night Ferry #2", "Night Ferry #3"]
  })
}

test "an order with no end goes on after its next issue is crossed off" with test_tabs {
  play(() => {
    (clerk, ferry) = open_shop()
    ann = follower("ann", ferry)
    _ = deliver(clerk, ferry, 1, 1)
    tab = ann.open_tab("/series/{ferry}")
    for issue in [2, 3] {
      tab.type("Issue that you found", "{issue}")
      tab.click("I have this one")
      expect tab.texts(css(".summary")) == ["From #1 on · 1st in line"]
      expect tab.texts(css(".strip .to_come")) == ["{issue + 1}"]
    }
  })
}

test "a crossing-off outlasts a drop, and doesn't keep its series in the catalog" with test_tabs {
  play(() => {
    (clerk, ferry) = open_shop()
    _ = three_followers(ferry)
    saga = add_series(clerk, "Saga")
    di = follower("di", saga)
    di.send(Server.orders.mark_found(saga, 1))
    drop_series(di, saga)
    shop.follow(di, saga)
    expect shop.run_of(di, saga) == "1-1 found, 2-2 to_come"

    drop_series(di, saga)
    clerk.send(Server.catalog.remove(Seen.of(clerk.send(Server.catalog.one(saga)).listing)))
    expect di.open_tab("/folder").is_visible("You don't follow any series yet.")
  })
}

test "nothing comes after #9,999" with test_tabs {
  play(() => {
    (clerk, ferry) = open_shop()
    ann = follower("ann", ferry, first: 9_999)
    _ = deliver(clerk, ferry, 9_999, 1)
    expect shop.run_of(ann, ferry) == "9999-9999 waiting"
    expect clerk.send(Server.demand.needs()).next_issues.is_empty()
    expect clerk.open_tab("/series/{ferry}").value("From issue") == ""
  })
}

test "an order form that's left doesn't come back with another first issue" with test_tabs {
  play(() => {
    (clerk, ferry) = open_shop()
    _ = (three_followers(ferry), deliver(clerk, ferry, 1, 3), deliver(clerk, ferry, 2, 3))
    tab = joined("di").open_tab("/series/{ferry}")
    if each(true, false) { tab.type("From issue", "3") }
    tab.type("Last issue, if any", "6")
    tab.click("My folder")
    _ = deliver(clerk, ferry, 3, 3)
    wait(5s)
    match each(0..3) {
      0 => tab.back()
      1 => tab.visit("/series/{ferry}")
      else => {
        tab.click("Series")
        tab.click(css("a[href='/series/{ferry}']"))
      }
    }

    shown = "{tab.value("From issue")} to {tab.value("Last issue, if any")}"
    expect shown == "3 to 6" or shown == "4 to "
  })
}
