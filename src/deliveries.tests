// Who gets a delivery's copies, and its slip and the log. delivery_form.tests has the form.
import calls { Edit }
import tasks
import test_tabs { css }
import server/scenarios { TestClient, kill, start, wait }
import ./account { joined }
import ./main { play }
import ./shop {
  add_series, deliver, drop_series, follow, follower, names, open_shop, slip_of, waiting_for,
}

with scenarios

// Enters a delivery, and returns its slip with the readers who are still in line.
fn sort_out(clerk: TestClient, series_id: Str, issue: IssueNumber, copies: Quantity) -> Text {
  id = deliver(clerk, series_id, issue, copies)
  "{slip_of(clerk, id)}, in line [{names(clerk.send(Server.deliveries.slip(id)).still_in_line)}]"
}

test "scarce copies go to the longest-standing followers, and reprints fill the gaps" {
  play(() => {
    (clerk, ferry) = open_shop()
    for name in ["di", "bo", "cy", "ann"] { _ = follower(name, ferry) }
    expect sort_out(clerk, ferry, 1, 2) == "2: folders [di bo], shelf 0, in line [cy ann]"
    expect sort_out(clerk, ferry, 2, 4) == "4: folders [di bo cy ann], shelf 0, in line []"
    kill()
    start([])
    expect sort_out(clerk, ferry, 1, 1) == "1: folders [cy], shelf 0, in line [ann]"
    expect sort_out(clerk, ferry, 1, 6) == "6: folders [ann], shelf 5, in line []"
    expect sort_out(clerk, ferry, 1, 3) == "3: folders [], shelf 3, in line []"
  })
}

test "an order covers its first and last issues, and nothing outside them" {
  play(() => {
    (clerk, ferry) = open_shop()
    _ = follower("ann", ferry, first: 3, last: 5)
    _ = follower("bo", add_series(clerk, "Moth"))
    for issue in [2, 6] {
      expect sort_out(clerk, ferry, issue, 2) == "2: folders [], shelf 2, in line []"
    }

    for issue in [5, 3] {
      expect sort_out(clerk, ferry, issue, 2) == "2: folders [ann], shelf 1, in line []"
    }
  })
}

test "a reader who drops a series and follows it again isn't given an issue twice" {
  play(() => {
    (clerk, ferry) = open_shop()
    (ann, _) = (follower("ann", ferry), follower("bo", ferry))
    expect sort_out(clerk, ferry, 1, 1) == "1: folders [ann], shelf 0, in line [bo]"
    drop_series(ann, ferry)
    expect sort_out(clerk, ferry, 2, 2) == "2: folders [bo], shelf 1, in line []"
    follow(ann, ferry)
    expect sort_out(clerk, ferry, 1, 2) == "2: folders [bo], shelf 1, in line []"
    expect sort_out(clerk, ferry, 3, 1) == "1: folders [bo], shelf 0, in line [ann]"
  })
}

test "three deliveries of one issue at once give each follower one copy" {
  play(() => {
    (clerk, ferry) = open_shop()
    for name in ["ann", "bo", "cy"] { _ = follower(name, ferry) }
    simulate(only: [], () => {
      expect tasks.map_index(3, _ => slip_of(clerk, deliver(clerk, ferry, 1, 2))).sorted()
        == ["2: folders [], shelf 2", "2: folders [ann bo], shelf 0", "2: folders [cy], shelf 1"]
    })
  })
}

test "a reader who drops as the only copy arrives either keeps it or passes it on" {
  play(() => {
    (clerk, ferry) = open_shop()
    (ann, bo) = (follower("ann", ferry), follower("bo", ferry))
    simulate(only: [], () => {
      _ = tasks.all(() => drop_series(ann, ferry), () => deliver(clerk, ferry, 1, 1))
    })

    expect waiting_for(ann) + waiting_for(bo) == ["Night Ferry #1"]
  })
}

test "a delivery is saved whole and once, even if the server crashes or its disk fails" {
  set_time_limit(5m)
  play(() => {
    (clerk, ferry) = open_shop()
    readers = ["ann", "bo", "cy"].map(name => follower(name, ferry))
    same_call = clerk.with_header("idempotency-key", "first-box")
    receiving = Server.deliveries.receive(Arrival { series_id: ferry, issue: 1, copies: 2 })
    _ = simulate(() => same_call.post_call(receiving))
    _ = same_call.send(receiving)
    expect readers.map(reader => waiting_for(reader).size) == [1, 1, 0]
  })
}

test "a reader can't enter a delivery, or read its slip" {
  play(() => {
    (clerk, ferry) = open_shop()
    ann = follower("ann", ferry)
    expect deliver(ann, ferry, 1, 1) fails e and e.kind is :forbidden
    expect ann.send(Server.deliveries.slip(deliver(clerk, ferry, 1, 1))) fails e
      and e.kind is :forbidden
  })
}

// ## Through the page

test "two readers with one name have different folders, which a slip lists by number"
    with test_tabs {
  play(() => {
    ((clerk, ferry), ann) = (open_shop(), joined("ann"))
    bo = follower("bo", ferry)
    follow(ann, ferry)
    _ = ann.send(Server.account.rename(Edit.of("ann", "bo")))
    tab = clerk.open_tab("/deliveries/{deliver(clerk, ferry, 1, 2)}")
    expect tab.texts(css(".folders span")) == ["No. 3", "No. 4"]
    tab.visit("/deliveries/{deliver(clerk, ferry, 2, 1)}")
    expect tab.texts(css(".folders span")) == ["No. 4"]
    expect bo.open_tab("/folder").is_visible("No. 4 · Waiting for bo")
    tab.click("Counter")
    tab.type("Search", "4")
    wait(1s)
    tab.click("bo")
    expect tab.is_visible("Folder no. 4")
  })
}

test "the log's second page goes on from its first" with test_tabs {
  play(() => {
    (clerk, ferry) = open_shop()
    for issue in 1..=12 { _ = deliver(clerk, ferry, issue, 1) }
    tab = clerk.open_tab("/deliveries")
    tab.click(css("button", text: "2"))
    expect tab.texts(css("td a")) == ["Night Ferry #2", "Night Ferry #1"]
  })
}
