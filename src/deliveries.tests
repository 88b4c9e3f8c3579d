import calls { Edit }
import tasks
import test_tabs { css }
import server/scenarios { TestClient, kill, start, wait }
import ./account { joined }
import ./catalog
import ./main { play }
import ./shop {
  add_series, deliver, drop_series, follow, follower, names, open_shop, slip_of, waiting_for,
}

with scenarios

// Enters a delivery, and returns its slip with the readers who are still in line.
fn sort_out(clerk: TestClient, series_id: Str, issue: IssueNumber, copies: Quantity) -> Text {
  id = deliver(clerk, series_id, issue, copies)
  "{slip_of(clerk, id)}, in line [{names(clerk.send(Server.deliveries.slip(id)).still_in_line)}]"
}

test "scarce copies go to the longest-standing followers, and reprints fill the gaps" {
  play(() => {
    (clerk, ferry) = open_shop()
    for name in ["di", "bo", "cy", "ann"] { _ = follower(name, ferry) }
    expect sort_out(clerk, ferry, 1, 2) == "2: folders [di bo], shelf 0, in line [cy ann]"
    expect sort_out(clerk, ferry, 2, 4) == "4: folders [di bo cy ann], shelf 0, in line []"
    kill()
    start([])
    expect sort_out(clerk, ferry, 1, 1) == "1: folders [cy], shelf 0, in line [ann]"
    expect sort_out(clerk, ferry, 1, 6) == "6: folders [ann], shelf 5, in line []"
    expect sort_out(clerk, ferry, 1, 3) == "3: folders [], shelf 3, in line []"
  })
}

test "an order covers its first and last issues, and nothing outside them" {
  play(() => {
    (clerk, ferry) = open_shop()
    _ = follower("ann", ferry, first: 3, last: 5)
    _ = follower("bo", add_series(clerk, "Moth"))
    for issue in [2, 6] {
      expect sort_out(clerk, ferry, issue, 2) == "2: folders [], shelf 2, in line []"
    }

    for issue in [5, 3] {
      expect sort_out(clerk, ferry, issue, 2) == "2: folders [ann], shelf 1, in line []"
    }
  })
}

test "a reader who drops a series and follows it again isn't given an issue twice" {
  play(() => {
    (clerk, ferry) = open_shop()
    (ann, _) = (follower("ann", ferry), follower("bo", ferry))
    expect sort_out(clerk, ferry, 1, 1) == "1: folders [ann], shelf 0, in line [bo]"
    drop_series(ann, ferry)
    expect sort_out(clerk, ferry, 2, 2) == "2: folders [bo], shelf 1, in line []"
    follow(ann, ferry)
    expect sort_out(clerk, ferry, 1, 2) == "2: folders [bo], shelf 1, in line []"
    expect sort_out(clerk, ferry, 3, 1) == "1: folders [bo], shelf 0, in line [ann]"
  })
}

test "three deliveries of one issue at once give each follower one copy" {
  play(() => {
    (clerk, ferry) = open_shop()
    for name in ["ann", "bo", "cy"] { _ = follower(name, ferry) }
    simulate(only: [], () => {
      expect tasks.map_index(3, _ => slip_of(clerk, deliver(clerk, ferry, 1, 2))).sorted()
        == ["2: folders [], shelf 2", "2: folders [ann bo], shelf 0", "2: folders [cy], shelf 1"]
    })
  })
}

test "a reader who drops as the only copy arrives either keeps it or passes it on" {
  play(() => {
    (clerk, ferry) = open_shop()
    (ann, bo) = (follower("ann", ferry), follower("bo", ferry))
    simulate(only: [], () => {
      _ = tasks.all(() => drop_series(ann, ferry), () => deliver(clerk, ferry, 1, 1))
    })

    expect waiting_for(ann) + waiting_for(bo) == ["Night Ferry #1"]
  })
}

test "a delivery is saved whole and once, even if the server crashes or its disk fails" {
  set_time_limit(5m)
  play(() => {
    (clerk, ferry) = open_shop()
    readers = ["ann", "bo", "cy"].map(name => follower(name, ferry))
    same_call = clerk.with_header("idempotency-key", "first-box")
    receiving = Server.deliveries.receive(Arrival { series_id: ferry, issue: 1, copies: 2 })
    _ = simulate(() => same_call.post_call(receiving))
    _ = same_call.send(receiving)
    expect readers.map(reader => waiting_for(reader).size) == [1, 1, 0]
  })
}

test "a reader can't enter a delivery, or read its slip" {
  play(() => {
    (clerk, ferry) = open_shop()
    ann = follower("ann", ferry)
    expect deliver(ann, ferry, 1, 1) fails e and e.kind is :forbidden
    expect ann.send(Server.deliveries.slip(deliver(clerk, ferry, 1, 1))) fails e
      and e.kind is :forbidden
  })
}

// ## Through the page

test "a clerk sees how far the copies will go, and then gets a slip" with test_tabs {
  play(() => {
    (clerk, ferry) = open_shop()
    for name in ["cy", "bo", "ann"] { _ = follower(name, ferry) }
    _ = deliver(clerk, ferry, 6, 9)
    tab = clerk.open_tab("/deliveries")
    tab.type("Title", "ferry")
    tab.press("enter")
    expect tab.value("Issue") == "7"
    tab.type("Copies", "2")
    expect tab.texts(css(".preview li div")) == ["1. cy", "2. bo", "3. ann"]
    expect tab.texts(css(".preview .badge")) == ["Gets one", "Gets one", "Has to wait"]
    expect tab.texts(css(".outcome")) == ["1 copy short"]
    tab.click("Sort into folders")
    expect tab.texts(css(".figures dd")) == ["2", "0", "1"]
    expect tab.texts(css(".folders b")) == ["cy", "bo"]
    expect tab.is_visible("The next copies go to ann.")

    tab.click("Enter another")
    expect tab.value("Title") == "" and tab.value("Copies") == ""
    tab.type("Title", "night ferry")
    tab.type("Issue", "7")
    tab.type("Copies", "5")
    tab.type("Source", "Reprint")
    expect tab.has_text(css(".preview"), "This issue was already entered")
    expect tab.texts(css(".outcome")) == ["4 copies left for the shelf"]
    tab.click("Sort into folders")
    expect tab.is_visible("5 copies · Reprint · Entered by sam, Mar 1, 2027, 9:00 AM")
    expect tab.texts(css(".figures dd")) == ["1", "4", "0"]
      and tab.texts(css(".folders b")) == ["ann"]

    tab.click("Enter another")
    expect tab.texts(css("td a")) == ["Night Ferry #7", "Night Ferry #7", "Night Ferry #6"]
    expect tab.texts(css("td"))[2..6] == ["Reprint", "5", "1", "4"]
    tab.visit("/deliveries?search=6")
    expect tab.texts(css("td a")) == ["Night Ferry #6"]
  })
}

test "Enter keeps a title that's typed in full, though another contains it" with test_tabs {
  play(() => {
    (clerk, _) = open_shop()
    _ = add_series(clerk, "Last Night Ferry")
    tab = clerk.open_tab("/deliveries")
    tab.type("Title", "Night Ferry")
    tab.press("enter")
    expect tab.value("Title") == "Night Ferry"
  })
}

// With so few letters, titles often contain each other, or differ only in case or accents.
const letters: [Str] = ["a", "á", "i", "I", "ı", " i"]

type Letter = Int where 0 <= it < letters.size
type Spelling = List<Letter> where 1 <= it.size <= 2
type Spellings = List<Spelling> where 4 <= it.size <= 8

test "a title that's typed in full chooses its own series" (spellings: Spellings) with test_tabs {
  set_time_limit(5m)
  play(() => {
    (clerk, _) = open_shop()
    for spelling in spellings {
      title = spelling.map(letter => letters[letter]).join("")
      _ = add_series(clerk, title) catch e { expect e.message.contains("already carries") }
    }

    tab = clerk.open_tab("/deliveries")
    for entry in clerk.send(Server.catalog.list()) {
      tab.type("Title", entry.listing.series.title)
      tab.press("enter")
      expect tab.texts(css(".preview .masthead")) == [entry.listing.series.title.trim()]
    }
  })
}

test "correcting the title keeps the issue that a clerk typed" with test_tabs {
  play(() => {
    (clerk, _) = open_shop()
    tab = clerk.open_tab("/deliveries?series={add_series(clerk, "Moth")}")
    tab.type("Issue", "12")
    tab.type("Title", "ferry")
    tab.press("enter")
    expect tab.value("Issue") == "12"
  })
}

test "one series' next issue isn't suggested for another" with test_tabs {
  play(() => {
    (clerk, ferry) = open_shop()
    _ = (add_series(clerk, "Moth"), deliver(clerk, ferry, 40, 1))
    tab = clerk.open_tab("/deliveries?series={ferry}")
    tab.type("Title", "Moth")
    tab.press("tab")
    expect tab.value("Issue") == "1"
  })
}

type Doing =
  | type_title(is_ferry: Bool, presses_enter: Bool)
  | type_issue(IssueNumber)
  | deliver_elsewhere

type Doings = List<Doing> where 8 <= it.size <= 12

test "the issue is the one that was typed, or else the series' next when it was chosen" (
  doings: Doings,
) with test_tabs {
  set_time_limit(5m)
  play(() => {
    (clerk, ferry) = open_shop()
    tab = clerk.open_tab("/deliveries?series={add_series(clerk, "Moth")}")
    var typed: IssueNumber? = none, suggested = 1, latest_ferry: IssueNumber = 40
    _ = deliver(clerk, ferry, latest_ferry, 1)
    for doing in doings {
      wait(2s)
      match doing {
        :type_title(is_ferry, presses_enter) => {
          tab.type("Title", if is_ferry { "night ferry" } else { "moth" })
          tab.press(if presses_enter { "enter" } else { "tab" })
          suggested = if is_ferry { latest_ferry + 1 } else { 1 }
        }
        :type_issue(issue) => {
          tab.type("Issue", "{issue}")
          typed = issue
        }
        :deliver_elsewhere => {
          latest_ferry += 1
          _ = deliver(clerk, ferry, latest_ferry, 1)
        }
      }

      expect tab.value("Issue") == "{typed else suggested}"
    }
  })
}

test "a clerk's mistakes are explained, and nothing is entered" with test_tabs {
  play(() => {
    (clerk, _) = open_shop()
    tab = clerk.open_tab("/deliveries")
    tab.type("Title", "Moth")
    expect tab.value("Issue") == ""
    tab.type("Issue", "1")
    tab.type("Copies", "0")
    tab.click("Sort into folders")
    expect tab.is_visible("Enter from 1 to 999 copies.")
    tab.type("Copies", "3")
    tab.click("Sort into folders")
    expect tab.is_visible("Choose a series from the catalog.")
    expect clerk.send(Server.deliveries.log(Query {})).total == 0
  })
}

test "a delivery is entered once, whatever the network does" with test_tabs {
  play(() => {
    (clerk, ferry) = open_shop()
    for name in ["ann", "bo"] { _ = follower(name, ferry) }
    tab = clerk.open_tab("/deliveries?series={ferry}")
    tab.type("Copies", "1")
    tab.set_network(each(:lost_request(1), :lost_reply(1), :repeat(5s)))
    tab.click("Sort into folders")
    wait(45s)
    expect tab.texts(css(".folders b")) == ["ann"] and tab.is_visible("The next copies go to bo.")
  })
}

test "two readers with one name have different folders, which a slip lists by number"
    with test_tabs {
  play(() => {
    ((clerk, ferry), ann) = (open_shop(), joined("ann"))
    bo = follower("bo", ferry)
    follow(ann, ferry)
    _ = ann.send(Server.account.rename(Edit.of("ann", "bo")))
    tab = clerk.open_tab("/deliveries/{deliver(clerk, ferry, 1, 2)}")
    expect tab.texts(css(".folders span")) == ["No. 3", "No. 4"]
    tab.visit("/deliveries/{deliver(clerk, ferry, 2, 1)}")
    expect tab.texts(css(".folders span")) == ["No. 4"]
    expect bo.open_tab("/folder").is_visible("No. 4 · Waiting for bo")
    tab.click("Counter")
    tab.type("Search", "4")
    wait(1s)
    tab.click("bo")
    expect tab.is_visible("Folder no. 4")
  })
}

test "the log's second page goes on from its first" with test_tabs {
  play(() => {
    (clerk, ferry) = open_shop()
    for issue in 1..=12 { _ = deliver(clerk, ferry, issue, 1) }
    tab = clerk.open_tab("/deliveries")
    tab.click(css("button", text: "2"))
    expect tab.texts(css("td a")) == ["Night Ferry #2", "Night Ferry #1"]
  })
}
