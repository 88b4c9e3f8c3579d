// The form in which a clerk enters a delivery.
import test_tabs { BrowserTab, css }
import extra/data_table { Query }
import server/scenarios { TestClient, wait }
import ../share/comics { IssueNumber, Quantity, Source }
import ./catalog
import ./deliveries { Arrival }
import ./main { play }
import ./screens { form_of }
import ./shop { add_series, correct, deliver, follower, open_shop, three_followers }

with scenarios

// ## Filling it in

test "a clerk sees how far the copies will go, and then gets a slip" with test_tabs {
  play(() => {
    (clerk, ferry) = open_shop()
    for name in ["cy", "bo", "ann"] { _ = follower(name, ferry) }
    _ = deliver(clerk, ferry, 6, 9)
    tab = clerk.open_tab("/deliveries")
    tab.type("Title", "ferry")
    tab.press("enter")
    expect tab.value("Issue") == "7"
    tab.type("Copies", "2")
    expect tab.texts(css(".preview li div")) == ["1. cy", "2. bo", "3. ann"]
    expect tab.texts(css(".preview .badge")) == ["Gets one", "Gets one", "Has to wait"]
    expect tab.texts(css(".outcome")) == ["1 copy short"]
    tab.click("Sort into folders")
    expect tab.texts(css(".figures dd")) == ["2", "0", "1"]
    expect tab.texts(css(".folders b")) == ["cy", "bo"]
    expect tab.is_visible("The next copies go to ann.")

    tab.click("Enter another")
    expect tab.value("Title") == "" and tab.value("Copies") == ""
    tab.type("Title", "night ferry")
    tab.type("Issue", "7")
    tab.type("Copies", "5")
    tab.type("Source", "Reprint")
    expect tab.has_text(css(".preview"), "This issue was already entered")
    expect tab.texts(css(".outcome")) == ["4 copies left for the shelf"]
    tab.click("Sort into folders")
    expect tab.is_visible("5 copies · Reprint · Entered by sam, Mar 1, 2027, 9:00 AM")
    expect tab.texts(css(".figures dd")) == ["1", "4", "0"]
      and tab.texts(css(".folders b")) == ["ann"]

    tab.click("Enter another")
    expect tab.texts(css("td a")) == ["Night Ferry #7", "Night Ferry #7", "Night Ferry #6"]
    expect tab.texts(css("td"))[2..6] == ["Reprint", "5", "1", "4"]
    tab.visit("/deliveries?search=6")
    expect tab.texts(css("td a")) == ["Night Ferry #6"]
  })
}

test "Enter keeps a title that's typed in full, though another contains it" with test_tabs {
  play(() => {
    (clerk, _) = open_shop()
    _ = add_series(clerk, "Last Night Ferry")
    tab = clerk.open_tab("/deliveries")
    tab.type("Title", "Night Ferry")
    tab.press("enter")
    expect tab.value("Title") == "Night Ferry"
  })
}

// With so few letters, titles often contain each other, or differ only in case or accents.
const letters: [Str] = ["a", "á", "i", "I", "ı", " i"]

type Letter = Int where 0 <= it < letters.size
type Spelling = List<Letter> where 1 <= it.size <= 2
type Spellings = List<Spelling> where 4 <= it.size <= 8

test "a title that's typed in full chooses its own series" (spellings: Spellings) with test_tabs {
  set_time_limit(5m)
  play(() => {
    (clerk, _) = open_shop()
    for spelling in spellings {
      title = spelling.map(letter => letters[letter]).join("")
      _ = add_series(clerk, title) catch e { expect e.message.contains("already carries") }
    }

    tab = clerk.open_tab("/deliveries")
    for entry in clerk.send(Server.catalog.list()) {
      tab.type("Title", entry.listing.series.title)
      tab.press("enter")
      expect tab.texts(css(".preview .masthead")) == [entry.listing.series.title.trim()]
    }
  })
}

test "correcting the title keeps the issue that a clerk typed" with test_tabs {
  play(() => {
    (clerk, _) = open_shop()
    tab = clerk.open_tab("/deliveries?series={add_series(clerk, "Moth")}")
    tab.type("Issue", "12")
    tab.type("Title", "ferry")
    tab.press("enter")
    expect tab.value("Issue") == "12"
  })
}

test "one series' next issue isn't suggested for another" with test_tabs {
  play(() => {
    (clerk, ferry) = open_shop()
    _ = (add_series(clerk, "Moth"), deliver(clerk, ferry, 40, 1))
    tab = clerk.open_tab("/deliveries?series={ferry}")
    tab.type("Title", "Moth")
    tab.press("tab")
    expect tab.value("Issue") == "1"
  })
}

type Doing =
  | type_title(is_ferry: Bool, presses_enter: Bool)
  | type_issue(IssueNumber)
  | deliver_elsewhere

type Doings = List<Doing> where 8 <= it.size <= 12

test "the issue is the one that was typed, or else the series' next when it was chosen" (
  doings: Doings,
) with test_tabs {
  set_time_limit(5m)
  play(() => {
    (clerk, ferry) = open_shop()
    tab = clerk.open_tab("/deliveries?series={add_series(clerk, "Moth")}")
    var typed: IssueNumber? = none, suggested = 1, latest_ferry: IssueNumber = 40
    _ = deliver(clerk, ferry, latest_ferry, 1)
    for doing in doings {
      wait(2s)
      match doing {
        :type_title(is_ferry, presses_enter) => {
          tab.type("Title", if is_ferry { "night ferry" } else { "moth" })
          tab.press(if presses_enter { "enter" } else { "tab" })
          suggested = if is_ferry { latest_ferry + 1 } else { 1 }
        }
        :type_issue(issue) => {
          tab.type("Issue", "{issue}")
          typed = issue
        }
        :deliver_elsewhere => {
          latest_ferry += 1
          _ = deliver(clerk, ferry, latest_ferry, 1)
        }
      }

      expect tab.value("Issue") == "{typed else suggested}"
    }
  })
}

test "a clerk's mistakes are explained, and nothing is entered" with test_tabs {
  play(() => {
    (clerk, _) = open_shop()
    tab = clerk.open_tab("/deliveries")
    tab.type("Title", "Moth")
    expect tab.value("Issue") == ""
    tab.type("Issue", "1")
    tab.type("Copies", "0")
    tab.click("Sort into folders")
    expect tab.is_visible("Enter from 1 to 999 copies.")
    tab.type("Copies", "3")
    tab.click("Sort into folders")
    expect tab.is_visible("Choose a series from the catalog.")
    expect clerk.send(Server.deliveries.log(Query {})).total == 0
  })
}

test "a delivery is entered once, whatever the network does" with test_tabs {
  play(() => {
    (clerk, ferry) = open_shop()
    for name in ["ann", "bo"] { _ = follower(name, ferry) }
    tab = clerk.open_tab("/deliveries?series={ferry}")
    tab.type("Copies", "1")
    tab.set_network(each(:lost_request(1), :lost_reply(1), :repeat(5s)))
    tab.click("Sort into folders")
    wait(45s)
    expect tab.texts(css(".folders b")) == ["ann"] and tab.is_visible("The next copies go to bo.")
  })
}

// ## Leaving it partway, and coming back

const fresh: List<Text> = ["", "", "shipment", ""]

// Returns the clerk and Night Ferry's id, once #1 and #2 have come in.
fn shop_awaiting_third() -> (TestClient, Text) {
  (clerk, ferry) = open_shop()
  _ = three_followers(ferry)
  _ = (deliver(clerk, ferry, 1, 3), deliver(clerk, ferry, 2, 3))
  (clerk, ferry)
}

fn fill_in(tab: BrowserTab, issue: Int?) {
  tab.type("Title", "Night Ferry")
  tab.press("tab")
  if issue is some(typed) { tab.type("Issue", "{typed}") }
  tab.type("Copies", "3")
}

test "a form doesn't come back with the next issue, once its box has been entered" with test_tabs {
  play(() => {
    (clerk, ferry) = shop_awaiting_third()
    (tab, typed) = (clerk.open_tab("/deliveries"), each(none, some(3), some(7)))
    fill_in(tab, typed)
    left = form_of(tab)
    expect left == ["Night Ferry", "{typed else 3}", "shipment", "3"]
    tab.click("Counter")
    _ = deliver(clerk, ferry, 3, 3)
    wait(5s)
    if each(true, false) { tab.back() } else { tab.click("Deliveries") }
    expect [fresh, left].has(form_of(tab))
    expect tab.screen().contains("This issue was already entered") == (tab.value("Issue") == "3")
  })
}

test "nor does it when the clerk enters that box by the wanted list's link" with test_tabs {
  play(() => {
    (clerk, _) = shop_awaiting_third()
    tab = clerk.open_tab("/deliveries")
    fill_in(tab, each(none, some(3)))
    left = form_of(tab)
    tab.click("Wanted")
    tab.click("Next issues")
    tab.click("Enter copies: Night Ferry #3")
    tab.type("Copies", "3")
    tab.click("Sort into folders")
    tab.click("Enter another")
    expect [fresh, left].has(form_of(tab))
    expect tab.screen().contains("This issue was already entered") == (tab.value("Issue") == "3")
  })
}

test "an issue that was typed for one title doesn't come back as another's first" with test_tabs {
  play(() => {
    (clerk, _) = shop_awaiting_third()
    _ = add_series(clerk, "Saga")
    tab = clerk.open_tab("/deliveries")
    fill_in(tab, 3)
    tab.type("Title", "Saga")
    tab.press("tab")
    left = form_of(tab)
    expect left == ["Saga", "3", "shipment", "3"]
    tab.click("Counter")
    tab.back()
    expect [fresh, left].has(form_of(tab))
  })
}

test "the form starts afresh when only its address's suggestions change" with test_tabs {
  play(() => {
    (clerk, ferry) = shop_awaiting_third()
    tab = clerk.open_tab("/deliveries?series={ferry}&issue=1&source=reprint")
    tab.type("Copies", "3")
    expect form_of(tab) == ["Night Ferry", "1", "reprint", "3"]
    tab.click("Deliveries")
    expect form_of(tab) == fresh
  })
}

// How a clerk leaves the form, and how they get back to it.
type Trip = back | nav_link | reload | same_address | back_to_site

type Errand =
  | type_title(is_ferry: Bool)
  | type_issue(Issue)
  | type_copies(Quantity)
  | pick_source(Source)
  | travel(Trip, is_box_entered: Bool)

fn linked_form(issue: Int) -> List<Text> { ["Night Ferry", "{issue}", "shipment", ""] }

// These are near the suggestions, so that what's typed is often what was there.
type Issue = Int where 1 <= it <= 5
type Errands = List<Errand> where 10 <= it.size <= 16

test "however a clerk returns, the form is just as they left it, or as a new one would be" (
  errands: Errands,
  is_linked: Bool,
) with test_tabs {
  set_time_limit(5m)
  play(() => {
    (clerk, ferry) = shop_awaiting_third()
    _ = add_series(clerk, "Saga")
    tab = clerk.open_tab(if is_linked { "/deliveries?series={ferry}" } else { "/deliveries" })
    var next: IssueNumber = 3
    for errand in errands {
      match errand {
        :type_title(is_ferry) => {
          tab.type("Title", if is_ferry { "Night Ferry" } else { "Saga" })
          tab.press("tab")
        }
        :type_issue(issue) => tab.type("Issue", "{issue}")
        :type_copies(copies) => tab.type("Copies", "{copies}")
        :pick_source(source) => tab.type("Source", source.label)
        :travel(trip, is_box_entered) => {
          (left, address, next_then) = (form_of(tab), tab.address(), copy next)
          if trip is :back_to_site {
            tab.visit("/counter")
          } else if trip is not :reload {
            tab.click("Counter")
          }

          if is_box_entered {
            _ = deliver(clerk, ferry, next, 3)
            next += 1
          }

          wait(2s)
          match trip {
            :back | :back_to_site => tab.back()
            :nav_link => tab.click("Deliveries")
            :reload => tab.reload()
            :same_address => tab.visit(address)
          }

          // Back first draws a screen from its last results, so a new form may go by those.
          suggestions = [next, if trip is :back { next_then } else { next }]
          new_forms = suggestions.map(issue => {
            if tab.address().contains(ferry) { linked_form(issue) } else { fresh }
          })

          expect form_of(tab) == left or new_forms.has(form_of(tab))
        }
      }
    }
  })
}

// ## After an undo

test "after an undo, the form offers the reprint that was undone" with test_tabs {
  play(() => {
    (clerk, ferry) = open_shop()
    _ = deliver(clerk, ferry, 7, 3)
    tab = clerk.open_tab("/deliveries/{deliver(clerk, ferry, 3, 2, source: :reprint)}")
    tab.click("Undo this delivery")
    tab.click("Undo it")
    expect form_of(tab) == ["Night Ferry", "3", "reprint", ""]
  })
}

test "the form offers the right number, if it was corrected while the undo was asked"
    with test_tabs {
  play(() => {
    (clerk, ferry) = open_shop()
    id = deliver(clerk, ferry, 12, 3)
    tab = clerk.open_tab("/deliveries/{id}")
    tab.click("Undo this delivery")
    correct(clerk, id, 2)
    wait(5s)
    tab.click("Undo it")
    expect form_of(tab) == ["Night Ferry", "2", "shipment", ""]
  })
}

test "typing only a count after an undo enters the same series, issue and source" (
  issue: IssueNumber,
  source: Source,
  other_issue: IssueNumber,
) with test_tabs {
  set_time_limit(5m)
  play(() => {
    (clerk, ferry) = open_shop()
    _ = (add_series(clerk, "Last Night Ferry"), deliver(clerk, ferry, other_issue, 1))
    tab = clerk.open_tab("/deliveries/{deliver(clerk, ferry, issue, 2, source: source)}")
    tab.click("Undo this delivery")
    tab.click("Undo it")
    tab.type("Copies", "3")
    tab.click("Sort into folders")
    newest = copy clerk.send(Server.deliveries.log(Query {})).rows[0].id
    expect clerk.send(Server.deliveries.slip(newest)).arrival
      == Arrival { series_id: ferry, issue, copies: 3, source }
  })
}
