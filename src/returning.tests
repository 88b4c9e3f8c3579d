// A clerk leaves the delivery form partway, and comes back to it.
import test_tabs { BrowserTab, css }
import server/scenarios { TestClient, wait }
import ../share/comics { IssueNumber, Quantity, Source }
import ./account { joined }
import ./main { play }
import ./screens { form_of }
import ./shop { add_series, deliver, open_shop, three_followers }

with scenarios

const fresh: List<Text> = ["", "", "shipment", ""]

// Returns the clerk and Night Ferry's id, once #1 and #2 have come in.
fn shop_awaiting_third() -> (TestClient, Text) {
  (clerk, ferry) = open_shop()
  _ = three_followers(ferry)
  _ = (deliver(clerk, ferry, 1, 3), deliver(clerk, ferry, 2, 3))
  (clerk, ferry)
}

fn fill_in(tab: BrowserTab, issue: Int?) {
  tab.type("Title", "Night Ferry")
  tab.press("tab")
  if issue is some(typed) { tab.type("Issue", "{typed}") }
  tab.type("Copies", "3")
}

test "a form doesn't come back with the next issue, once its box has been entered" with test_tabs {
  play(() => {
    (clerk, ferry) = shop_awaiting_third()
    (tab, typed) = (clerk.open_tab("/deliveries"), each(none, some(3), some(7)))
    fill_in(tab, typed)
    left = form_of(tab)
    expect left == ["Night Ferry", "{typed else 3}", "shipment", "3"]
    tab.click("Counter")
    _ = deliver(clerk, ferry, 3, 3)
    wait(5s)
    if each(true, false) { tab.back() } else { tab.click("Deliveries") }
    expect [fresh, left].has(form_of(tab))
    expect tab.screen().contains("This issue was already entered") == (tab.value("Issue") == "3")
  })
}

test "nor does it when the clerk enters that box by the wanted list's link" with test_tabs {
  play(() => {
    (clerk, _) = shop_awaiting_third()
    tab = clerk.open_tab("/deliveries")
    fill_in(tab, each(none, some(3)))
    left = form_of(tab)
    tab.click("Wanted")
    tab.click("Next issues")
    tab.click("Enter copies: Night Ferry #3")
    tab.type("Copies", "3")
    tab.click("Sort into folders")
    tab.click("Enter another")
    expect [fresh, left].has(form_of(tab))
    expect tab.screen().contains("This issue was already entered") == (tab.value("Issue") == "3")
  })
}

test "an issue that was typed for one title doesn't come back as another's first" with test_tabs {
  play(() => {
    (clerk, _) = shop_awaiting_third()
    _ = add_series(clerk, "Saga")
    tab = clerk.open_tab("/deliveries")
    fill_in(tab, 3)
    tab.type("Title", "Saga")
    tab.press("tab")
    left = form_of(tab)
    expect left == ["Saga", "3", "shipment", "3"]
    tab.click("Counter")
    tab.back()
    expect [fresh, left].has(form_of(tab))
  })
}

// How a clerk leaves the form, and how they get back to it.
type Trip = back | nav_link | reload | same_address | back_to_site

type Doing =
  | type_title(is_ferry: Bool)
  | type_issue(Issue)
  | type_copies(Quantity)
  | pick_source(Source)
  | travel(Trip, is_box_entered: Bool)

fn linked_form(issue: Int) -> List<Text> { ["Night Ferry", "{issue}", "shipment", ""] }

// These are near the suggestions, so that what's typed is often what was there.
type Issue = Int where 1 <= it <= 5
type Doings = List<Doing> where 10 <= it.size <= 16

test "however a clerk returns, the form is just as they left it, or as a new one would be" (
  doings: Doings,
  is_linked: Bool,
) with test_tabs {
  set_time_limit(5m)
  play(() => {
    (clerk, ferry) = shop_awaiting_third()
    _ = add_series(clerk, "Saga")
    tab = clerk.open_tab(if is_linked { "/deliveries?series={ferry}" } else { "/deliveries" })
    var next: IssueNumber = 3
    for doing in doings {
      match doing {
        :type_title(is_ferry) => {
          tab.type("Title", if is_ferry { "Night Ferry" } else { "Saga" })
          tab.press("tab")
        }
        :type_issue(issue) => tab.type("Issue", "{issue}")
        :type_copies(copies) => tab.type("Copies", "{copies}")
        :pick_source(source) => tab.type("Source", source.label)
        :travel(trip, is_box_entered) => {
          (left, address, next_then) = (form_of(tab), tab.address(), copy next)
          if trip is :back_to_site {
            tab.visit("/counter")
          } else if trip is not :reload {
            tab.click("Counter")
          }

          if is_box_entered {
            _ = deliver(clerk, ferry, next, 3)
            next += 1
          }

          wait(2s)
          match trip {
            :back | :back_to_site => tab.back()
            :nav_link => tab.click("Deliveries")
            :reload => tab.reload()
            :same_address => tab.visit(address)
          }

          // Back first draws a screen from its last results, so a new form may go by those.
          suggestions = [next, if trip is :back { next_then } else { next }]
          new_forms = suggestions.map(issue => {
            if tab.address().contains(ferry) { linked_form(issue) } else { fresh }
          })

          expect form_of(tab) == left or new_forms.has(form_of(tab))
        }
      }
    }
  })
}

test "an order form doesn't come back with another first issue either" with test_tabs {
  play(() => {
    (clerk, ferry) = shop_awaiting_third()
    tab = joined("di").open_tab("/series/{ferry}")
    if each(true, false) { tab.type("From issue", "3") }
    tab.type("Last issue, if any", "6")
    tab.click("My folder")
    _ = deliver(clerk, ferry, 3, 3)
    wait(5s)
    match each(0..3) {
      0 => tab.back()
      1 => tab.visit("/series/{ferry}")
      else => {
        tab.click("Series")
        tab.click(css("a[href='/series/{ferry}']"))
      }
    }

    shown = "{tab.value("From issue")} to {tab.value("Last issue, if any")}"
    expect shown == "3 to 6" or shown == "4 to "
  })
}
