// A clerk leaves the delivery form partway, and comes back to it.
import test_tabs { BrowserTab }
import server/scenarios { TestClient, wait }
import ./main { play }
import ./shop { add_series, deliver, open_shop, three_followers }
import ./undo { form_of }

with scenarios

const fresh: List<Text> = ["", "", "shipment", ""]

// Returns the clerk and Night Ferry's id, once #1 and #2 have come in.
fn shop_awaiting_third() -> (TestClient, Text) {
  (clerk, ferry) = open_shop()
  _ = three_followers(ferry)
  _ = (deliver(clerk, ferry, 1, 3), deliver(clerk, ferry, 2, 3))
  (clerk, ferry)
}

fn fill_in(tab: BrowserTab, issue: Int?) {
  tab.type("Title", "Night Ferry")
  tab.press("tab")
  if issue is some(typed) { tab.type("Issue", "{typed}") }
  tab.type("Copies", "3")
}

test "a form doesn't come back with the next issue, once its box has been entered" with test_tabs {
  play(() => {
    (clerk, ferry) = shop_awaiting_third()
    (tab, typed) = (clerk.open_tab("/deliveries"), each(none, some(3), some(7)))
    fill_in(tab, typed)
    left = form_of(tab)
    expect left == ["Night Ferry", "{typed else 3}", "shipment", "3"]
    tab.click("Counter")
    _ = deliver(clerk, ferry, 3, 3)
    wait(5s)
    if each(true, false) { tab.back() } else { tab.click("Deliveries") }
    expect [fresh, left].has(form_of(tab))
    expect tab.screen().contains("This issue was already entered") == (tab.value("Issue") == "3")
  })
}

test "nor does it when the clerk enters that box by the wanted list's link" with test_tabs {
  play(() => {
    (clerk, _) = shop_awaiting_third()
    tab = clerk.open_tab("/deliveries")
    fill_in(tab, each(none, some(3)))
    left = form_of(tab)
    tab.click("Wanted")
    tab.click("Next issues")
    tab.click("Enter copies: Night Ferry #3")
    tab.type("Copies", "3")
    tab.click("Sort into folders")
    tab.click("Enter another")
    expect [fresh, left].has(form_of(tab))
    expect tab.screen().contains("This issue was already entered") == (tab.value("Issue") == "3")
  })
}

test "an issue that was typed for one title doesn't come back as another's first" with test_tabs {
  play(() => {
    (clerk, _) = shop_awaiting_third()
    _ = add_series(clerk, "Saga")
    tab = clerk.open_tab("/deliveries")
    fill_in(tab, 3)
    tab.type("Title", "Saga")
    tab.press("tab")
    left = form_of(tab)
    expect left == ["Saga", "3", "shipment", "3"]
    tab.click("Counter")
    tab.back()
    expect [fresh, left].has(form_of(tab))
  })
}
