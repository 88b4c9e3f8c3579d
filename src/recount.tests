import test_tabs { BrowserTab, css }
import server/scenarios
import ./main { play }
import ./shop { deliver, drop_series, follower, open_shop, waiting_for }

with scenarios

fn ask_to_lower(tab: BrowserTab, copies: Int) {
  tab.click("Lower the count")
  tab.type("Copies that arrived", "{copies}")
  tab.click("Continue")
}

test "mending a count doesn't cost a reader who has dropped their copy" with test_tabs {
  play(() => {
    (clerk, ferry) = open_shop()
    ann = follower("ann", ferry)
    tab = clerk.open_tab("/deliveries/{deliver(clerk, ferry, 1, 50)}")
    drop_series(ann, ferry)
    ask_to_lower(tab, 5)
    tab.click("Lower it")
    expect tab.texts(css(".figures dd")) == ["1", "4", "0"]
    expect waiting_for(ann) == ["Night Ferry #1"]
  })
}
