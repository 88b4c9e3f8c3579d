import test_tabs { css }
import server/scenarios { becomes_true }
import ./account { joined }
import ./main { play }
import ./shop { add_series, deliver, drop_series, follow, follower, open_shop, run_of, waiting_for }

with scenarios

test "a gap shows until a reprint fills it" {
  play(() => {
    (clerk, ferry) = open_shop()
    (ann, bo) = (follower("ann", ferry), follower("bo", ferry))
    for (issue, copies) in [(1, 1), (3, 2)] { _ = deliver(clerk, ferry, issue, copies) }
    expect run_of(ann, ferry) == "1-1 waiting, 2-2 missing, 3-3 waiting, 4-4 to_come"
    expect run_of(bo, ferry) == "1-2 missing, 3-3 waiting, 4-4 to_come"

    _ = deliver(clerk, ferry, 1, 1)
    expect run_of(bo, ferry) == "1-1 waiting, 2-2 missing, 3-3 waiting, 4-4 to_come"
    expect waiting_for(bo) == ["Night Ferry #1", "Night Ferry #3"]
  })
}

test "a reader who drops a series keeps what's been set aside, and gets no more" {
  play(() => {
    (clerk, ferry) = open_shop()
    ann = follower("ann", ferry)
    _ = deliver(clerk, ferry, 2, 1)
    drop_series(ann, ferry)
    _ = deliver(clerk, ferry, each(1, 3), 1)
    expect waiting_for(ann) == ["Night Ferry #2"] and run_of(ann, ferry) == "2-2 waiting"
  })
}

// ## Through the page

test "a newcomer's folder is empty, and leads to the catalog" with test_tabs {
  play(() => {
    tab = joined("ann").open_tab("/")
    expect tab.texts(css(".figures dd")) == ["0", "0", "0"]
    tab.click("Find a series")
    expect tab.address() == "/series"
  })
}

test "a reader sees what's waiting and what's missing, as it changes" with test_tabs {
  play(() => {
    (clerk, ferry) = open_shop()
    (moth, ash) = (add_series(clerk, "Moth"), add_series(clerk, "Ash"))
    (_, bo) = (follower("ann", ferry), follower("bo", ferry))
    follow(bo, moth, first: 7, last: 7)
    follow(bo, ash)
    for (issue, copies) in [(1, 1), (4, 2), (2, 2), (18, 1)] {
      _ = deliver(clerk, ferry, issue, copies)
    }

    _ = (deliver(clerk, moth, 7, 1), deliver(clerk, ash, 2, 1))
    drop_series(bo, ash)

    tab = bo.open_tab("/folder")
    expect tab.texts(css(".figures dd")) == ["4", "16", "2"]
    expect tab.texts(css(".pocket b")) == ["Ash #2", "Moth #7", "Night Ferry #2", "Night Ferry #4"]
    expect tab.texts(css(".summary"))
      == ["Only #7 · Complete", "From #1 on · 2nd in line", "Dropped"]
    expect tab.texts(css(".pocket .corner")) == ["#2", "#7", "#2", "#4"]
    expect tab.texts(css(".pocket small"))[0] == "Since Mar 1, 2027"
    expect tab.texts(css(".gaps")) == ["Missing #1, #3, #5–18"]
    expect tab.texts(css(".strip .missing")) == ["1", "3", "5–18"]
    expect tab.texts(css(".strip .to_come")) == ["19"]

    _ = deliver(clerk, ferry, 3, 2)
    expect becomes_true(5s, () => tab.texts(css(".figures dd")) == ["5", "15", "2"])
    expect tab.texts(css(".strip .waiting")) == ["7", "2", "3", "4", "2"]
  })
}
