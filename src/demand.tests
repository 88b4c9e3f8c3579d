import test_tabs { css }
import server/scenarios
import ./main { play }
import ./orders
import ./shop { add_series, deliver, drop_series, follow, follower, gaps, open_shop }

with scenarios

test "the wanted list adds up the gaps, and leads to the form that fills one" with test_tabs {
  play(() => {
    (clerk, ferry) = open_shop()
    (ann, _) = (follower("ann", ferry), follower("bo", ferry, first: 2, last: 6))
    _ = (deliver(clerk, ferry, 4, 5), deliver(clerk, ferry, 6, 1))
    _ = follower("cy", ferry, first: 4)
    follow(ann, add_series(clerk, "Moth"))
    _ = add_series(clerk, "Zero Hour")

    tab = clerk.open_tab("/wanted")
    expect tab.texts(css("td b")) == ["1", "2–3", "4", "5", "6"].map(it => "Night Ferry #{it}")
    expect tab.texts(css("td:nth-child(3)")) == ["1", "2 of each", "1", "3", "2"]
    expect tab.texts(css("td .badge")) == ["3 may be on the shelf"]
    expect tab.texts(css(".figures dd")) == ["11", "3"]

    tab.click("Next issues")
    expect tab.texts(css("td b")) == ["Moth #1", "Night Ferry #7"]
    expect tab.texts(css("td:nth-child(3)")) == ["1", "2"]

    tab.click("Gaps to fill")
    tab.click("Enter copies: Night Ferry #5")
    expect tab.value("Title") == "Night Ferry" and tab.value("Issue") == "5"

    tab.click("Wanted")
    tab.click("Take from shelf: Night Ferry #4")
    tab.type("Copies", "1")
    tab.click("Sort into folders")
    expect tab.has_text(css("hgroup"), "1 copy · From the shelf")
      and tab.texts(css(".folders b")) == ["cy"]
  })
}

test "a series that's new to the shop is wanted from the first issue that's been ordered" {
  play(() => {
    (clerk, ferry) = open_shop()
    _ = (follower("ann", ferry, first: 151), follower("bo", ferry, first: 150))
    wanted = clerk.send(Server.demand.needs())
    expect wanted.gaps.is_empty()
      and wanted.next_issues.map(it => (it.first, it.copies)) == [(150, 1)]
  })
}

test "a series is still wanted when nobody needs the very next number" {
  play(() => {
    (clerk, ferry) = open_shop()
    moth = add_series(clerk, "Moth")
    follower("ann", moth).send(Server.orders.mark_found(moth, 1))
    _ = (follower("bo", ferry, first: 150), deliver(clerk, ferry, 1, 1))
    expect clerk.send(Server.demand.needs()).next_issues.map(it => "{it.title} #{it.first}")
      == ["Moth #2", "Night Ferry #150"]
  })
}

test "copies that are taken from the shelf aren't counted there twice" {
  play(() => {
    (clerk, ferry) = open_shop()
    _ = (deliver(clerk, ferry, 1, 2), deliver(clerk, ferry, 1, 3), follower("ann", ferry))
    _ = deliver(clerk, ferry, 1, 2, source: :shelf)
    _ = follower("bo", ferry)
    expect gaps(clerk) == "1 of 1-1, 4 shelved"
  })
}

test "a clerk sees a series' line and each follower's gaps, and a reader can't" with test_tabs {
  play(() => {
    (clerk, ferry) = open_shop()
    (ann, _) = (follower("ann", ferry), follower("bo", ferry))
    drop_series(ann, ferry)
    follow(ann, ferry, first: 2)
    _ = deliver(clerk, ferry, 2, 1)

    tab = clerk.open_tab("/series/{ferry}")
    expect tab.texts(css(".followers b")) == ["1. bo", "2. ann"]
    expect tab.texts(css(".followers .missing")) == ["1", "2"] and not tab.is_visible("Remove")
    expect not ann.open_tab("/series/{ferry}").has_text(css("main"), "Followers")
    expect ann.send(Server.demand.followers(ferry)) fails e and e.kind is :forbidden
    expect ann.send(Server.demand.needs()) fails e and e.kind is :forbidden
  })
}
