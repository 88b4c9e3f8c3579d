// The questions before a correction and an undo name the followers whom a clerk should see to.
import calls { Edit }
import test_tabs { css }
import server/scenarios { TestClient, wait }
import ../share/comics { IssueNumber, Span }
import ./catalog
import ./deliveries
import ./main { play }
import ./orders
import ./screens { ask_to_correct }
import ./shop {
  add_series, deliver, follower, gaps, open_shop, pass_on, picking_up_all, slip_of, standing,
  three_followers,
}

with scenarios

test "shelf copies don't block a correction, whose question names who lacks one" with test_tabs {
  play(() => {
    (clerk, ferry) = open_shop()
    (ann, _, _) = three_followers(ferry)
    id = deliver(clerk, ferry, 12, 10)
    clerk.send(picking_up_all(ann))
    _ = follower("di", ferry)
    tab = clerk.open_tab("/deliveries/{id}")
    ask_to_correct(tab, 2)
    expect tab.has_text(css("dialog"), "No mail is sent. di (no. 6) will still lack #2.")
    tab.click("Correct it")
    expect tab.texts(css("h1")) == ["Night Ferry #2"]
    expect slip_of(clerk, id) == "10: folders [ann bo cy], shelf 7"
    expect gaps(clerk) == "4 of 1-1, 0 shelved; 1 of 2-2, 7 shelved"
    expect slip_of(clerk, deliver(clerk, ferry, 2, 1, source: :shelf)) == "1: folders [di], shelf 0"
  })
}

test "the question only names who will lack the number if there are shelf copies" with test_tabs {
  play(() => {
    (clerk, ferry) = open_shop()
    (ann, id) = (follower("ann", ferry), deliver(clerk, ferry, 12, 1))
    is_shelved = each(true, false)
    if is_shelved { _ = pass_on(clerk, ann, 12) }
    _ = (follower("bo", ferry), follower("cy", ferry, first: 3), follower("di", ferry))
    tab = clerk.open_tab("/deliveries/{id}")
    ask_to_correct(tab, 2)
    expect tab.has_text(css("dialog"), "lack") == is_shelved
    expect tab.has_text(css("dialog"), "sent. bo (no. 4) and di (no. 6) will still") == is_shelved
  })
}

test "a correction and an undo name an order that began from the wrong number" with test_tabs {
  play(() => {
    (clerk, ferry) = open_shop()
    _ = three_followers(ferry)
    (_, id) = (deliver(clerk, ferry, 1, 3), deliver(clerk, ferry, 12, 3))
    tab = clerk.open_tab("/deliveries/{id}")
    (di, _) = (follower("di", ferry, first: 13), follower("ed", ferry, first: 20))
    warning = "would be left starting past the series' next issue: di (no. 6), from #13. "
    tab.click("Undo this delivery")
    expect tab.has_text(css("dialog"), warning) and not tab.has_text(css("dialog"), "(no. 7)")
    tab.click("Cancel")
    ask_to_correct(tab, 2)
    expect tab.has_text(css("dialog"), warning) and not tab.has_text(css("dialog"), "(no. 7)")
    tab.click("Correct it")
    expect tab.texts(css("h1")) == ["Night Ferry #2"]
    expect standing(di, ferry).order.span == Span { first: 13 }

    _ = di.send(Server.orders.change(ferry, Edit.of(Span { first: 13 }, Span { first: 3 })))
    expect slip_of(clerk, deliver(clerk, ferry, 3, 4)) == "4: folders [ann bo cy di], shelf 0"
  })
}

test "a question names who will lack the number, and then the late orders in line" with test_tabs {
  play(() => {
    (clerk, ferry) = open_shop()
    _ = three_followers(ferry)
    id = deliver(clerk, ferry, 12, 5)
    _ = (follower("di", ferry, first: 13), follower("ed", ferry, first: 5))
    _ = follower("flo", ferry, first: 2)
    tab = clerk.open_tab("/deliveries/{id}")
    ask_to_correct(tab, 2)
    sentences = [
      "No mail is sent.",
      "flo (no. 8) will still lack #2.",
      "If this delivery's copies are still on the shelf, enter some from there.",
      "These orders would be left starting past the series' next issue:",
      "di (no. 6), from #13; ed (no. 7), from #5.",
    ]
    expect tab.has_text(css("dialog"), sentences.join(" "))
  })
}

test "an order is named just if it doesn't start past the next issue now, and would then" {
  play(() => {
    (clerk, ferry) = open_shop()
    (_, id) = (deliver(clerk, add_series(clerk, "Moth"), 50, 1), deliver(clerk, ferry, 12, 1))
    for first in [IssueNumber(14), 13, 12, 4, 3, 2, 1, 0] {
      _ = follower("from{first}", ferry, first: first)
    }

    expect late_firsts(clerk, id, none) == [13, 12, 4, 3, 2]
    expect late_firsts(clerk, id, 0) == [13, 12, 4, 3, 2]
    expect late_firsts(clerk, id, 11) == [13] and late_firsts(clerk, id, 13).is_empty()
    _ = deliver(clerk, ferry, 2, 1)
    expect late_firsts(clerk, id, each(none, some(1))) == [13, 12, 4]
    _ = deliver(clerk, ferry, 12, 1)
    expect late_firsts(clerk, id, each(none, some(1))).is_empty()
  })
}

// The first issues that the question before this correction gives, or with none, an undo's.
fn late_firsts(clerk: TestClient, id: Str, to: IssueNumber?) -> List<Int> {
  issue = to else return clerk.send(Server.deliveries.undoing(id)).late_starts.map(it => it.first)
  clerk.send(Server.deliveries.correcting(id, issue)).late_starts.map(it => it.first)
}

test "a name that's missing from either question doesn't stop it being saved" with test_tabs {
  play(() => {
    (clerk, ferry) = open_shop()
    (id, is_undo) = (deliver(clerk, ferry, 12, 3), each(true, false))
    tab = clerk.open_tab("/deliveries/{id}")
    if is_undo { tab.click("Undo this delivery") } else { ask_to_correct(tab, 2) }
    expect not tab.has_text(css("dialog"), "next issue")
    _ = (follower("di", ferry, first: 13), follower("ed", ferry))
    wait(5s)
    tab.click(if is_undo { "Undo it" } else { "Correct it" })
    expect clerk.send(Server.catalog.one(ferry)).next_issue == if is_undo { 1 } else { 3 }
  })
}
