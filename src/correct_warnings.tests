// The questions before a correction and an undo name the followers whom a clerk should see to.
import test_tabs { css }
import server/scenarios
import ./correct { ask_to_correct }
import ./main { play }
import ./shop {
  deliver, follower, gaps, open_shop, pass_on, picking_up_all, slip_of, three_followers,
}

with scenarios

test "shelf copies don't block a correction, whose question names who lacks one" with test_tabs {
  play(() => {
    (clerk, ferry) = open_shop()
    (ann, _, _) = three_followers(ferry)
    id = deliver(clerk, ferry, 12, 10)
    clerk.send(picking_up_all(ann))
    _ = follower("di", ferry)
    tab = clerk.open_tab("/deliveries/{id}")
    ask_to_correct(tab, 2)
    expect tab.has_text(css("dialog"), "No mail is sent. di (no. 6) will still lack #2.")
    tab.click("Correct it")
    expect tab.texts(css("h1")) == ["Night Ferry #2"]
    expect slip_of(clerk, id) == "10: folders [ann bo cy], shelf 7"
    expect gaps(clerk) == "4 of 1-1, 0 shelved; 1 of 2-2, 7 shelved"
    expect slip_of(clerk, deliver(clerk, ferry, 2, 1, source: :shelf)) == "1: folders [di], shelf 0"
  })
}

test "the question only names who will lack the number if there are shelf copies" with test_tabs {
  play(() => {
    (clerk, ferry) = open_shop()
    (ann, id) = (follower("ann", ferry), deliver(clerk, ferry, 12, 1))
    is_shelved = each(true, false)
    if is_shelved { _ = pass_on(clerk, ann, 12) }
    _ = (follower("bo", ferry), follower("cy", ferry, first: 3), follower("di", ferry))
    tab = clerk.open_tab("/deliveries/{id}")
    ask_to_correct(tab, 2)
    expect tab.has_text(css("dialog"), "lack") == is_shelved
    expect tab.has_text(css("dialog"), "sent. bo (no. 4) and di (no. 6) will still") == is_shelved
  })
}
