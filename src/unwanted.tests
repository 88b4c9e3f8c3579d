import calls { Seen }
import test_tabs { css }
import server/scenarios { wait }
import ./deliveries
import ./folders
import ./main { play }
import ./shop {
  deliver, folder_id, follower, last_pickup, marking, open_shop, picking_up_all, putting_back,
  run_of, three_followers, waiting_copy,
}

with scenarios

test "nobody else can mark a reader's copy, whether or not they have that issue too" {
  play(() => {
    (clerk, ferry) = open_shop()
    (ann, bo, cy) = three_followers(ferry)
    _ = deliver(clerk, ferry, 1, 2)
    expect cy.send(marking(ann, 1)) fails e and e.kind is :not_found
    expect clerk.send(marking(ann, 1)) fails e and e.kind is :not_found
    expect bo.send(marking(ann, 1)) fails e and e.code == "changed_elsewhere"
    expect [ann, bo].all(reader => not waiting_copy(reader, 1).pulled.is_unwanted)
  })
}

test "a pickup clears a mark, and putting the copy back doesn't restore it" {
  play(() => {
    (clerk, ferry) = open_shop()
    ann = follower("ann", ferry)
    _ = deliver(clerk, ferry, 1, 1)
    ann.send(marking(ann, 1))
    clerk.send(putting_back(waiting_copy(ann, 1).pulled))
    expect waiting_copy(ann, 1).pulled.is_unwanted

    clerk.send(picking_up_all(ann))
    taken = last_pickup(clerk, folder_id(ann))
    expect ann.send(Server.folders.mark_unwanted(Seen.of(taken), true)) fails e
      and e.message == "That copy has already been picked up."
    clerk.send(putting_back(taken))
    expect not waiting_copy(ann, 1).pulled.is_unwanted
  })
}

test "a late mark doesn't fall on a copy from another delivery" {
  play(() => {
    (clerk, ferry) = open_shop()
    ann = follower("ann", ferry)
    id = deliver(clerk, ferry, 1, 1)
    late_call = marking(ann, 1)
    clerk.send(Server.deliveries.undo(id, []))
    _ = deliver(clerk, ferry, 1, 1)
    expect ann.send(late_call) fails e and e.code == "changed_elsewhere"
  })
}

// ## Through the page

test "a reader is warned, marks a copy and takes that back, and the counter follows"
    with test_tabs {
  play(() => {
    (clerk, ferry) = open_shop()
    ann = follower("ann", ferry)
    _ = (deliver(clerk, ferry, 1, 1), deliver(clerk, ferry, 2, 1))
    phone = ann.open_tab("/folder")
    for issue in [1, 2] {
      phone.click("I don't want it: Night Ferry #{issue}")
      expect phone.has_text(css("dialog"), "never be given it again, even if you follow the series")
      phone.click("Mark it")
    }

    phone.click("I still want it: Night Ferry #2")
    expect phone.texts(css(".pocket li:has(.badge) b")) == ["Night Ferry #1"]
    expect run_of(ann, ferry) == "1-2 waiting, 3-3 to_come"

    tab = clerk.open_tab("/counter/{folder_id(ann)}")
    expect tab.texts(css(".to-collect li:has(.badge) b")) == ["Night Ferry #1"]
    expect not tab.is_checked("Take Night Ferry #1") and tab.is_checked("Take Night Ferry #2")
    tab.click("Take Night Ferry #1")
    tab.click("Mark 2 copies as picked up")
    expect run_of(ann, ferry) == "1-2 picked_up, 3-3 to_come"
  })
}

test "a pickup is stopped once if a mark has just unticked a copy" with test_tabs {
  play(() => {
    (clerk, ferry) = open_shop()
    ann = follower("ann", ferry)
    _ = (deliver(clerk, ferry, 1, 1), deliver(clerk, ferry, 2, 1))
    tab = clerk.open_tab("/counter/{folder_id(ann)}")
    ann.send(marking(ann, 1))
    wait(5s)
    tab.click("Mark 1 copy as picked up")
    expect tab.has_text(css("body"), "has changed since")
    tab.click("Mark 1 copy as picked up")
    expect run_of(ann, ferry) == "1-1 waiting, 2-2 picked_up, 3-3 to_come"
  })
}
