// A clerk undoes a delivery that never came.
import test_tabs { css }
import server/scenarios { move_clock, wait }
import ./deliveries
import ./main { play }
import ./screens { form_of }
import ./shop {
  correct, deliver, drop_series, folder_id, follower, lowering, open_shop, pass_on, picking_up_all,
  run_of, slip_of, three_followers, waiting_for,
}

with scenarios

test "undoing a mistyped issue takes its copies back, and the gaps that it made" with test_tabs {
  play(() => {
    (clerk, ferry) = open_shop()
    ann = follower("ann", ferry)
    _ = deliver(clerk, ferry, 1, 3)
    tab = clerk.open_tab("/deliveries/{deliver(clerk, ferry, 22, 3)}")
    expect run_of(ann, ferry) == "1-1 waiting, 2-21 missing, 22-22 waiting, 23-23 to_come"
    tab.click("Undo this delivery")
    expect tab.has_text(css("dialog"), "take them back out of these folders: ann (no. 3).")
    tab.click("Undo it")
    expect run_of(ann, ferry) == "1-1 waiting, 2-2 to_come"
    expect form_of(tab) == ["Night Ferry", "22", "shipment", ""]
  })
}

test "a clerk is warned before an undo takes the copy of a reader who has dropped" with test_tabs {
  play(() => {
    (clerk, ferry) = open_shop()
    (ann, _) = (follower("ann", ferry), follower("bo", ferry))
    id = deliver(clerk, ferry, 1, 50)
    drop_series(ann, ferry)
    tab = clerk.open_tab("/deliveries/{id}")
    tab.click("Undo this delivery")
    expect tab.has_text(css("dialog"), "ann (no. 3) would lose their copy for good,")
    expect tab.has_text(css("dialog"), "If you only entered too many, lower the count instead.")
  })
}

test "an undo is asked about again if a reader drops while the question is open" with test_tabs {
  play(() => {
    (clerk, ferry) = open_shop()
    (ann, bo, _) = three_followers(ferry)
    tab = clerk.open_tab("/deliveries/{deliver(clerk, ferry, 1, 3)}")
    tab.click("Undo this delivery")
    drop_series(ann, ferry)
    wait(each(0s, 5s))
    tab.click("Undo it")
    expect waiting_for(ann) == ["Night Ferry #1"] and waiting_for(bo) == ["Night Ferry #1"]
    expect tab.has_text(css("dialog"), "Nothing was undone")
    expect tab.has_text(css("dialog"), "ann (no. 3) would lose their copy for good")
    tab.click("Undo it")
    expect waiting_for(ann).is_empty() and waiting_for(bo).is_empty()
  })
}

test "an undo goes ahead if the count is lowered while the question is open" with test_tabs {
  play(() => {
    (clerk, ferry) = open_shop()
    (ann, bo, cy) = three_followers(ferry)
    id = deliver(clerk, ferry, 1, 5)
    tab = clerk.open_tab("/deliveries/{id}")
    tab.click("Undo this delivery")
    clerk.send(lowering(id, 5, 2))
    wait(each(0s, 5s))
    tab.click("Undo it")
    expect tab.is_visible("Night Ferry #1 has been undone.")
    for reader in [ann, bo, cy] { expect run_of(reader, ferry) == "1-1 to_come" }
    expect form_of(tab) == ["Night Ferry", "1", "shipment", ""]
  })
}

test "an undo's refusal names each reader whom its warning left out" {
  play(() => {
    (clerk, ferry) = open_shop()
    (ann, bo, _) = three_followers(ferry)
    id = deliver(clerk, ferry, 1, 3)
    for leaver in [ann, bo] { drop_series(leaver, ferry) }
    expect clerk.send(Server.deliveries.undo(id, [])) fails e
      and e.message == "Nothing was undone, since ann, bo would lose their copy for good."
    expect slip_of(clerk, id) == "3: folders [ann bo cy], shelf 0"
  })
}

test "a warning has to name everyone who would lose a copy for good, and may name more" {
  play(() => {
    (clerk, ferry) = open_shop()
    (ann, bo) = (follower("ann", ferry), follower("bo", ferry))
    id = deliver(clerk, ferry, 1, 2)
    both = clerk.send(Server.deliveries.slip(id)).folders.map(reader => reader.id)
    drop_series(bo, ferry)
    expect clerk.send(Server.deliveries.undo(id, both[..1])) fails e
      and e.message == "Nothing was undone, since bo would lose their copy for good."
    clerk.send(Server.deliveries.undo(id, both))
    expect waiting_for(ann).is_empty() and waiting_for(bo).is_empty()
  })
}

test "an issue's deliveries are undone newest first, so that nobody is passed over" {
  play(() => {
    (clerk, ferry) = open_shop()
    (ann, bo) = (follower("ann", ferry), follower("bo", ferry))
    undoing_first = Server.deliveries.undo(deliver(clerk, ferry, 1, 1), [])
    move_clock(-1h)
    undoing_second = Server.deliveries.undo(deliver(clerk, ferry, 1, 1), [])
    expect clerk.send(undoing_first) fails e and e.message.contains("undo the later one first")
    expect ann.send(undoing_second) fails e and e.kind is :forbidden
    clerk.send(undoing_second)
    expect waiting_for(ann) == ["Night Ferry #1"] and waiting_for(bo).is_empty()
    expect clerk.send(undoing_second) fails e and e.message.contains("It may have been undone.")
    clerk.send(undoing_first)
    expect waiting_for(ann).is_empty()
  })
}

test "once a copy is released, its issue's earlier deliveries stay, and later ones can be undone" {
  play(() => {
    (clerk, ferry) = open_shop()
    (ann, _, cy) = three_followers(ferry)
    (first, reprint) = (deliver(clerk, ferry, 1, 1), deliver(clerk, ferry, 1, 1, source: :reprint))
    other_issue = deliver(clerk, ferry, 2, 1)
    _ = pass_on(clerk, ann, 1)
    expect waiting_for(cy) == ["Night Ferry #1"]
    expect clerk.send(Server.deliveries.undo(each(first, reprint), [])) fails e
      and e.message.contains("has been released")

    third = deliver(clerk, ferry, 1, 2)
    expect slip_of(clerk, third) == "2: folders [], shelf 2"
    for id in [third, other_issue] { clerk.send(Server.deliveries.undo(id, [])) }
    expect clerk.send(Server.deliveries.undo(reprint, [])) fails e
      and e.message.contains("has been released")
  })
}

test "a delivery can't be taken back from a follower whom a later correction counted on" {
  play(() => {
    (clerk, ferry) = open_shop()
    (ann, _) = (follower("ann", ferry, last: 5), follower("bo", ferry))
    (id, newest) = (deliver(clerk, ferry, 12, 1), deliver(clerk, ferry, 2, 1))
    correct(clerk, id, 2)
    expect clerk.send(Server.deliveries.undo(id, [])) fails e
      and e.message.contains("come in again")
    expect clerk.send(Server.deliveries.undo(newest, [])) fails e
      and e.message.contains("a newer follower has this issue")

    drop_series(ann, ferry)
    clerk.send(Server.deliveries.undo(newest, [folder_id(ann)]))
  })
}

test "a delivery can't be undone once a copy has left the shop" with test_tabs {
  play(() => {
    (clerk, ferry) = open_shop()
    (ann, bo) = (follower("ann", ferry), follower("bo", ferry))
    id = deliver(clerk, ferry, 1, 2)
    clerk.send(picking_up_all(bo))
    expect clerk.send(Server.deliveries.undo(id, [])) fails e and e.message.contains("picked up")
    expect waiting_for(ann) == ["Night Ferry #1"]
    tab = clerk.open_tab("/deliveries/{id}")
    expect tab.has_text(css("main"), "can't be undone") and not tab.is_visible("Undo this delivery")
  })
}

test "a copy can't be picked up from a screen that hasn't heard of an undo" {
  play(() => {
    (clerk, ferry) = open_shop()
    ann = follower("ann", ferry)
    (_, id) = (deliver(clerk, ferry, 1, 1), deliver(clerk, ferry, 2, 1))
    late_call = picking_up_all(ann)
    clerk.send(Server.deliveries.undo(id, []))
    expect clerk.send(late_call) fails e and e.message == "That copy is no longer in the folder."
    expect waiting_for(ann) == ["Night Ferry #1"]
    _ = deliver(clerk, ferry, 2, 1)
    expect clerk.send(late_call) fails e and e.code == "changed_elsewhere"
  })
}
