// A clerk corrects a mistyped issue number. correct_allowed.tests and correct_refusals.tests say
// when they may, and correct_warnings.tests what they're told first.
import calls { Seen }
import tasks
import test_tabs { css }
import extra/data_table { Query }
import server/scenarios { TestClient, checkpoint, kill, start, wait }
import ../share/comics { IssueNumber }
import ./catalog
import ./deliveries { Numbering }
import ./last_calls
import ./main { play }
import ./people { invited }
import ./screens { ask_to_correct }
import ./shop {
  add_series, correct, correcting, days, deliver, folder_id, follower, gaps, go_to, lowering,
  mails_to, marking, open_shop, pass_on, picking_up_all, releasing, run_of, slip_of,
  three_followers, waiting_copy, waiting_for,
}

with scenarios

// A slip's number, and the one that was first entered.
fn numbers_on(clerk: TestClient, id: Str) -> (Int, Int) {
  slip = clerk.send(Server.deliveries.slip(id))
  (slip.arrival.issue, slip.first_issue)
}

test "a number is corrected after a pickup, and the real issue then goes to the followers" {
  play(() => {
    (clerk, ferry) = open_shop()
    (ann, bo, cy) = three_followers(ferry)
    (_, id) = (deliver(clerk, ferry, 1, 3), deliver(clerk, ferry, 12, 4))
    clerk.send(picking_up_all(ann))
    expect gaps(clerk) == "3 of 2-11, 0 shelved"
    entered = clerk.send(Server.deliveries.slip(id))

    correct(clerk, id, 2)
    expect run_of(ann, ferry) == "1-2 picked_up, 3-3 to_come"
    for reader in [bo, cy] {
      expect waiting_for(reader) == ["Night Ferry #1", "Night Ferry #2"]
    }

    slip = clerk.send(Server.deliveries.slip(id))
    expect slip.arrival == deliveries.Arrival { ..entered.arrival, issue: 2 }
    expect (slip.first_issue, slip.clerk, slip.received_at) == (12, "sam", entered.received_at)
    expect slip_of(clerk, id) == "4: folders [ann bo cy], shelf 1"
    expect gaps(clerk) == "" and clerk.send(Server.catalog.one(ferry)).next_issue == 3
    expect slip_of(clerk, deliver(clerk, ferry, 12, 3)) == "3: folders [ann bo cy], shelf 0"
  })
}

test "the old number is missing again, and a reprint of the new one passes over its holders" {
  play(() => {
    (clerk, ferry) = open_shop()
    (ann, bo, cy) = three_followers(ferry)
    correct(clerk, deliver(clerk, ferry, 1, 2), 2)
    for reader in [ann, bo] {
      expect run_of(reader, ferry) == "1-1 missing, 2-2 waiting, 3-3 to_come"
    }

    expect run_of(cy, ferry) == "1-2 missing, 3-3 to_come"
    expect gaps(clerk) == "3 of 1-1, 0 shelved; 1 of 2-2, 0 shelved"
    reprint = deliver(clerk, ferry, 2, 2, source: :reprint)
    expect slip_of(clerk, reprint) == "2: folders [cy], shelf 1"
  })
}

test "a corrected copy keeps its date, mark and deadline, and no mail is sent" {
  play(() => {
    (clerk, ferry) = open_shop()
    (ann, bo, _) = three_followers(ferry)
    (id, since) = (deliver(clerk, ferry, 5, 1), checkpoint())
    go_to(waiting_copy(ann, 5).set_aside_at, days(28))
    clerk.send(Server.last_calls.send(folder_id(ann)))
    ann.send(marking(ann, 5))
    expect mails_to("ann", since).size == 1
    was = waiting_copy(ann, 5)

    correct(clerk, id, 4)
    kill()
    start([])
    now = waiting_copy(ann, 4)
    expect now.set_aside_at == was.set_aside_at and now.pulled.is_unwanted
    expect now.deadline is not none and now.deadline == was.deadline
    expect mails_to("ann", since).size == 1

    _ = clerk.send(releasing(clerk, folder_id(ann), [4]))
    expect waiting_for(bo) == ["Night Ferry #4"]
    expect run_of(ann, ferry) == "1-3 missing, 4-4 passed_on, 5-5 to_come"
  })
}

test "a delivery can be corrected again, and then lowered and undone" {
  play(() => {
    (clerk, ferry) = open_shop()
    (ann, bo, cy) = three_followers(ferry)
    id = deliver(clerk, ferry, 12, 3)
    correct(clerk, id, 3)
    correct(clerk, id, 2)
    expect numbers_on(clerk, id) == (2, 12)
    clerk.send(lowering(id, 3, 2))
    expect [ann, bo, cy].map(reader => waiting_for(reader).join(""))
      == ["Night Ferry #2", "Night Ferry #2", ""]
    expect numbers_on(clerk, id) == (2, 12)
    clerk.send(Server.deliveries.undo(id, []))
    for reader in [ann, bo, cy] { expect run_of(reader, ferry) == "1-1 to_come" }
  })
}

test "only a clerk corrects a number, to another from 0 to 9,999" {
  play(() => {
    (clerk, ferry) = open_shop()
    (ann, _, _) = three_followers(ferry)
    id = deliver(clerk, ferry, 12, 3)
    seen = Seen.of(Numbering { issue: 12, correction_id: none })
    expect clerk.send(Server.deliveries.correct(id, seen, 12)) fails e
      and e.message == "This delivery is already of #12. Enter a different number."
    for to in [-1, 10_000] {
      body = "\{\"id\":\"{id}\",\"from\":\{\"issue\":12},\"to\":{to}}"
      expect clerk.post("/_calls/deliveries/correct", body)
        .contains("Enter an issue number from 0 to 9,999.")
    }

    expect ann.send(Server.deliveries.correct(id, seen, 2)) fails e and e.kind is :forbidden
    expect ann.send(Server.deliveries.correcting(id, 2)) fails e and e.kind is :forbidden
    expect numbers_on(clerk, id) == (12, 12) and waiting_for(ann) == ["Night Ferry #12"]

    unwanted = deliver(clerk, add_series(clerk, "Moth"), 1, 1)
    for to in [IssueNumber(0), 9_999] {
      correct(clerk, unwanted, to)
      expect numbers_on(clerk, unwanted) == (to, 1)
    }
  })
}

test "nothing is saved if the number has been corrected meanwhile, even back again" {
  play(() => {
    (clerk, ferry) = open_shop()
    id = deliver(clerk, ferry, 12, 3)
    late = correcting(clerk, id, 3)
    for to in [IssueNumber(2), 3, 12] {
      correct(clerk, id, to)
      expect clerk.send(late) fails e and e.message.contains("corrected this number meanwhile")
      expect numbers_on(clerk, id) == (to, 12)
    }
  })
}

test "copies for the shelf follow a correction" {
  play(() => {
    (clerk, _) = open_shop()
    saga = add_series(clerk, "Saga")
    id = deliver(clerk, saga, 61, 5)
    correct(clerk, id, 16)
    expect slip_of(clerk, id) == "5: folders [], shelf 5"
    expect clerk.send(Server.deliveries.log(Query {})).rows.map(it => it.comic) == ["Saga #16"]
    expect clerk.send(Server.catalog.one(saga)).latest_issue == 16
    _ = follower("di", saga, first: 16)
    expect gaps(clerk) == "1 of 16-16, 5 shelved"
  })
}

test "of two clerks who correct a number at once, only one is saved" {
  play(() => {
    (clerk, ferry) = open_shop()
    (ann, id) = (follower("ann", ferry), deliver(clerk, ferry, 12, 1))
    (to_two, to_three) = (correcting(clerk, id, 2), correcting(clerk, id, 3))
    simulate(only: [], () => {
      (two, three) = tasks.all(
        () => clerk.post_call(to_two).status() == 200,
        () => clerk.post_call(to_three).status() == 200,
      )
      expect two != three and waiting_for(ann) == ["Night Ferry #{if two { 2 } else { 3 }}"]
    })
  })
}

test "nobody gets an issue twice, if it comes in as a delivery is corrected to it" {
  play(() => {
    (clerk, ferry) = open_shop()
    (ann, id) = (follower("ann", ferry), deliver(clerk, ferry, 12, 1))
    call = correcting(clerk, id, 2)
    simulate(only: [], () => {
      (is_corrected, reprint) =
        tasks.all(() => clerk.post_call(call).status() == 200, () => deliver(clerk, ferry, 2, 1))
      expect slip_of(clerk, reprint).ends_with("shelf 1") == is_corrected
      expect waiting_for(ann).join(", ")
        == if is_corrected { "Night Ferry #2" } else { "Night Ferry #2, Night Ferry #12" }
    })
  })
}

test "a screen that still shows the old number can't act on the real copy of it" {
  play(() => {
    (clerk, ferry) = open_shop()
    (ann, id) = (follower("ann", ferry), deliver(clerk, ferry, 12, 1))
    ann.send(marking(ann, 12))
    (picking_up, release) = (picking_up_all(ann), releasing(clerk, folder_id(ann), [12]))
    unmarking = marking(ann, 12, is_unwanted: false)
    correct(clerk, id, 2)
    _ = deliver(clerk, ferry, 12, 1)
    ann.send(marking(ann, 12))
    expect clerk.send(picking_up) fails e and e.code == "changed_elsewhere"
    expect ann.send(unmarking) fails e and e.code == "changed_elsewhere"
    expect clerk.send(release) fails e and e.message.contains("no longer in the folder")
    expect waiting_copy(ann, 2).pulled.is_unwanted and waiting_copy(ann, 12).pulled.is_unwanted
  })
}

test "a correction is saved whole and once, even if the server crashes or its disk fails" {
  set_time_limit(5m)
  play(() => {
    (clerk, ferry) = open_shop()
    (ann, bo, cy) = three_followers(ferry)
    id = deliver(clerk, ferry, 12, 2)
    _ = pass_on(clerk, ann, 12)
    same_call = clerk.with_header("idempotency-key", "to-one")
    call = correcting(clerk, id, 1)
    _ = simulate(() => same_call.post_call(call))
    same_call.send(call)
    expect numbers_on(clerk, id) == (1, 12) and run_of(ann, ferry) == "1-1 passed_on, 2-2 to_come"
    for reader in [bo, cy] { expect run_of(reader, ferry) == "1-1 waiting, 2-2 to_come" }
  })
}

// ## Through the page

test "a clerk sees both numbers, confirms, and the slip and the form follow" with test_tabs {
  play(() => {
    (clerk, ferry) = open_shop()
    (ann, _, _) = three_followers(ferry)
    (_, id) = (deliver(clerk, ferry, 1, 3), deliver(clerk, ferry, 12, 4))
    clerk.send(picking_up_all(ann))
    (tab, folder) = (clerk.open_tab("/deliveries/{id}"), ann.open_tab("/folder"))
    expect not tab.screen().contains("First entered")
    expect folder.texts(css(".figures dd")) == ["0", "10", "1"]
    ask_to_correct(tab, 2)
    expect tab.texts(css("dialog h2")) == ["Correct #12 to #2?"]
    expect numbers_on(clerk, id) == (12, 12)

    tab.set_network(each(:ok, :lost_reply(1)))
    tab.click("Correct it")
    wait(45s)
    expect tab.count(css("dialog")) == 0
    expect tab.texts(css("h1")) == ["Night Ferry #2"] and tab.is_visible("First entered as #12")
    expect tab.texts(css(".figures dd")) == ["3", "1", "0"]
    expect tab.texts(css(".folders b")) == ["ann", "bo", "cy"]
    expect folder.texts(css(".figures dd")) == ["0", "0", "1"]
    tab.visit("/deliveries?series={ferry}")
    expect tab.value("Issue") == "3"
  })
}

test "the slip shows the first number only while it differs" with test_tabs {
  play(() => {
    (clerk, ferry) = open_shop()
    tab = clerk.open_tab("/deliveries/{deliver(clerk, ferry, 12, 3)}")
    for issue in [3, 2, 12] {
      ask_to_correct(tab, issue)
      tab.click("Correct it")
      expect tab.texts(css("h1")) == ["Night Ferry #{issue}"]
      expect tab.is_visible("First entered as #12") == (issue != 12)
    }
  })
}

test "a clerk is told why a number is refused, and can back out" with test_tabs {
  play(() => {
    (clerk, ferry) = open_shop()
    _ = follower("ann", ferry)
    id = deliver(clerk, ferry, 12, 1)
    tab = clerk.open_tab("/deliveries/{id}")
    (typed, reason) = each(
      (12, "This delivery is already of #12."),
      (-1, "Enter an issue number from 0 to 9,999."),
      (10_000, "Enter an issue number from 0 to 9,999."),
      (0, "ann (no. 3) has a copy, but no order for that issue."),
    )
    ask_to_correct(tab, typed)
    expect tab.has_text(css("dialog"), reason)

    tab.type("Right issue number", "2")
    tab.click("Continue")
    tab.click("Cancel")
    expect tab.value("Right issue number") == "2" and not tab.has_text(css("dialog"), reason)
    tab.click("Cancel")
    expect tab.count(css("dialog")) == 0 and tab.is_focused("Correct the number")
    expect numbers_on(clerk, id) == (12, 12)
  })
}

test "of two clerks who are asked to confirm, the second is told of the first" with test_tabs {
  play(() => {
    (clerk, ferry) = open_shop()
    _ = three_followers(ferry)
    (id, (other_clerk, _)) = (deliver(clerk, ferry, 12, 3), invited("tess", :clerk))
    (first, second) = (clerk.open_tab("/deliveries/{id}"), other_clerk.open_tab("/deliveries/{id}"))
    ask_to_correct(first, 2)
    ask_to_correct(second, 3)
    first.click("Correct it")
    wait(5s)
    second.click("Correct it")
    expect second.has_text(css("dialog"), "Someone has corrected this number meanwhile")
    expect second.is_visible("The slip says Night Ferry #2.") and numbers_on(clerk, id) == (2, 12)

    second.click("Continue")
    expect second.is_visible("Correct #2 to #3?")
  })
}
