import calls { Seen }
import extra/data_table { Query }
import server/scenarios { TestClient, checkpoint, kill, start }
import ../share/comics { IssueNumber }
import ./catalog
import ./deliveries { Numbering }
import ./demand
import ./last_calls { mails_to }
import ./main { play }
import ./shop {
  add_series, correct, correcting, days, deliver, folder_id, follower, go_to, lowering, marking,
  open_shop, picking_up_all, releasing, run_of, slip_of, three_followers, waiting_copy, waiting_for,
}

with scenarios

// A slip's number, and the one that was first entered.
fn numbers_on(clerk: TestClient, id: Str) -> (Int, Int) {
  slip = clerk.send(Server.deliveries.slip(id))
  (slip.arrival.issue, slip.first_issue)
}

fn gaps(clerk: TestClient) -> Text {
  rows = clerk.send(Server.demand.needs()).gaps
  rows.map(it => "{it.copies} of {it.first}-{it.last}, {it.shelved} shelved").join("; ")
}

test "a number is corrected after a pickup, and the real issue then goes to the followers" {
  play(() => {
    (clerk, ferry) = open_shop()
    (ann, bo, cy) = three_followers(ferry)
    (_, id) = (deliver(clerk, ferry, 1, 3), deliver(clerk, ferry, 12, 4))
    clerk.send(picking_up_all(ann))
    expect gaps(clerk) == "3 of 2-11, 0 shelved"
    entered = clerk.send(Server.deliveries.slip(id))

    correct(clerk, id, 2)
    expect run_of(ann, ferry) == "1-2 picked_up, 3-3 to_come"
    for reader in [bo, cy] {
      expect waiting_for(reader) == ["Night Ferry #1", "Night Ferry #2"]
    }

    slip = clerk.send(Server.deliveries.slip(id))
    expect slip.arrival == deliveries.Arrival { ..entered.arrival, issue: 2 }
    expect (slip.first_issue, slip.clerk, slip.received_at) == (12, "sam", entered.received_at)
    expect slip_of(clerk, id) == "4: folders [ann bo cy], shelf 1"
    expect gaps(clerk) == "" and clerk.send(Server.catalog.one(ferry)).next_issue == 3
    expect slip_of(clerk, deliver(clerk, ferry, 12, 3)) == "3: folders [ann bo cy], shelf 0"
  })
}

test "the old number is missing again, and a reprint of the new one passes over its holders" {
  play(() => {
    (clerk, ferry) = open_shop()
    (ann, bo, cy) = three_followers(ferry)
    correct(clerk, deliver(clerk, ferry, 1, 2), 2)
    for reader in [ann, bo] {
      expect run_of(reader, ferry) == "1-1 missing, 2-2 waiting, 3-3 to_come"
    }

    expect run_of(cy, ferry) == "1-2 missing, 3-3 to_come"
    expect gaps(clerk) == "3 of 1-1, 0 shelved; 1 of 2-2, 0 shelved"
    reprint = deliver(clerk, ferry, 2, 2, source: :reprint)
    expect slip_of(clerk, reprint) == "2: folders [cy], shelf 1"
  })
}

test "a corrected copy keeps its date, mark and deadline, and no mail is sent" {
  play(() => {
    (clerk, ferry) = open_shop()
    (ann, bo, _) = three_followers(ferry)
    (id, since) = (deliver(clerk, ferry, 5, 1), checkpoint())
    go_to(waiting_copy(ann, 5).set_aside_at, days(28))
    clerk.send(Server.last_calls.send(folder_id(ann)))
    ann.send(marking(ann, 5))
    expect mails_to("ann", since).size == 1
    was = waiting_copy(ann, 5)

    correct(clerk, id, 4)
    kill()
    start([])
    now = waiting_copy(ann, 4)
    expect now.set_aside_at == was.set_aside_at and now.pulled.is_unwanted
    expect now.deadline is not none and now.deadline == was.deadline
    expect mails_to("ann", since).size == 1

    _ = clerk.send(releasing(clerk, folder_id(ann), [4]))
    expect waiting_for(bo) == ["Night Ferry #4"]
    expect run_of(ann, ferry) == "1-3 missing, 4-4 passed_on, 5-5 to_come"
  })
}

test "a delivery can be corrected again, and then lowered and undone" {
  play(() => {
    (clerk, ferry) = open_shop()
    (ann, bo, cy) = three_followers(ferry)
    id = deliver(clerk, ferry, 12, 3)
    correct(clerk, id, 3)
    correct(clerk, id, 2)
    expect numbers_on(clerk, id) == (2, 12)
    clerk.send(lowering(id, 3, 2))
    expect [ann, bo, cy].map(reader => waiting_for(reader).join(""))
      == ["Night Ferry #2", "Night Ferry #2", ""]
    expect numbers_on(clerk, id) == (2, 12)
    clerk.send(Server.deliveries.undo(id, []))
    for reader in [ann, bo, cy] { expect run_of(reader, ferry) == "1-1 to_come" }
  })
}

test "only a clerk corrects a number, to another from 0 to 9,999" {
  play(() => {
    (clerk, ferry) = open_shop()
    (ann, _, _) = three_followers(ferry)
    id = deliver(clerk, ferry, 12, 3)
    seen = Seen.of(Numbering { issue: 12, correction_id: none })
    expect clerk.send(Server.deliveries.correct(id, seen, 12)) fails e
      and e.message == "This delivery is already of #12. Enter a different number."
    for to in [-1, 10_000] {
      body = "\{\"id\":\"{id}\",\"from\":\{\"issue\":12},\"to\":{to}}"
      expect clerk.post("/_calls/deliveries/correct", body)
        .contains("Enter an issue number from 0 to 9,999.")
    }

    expect ann.send(Server.deliveries.correct(id, seen, 2)) fails e and e.kind is :forbidden
    expect ann.send(Server.deliveries.correcting(id, 2)) fails e and e.kind is :forbidden
    expect numbers_on(clerk, id) == (12, 12) and waiting_for(ann) == ["Night Ferry #12"]

    unwanted = deliver(clerk, add_series(clerk, "Moth"), 1, 1)
    for to in [IssueNumber(0), 9_999] {
      correct(clerk, unwanted, to)
      expect numbers_on(clerk, unwanted) == (to, 1)
    }
  })
}

test "nothing is saved if the number has been corrected meanwhile, even back again" {
  play(() => {
    (clerk, ferry) = open_shop()
    id = deliver(clerk, ferry, 12, 3)
    late = correcting(clerk, id, 3)
    for to in [IssueNumber(2), 3, 12] {
      correct(clerk, id, to)
      expect clerk.send(late) fails e and e.message.contains("corrected this number meanwhile")
      expect numbers_on(clerk, id) == (to, 12)
    }
  })
}

test "copies for the shelf follow a correction" {
  play(() => {
    (clerk, _) = open_shop()
    saga = add_series(clerk, "Saga")
    id = deliver(clerk, saga, 61, 5)
    correct(clerk, id, 16)
    expect slip_of(clerk, id) == "5: folders [], shelf 5"
    expect clerk.send(Server.deliveries.log(Query {})).rows.map(it => it.comic) == ["Saga #16"]
    expect clerk.send(Server.catalog.one(saga)).latest_issue == 16
    _ = follower("di", saga, first: 16)
    expect gaps(clerk) == "1 of 16-16, 5 shelved"
  })
}
