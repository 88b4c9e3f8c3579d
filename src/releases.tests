import calls { ExportCall }
import server/scenarios { TestClient }
import ./deliveries
import ./demand
import ./folders
import ./main { play }
import ./orders
import ./shop {
  choices, deliver, drop_series, folder_id, follow, lowering, marking, open_shop, pass_on,
  releasing, run_of, slip_of, three_followers, waiting_for,
}
import ./state { Move }

with scenarios

const no_ground = "isn't marked unwanted or past a deadline, and the account isn't disabled."

// The call to release these copies to one reader, made without asking where they'd go.
fn releasing_to(clerk: TestClient, from: Str, issues: [Int], to: Str) -> ExportCall<Text> {
  moves = choices(clerk, from, issues).map(choice => Move { choice, to: Text(to) })
  Server.releases.confirm(from, moves)
}

// Each gap's first and last issue, the copies that it needs, and how many may be on the shelf.
fn wanted(clerk: TestClient) -> List<(Int, Int, Int, Int)> {
  clerk.send(Server.demand.needs()).gaps.map(it => (it.first, it.last, it.copies, it.shelved))
}

test "an unwanted copy is passed on, and its old holder is never given that issue again" {
  play(() => {
    (clerk, ferry) = open_shop()
    (ann, bo, _) = three_followers(ferry)
    _ = deliver(clerk, ferry, 1, 1)
    drop_series(ann, ferry)
    to_bo = releasing_to(clerk, folder_id(ann), [1], folder_id(bo))
    expect clerk.send(to_bo) fails e and e.message.ends_with(no_ground)
    ann.send(marking(ann, 1))
    ann.send(marking(ann, 1, is_unwanted: false))
    expect clerk.send(to_bo) fails e and e.message.ends_with(no_ground)
    expect releasing(clerk, folder_id(ann), [1]) fails e and e.message.ends_with(no_ground)

    ann.send(marking(ann, 1))
    expect waiting_for(ann) == ["Night Ferry #1"]
    _ = clerk.send(to_bo)
    expect waiting_for(ann).is_empty() and waiting_for(bo) == ["Night Ferry #1"]
    expect run_of(ann, ferry) == "1-1 passed_on" and ann.send(Server.folders.mine()).runs.size == 1

    follow(ann, ferry)
    expect ann.send(Server.orders.mark_found(ferry, 1)) fails e and e.message.contains("passed on")
    expect run_of(ann, ferry) == "1-1 passed_on, 2-2 to_come" and wanted(clerk) == [(1, 1, 1, 0)]
    expect slip_of(clerk, deliver(clerk, ferry, 1, 3, source: :reprint))
      == "3: folders [cy], shelf 2"
  })
}

test "once a copy is released, its issue's earlier deliveries stay, and later ones can be undone" {
  play(() => {
    (clerk, ferry) = open_shop()
    (ann, _, cy) = three_followers(ferry)
    (first, reprint) = (deliver(clerk, ferry, 1, 1), deliver(clerk, ferry, 1, 1, source: :reprint))
    other_issue = deliver(clerk, ferry, 2, 1)
    _ = pass_on(clerk, ann, 1)
    expect waiting_for(cy) == ["Night Ferry #1"]
    expect clerk.send(Server.deliveries.undo(each(first, reprint), [])) fails e
      and e.message.contains("has been released")

    third = deliver(clerk, ferry, 1, 2)
    expect slip_of(clerk, third) == "2: folders [], shelf 2"
    for id in [third, other_issue] { clerk.send(Server.deliveries.undo(id, [])) }
    expect clerk.send(Server.deliveries.undo(reprint, [])) fails e
      and e.message.contains("has been released")
  })
}

test "lowering a count can't remove a copy that was released to the shelf" {
  play(() => {
    (clerk, ferry) = open_shop()
    (ann, _, _) = three_followers(ferry)
    id = deliver(clerk, ferry, 1, 5)
    _ = pass_on(clerk, ann, 1)
    expect slip_of(clerk, id) == "5: folders [bo cy], shelf 3"
    expect clerk.send(lowering(id, 5, 2)) fails e
      and e.message == "The count can't go below 3, with 2 in folders and 1 released to the shelf."
    clerk.send(lowering(id, 5, 3))
    expect slip_of(clerk, id) == "3 of 5: folders [bo cy], shelf 1"
  })
}
