import tasks
import server/scenarios { TestClient, kill, start }
import ./main { play }
import ./shop { add_series, deliver, drop_series, follow, follower, open_shop }

with scenarios

// Enters a delivery, and returns its slip in a line.
fn sort_out(clerk: TestClient, series_id: Str, issue: IssueNumber, copies: Quantity) -> Text {
  made = clerk.send(Server.deliveries.slip(deliver(clerk, series_id, issue, copies)))
  "folders [{names(made.folders)}], shelf {made.for_shelf}, in line [{names(made.still_in_line)}]"
}

fn names(readers: [Reader]) -> Text { readers.map(reader => reader.name).join(" ") }

test "scarce copies go to the longest-standing followers, and reprints fill the gaps" {
  play(() => {
    (clerk, ferry) = open_shop()
    for name in ["di", "bo", "cy", "ann"] { _ = follower(name, ferry) }
    expect sort_out(clerk, ferry, 1, 2) == "folders [bo di], shelf 0, in line [cy ann]"
    expect sort_out(clerk, ferry, 2, 4) == "folders [ann bo cy di], shelf 0, in line []"
    kill()
    start([])
    expect sort_out(clerk, ferry, 1, 1) == "folders [cy], shelf 0, in line [ann]"
    expect sort_out(clerk, ferry, 1, 6) == "folders [ann], shelf 5, in line []"
    expect sort_out(clerk, ferry, 1, 3) == "folders [], shelf 3, in line []"
  })
}

test "an order covers its first and last issues, and nothing outside them" {
  play(() => {
    (clerk, ferry) = open_shop()
    _ = follower("ann", ferry, first: 3, last: 5)
    _ = follower("bo", add_series(clerk, "Moth"))
    for issue in [2, 6] {
      expect sort_out(clerk, ferry, issue, 2) == "folders [], shelf 2, in line []"
    }

    for issue in [5, 3] {
      expect sort_out(clerk, ferry, issue, 2) == "folders [ann], shelf 1, in line []"
    }
  })
}

test "a reader who drops a series and follows it again isn't given an issue twice" {
  play(() => {
    (clerk, ferry) = open_shop()
    (ann, _) = (follower("ann", ferry), follower("bo", ferry))
    expect sort_out(clerk, ferry, 1, 1) == "folders [ann], shelf 0, in line [bo]"
    drop_series(ann, ferry)
    expect sort_out(clerk, ferry, 2, 2) == "folders [bo], shelf 1, in line []"
    follow(ann, ferry)
    expect sort_out(clerk, ferry, 1, 2) == "folders [bo], shelf 1, in line []"
    expect sort_out(clerk, ferry, 3, 1) == "folders [bo], shelf 0, in line [ann]"
  })
}

test "three deliveries of one issue at once give each follower one copy" {
  play(() => {
    (clerk, ferry) = open_shop()
    for name in ["ann", "bo", "cy"] { _ = follower(name, ferry) }
    simulate(only: [], () => {
      slips =
        tasks.map_index(3, _ => clerk.send(Server.deliveries.slip(deliver(clerk, ferry, 1, 2))))
      expect slips.map(it => "{it.for_shelf}: {names(it.folders)}").sorted()
        == ["0: ann bo", "1: cy", "2: "]
    })
  })
}

test "a reader can't enter a delivery, or read its slip" {
  play(() => {
    (clerk, ferry) = open_shop()
    ann = follower("ann", ferry)
    expect deliver(ann, ferry, 1, 1) fails e and e.kind is :forbidden
    expect ann.send(Server.deliveries.slip(deliver(clerk, ferry, 1, 1))) fails e
      and e.kind is :forbidden
  })
}
