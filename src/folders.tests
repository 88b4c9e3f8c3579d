import server/scenarios
import ./main { play }
import ./shop { deliver, drop_series, follower, open_shop, run_of, waiting_for }

with scenarios

test "a gap shows until a reprint fills it" {
  play(() => {
    (clerk, ferry) = open_shop()
    (ann, bo) = (follower("ann", ferry), follower("bo", ferry))
    for (issue, copies) in [(1, 1), (3, 2)] { _ = deliver(clerk, ferry, issue, copies) }
    expect run_of(ann, ferry) == "1-1 waiting, 2-2 missing, 3-3 waiting, 4-4 to_come"
    expect run_of(bo, ferry) == "1-2 missing, 3-3 waiting, 4-4 to_come"

    _ = deliver(clerk, ferry, 1, 1)
    expect run_of(bo, ferry) == "1-1 waiting, 2-2 missing, 3-3 waiting, 4-4 to_come"
    expect waiting_for(bo) == ["Night Ferry #1", "Night Ferry #3"]
  })
}

test "a reader who drops a series keeps what's been set aside, and gets no more" {
  play(() => {
    (clerk, ferry) = open_shop()
    ann = follower("ann", ferry)
    _ = deliver(clerk, ferry, 2, 1)
    drop_series(ann, ferry)
    _ = deliver(clerk, ferry, each(1, 3), 1)
    expect waiting_for(ann) == ["Night Ferry #2"] and run_of(ann, ferry) == "2-2 waiting"
  })
}
