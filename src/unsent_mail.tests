// A clerk is told of a last call whose mail the relay hasn't accepted.
import test_tabs { BrowserTab, css }
import server/scenarios { checkpoint, kill, move_clock, set_peer, start, wait }
import ./account { signed_in }
import ./last_calls { mails_to }
import ./main { play, play_with_relay }
import ./shop {
  add_series, days, deliver, folder_id, follow, marking, open_shop, three_followers, waiting_for,
}

with scenarios

const warning = "mail hasn't been sent"

// Whether each copy in one of the counter's lists has the warning beside it.
fn warnings(tab: BrowserTab, list: Str = ".to-collect") -> List<Bool> {
  tab.texts(css("{list} li")).map(row => row.contains(warning))
}

test "the counter says that a last call wasn't mailed, until the relay is back" with test_tabs {
  play(() => {
    (clerk, ferry) = open_shop()
    (ann, _, _) = three_followers(ferry)
    _ = deliver(clerk, ferry, 1, 1)
    move_clock(days(28))
    _ = deliver(clerk, ferry, 2, 1)
    set_peer("smtp", :down)
    tab = clerk.open_tab("/counter/{folder_id(ann)}")
    tab.click("Send a last call")
    tab.click("Send it")
    expect warnings(tab) == [true, false]
    wait(1h)
    expect warnings(tab) == [true, false]

    since = checkpoint()
    set_peer("smtp", :ok)
    wait(15m)
    expect mails_to("ann", since).size == 1 and warnings(tab) == [false, false]
    expect tab.count(css(".deadline")) == 1
  })
}

test "a clerk is warned before releasing a copy whose reader was never mailed" with test_tabs {
  play(() => {
    (clerk, ferry) = open_shop()
    (ann, _, _) = three_followers(ferry)
    (ann_id, _) = (folder_id(ann), deliver(clerk, ferry, 1, 1))
    move_clock(days(28))
    _ = deliver(clerk, ferry, 2, 1)
    ann.send(marking(ann, 2))
    set_peer("smtp", :down)
    clerk.send(Server.last_calls.send(ann_id))
    wait(1m)
    kill()
    start([])
    move_clock(days(8))
    wait(15m)

    tab = signed_in("sam").open_tab("/counter/{ann_id}")
    expect warnings(tab) == [true, false] and warnings(tab, list: ".to-release") == [true, false]
    tab.click("Release Night Ferry #2")
    tab.click("Release 1 copy…")
    expect not tab.has_text(css("dialog"), warning)
    tab.click("Cancel")
    tab.click("Tick all")
    tab.click("Release 2 copies…")
    expect tab.has_text(css("dialog"), "{warning} for Night Ferry #1, so ann may not know")
    tab.click("Release for good")
    bo = signed_in("bo")
    expect waiting_for(bo) == ["Night Ferry #1", "Night Ferry #2"]
    tab.visit("/counter/{folder_id(bo)}")
    expect warnings(tab) == [false, false]
  })
}

test "a last call is shown as unsent if mail isn't set up" with test_tabs {
  play_with_relay("", () => {
    owner = signed_in("owner")
    ferry = add_series(owner, "Night Ferry")
    follow(owner, ferry)
    _ = deliver(owner, ferry, 1, 1)
    move_clock(days(28))
    owner.send(Server.last_calls.send(folder_id(owner)))
    wait(10m)
    expect warnings(owner.open_tab("/counter/{folder_id(owner)}")) == [true]
  })
}
