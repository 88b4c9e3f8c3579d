import tasks
import test_tabs { css }
import server/scenarios { TestClient, checkpoint, kill, move_clock, set_peer, start, wait }
import ./account { signed_in }
import ./main { play }
import ./people
import ./shop {
  days, deadlines, deliver, folder_id, follower, go_to, mails_to, marking, open_shop,
  picking_up_all, putting_back, waiting_copy,
}

with scenarios

test "a last call covers the copies that are 28 days old and have no deadline, in one mail" {
  play(() => {
    (clerk, ferry) = open_shop()
    (ann, bo) = (follower("ann", ferry), follower("bo", ferry))
    calling = Server.last_calls.send(folder_id(ann))
    _ = deliver(clerk, ferry, 1, 1)
    clerk.send(picking_up_all(ann))
    _ = (deliver(clerk, ferry, 2, 2), deliver(clerk, ferry, 3, 1))
    ann.send(marking(ann, 2))
    day_0 = waiting_copy(ann, 3).set_aside_at
    go_to(day_0, days(1))
    _ = deliver(clerk, ferry, 4, 1)

    go_to(day_0, days(28) - 1m)
    since = checkpoint()
    expect clerk.send(calling) fails e and e.message == "No copy in this folder is due a last call."
    go_to(day_0, days(28))
    expect ann.send(calling) fails e and e.kind is :forbidden
    clerk.send(calling)
    expect clerk.send(calling) fails e and e.message.contains("No copy")
    expect deadlines(ann, day_0) == "35 35 -" and deadlines(bo, day_0) == "-"
    [mail] = mails_to("ann", since) else panic("she should get one mail")
    expect mail.lines()[..4] == [
      "Please pick these up from your folder by April 5, 2027 at 09:00 UTC:",
      "",
      "Night Ferry #2",
      "Night Ferry #3",
    ]
    expect not mail.contains("#1") and not mail.contains("#4")
    expect mail.contains("you'll never be given it again, even if you follow the series anew.")
    expect mail.contains("https://app.example/folder") and mails_to("bo", since).is_empty()

    go_to(day_0, days(29) + 1m)
    clerk.send(calling)
    ann.send(marking(ann, 2, is_unwanted: false))
    clerk.send(putting_back(waiting_copy(ann, 3).pulled))
    expect deadlines(ann, day_0) == "35 35 36"
  })
}

// Returns the clerk, and Ann, whose copy of #1 has waited for 28 days.
fn folder_due_last_call() -> (TestClient, TestClient) {
  (clerk, ferry) = open_shop()
  ann = follower("ann", ferry)
  _ = deliver(clerk, ferry, 1, 1)
  move_clock(days(28))
  (clerk, ann)
}

test "a disabled account gets no last call" {
  play(() => {
    (clerk, ann) = folder_due_last_call()
    (ann_id, since) = (folder_id(ann), checkpoint())
    _ = clerk.send(Server.people.set_disabled(ann_id, true))
    expect clerk.send(Server.last_calls.send(ann_id)) fails e and e.message.contains("is disabled")
    _ = clerk.send(Server.people.set_disabled(ann_id, false))
    expect waiting_copy(signed_in("ann"), 1).deadline is none and mails_to("ann", since).is_empty()
  })
}

test "a last call stands while the mail is down, and is mailed after a restart" {
  play(() => {
    (clerk, ann) = folder_due_last_call()
    set_peer("smtp", :down)
    clerk.send(Server.last_calls.send(folder_id(ann)))
    wait(1m)
    expect waiting_copy(ann, 1).deadline is not none
    kill()
    set_peer("smtp", :ok)
    since = checkpoint()
    start([])
    wait(15m)
    expect mails_to("ann", since).size == 1
  })
}

test "of two clerks who send a last call at once, only one is mailed" {
  play(() => {
    (clerk, ann) = folder_due_last_call()
    calling = Server.last_calls.send(folder_id(ann))
    simulate(only: [], () => {
      since = checkpoint()
      expect tasks.map_index(2, _ => clerk.post_call(calling).status()).sorted() == [200, 400]
      expect mails_to("ann", since).size == 1
    })
  })
}

// ## Through the page

test "a clerk sends a last call, and both of them then see the deadline" with test_tabs {
  play(() => {
    (clerk, ferry) = open_shop()
    ann = follower("ann", ferry)
    _ = (deliver(clerk, ferry, 1, 1), deliver(clerk, ferry, 2, 1))
    move_clock(days(28))
    _ = deliver(clerk, ferry, 3, 1)
    (tab, phone) = (clerk.open_tab("/counter/{folder_id(ann)}"), ann.open_tab("/folder"))
    expect tab.texts(css(".last-call p"))
      == ["2 copies set aside 28 days ago or more: Night Ferry #1 and Night Ferry #2."]
    expect phone.count(css(".alert")) == 0

    since = checkpoint()
    tab.click("Send a last call")
    tab.set_network(each(:ok, :lost_reply(1)))
    tab.click("Send it")
    wait(45s)
    expect mails_to("ann", since).size == 1 and not tab.is_visible("Send a last call")
    for screen in [tab, phone] {
      expect screen.texts(css("li:has(.deadline) b")) == ["Night Ferry #1", "Night Ferry #2"]
      expect screen.texts(css(".deadline"))[0] == "Last call: pick up by Apr 5, 2027, 9:00 AM"
    }

    expect phone.has_text(css(".alert"), "you'll never be given it again")
  })
}
