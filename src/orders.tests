import server/scenarios { move_clock, wait }
import ./account { joined }
import ./catalog
import ./folders
import ./main { play }
import ./people { invited }
import ./shop { add_series, drop_series, follower, open_shop, standing }

with scenarios

test "readers stand in the order that they followed, even if the clock is set back" {
  play(() => {
    (clerk, ferry) = open_shop()
    ann = follower("ann", add_series(clerk, "Moth"))
    bo = follower("bo", ferry)
    move_clock(-1h)
    shop.follow(ann, ferry)
    expect standing(bo, ferry).place == 1 and standing(ann, ferry).place == 2
  })
}

test "changing an order keeps its place, and dropping it gives that up" {
  play(() => {
    (_, ferry) = open_shop()
    (ann, bo) = (follower("ann", ferry), follower("bo", ferry))
    shorter = Span { first: 3, last: 6 }
    _ = ann.send(Server.orders.change(ferry, Edit.of(Span { first: 1 }, shorter)))
    expect standing(ann, ferry).order.span == shorter and standing(ann, ferry).place == 1

    drop_series(ann, ferry)
    shop.follow(ann, ferry)
    expect standing(bo, ferry).place == 1 and standing(ann, ferry).place == 2
  })
}

test "a screen that's out of date can't follow twice, or drop a newer order" {
  play(() => {
    (_, ferry) = open_shop()
    ann = follower("ann", ferry)
    expect shop.follow(ann, ferry) fails e and e.message == "You already follow Night Ferry."

    late_drop = Server.orders.drop(Seen.of(standing(ann, ferry).order))
    drop_series(ann, ferry)
    expect ann.send(late_drop) fails e and e.message == "You aren't following that series."
    wait(1s)
    shop.follow(ann, ferry)
    expect ann.send(late_drop) fails e and e.code == "changed_elsewhere"
  })
}

test "the server refuses an order that makes no sense" {
  play(() => {
    ((_, ferry), ann) = (open_shop(), joined("ann"))
    expect shop.follow(ann, "nothing") fails e
      and e.message == "The shop doesn't carry that series."
    for span in [
      `{"first":5,"last":4}`,
      `{"first":-1}`,
      `{"first":10000}`,
      `{"first":5,"last":5}`,
    ] {
      expect ann.send(Server.folders.my_run(ferry)).standing is none
      _ = ann.post("/_calls/orders/follow", "\{\"series_id\":\"{ferry}\",\"span\":{span}}")
    }

    expect standing(ann, ferry).order.span == Span { first: 5, last: 5 }
  })
}

test "a reader whose account is disabled leaves the line" {
  play(() => {
    ((clerk, ferry), (ann, ann_id)) = (open_shop(), invited("ann"))
    shop.follow(ann, ferry)
    bo = follower("bo", ferry)
    clerk.send(Server.people.set_disabled(ann_id, true))
    expect standing(bo, ferry).place == 1
  })
}

test "a series can't be removed while someone follows it" {
  play(() => {
    (clerk, ferry) = open_shop()
    seen = Seen.of(clerk.send(Server.catalog.one(ferry)))
    _ = follower("ann", ferry)
    expect clerk.send(Server.catalog.remove(seen)) fails e and e.message.contains("has followers")
  })
}
