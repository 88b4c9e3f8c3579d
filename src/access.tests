import server/access_test { Customer }
import server/scenarios { TestClient, anonymous }
import server/two_worlds
import ../share/comics { Span }
import ./account { joined, signed_in }
import ./main { play }
import ./orders
import ./people { invited }
import ./shop {
  add_series, correcting, deliver, drop_series, folder_id, follow, follower, lowering, marking,
  open_shop, pass_on, picking_up_all, releasing, waiting_for,
}

// This fails if a user can see or change what's another's, or use what's only for staff. It finds
// each export by itself. The catalog is everyone's, and so are its ids.
test "each route keeps users apart" with scenarios {
  set_time_limit(5m)
  access_test.run(play, set_up_users, [
    :shared("/_calls/account/join"),
    :shared("/_calls/reset/*"),
    :shared("/_calls/catalog/list /_calls/catalog/one"),
    :shared_input(
      "/_calls/orders/follow /_calls/orders/unmark_found /_calls/folders/my_run",
      "series_id",
    ),
  ])
}

// The test above lets a `:shared` route send anything. This one plays a scene twice, changing only
// a secret, and fails if any route then sends an outsider something different.
test "only staff can tell what a member's email address is" with scenarios {
  set_time_limit(5m)
  two_worlds.run(play, worlds => {
    (owner, (bo, _)) = (signed_in("owner"), invited("bo"))
    _ = worlds.secretly_either(
      owner: owner,
      outsiders: [bo, anonymous()],
      () => owner.post_call(Server.people.invite("Ann", "ann@example.com", :reader)),
      () => owner.post_call(Server.people.invite("Ann", "amy@example.com", :reader)),
    )
    ferry = add_series(owner, "Night Ferry")
    follow(bo, ferry)
    delivery_id = deliver(owner, ferry, 1, 2)
    _ = bo.post_call(lowering(delivery_id, 2, 1))
    _ = bo.post_call(correcting(owner, delivery_id, 3))
    bo.send(marking(bo, 1))
    _ = bo.post_call(releasing(owner, folder_id(bo), [1]))
    bo.send(Server.orders.mark_found(ferry, 2))
    drop_series(bo, ferry)
  })
}

// Ann is ahead of Bo, and Cy follows nothing. The one copy goes to her or to the shelf, depending
// on what she has ordered.
test "no reader can tell what's in another's order or folder" with scenarios {
  set_time_limit(5m)
  two_worlds.run(play, worlds => {
    ((clerk, ferry), ann, bo, cy) = (open_shop(), joined("ann"), joined("bo"), joined("cy"))
    _ = worlds.secretly_either(
      owner: ann,
      outsiders: [bo, cy, anonymous()],
      () => ann.post_call(Server.orders.follow(ferry, Span { first: 1 })),
      () => ann.post_call(Server.orders.follow(ferry, Span { first: 2, last: 4 })),
    )
    follow(bo, ferry, first: 2)
    _ = deliver(clerk, ferry, 1, 1)
    drop_series(bo, ferry)
    follow(bo, ferry, first: 1)
  })
}

// Bo lacks the same issues as Ann, and there are copies enough for both, so that what he's given
// doesn't depend on her.
test "no reader can tell what another has crossed off" with scenarios {
  set_time_limit(5m)
  two_worlds.run(play, worlds => {
    (clerk, ferry) = open_shop()
    (ann, bo, cy) = (follower("ann", ferry), follower("bo", ferry), joined("cy"))
    _ = worlds.secretly(owner: ann, outsiders: [bo, cy], () => {
      for issue in 1..=2 { ann.send(Server.orders.mark_found(ferry, issue)) }
      ann.post_call(Server.orders.mark_found(ferry, 3))
    })

    _ = deliver(clerk, ferry, 3, 2)
    for outsider in [bo, cy] {
      _ = outsider.post_call(Server.orders.mark_found(ferry, 2))
      _ = outsider.post_call(Server.orders.unmark_found(ferry, 1))
    }

    follow_and_drop(cy, ferry)
  })
}

test "no reader can tell what another has picked up" with scenarios {
  set_time_limit(5m)
  two_worlds.run(play, worlds => {
    (clerk, ferry) = open_shop()
    (ann, bo, cy) = (follower("ann", ferry), follower("bo", ferry), joined("cy"))
    _ = (deliver(clerk, ferry, 1, 2), deliver(clerk, ferry, 2, 1))
    (picking_up, marks) = (picking_up_all(ann), [marking(ann, 1), marking(ann, 2), marking(bo, 1)])
    _ = worlds.secretly(owner: ann, outsiders: [bo, cy], () => clerk.post_call(picking_up))
    for outsider in [bo, cy] {
      for issue in 1..=2 {
        _ = outsider.post_call(Server.orders.mark_found(ferry, issue))
      }

      for mark in marks { _ = outsider.post_call(mark) }
    }

    follow_and_drop(cy, ferry)
  })
}

test "no reader can tell what another has marked as unwanted" with scenarios {
  set_time_limit(5m)
  two_worlds.run(play, worlds => {
    (clerk, ferry) = open_shop()
    (ann, bo) = (follower("ann", ferry), follower("bo", ferry))
    _ = (deliver(clerk, ferry, 1, 1), deliver(clerk, ferry, 2, 2))
    marks = [marking(ann, 1), marking(ann, 2), marking(bo, 2)]
    _ = worlds.secretly(owner: ann, outsiders: [bo], () => {
      ann.send(marks[0])
      ann.post_call(marks[1])
    })

    for mark in marks { _ = bo.post_call(mark) }
    _ = bo.post_call(releasing(clerk, folder_id(bo), [2]))
    drop_series(bo, ferry)
  })
}

// Ann's copy goes to Bo if he has ordered #1, or else to the shelf.
test "the old holder can't tell where a released copy went" with scenarios {
  set_time_limit(5m)
  two_worlds.run(play, worlds => {
    (clerk, ferry) = open_shop()
    (ann, bo) = (follower("ann", ferry), joined("bo"))
    _ = (deliver(clerk, ferry, 1, 1), deliver(clerk, ferry, 2, 1))
    _ = worlds.secretly_either(
      owner: bo,
      outsiders: [ann],
      () => bo.post_call(Server.orders.follow(ferry, Span { first: 1 })),
      () => bo.post_call(Server.orders.follow(ferry, Span { first: 3 })),
    )
    late_mark = marking(ann, 1)
    _ = pass_on(clerk, ann, 1)
    _ = (ann.post_call(late_mark), ann.post_call(marking(ann, 2)))
    _ = ann.post_call(releasing(clerk, folder_id(ann), [2]))
    for issue in 1..=3 { _ = ann.post_call(Server.orders.mark_found(ferry, issue)) }
    drop_series(ann, ferry)
  })
}

// The only copy went to Ann if she ordered #1, or else to Bo. Either way, Cy gets it.
test "the new holder can't tell whose copy they were given" with scenarios {
  set_time_limit(5m)
  two_worlds.run(play, worlds => {
    ((clerk, ferry), ann, bo) = (open_shop(), joined("ann"), joined("bo"))
    cy = joined("cy")
    _ = worlds.secretly_either(
      owner: ann,
      outsiders: [cy],
      () => ann.post_call(Server.orders.follow(ferry, Span { first: 1 })),
      () => ann.post_call(Server.orders.follow(ferry, Span { first: 2 })),
    )
    follow(bo, ferry)
    _ = deliver(clerk, ferry, 1, 1)
    for leaver in [ann, bo] { drop_series(leaver, ferry) }
    follow(cy, ferry)
    _ = pass_on(clerk, if waiting_for(ann).is_empty() { bo } else { ann }, 1)
    cy.send(marking(cy, 1))
    _ = cy.post_call(releasing(clerk, folder_id(cy), [1]))
    cy.send(Server.orders.mark_found(ferry, 2))
    drop_series(cy, ferry)
  })
}

// Ann is behind Bo in line for Night Ferry, and would be Moth's only follower. A reader who follows
// a series is told their place in its line, so Bo doesn't try that.
test "no reader can tell that someone follows a series, unless they're ahead in line"
    with scenarios {
  set_time_limit(5m)
  two_worlds.run(
    play,
    worlds => {
      (clerk, ferry) = open_shop()
      (moth, ann, bo) = (add_series(clerk, "Moth"), joined("ann"), follower("bo", ferry))
      _ = worlds.secretly(owner: ann, outsiders: [bo], () => {
        follow(ann, ferry)
        ann.post_call(Server.orders.follow(moth, Span { first: 1 }))
      })

      _ = deliver(clerk, ferry, 1, 2)
      follow_and_drop(bo, add_series(clerk, "Ash"))
    },
    except: ["POST /_calls/orders/follow"],
  )
}

// This shows two_worlds what a call to drop looks like, since it can't make one up.
fn follow_and_drop(reader: TestClient, series_id: Str) {
  follow(reader, series_id)
  drop_series(reader, series_id)
}

// List what a lower role may use after `except`, so that a route that's added later is refused too.
const only_for_owners = """
  /_calls/people/* except /_calls/people/list /_calls/people/invite /_calls/people/withdraw
  /_calls/people/set_disabled
  """

// This is called for each of two users, on one server. If the test can't make an export work, it
// prints a line to add here, and a release waits for that.
fn set_up_users(name: Str) -> Customer {
  (user, signed_out, owner) = (joined(name), joined("old-{name}"), signed_in("owner"))
  expect signed_out.post("/_calls/sign_out", "").status() == 204
  ((clerk, _), (leaver, leaver_id)) =
    (invited("clerk-{name}", :clerk), invited("left-{name}", :clerk))
  series_id = add_series(owner, "The {name}")
  follow(user, series_id)
  _ = deliver(owner, series_id, 1, 1)
  picking_up = picking_up_all(user)
  _ = deliver(owner, series_id, 3, 1)
  user.send(Server.orders.mark_found(series_id, 2))
  _ = add_series(owner, "A spare for {name}")
  _ = deliver(owner, series_id, 4, 1)
  _ = pass_on(owner, user, 4)
  owner.send(picking_up)
  Customer {
    people: [user],
    staff: [copy owner, copy clerk],  // They may see every user's data.
    staff_only: [
      "/_calls/people/*",
      "/_calls/counter/*",
      "/_calls/deliveries/*",
      "/_calls/demand/*",
      "/_calls/last_calls/*",
      "/_calls/releases/*",
      "/_calls/catalog/* except /_calls/catalog/list /_calls/catalog/one",
    ],
    refused: [(signed_out, "/_calls/account/me"), (clerk, only_for_owners)],
    leavers: [(leaver, owner.new_call(Server.people.set_disabled(leaver_id, true)))],
  }
}
