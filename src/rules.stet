// The rules that every change has to follow, whichever mutation makes it. If one is broken, nothing
// is saved. Each `proved require` has `stet prove` show that no mutation ever breaks that rule.
part of state

pub State is saved_state.Stored {
  keeps_members = true
  keeps_jobs = true
  staff_role = Role.clerk.rank()  // The lowest rank for an export that takes `Staff`.

  fn rules(before: State, after: State, edit tx: Tx) {
    // A new table won't compile until it's listed here.
    State {
      labels,
      catalog,
      orders: _,
      last_ticket: _,
      deliveries,
      pulls: _,
      finds: _,
      releases,
      leftover_invitations,
    } = after

    is_clerk = roles.is_clerk(tx.role)

    only_own_name = labels.all_changes(before.labels, (id, _, _) => id == tx.user_id)
    tx.guard_rule("only a clerk can set someone else's name", is_clerk or only_own_name)

    // Only an invitation that was never accepted can be withdrawn, which a proof can't see.
    tx.guard_rule("a folder with orders or copies keeps its label", labels_are_kept(before, after))

    // The removed owner may have sent it to an address of their own.
    raises_leftover = tx.members.new_roles().any(given => {
      roles.is_clerk(given.role)
        and leftover_invitations.has(given.id)
        and tx.members.get(given.id)?.invited == true
    })

    tx.guard_rule(
      "an invitation that has outlasted an owner only makes a reader",
      not raises_leftover,
      message: "This invitation was sent before an owner was removed, so it can only make a reader. If you trust the address, invite it again with the new role.",
    )

    same_catalog = catalog.all_changes(before.catalog, (_, _, _) => false)
    kept_catalog = tx.keeps_rule("only a clerk can change the catalog", is_clerk or same_catalog)
    proved require kept_catalog

    has_new_titles = catalog.all_new_values(
      before.catalog,
      series => title_key(series.title),
      key => catalog.count_by(it => it.title, key) == 1,
    )
    tx.guard_rule("no series is given another's title", has_new_titles)

    kept_own_orders = tx.keeps_rule(
      "only a reader can start or change their own order",
      only_own_orders(before, after, tx.user_id, is_clerk),
    )
    proved require kept_own_orders

    kept_line = tx.keeps_rule("nobody cuts the line", line_is_kept(before, after))
    proved require kept_line

    same_stock = deliveries.all_changes(before.deliveries, (_, _, _) => false)
      and releases.all_changes(before.releases, (_, _, _) => false)
      and only_marks_change(before, after)
    kept_stock = tx.keeps_rule("only a clerk can handle copies", is_clerk or same_stock)
    proved require kept_stock

    kept_corrections = tx.keeps_rule(
      "a correction changes nothing about a copy but its number",
      corrections_only_renumber(before, after),
    )
    proved require kept_corrections

    kept_marks = tx.keeps_rule(
      "only its reader marks a copy as unwanted, and only while it waits",
      only_own_marks(before, after, tx.user_id),
    )
    proved require kept_marks

    kept_deadlines = tx.keeps_rule(
      "a reader has 28 days, and then 7 more from a last call",
      deadlines_are_fair(before, after, tx.members, tx.now),
    )
    proved require kept_deadlines

    kept_warnings = tx.keeps_rule(
      "a last call is unsent until a job says otherwise",
      calls_start_unsent(before, after, tx.user_id),
    )
    proved require kept_warnings

    kept_lack =
      tx.keeps_rule("a copy only goes to a follower who lacks it", pulls_were_lacked(before, after))
    proved require kept_lack

    kept_turns =
      tx.keeps_rule("the longest-standing followers come first", nobody_is_skipped(before, after))
    proved require kept_turns

    kept_shelf = tx.keeps_rule("followers come before the shelf", shelf_comes_last(before, after))
    proved require kept_shelf

    kept_releases = tx.keeps_rule("a release is final", releases_are_kept(before, after))
    proved require kept_releases

    kept_grounds = tx.keeps_rule(
      "a waiting copy is only released if it's unwanted, past its deadline or in a disabled account",
      releases_have_grounds(before, after, tx.members, tx.now),
    )
    proved require kept_grounds

    kept_moves = tx.keeps_rule(
      "a released copy goes to a follower, or else to the shelf",
      released_copies_move(before, after),
    )
    proved require kept_moves

    kept_pulls = tx.keeps_rule("a reader keeps what's set aside", pulls_are_kept(before, after))
    proved require kept_pulls

    kept_tickets = tx.keeps_rule(
      "a copy remembers its reader's order and place in line",
      tickets_are_kept(before, after),
    )
    proved require kept_tickets

    kept_front = tx.keeps_rule(
      "those furthest back in line lose their copies first",
      last_lose_first(before, after),
    )
    proved require kept_front

    kept_deliveries = tx.keeps_rule(
      "a delivery only changes by a lowering, a release or a correction",
      deliveries_are_kept(before, after),
    )
    proved require kept_deliveries

    kept_undo = tx.keeps_rule(
      "an issue's newest delivery is taken back first",
      newest_is_taken_back_first(before, after),
    )
    proved require kept_undo

    kept_seniority = tx.keeps_rule(
      "nobody loses an issue that a newer follower has been given since",
      nobody_is_passed_over(before, after),
    )
    proved require kept_seniority

    // Those go by ids. The store says that they sort by age, which a proof doesn't know.
    is_newest = deliveries.all_changes(before.deliveries, (id, was, now) => {
      if was is none and now is some(delivery) {
        not after.has_come_in_again(id, delivery)
      } else {
        true
      }
    })

    tx.guard_rule("a new delivery comes after its issue's others", is_newest)

    is_latest = all_release_changes(before, after, (key, _, release) => {
      same_issue = deliveries.all_with_key(it => it.issue, (key.1, key.2))
      release is some(new) and same_issue.keys().all(id => id < new.id)
    })

    tx.guard_rule("a release comes after its issue's deliveries", is_latest)

    // The `if` leaves out the tests that break a rule on purpose.
    if not tx.skips_proof {
      proved require if before.is_valid() { after.is_valid() }
    }
  }

  // A new version also tests this on the rows that it starts with.
  fn invariants(before: State, after: State, edit checks: saved_state.Checks) {
    kept_series = checks.keeps_rule(
      "a series with followers or deliveries is in the catalog",
      series_are_carried(before, after),
    )
    proved require kept_series

    kept_sources = checks.keeps_rule(
      "a copy comes from a delivery of its own series and issue",
      pulls_have_deliveries(before, after),
    )
    proved require kept_sources

    kept_origins = checks.keeps_rule(
      "a released copy still belongs to its delivery",
      releases_have_deliveries(before, after),
    )
    proved require kept_origins

    // That no mutation breaks this one is proved as a part of `is_valid`.
    adds_up = after.pulls.totals_match(
      before.pulls,
      key: pull => pull.delivery_id,
      amount: _ => 1,
      totals: after.deliveries,
      totals_before: before.deliveries,
      total: delivery => delivery.pulled,
    )
    checks.guard_rule("every copy is counted once", adds_up)
  }
}

fn labels_are_kept(before: State, after: State) -> Bool {
  after.labels.all_changes(before.labels, (id, _, label) => {
    label is not none
      or (after.orders.count_by(it => it.reader, id) == 0
        and after.pulls.count_under(id) == 0
        and after.releases.count_under(id) == 0)
  })
}

// A clerk can only end someone's orders, which happens when they disable the account.
fn only_own_orders(before: State, after: State, user_id: Str, is_clerk: Bool) -> Bool {
  after.orders.all_changes(
    before.orders,
    (key, _, order) => key.1 == user_id or (is_clerk and order is none),
  ) and after.finds.all_changes(before.finds, (key, _, _) => key.0 == user_id)
}

// A reader marks a copy as unwanted, and a job marks its last call as mailed. Each has a rule
// below.
fn only_marks_change(before: State, after: State) -> Bool {
  after.pulls.all_changes(before.pulls, (_, old_pull, new_pull) => {
    (some(was), some(pull)) = (old_pull, new_pull) else return false
    pull == Pull { ..was, is_unwanted: pull.is_unwanted, unsent_call: pull.unsent_call }
  })
}

// The delivery's old and new numbers, if this change corrects it.
fn renumbering(before: State, after: State, delivery_id: Text?) -> (Int, Int)? {
  id = try delivery_id
  (from, to) = (try before.deliveries.get(id)?.issue, try after.deliveries.get(id)?.issue)
  if from == to { none } else { (from, to) }
}

fn is_corrected(before: State, after: State, delivery_id: Text?) -> Bool {
  renumbering(before, after, delivery_id) is not none
}

// Each of a corrected delivery's rows turns up unchanged under the same reader's new number, where
// they had neither a copy nor a release.
fn corrections_only_renumber(before: State, after: State) -> Bool {
  after.pulls.all_changes(before.pulls, (key, was, pull) => {
    if renumbering(before, after, was?.delivery_id) is some((_, to)) {
      return pull is none and after.pulls.get((key.0, key.1, to)) == was
    }

    (from, _) = renumbering(before, after, pull?.delivery_id) else return true
    not before.was_given(key) and before.pulls.get((key.0, key.1, from)) == pull
  })
    and after.releases.all_changes(before.releases, (key, was, release) => {
      if renumbering(before, after, was?.delivery_id) is some((_, to)) {
        return release is none and after.releases.get((key.0, key.1, to)) == was
      }

      (from, _) = renumbering(before, after, release?.delivery_id) else return true
      not before.was_given(key) and before.releases.get((key.0, key.1, from)) == release
    })
}

// This and the next leave out a corrected delivery's rows. Those seem to come and go, since their
// keys change, but the rule above sees that they stay as they were.
fn all_pull_changes(before: State, after: State, rule: fn(PullKey, Pull?, Pull?) -> Bool) -> Bool {
  after.pulls.all_changes(before.pulls, (key, was, pull) => {
    is_corrected(before, after, was?.delivery_id else pull?.delivery_id) or rule(key, was, pull)
  })
}

fn all_release_changes(
  before: State,
  after: State,
  rule: fn(PullKey, Release?, Release?) -> Bool,
) -> Bool {
  after.releases.all_changes(before.releases, (key, was, release) => {
    is_corrected(before, after, was?.delivery_id else release?.delivery_id)
      or rule(key, was, release)
  })
}

// A copy starts out unmarked, and a pickup clears its mark.
fn only_own_marks(before: State, after: State, user_id: Str) -> Bool {
  all_pull_changes(before, after, (key, old_pull, new_pull) => match (old_pull, new_pull) {
    (_, none) => true
    (some(was), some(pull)) if pull.picked_up_at is none =>
      pull.is_unwanted == was.is_unwanted or key.0 == user_id
    (_, some(pull)) => not pull.is_unwanted
  })
}

// A copy starts out waiting, with that day's date and no deadline. Only a pickup clears one.
fn deadlines_are_fair(before: State, after: State, accounts: Members, now: Moment) -> Bool {
  all_pull_changes(before, after, (key, old_pull, new_pull) => {
    pull = new_pull else return true
    was = old_pull
      else return pull.set_aside_at == now and pull.picked_up_at is none and pull.deadline is none
    if pull.set_aside_at != was.set_aside_at { return false }
    if pull.picked_up_at is not none { return pull.deadline is none }
    pull.deadline == was.deadline
      or (was.deadline is none
        and was.set_aside_at <= now - 24h * 28
        and pull.deadline == now + 24h * 7
        and not is_disabled(accounts, key.0))
  })
}

// A new deadline's mail is unsent. No user can change that, except by a pickup, which clears both.
fn calls_start_unsent(before: State, after: State, user_id: Str) -> Bool {
  all_pull_changes(before, after, (_, old_pull, new_pull) => match (old_pull, new_pull) {
    (_, none) => true
    (some(was), some(pull)) if pull.picked_up_at is none => if pull.deadline != was.deadline {
      pull.unsent_call is not none
    } else {
      pull.unsent_call == was.unsent_call or (pull.unsent_call is none and user_id == "")
    }
    (_, some(pull)) => pull.unsent_call is none
  })
}

// An order keeps its ticket, and a new one gets a ticket that's later than any before it.
fn line_is_kept(before: State, after: State) -> Bool {
  before.last_ticket <= after.last_ticket
    and after.orders.all_changes(
      before.orders,
      (_, old_order, new_order) => match (old_order, new_order) {
        (_, none) => true
        (none, some(order)) => before.last_ticket < order.ticket <= after.last_ticket
        (some(was), some(order)) => order.ticket == was.ticket
      },
    )
}

// A folder has room for one copy of each issue, so a second could only replace the first. That
// would change its delivery, which counts here as a new copy. So does a copy whose number is
// corrected, but it may go by the order that it was set aside for, and may have been crossed off if
// it's been picked up.
fn pulls_were_lacked(before: State, after: State) -> Bool {
  after.pulls.all_changes(before.pulls, (key, was, new_pull) => {
    pull = new_pull else return true
    if was?.delivery_id == pull.delivery_id or before.lacks(key.0, key.1, key.2) { return true }
    is_corrected(before, after, pull.delivery_id)
      and before.was_ordered(key, pull)
      and not before.was_given(key)
      and (pull.picked_up_at is not none or not before.finds.has(key))
  })
}

// Once a reader is given an issue, nobody with an earlier ticket still lacks it. A corrected copy
// goes by the ticket that it was set aside for.
fn nobody_is_skipped(before: State, after: State) -> Bool {
  after.pulls.all_changes(before.pulls, (key, was, new_pull) => {
    (none, some(pull)) = (was, new_pull) else return true
    (reader_id, series_id, issue) = key
    served = if is_corrected(before, after, pull.delivery_id) {
      after.ticket_for(key, pull)
    } else {
      after.orders.get((series_id, reader_id))?.ticket else return false
    }

    after.orders.all().under(series_id).to_list().all(((other, order)) => {
      order.ticket >= served or not after.lacks(other.1, series_id, issue)
    })
  })
}

// A delivery's shelf share starts out when it's entered, and grows by releases. A correction leaves
// it as it was.
fn shelf_comes_last(before: State, after: State) -> Bool {
  after.deliveries.all_changes(before.deliveries, (_, was, delivery) => {
    now = delivery else return true
    now.for_shelf() <= (was?.for_shelf() else 0) or after.nobody_lacks(now.series_id, now.issue)
  })
}

fn State.nobody_lacks(self, series_id: Str, issue: Int) -> Bool {
  @orders.all().under(series_id).keys().all(key => not @lacks(key.1, series_id, issue))
}

fn releases_are_kept(before: State, after: State) -> Bool {
  all_release_changes(before, after, (_, was, _) => was is none)
}

fn releases_have_grounds(before: State, after: State, accounts: Members, now: Moment) -> Bool {
  all_release_changes(before, after, (key, _, _) => {
    pull = before.pulls.get(key) else return false
    pull.picked_up_at is none
      and (pull.is_unwanted
        or (pull.deadline is some(deadline) and deadline <= now)
        or is_disabled(accounts, key.0))
  })
}

// It leaves its folder, and turns up where the record says. The rules for any new copy then see
// that its holder lacked it, and was next in line.
fn released_copies_move(before: State, after: State) -> Bool {
  all_release_changes(before, after, (key, _, new_release) => {
    Release { delivery_id, to, .. } = new_release else return false
    if before.pulls.get(key)?.delivery_id != delivery_id or after.pulls.has(key) { return false }
    reader_id = to else return after.nobody_lacks(key.1, key.2)
    new_key: PullKey = (reader_id, key.1, key.2)
    not before.pulls.has(new_key) and after.pulls.get(new_key)?.delivery_id == delivery_id
  })
}

fn is_released(before: State, after: State, key: PullKey) -> Bool {
  after.releases.has(key) and not before.releases.has(key)
}

// Unless it's released, a copy only leaves a folder if its delivery is undone, or has its count
// lowered until none is for the shelf. It never does once it's been picked up.
fn pulls_are_kept(before: State, after: State) -> Bool {
  all_pull_changes(before, after, (key, was, pull) => {
    if pull is not none or is_released(before, after, key) { return true }
    Pull { delivery_id, picked_up_at, .. } = was else return true
    if picked_up_at is not none { return false }
    delivery = after.deliveries.get(delivery_id) else return true
    before.deliveries.get(delivery_id) is some(earlier)
      and delivery.copies < earlier.copies
      and delivery.for_shelf() == 0
  })
}

fn tickets_are_kept(before: State, after: State) -> Bool {
  all_pull_changes(before, after, (key, old_pull, new_pull) => match (old_pull, new_pull) {
    (_, none) => true
    (none, some(pull)) => {
      order = before.orders.get((key.1, key.0))
      pull.ticket == order?.ticket and pull.ordered == order?.span
    }
    (some(was), some(pull)) => pull.ticket == was.ticket and pull.ordered == was.ordered
  })
}

// Whoever keeps a copy from a delivery is known not to have stood behind anyone who loses theirs.
fn last_lose_first(before: State, after: State) -> Bool {
  all_pull_changes(before, after, (key, was, pull) => {
    if pull is not none or is_released(before, after, key) { return true }
    lost = was else return true
    after.pulls.all_with_key(it => it.delivery, lost.delivery_id).values().all(kept => {
      kept.ticket is some(ahead) and lost.ticket is some(behind) and ahead <= behind
    })
  })
}

// In a lowering, the shelf's share shrinks first, and what was released to the shelf stays.
fn deliveries_are_kept(before: State, after: State) -> Bool {
  after.deliveries.all_changes(before.deliveries, (_, old_delivery, new_delivery) => {
    (some(was), some(delivery)) = (old_delivery, new_delivery) else return true
    if delivery.issue != was.issue {
      return delivery.first_issue() == was.first_issue()
        and delivery == Delivery { ..was, issue: delivery.issue, correction: delivery.correction }
    }

    if delivery.released_to_shelf > was.released_to_shelf {
      return delivery.given_out() == was.given_out()
        and delivery == Delivery {
          ..was,
          pulled: delivery.pulled,
          released_to_shelf: delivery.released_to_shelf,
        }
    }

    delivery.copies < was.copies
      and (was.released_to_shelf == 0 or was.given_out() <= delivery.copies)
      and delivery == Delivery {
        ..was,
        copies: delivery.copies,
        pulled: min(was.pulled, delivery.copies),
        first_entered_as: was.first_entered_as else was.copies,
      }
  })
}

// This covers both undoing a delivery and lowering it so as to take copies out of folders.
fn newest_is_taken_back_first(before: State, after: State) -> Bool {
  after.deliveries.all_changes(before.deliveries, (id, was, delivery) => {
    earlier = was else return true
    delivery?.given_out() == earlier.given_out() or not before.has_come_in_again(id, earlier)
  })
}

// This covers an undo and a lowering. After a correction, its readers never had the old number.
fn nobody_is_passed_over(before: State, after: State) -> Bool {
  all_pull_changes(before, after, (key, was, _) => {
    id = was?.delivery_id else return true
    after.was_given(key) or before.passed_over(id, [key]) is none
  })
}

// A reference can be broken from either end, so this and the next look at both.
fn series_are_carried(before: State, after: State) -> Bool {
  after.orders.all_changes(before.orders, (key, was, _) => {
    was is not none or after.catalog.has(key.0)
  })
    and after.deliveries.all_new_values(
      before.deliveries,
      delivery => delivery.series_id,
      id => after.catalog.has(id),
    )
    and after.catalog.all_changes(before.catalog, (id, _, series) => {
      series is not none or not after.is_in_use(id)
    })
}

fn pulls_have_deliveries(before: State, after: State) -> Bool {
  after.pulls.all_changes(before.pulls, (key, was, pull) => {
    id = pull?.delivery_id else return true
    was?.delivery_id == id
      or (after.deliveries.get(id) is some(delivery)
        and delivery.series_id == key.1
        and delivery.issue == key.2)
  })
    and after.deliveries.all_changes(before.deliveries, (id, was, delivery) => {
      was is none
        or (was?.series_id == delivery?.series_id and was?.issue == delivery?.issue)
        or after.pulls
          .all_with_key(it => it.delivery, id)
          .keys()
          .all(key => { delivery?.series_id == key.1 and delivery?.issue == key.2 })
    })
}

fn releases_have_deliveries(before: State, after: State) -> Bool {
  after.releases.all_changes(before.releases, (key, _, release) => {
    id = release?.delivery_id else return true
    after.deliveries.get(id) is some(delivery)
      and delivery.series_id == key.1
      and delivery.issue == key.2
  })
    and after.deliveries.all_changes(before.deliveries, (id, was, delivery) => {
      was is none
        or (was?.series_id == delivery?.series_id and was?.issue == delivery?.issue)
        or after.releases
          .all_with_key(it => it.delivery, id)
          .keys()
          .all(key => { delivery?.series_id == key.1 and delivery?.issue == key.2 })
    })
}
