// The rules that every change has to follow, whichever mutation makes it. If one is broken, nothing
// is saved. Each file in rules/ names its rules, and then has their checks in the same order.
//
// A `guard_rule` is checked on every change. So is a `keeps_rule`, and its `proved require` also
// has `stet prove` show that no mutation ever breaks it.
part of state

pub State is saved_state.Stored {
  keeps_members = true
  keeps_jobs = true
  staff_role = Role.clerk.rank()  // The lowest rank for an export that takes `Staff`.

  // If a change breaks several, the first is the one that's reported.
  fn rules(before: State, after: State, edit tx: Tx) {
    // A new table won't compile until it's listed here, so that it isn't left without rules.
    State {
      labels: _,
      catalog: _,
      orders: _,
      last_ticket: _,
      deliveries: _,
      pulls: _,
      finds: _,
      releases: _,
      leftover_invitations: _,
    } = after

    account_rules(before, after, edit tx)
    catalog_rules(before, after, edit tx)
    order_rules(before, after, edit tx)
    handling_rules(before, after, edit tx)
    correction_rules(before, after, edit tx)
    waiting_rules(before, after, edit tx)
    serving_rules(before, after, edit tx)
    release_rules(before, after, edit tx)
    taking_back_rules(before, after, edit tx)
    age_rules(before, after, edit tx)

    // The proofs that those ask for only reach the mutations since this function asks for one too.
    // The `if` leaves out the tests that break a rule on purpose.
    if not tx.skips_proof {
      proved require if before.is_valid() { after.is_valid() }
    }
  }

  // How the tables agree. A new version also tests this on the rows that it starts with. The checks
  // are in rules/references.stet.
  fn invariants(before: State, after: State, edit checks: saved_state.Checks) {
    kept_series = checks.keeps_rule(
      "a series with followers or deliveries is in the catalog",
      series_are_carried(before, after),
    )
    proved require kept_series

    kept_sources = checks.keeps_rule(
      "a copy comes from a delivery of its own series and issue",
      pulls_have_deliveries(before, after),
    )
    proved require kept_sources

    kept_origins = checks.keeps_rule(
      "a released copy still belongs to its delivery",
      releases_have_deliveries(before, after),
    )
    proved require kept_origins

    // That no mutation breaks this one is proved as a part of `is_valid`.
    adds_up = after.pulls.totals_match(
      before.pulls,
      key: pull => pull.delivery_id,
      amount: _ => 1,
      totals: after.deliveries,
      totals_before: before.deliveries,
      total: delivery => delivery.pulled,
    )
    checks.guard_rule("every copy is counted once", adds_up)
  }
}
