// The rules that every change has to follow, whichever mutation makes it. If one is broken, nothing
// is saved. Each `proved require` has `stet prove` show that no mutation ever breaks that rule.
part of state

pub State is saved_state.Stored {
  keeps_members = true
  keeps_jobs = true
  staff_role = Role.clerk.rank()  // The lowest rank for an export that takes `Staff`.

  fn rules(before: State, after: State, edit tx: saved_state.Tx) {
    // A new table won't compile until it's listed here.
    State { names, catalog } = after
    is_clerk = tx.role >= Role.clerk.rank()

    only_own_name = names.all_changes(before.names, (id, _, _) => id == tx.user_id)
    tx.guard_rule("only a clerk can set someone else's name", is_clerk or only_own_name)

    same_catalog = catalog.all_changes(before.catalog, (_, _, _) => false)
    kept_catalog = tx.keeps_rule("only a clerk can change the catalog", is_clerk or same_catalog)
    proved require kept_catalog
  }
}
