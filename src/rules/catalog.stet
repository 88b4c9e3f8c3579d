// Rules on the series that the shop carries.
part of state

fn catalog_rules(before: State, after: State, edit tx: Tx) {
  is_clerk = roles.is_clerk(tx.role)
  same_catalog = after.catalog.all_changes(before.catalog, (_, _, _) => false)
  kept_catalog = tx.keeps_rule("only a clerk can change the catalog", is_clerk or same_catalog)
  proved require kept_catalog

  has_new_titles = after.catalog.all_new_values(
    before.catalog,
    series => title_key(series.title),
    key => after.catalog.count_by(it => it.title, key) == 1,
  )
  tx.guard_rule("no series is given another's title", has_new_titles)
}
