// The rule on a corrected delivery's rows, and how the other rules tell those from the rest.
part of state

fn correction_rules(before: State, after: State, edit tx: Tx) {
  kept_corrections = tx.keeps_rule(
    "a correction changes nothing about a copy but its number",
    corrections_only_renumber(before, after),
  )
  proved require kept_corrections
}

fn corrections_only_renumber(before: State, after: State) -> Bool {
  only_renumbered(before, after, before.pulls, after.pulls)
    and only_renumbered(before, after, before.releases, after.releases)
}

// Each of a corrected delivery's rows turns up unchanged under the same reader's new number, where
// they had neither a copy nor a release.
fn only_renumbered<Row: CopyRow, By: store.Indexes<PullKey, Row>>(
  before: State,
  after: State,
  old_rows: CopyTable<Row, By>,
  new_rows: CopyTable<Row, By>,
) -> Bool {
  new_rows.all_changes(old_rows, (key, was, row) => {
    if renumbering(before, after, was?.delivery()) is some((_, to)) {
      return row is none and new_rows.get((key.0, key.1, to)) == was
    }

    (from, _) = renumbering(before, after, row?.delivery()) else return true
    not before.was_given(key) and old_rows.get((key.0, key.1, from)) == row
  })
}

// The delivery's old and new numbers, if this change corrects it.
fn renumbering(before: State, after: State, delivery_id: Text?) -> (Int, Int)? {
  id = try delivery_id
  (from, to) = (try before.deliveries.get(id)?.issue, try after.deliveries.get(id)?.issue)
  if from == to { none } else { (from, to) }
}

fn is_corrected(before: State, after: State, delivery_id: Text?) -> Bool {
  renumbering(before, after, delivery_id) is not none
}

// This and the next test each row that changed, apart from a corrected delivery's. Those seem to
// come and go, since their keys change, but the rule above sees that they stay as they were.
fn all_uncorrected_pulls(
  before: State,
  after: State,
  rule: fn(PullKey, Pull?, Pull?) -> Bool,
) -> Bool {
  after.pulls.all_changes(before.pulls, (key, was, pull) => {
    is_corrected(before, after, was?.delivery_id else pull?.delivery_id) or rule(key, was, pull)
  })
}

fn all_uncorrected_releases(
  before: State,
  after: State,
  rule: fn(PullKey, Release?, Release?) -> Bool,
) -> Bool {
  after.releases.all_changes(before.releases, (key, was, release) => {
    is_corrected(before, after, was?.delivery_id else release?.delivery_id)
      or rule(key, was, release)
  })
}
