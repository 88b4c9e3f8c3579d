// Who may see what. The tables about readers are private to this module, keys and all, so a query
// can only get at their rows through these functions.
part of state

// The right to read one reader's rows. Only the two functions below give one out.
pub check Folder { pub readonly reader_id: Text }

pub fn own_folder(user: User) -> Folder {
  claim result.reader_id == user.id

  Folder { reader_id: user.id }
}

pub fn State.folder_of(self, _clerk: Staff, reader_id: Str) -> Folder {
  claim if succeeds { result.reader_id == reader_id }

  if not @labels.has(reader_id) { fail calls.not_found("There's no such reader.") }
  Folder { reader_id }
}

// ## One folder

// A reader's own rows. Each function below that returns rows claims which, in terms of these, so it
// can neither take in someone else's nor leave out one of theirs. Only a proof can call them.
pub spec fn State.order_of(self, reader_id: Str, series_id: Str) -> Order? {
  @orders.row((series_id, reader_id))
}

pub spec fn State.copy_of(self, reader_id: Str, series_id: Str, issue: Int) -> Pull? {
  @pulls.row((reader_id, series_id, issue))
}

pub spec fn State.has_crossed_off(self, reader_id: Str, series_id: Str, issue: Int) -> Bool {
  @finds.row((reader_id, series_id, issue)) is not none
}

pub spec fn State.has_passed_on(self, reader_id: Str, series_id: Str, issue: Int) -> Bool {
  @releases.row((reader_id, series_id, issue)) is not none
}

pub spec fn State.has_run(self, reader_id: Str, series_id: Str) -> Bool {
  @order_of(reader_id, series_id) is not none or any issue: Int {
    @copy_of(reader_id, series_id, issue) is not none or @has_passed_on(reader_id, series_id, issue)
  }
}

pub fn State.order_in(self, folder: Folder, series_id: Str) -> Order? {
  claim result == @order_of(folder.reader_id, series_id)

  @orders.get((series_id, folder.reader_id))
}

pub fn State.order_count(self, folder: Folder) -> Int {
  @orders.count_by(it => it.reader, folder.reader_id)
}

// The ids of the series that the reader follows, or has been given issues of.
pub fn State.series_in(self, folder: Folder) -> List<Text> {
  claim every id: Text { result.has(id) == @has_run(folder.reader_id, id) }

  ordered = @orders.all_with_key(it => it.reader, folder.reader_id).keys()
  given =
    @pulls.all().under(folder.reader_id).keys() + @releases.all().under(folder.reader_id).keys()
  prove every id: Text {
    ordered.has((id, folder.reader_id)) == (@order_of(folder.reader_id, id) is not none)
  }

  prove every key in given {
    @copy_of(folder.reader_id, key.1, key.2) is not none
      or @has_passed_on(folder.reader_id, key.1, key.2)
  }

  var ids = Set<Text>()
  for done, key in ordered {
    invariant every id: Text {
      ids.has(id) == any i in 0..done { ordered[i].0 == id }
    }

    ids.add(key.0)
  }

  for done, key in given {
    invariant every id: Text {
      ids.has(id)
        == (@order_of(folder.reader_id, id) is not none or any i in 0..done { given[i].1 == id })
    }

    ids.add(key.1)
  }

  ids.keys()
}

pub fn State.pull_in(self, folder: Folder, series_id: Str, issue: Int) -> Pull? {
  claim result == @copy_of(folder.reader_id, series_id, issue)

  @pulls.get((folder.reader_id, series_id, issue))
}

pub fn State.pulls_in(self, folder: Folder, series_id: Str) -> List<(PullKey, Pull)> {
  claim every (key, pull) in result {
    key.0 == folder.reader_id and key.1 == series_id and @copy_of(key.0, key.1, key.2) == pull
  }

  claim every issue: Int {
    if @copy_of(folder.reader_id, series_id, issue) is some(pull) {
      result.has(((folder.reader_id, series_id, issue), pull))
    }
  }

  @pulls.all().under((folder.reader_id, series_id)).to_list()
}

pub fn State.found_issues(self, folder: Folder, series_id: Str) -> List<Int> {
  claim every issue: Int {
    result.has(issue) == @has_crossed_off(folder.reader_id, series_id, issue)
  }

  @finds.all().under((folder.reader_id, series_id)).keys().map(key => key.2)
}

// Only the numbers, since the old holder isn't told where a copy went.
pub fn State.passed_on_issues(self, folder: Folder, series_id: Str) -> List<Int> {
  claim every issue: Int {
    result.has(issue) == @has_passed_on(folder.reader_id, series_id, issue)
  }

  @releases.all().under((folder.reader_id, series_id)).keys().map(key => key.2)
}

// The first issue that's still to come for this reader, who may have crossed some off in advance.
pub fn State.next_issue_in(self, folder: Folder, series_id: Str) -> Int? {
  claim if result is some(next) { @awaits(folder.reader_id, series_id, next) }
  claim every issue: Int {
    if @awaits(folder.reader_id, series_id, issue) { result is some(next) and next <= issue }
  }

  span = try @order_in(folder, series_id)?.span
  first = max(span.first, (@latest_issue(series_id) else -1) + 1)
  for issue in first..=(span.last else comics.highest_issue) {
    if @lacks(folder.reader_id, series_id, issue) { return issue }
  }

  none
}

pub fn State.waiting_in(self, folder: Folder) -> List<(PullKey, Pull)> {
  claim every (key, pull) in result {
    key.0 == folder.reader_id
      and @copy_of(key.0, key.1, key.2) == pull
      and pull.picked_up_at is none
  }

  claim every key: PullKey {
    if key.0 == folder.reader_id
        and @copy_of(key.0, key.1, key.2) is some(pull)
        and pull.picked_up_at is none {
      result.has((key, pull))
    }
  }

  @pulls.all_with_key(it => it.waiting, folder.reader_id).to_list()
}

pub fn State.picked_up_from(self, folder: Folder) -> List<(PullKey, Pull)> {
  claim every (key, pull) in result {
    key.0 == folder.reader_id
      and @copy_of(key.0, key.1, key.2) == pull
      and pull.picked_up_at is not none
  }

  claim every key: PullKey {
    if key.0 == folder.reader_id
        and @copy_of(key.0, key.1, key.2) is some(pull)
        and pull.picked_up_at is not none {
      result.has((key, pull))
    }
  }

  @pulls.all()
    .under(folder.reader_id)
    .to_list()
    .filter(((_, pull)) => pull.picked_up_at is not none)
}

// Counts from 1, for the longest-standing follower. This is all that a reader learns of the others.
pub fn State.place_in_line(self, folder: Folder, series_id: Str) -> Int? {
  order = try @order_in(folder, series_id)
  @orders.all().under(series_id).values().count(other => other.ticket <= order.ticket)
}

// ## The whole shop, which only clerks see

pub fn State.pull(self, _clerk: Staff, key: PullKey) -> Pull {
  @pulls.get(key) else fail calls.not_found("That copy is no longer in the folder.")
}

pub fn State.delivery(self, _clerk: Staff, id: Str) -> Delivery {
  @deliveries.get(id)
    else fail calls.not_found("There's no such delivery. It may have been undone.")
}

pub spec fn State.was_served(self, reader_id: Str, delivery_id: Str) -> Bool {
  any key: PullKey {
    key.0 == reader_id and @pulls.row(key)?.delivery_id == delivery_id
  }
}

pub fn State.readers_served_by(self, _clerk: Staff, delivery_id: Str) -> List<Text> {
  claim every reader_id: Text { result.has(reader_id) == @was_served(reader_id, delivery_id) }

  @pulls.all_with_key(it => it.delivery, delivery_id).keys().map(key => key.0)
}

pub fn State.readers_in_line(self, _clerk: Staff, series_id: Str, issue: Int) -> List<Text> {
  claim result.size == @count_lacking(series_id, issue)

  @line_for(series_id, issue).map(((key, _)) => key.1)
}

// The first issue that's still to come for any follower.
pub fn State.awaited_issue(self, _clerk: Staff, series_id: Str) -> Int? {
  claim if result is some(next) {
    any reader_id: Text { @awaits(reader_id, series_id, next) }
  }

  claim every reader_id: Text {
    every issue: Int {
      if @awaits(reader_id, series_id, issue) { result is some(next) and next <= issue }
    }
  }

  @orders_for(series_id)
    .filter_map(((key, _)) => @next_issue_in(Folder { reader_id: key.1 }, series_id))
    .min()
}

// Oldest first, with their ids.
pub fn State.all_deliveries(self, _clerk: Staff) -> List<(Text, Delivery)> {
  @deliveries.all().to_list()
}

// Oldest first.
pub fn State.deliveries_of(self, _clerk: Staff, series_id: Str, issue: Int) -> List<Delivery> {
  @deliveries.all_with_key(it => it.issue, (series_id, issue)).values()
}

// With their ids.
pub fn State.deliveries_of_series(self, _clerk: Staff, series_id: Str) -> List<(Text, Delivery)> {
  @deliveries.all_by(it => it.issue).under(series_id).to_list()
}

pub fn State.releases_of_series(self, _clerk: Staff, series_id: Str) -> List<(PullKey, Release)> {
  @releases.all_by(it => it.issue).under(series_id).to_list()
}

// The copies that left a folder together.
pub fn State.released_together(self, _clerk: Staff, id: Str) -> List<(PullKey, Release)> {
  @releases.all_with_key(it => it.id, id).to_list()
}

// Oldest first.
pub fn State.releases_from(self, _clerk: Staff, delivery_id: Str) -> List<(PullKey, Release)> {
  found = @releases.all_with_key(it => it.delivery, delivery_id).to_list()
  found.sorted_by(((_, release)) => release.id)
}

// Each follower's id and order, with the longest-standing first.
pub fn State.followers_of(self, _clerk: Staff, series_id: Str) -> List<(Text, Order)> {
  claim every issue: Int {
    result.count(((id, _)) => @is_owed(id, series_id, issue)) == @count_lacking(series_id, issue)
  }

  @orders_for(series_id)
    .sorted_by(((_, order)) => order.ticket)
    .map(((key, order)) => (key.1, order))
}
