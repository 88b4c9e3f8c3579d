// Who may see what. The tables about readers are private to this module, keys and all, so a query
// can only get at their rows through these functions.
part of state

// The right to read one reader's rows. Only the two functions below make one.
pub check Folder { pub readonly reader_id: Text }

pub fn own_folder(user: User) -> Folder {
  claim result.reader_id == user.id

  Folder { reader_id: user.id }
}

pub fn State.folder_of(self, _clerk: Staff, reader_id: Str) -> Folder {
  if not @labels.has(reader_id) { fail calls.not_found("There's no such reader.") }
  Folder { reader_id }
}

// ## One folder

pub fn State.order_in(self, folder: Folder, series_id: Str) -> Order? {
  @orders.get((series_id, folder.reader_id))
}

pub fn State.order_count(self, folder: Folder) -> Int {
  @orders.count_by(it => it.reader, folder.reader_id)
}

// The ids of the series that the reader follows, or has been given issues of.
pub fn State.series_in(self, folder: Folder) -> List<Text> {
  var ids = Set<Text>()
  for key in @orders.all_with_key(it => it.reader, folder.reader_id).keys() { ids.add(key.0) }
  for key in @pulls.all().under(folder.reader_id).keys() { ids.add(key.1) }
  ids.keys()
}

pub fn State.pulls_in(self, folder: Folder, series_id: Str) -> List<(PullKey, Pull)> {
  claim every (key, _) in result { key.0 == folder.reader_id }

  @pulls.all().under((folder.reader_id, series_id)).to_list()
}

pub fn State.found_issues(self, folder: Folder, series_id: Str) -> List<Int> {
  @finds.all().under((folder.reader_id, series_id)).keys().map(key => key.2)
}

pub fn State.waiting_in(self, folder: Folder) -> List<(PullKey, Pull)> {
  claim every (key, pull) in result { key.0 == folder.reader_id and pull.picked_up_at is none }

  @pulls.all_with_key(it => it.waiting, folder.reader_id).to_list()
}

pub fn State.picked_up_from(self, folder: Folder) -> List<(PullKey, Pull)> {
  claim every (key, _) in result { key.0 == folder.reader_id }

  @pulls.all()
    .under(folder.reader_id)
    .to_list()
    .filter(((_, pull)) => pull.picked_up_at is not none)
}

// Counts from 1, for the longest-standing follower. This is all that a reader learns of the others.
pub fn State.place_in_line(self, series_id: Str, order: Order) -> Int {
  @orders.all().under(series_id).values().count(other => other.ticket <= order.ticket)
}

// ## The whole shop, which only clerks see

pub fn State.pull(self, _clerk: Staff, key: PullKey) -> Pull {
  @pulls.get(key) else fail calls.not_found("That copy is no longer in the folder.")
}

pub fn State.delivery(self, _clerk: Staff, id: Str) -> Delivery {
  @deliveries.get(id)
    else fail calls.not_found("There's no such delivery. It may have been undone.")
}

pub fn State.readers_served_by(self, _clerk: Staff, delivery_id: Str) -> List<Text> {
  @pulls.all_with_key(it => it.delivery, delivery_id).keys().map(key => key.0)
}

pub fn State.readers_in_line(self, _clerk: Staff, series_id: Str, issue: Int) -> List<Text> {
  @line_for(series_id, issue).map(((key, _)) => key.1)
}

// Oldest first, with their ids.
pub fn State.all_deliveries(self, _clerk: Staff) -> List<(Text, Delivery)> {
  @deliveries.all().to_list()
}

// Oldest first.
pub fn State.deliveries_of(self, _clerk: Staff, series_id: Str, issue: Int) -> List<Delivery> {
  @deliveries.all_with_key(it => it.issue, (series_id, issue)).values()
}

// By issue, and then oldest first.
pub fn State.deliveries_of_series(self, _clerk: Staff, series_id: Str) -> List<Delivery> {
  @deliveries.all_by(it => it.issue).under(series_id).values()
}

// Each follower's id and order, with the longest-standing first.
pub fn State.followers_of(self, _clerk: Staff, series_id: Str) -> List<(Text, Order)> {
  @orders_for(series_id)
    .sorted_by(((_, order)) => order.ticket)
    .map(((key, order)) => (key.1, order))
}
