// How a copy that nobody will collect goes to the next in line, or else to the shelf.
part of state

pub table Ground | label: Str {
  unwanted       | "Marked unwanted"
  deadline       | "Its deadline has come"
  disabled       | "The account is disabled"
}

// Why a clerk may release this copy, or none if they may not.
pub fn Pull.ground(self, is_account_disabled: Bool, now: Moment) -> Ground? {
  if @picked_up_at is not none { return none }
  if @is_unwanted { return :unwanted }
  if @deadline is some(deadline) and deadline <= now { return :deadline }
  if is_account_disabled { :disabled } else { none }
}

// The copies that a clerk may release from a folder now, and why.
pub fn State.releasable(
  self,
  folder: Folder,
  accounts: Members,
  now: Moment,
) -> List<(PullKey, Ground)> {
  is_account_disabled = is_disabled(accounts, folder.reader_id)
  @waiting_in(folder).filter_map(((key, pull)) => (key, try pull.ground(is_account_disabled, now)))
}

// A copy that a clerk has picked from a folder.
pub data Choice { series_id: Text, issue: Int, delivery_id: Text }

// `to` is the reader who will get the copy, or none for the shelf.
pub data Move { choice: Choice, to: Text? }

// Where a copy would go now. If it can't be released, this fails with the reason.
pub fn State.destination(
  self,
  _clerk: Staff,
  accounts: Members,
  now: Moment,
  reader_id: Str,
  choice: Choice,
) -> Text? {
  Choice { series_id, issue, delivery_id } = choice
  pull = @pulls.get((reader_id, series_id, issue))
  if pull?.delivery_id != delivery_id { fail @refusal(choice, "is no longer in the folder") }
  if pull?.picked_up_at is not none { fail @refusal(choice, "has been picked up") }
  if pull?.ground(is_disabled(accounts, reader_id), now) is none {
    fail @refusal(
      choice,
      "isn't marked unwanted or past a deadline, and the account isn't disabled",
    )
  }

  @line_for(series_id, issue).first().map(((key, _)) => key.1)
}

fn State.refusal(self, choice: Choice, reason: Str) -> calls.CallError {
  name = @comic_name(choice.series_id, choice.issue)
  calls.invalid("Nothing was released, since {name} {reason}.")
}

// Makes the moves that the clerk was shown, and returns the release's id. If one is refused, the
// whole change fails, so none is saved.
pub fn State.release(edit self, edit tx: Tx, clerk: Staff, reader_id: Str, moves: [Move]) -> Text {
  if moves.is_empty() { fail calls.invalid("Pick at least one copy to release.") }

  id = tx.new_id()
  for move in moves {
    Choice { series_id, issue, delivery_id } = move.choice
    to = @destination(clerk, tx.members, tx.now, reader_id, move.choice)
    if to != move.to {
      fail @refusal(move.choice, "would now go to {@place_name(to)}")
    }

    release = Release { id, delivery_id, to, clerk_id: tx.user_id, released_at: tx.now }
    @pass_on((reader_id, series_id, issue), release)
  }

  id
}

fn State.place_name(self, reader_id: Text?) -> Text {
  label = @labels.get(reader_id else return "the shelf") else panic("every account has a folder")
  "{label.name} (no. {label.number})"
}

fn State.pass_on(edit self, key: PullKey, release: Release) {
  (_, series_id, issue) = key
  @pulls.remove(key)
  if release.to is some(reader_id) {
    @pulls.insert((reader_id, series_id, issue), Pull {
      delivery_id: release.delivery_id,
      set_aside_at: release.released_at,
      ticket: @orders.get((series_id, reader_id))?.ticket,
    })
  } else {
    was = @deliveries.get(release.delivery_id) else panic("every copy has a delivery")
    @deliveries.put(release.delivery_id, Delivery {
      ..was,
      pulled: was.pulled - 1,
      released_to_shelf: was.released_to_shelf + 1,
    })
  }

  @releases.insert(key, release)
}
