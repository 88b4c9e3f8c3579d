// How a copy that nobody will collect goes to the next in line, or else to the shelf.
// releases.stet has what the page calls.
part of state

pub table Ground | label: Str {
  unwanted       | "Marked unwanted"
  deadline       | "Its deadline has come"
  disabled       | "The account is disabled"
}

// Why a clerk may release this copy, or none if they may not.
pub fn Pull.ground(self, is_account_disabled: Bool, now: Moment) -> Ground? {
  if @picked_up_at is not none { return none }
  if @is_unwanted { return :unwanted }
  if @deadline is some(deadline) and deadline <= now { return :deadline }
  if is_account_disabled { :disabled } else { none }
}

// The copies that a clerk may release from a folder now, and why.
pub fn State.releasable(
  self,
  folder: Folder,
  accounts: Members,
  now: Moment,
) -> List<(PullKey, Ground)> {
  claim every key: PullKey {
    (any found in result { found.0 == key })
      == (key.0 == folder.reader_id and @may_release(key, accounts, now))
  }

  is_account_disabled = is_disabled(accounts, folder.reader_id)
  @waiting_in(folder).filter_map(((key, pull)) => (key, try pull.ground(is_account_disabled, now)))
}

// A copy that a clerk has picked from a folder, to release. Unlike a `PulledCopy`, it only says
// which copy, since whether that may be released is judged afresh.
pub data Choice { series_id: Text, issue: Int, delivery_id: Text }

// `to` is the reader who will get the copy, or none for the shelf.
pub data Move { choice: Choice, to: Text? }

// Where a copy would go now. If it can't be released, this fails with the reason.
pub fn State.destination(
  self,
  _clerk: Staff,
  accounts: Members,
  now: Moment,
  reader_id: Str,
  choice: Choice,
) -> Text? {
  claim succeeds
    == (@may_release((reader_id, choice.series_id, choice.issue), accounts, now)
      and @copy_of(reader_id, choice.series_id, choice.issue)?.delivery_id == choice.delivery_id)
  claim if succeeds { @is_first_in_line(result, choice.series_id, choice.issue) }

  Choice { series_id, issue, delivery_id } = choice
  pull = @pulls.get((reader_id, series_id, issue))
  if pull?.delivery_id != delivery_id {
    fail @release_refusal(choice, "is no longer in the folder")
  }

  if pull?.picked_up_at is not none { fail @release_refusal(choice, "has been picked up") }
  if pull?.ground(is_disabled(accounts, reader_id), now) is none {
    fail @release_refusal(
      choice,
      "isn't marked unwanted or past a deadline, and the account isn't disabled",
    )
  }

  @line_for(series_id, issue).first().map(((key, _)) => key.1)
}

fn State.release_refusal(self, choice: Choice, reason: Str) -> calls.CallError {
  name = @comic_name(choice.series_id, choice.issue)
  calls.invalid("Nothing was released, since {name} {reason}.")
}

// Makes the moves that the clerk was shown, and returns the release's id. If one is refused, the
// whole change fails, so none is saved.
pub fn State.release(edit self, edit tx: Tx, clerk: Staff, reader_id: Str, moves: [Move]) -> Text {
  // The rules wouldn't notice a copy going somewhere that the clerk wasn't shown, or one being
  // released that they didn't pick.
  claim if succeeds {
    every move in moves {
      @release_of(reader_id, move.choice) == Release {
        id: result,
        delivery_id: move.choice.delivery_id,
        to: move.to,
        clerk_id: tx.user_id,
        released_at: tx.now,
      }
    }
  }

  claim every key: PullKey {
    @releases.row(key) == (old @releases).row(key)
      or any move in moves { key == (reader_id, move.choice.series_id, move.choice.issue) }
  }

  if moves.is_empty() { fail calls.invalid("Pick at least one copy to release.") }

  id = tx.new_id()
  for done, move in moves {
    invariant are_fair_releases(old self, self, reader_id, tx.members, tx.now)
    invariant every key: PullKey {
      @pulls.row(key) == copy_afterward(old self, self, reader_id, tx.now, key)
    }

    invariant every other: Text { keeps_its_copies(old self, self, other) }
    invariant every made in moves[..done] {
      @release_of(reader_id, made.choice) == Release {
        id,
        delivery_id: made.choice.delivery_id,
        to: made.to,
        clerk_id: tx.user_id,
        released_at: tx.now,
      }
    }

    invariant every key: PullKey {
      @releases.row(key) == (old @releases).row(key) or any made in moves[..done] {
        key == (reader_id, made.choice.series_id, made.choice.issue)
      }
    }

    Choice { series_id, issue, delivery_id } = move.choice
    to = @destination(clerk, tx.members, tx.now, reader_id, move.choice)
    if to != move.to {
      fail @release_refusal(move.choice, "would now go to {@place_name(to)}")
    }

    release = Release { id, delivery_id, to, clerk_id: tx.user_id, released_at: tx.now }
    @pass_on((reader_id, series_id, issue), release)
  }

  id
}

fn State.pass_on(edit self, key: PullKey, release: Release) {
  (_, series_id, issue) = key
  was = @deliveries.get(release.delivery_id) else panic("every copy has a delivery")
  if was.series_id != series_id or was.issue != issue { panic("a copy is of its delivery's issue") }

  @pulls.remove(key)
  if release.to is some(reader_id) {
    pull = Pull(release.delivery_id, release.released_at, @orders.get((series_id, reader_id)))
    @pulls.insert((reader_id, series_id, issue), pull)
  } else {
    @deliveries.put(release.delivery_id, Delivery {
      ..was,
      pulled: was.pulled - 1,
      released_to_shelf: was.released_to_shelf + 1,
    })
  }

  @releases.insert(key, release)
}
