// How a clerk mends a delivery that was entered under the wrong issue number.
part of state

// The delivery's copies that readers have, and those that they've passed on.
fn State.given_by(self, id: Str) -> List<PullKey> {
  @pulls.all_with_key(it => it.delivery, id).keys()
    + @releases.all_with_key(it => it.delivery, id).keys()
}

fn State.was_given(self, key: PullKey) -> Bool { @pulls.has(key) or @releases.has(key) }

// Fails with the reason if the delivery can't be corrected to this issue. Its copies can't move, so
// they have to be where the shop's rules would let copies of that issue go.
pub fn State.check_correction(self, clerk: Staff, id: Str, issue: IssueNumber) {
  delivery = @delivery(clerk, id)
  if issue == delivery.issue {
    fail calls.invalid("This delivery is already of #{issue}. Enter a different number.")
  }

  (series_id, given) = (delivery.series_id, @given_by(id))
  for (reader_id, _, _) in given {
    if @was_given((reader_id, series_id, issue)) {
      fail @clash(issue, reader_id, "has already been given that issue by another delivery")
    }
  }

  copies = @pulls.all_with_key(it => it.delivery, id).to_list()
  for ((reader_id, _, _), pull) in copies {
    if @finds.has((reader_id, series_id, issue)) {
      fail @clash(issue, reader_id, "has a copy, but has crossed that issue off")
    }

    // A reader keeps what's set aside, so it's enough if they had ordered this issue then.
    if not pull.was_ordered_with(issue) and not @lacks(reader_id, series_id, issue) {
      fail @clash(issue, reader_id, "has a copy, but no order for that issue")
    }
  }

  served = Set.of(given.map(key => key.0))
  if @line_for(series_id, issue).first_where(((key, _)) => not served.has(key.1)) is some(next) {
    ((_, next_id), order) = next
    if copies.any(((key, pull)) => order.ticket < @ticket_for(key, pull)) {
      fail @clash(issue, next_id, "would lack that issue while a newer follower has it")
    }

    if delivery.for_shelf() > 0 {
      fail @clash(issue, next_id, "would lack that issue while a copy goes to the shelf")
    }
  }

  if @passed_over(id, given) is some(reader_id) {
    reason = "would lack #{delivery.issue}, which has since gone to a newer follower"
    fail @clash(issue, reader_id, reason)
  }
}

fn State.clash(self, issue: Int, reader_id: Text, reason: Str) -> calls.CallError {
  calls.invalid("It can't be corrected to #{issue}, since {@place_name(reader_id)} {reason}.")
}

pub fn State.correct_issue(edit self, edit tx: Tx, clerk: Staff, id: Str, issue: IssueNumber) {
  @check_correction(clerk, id, issue)
  @renumber(id, issue, tx.new_id())
}

// A copy's key has its issue, and so has a release's, so each is saved again under the new number.
fn State.renumber(edit self, id: Str, issue: IssueNumber, correction_id: Text) {
  was = @deliveries.get(id) else panic("the delivery has been checked")
  for (key, pull) in @pulls.all_with_key(it => it.delivery, id).to_list() {
    @pulls.remove(key)
    @pulls.insert((key.0, key.1, issue), pull)
  }

  for (key, release) in @releases.all_with_key(it => it.delivery, id).to_list() {
    @releases.remove(key)
    @releases.insert((key.0, key.1, issue), release)
  }

  correction = Correction { id: correction_id, first_issue: was.first_issue() }
  @deliveries.put(id, Delivery { ..was, issue, correction })
}
