// A new follower is offered the series' next issue. If that came from a delivery that's then undone
// or corrected, their order skips the issues in between.
part of state

// The series' next issue is the one after its highest, or #1 if nothing has come.
spec fn State.starts_past_next(self, series_id: Str, first: Int) -> Bool {
  first > 1 and not @has_reached(series_id, first - 1)
}

// The same, once the delivery has the number `to`, or with none, once it's undone.
spec fn State.would_start_past_next(self, series_id: Str, first: Int, id: Str, to: Int?) -> Bool {
  first > 1 and (if to is some(issue) { issue < first - 1 }) and every other_id: Text {
    if other_id != id
        and @deliveries.row(other_id) is some(other)
        and other.series_id == series_id {
      other.issue < first - 1
    }
  }
}

fn State.next_issue_then(self, series_id: Str, id: Str, to: IssueNumber?) -> Int {
  claim every first: Int {
    (first > result) == @would_start_past_next(series_id, first, id, to)
  }

  of_series = @deliveries.all_by(it => it.issue).under(series_id).to_list()
  prove every (other_id, other) in of_series {
    @deliveries.row(other_id) == other and other.series_id == series_id
  }

  prove every other_id: Text {
    if @deliveries.row(other_id) is some(other) and other.series_id == series_id {
      of_series.has((other_id, other))
    }
  }

  var highest = to else 0
  for done, (other_id, other) in of_series {
    invariant highest >= (to else 0)
    invariant every i in 0..done { of_series[i].0 == id or of_series[i].1.issue <= highest }
    invariant highest == (to else 0)
      or any i in 0..done { of_series[i].0 != id and of_series[i].1.issue == highest }

    if other_id != id { highest = max(highest, other.issue) }
  }

  highest + 1
}

// The followers whom that would leave starting past the next issue, and their first issues. The
// longest-standing come first.
pub fn State.starting_late(self, clerk: Staff, id: Str, to: IssueNumber?) -> List<(Text, Int)> {
  claim if @deliveries.row(id) is some(saved) {
    succeeds and every reader_id: Text {
      every first: Int {
        result.has((reader_id, first))
          == (@order_of(reader_id, saved.series_id)?.span.first == first
            and not @starts_past_next(saved.series_id, first)
            and @would_start_past_next(saved.series_id, first, id, to))
      }
    }
  }

  series_id = @delivery(clerk, id).series_id
  next_now = (@latest_issue(series_id) else 0) + 1
  next_then = @next_issue_then(series_id, id, to)

  late = @orders_for(series_id)
    .filter(((_, order)) => next_then < order.span.first <= next_now)
    .sorted_by(((_, order)) => order.ticket)
  prove every reader_id: Text {
    if @order_of(reader_id, series_id) is some(order) and next_then < order.span.first <= next_now {
      late.has(((series_id, reader_id), order))
    }
  }

  late.map(((key, order)) => (key.1, Int(order.span.first)))
}
