// A new follower is offered the series' next issue. If that came from a delivery that's then undone
// or corrected, their order skips the issues in between.
part of state

// The series' next issue is the one after its highest, or #1 if nothing has come.
spec fn State.starts_past_next(self, series_id: Str, first: Int) -> Bool {
  first > 1 and not @has_reached(series_id, first - 1)
}

// The same, once the delivery has the number `to`, or with none, once it's undone.
spec fn State.would_start_past_next(self, series_id: Str, first: Int, id: Str, to: Int?) -> Bool {
  first > 1 and (if to is some(issue) { issue < first - 1 }) and every other_id: Text {
    if other_id != id
        and @deliveries.row(other_id) is some(other)
        and other.series_id == series_id {
      other.issue < first - 1
    }
  }
}

// The followers whom that would leave starting past the next issue, and their first issues.
pub fn State.starting_late(self, _clerk: Staff, _id: Str, _to: Int?) -> List<(Text, Int)> {
  claim if @deliveries.row(_id) is some(saved) {
    succeeds and every reader_id: Text {
      every first: Int {
        result.has((reader_id, first))
          == (@order_of(reader_id, saved.series_id)?.span.first == first
            and not @starts_past_next(saved.series_id, first)
            and @would_start_past_next(saved.series_id, first, _id, _to))
      }
    }
  }

  []
}
