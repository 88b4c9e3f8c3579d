// Works out a reader's run of a series: what they have, where the gaps are, and what's to come.
import ../share/comics { IssueNumber, Span }

pub table Status | label: Str {
  picked_up      | "Picked up"
  found          | "Found elsewhere"
  waiting        | "Waiting"
  passed_on      | "Passed on"
  missing        | "Missing"
  to_come        | "To come"
}

// Issues in a row that have the same status. An old series can have a thousand of them.
pub data Stretch { key first: Int, last: Int, status: Status }

pub spec fn is_drawn(stretches: [Stretch], issue: Int) -> Bool {
  any stretch in stretches { stretch.first <= issue <= stretch.last }
}

// They go up in order, draw no issue twice, and are as long as they can be.
pub spec fn are_tidy(stretches: [Stretch]) -> Bool {
  (every stretch in stretches { stretch.first <= stretch.last })
    and (every j in 0..stretches.size {
      every i in 0..j {
        stretches[i].last < stretches[j].first
          and (stretches[i].last + 1 < stretches[j].first
            or stretches[i].status != stretches[j].status)
      }
    })
}

pub data Facts {
  span: Span?,             // none if they've dropped the series
  held: Map<Int, Status>,  // the issues that they have, or have passed on
  latest: IssueNumber?,    // the highest number that the shop has received
  next: Int?,              // the first issue after that which they're owed
}

// Returns none for an issue that's no part of the run.
pub fn Facts.status(self, issue: Int) -> Status? {
  claim if @held.has(issue) { result == @held.get(issue) }
  claim if not @held.has(issue) {
    (result == :missing)
      == (@span is some(span)
        and span.covers(issue)
        and @latest is some(latest)
        and issue <= latest)
  }

  if @held.get(issue) is some(status) { return status }
  ordered = try @span
  if not ordered.covers(issue) { return none }
  if @latest is some(latest) and issue <= latest { return :missing }

  // An order with no end only shows its next issue.
  if ordered.last is not none or @next == issue { :to_come } else { none }
}

// No issue outside this range has a status.
fn Facts.bounds(self) -> (Int, Int) {
  claim every issue: Int { @status(issue) is none or result.0 <= issue <= result.1 }

  var ends = @held.keys()
  if @next is some(next) { ends.push(next) }
  if @span is some(span) {
    ends.push(span.first)
    ends.push(span.last else @latest else span.first)
  }

  (ends.min() else 0, ends.max() else 0)
}

pub fn Facts.stretches(self) -> List<Stretch> {
  claim are_tidy(result)
  claim every stretch in result {
    every issue in stretch.first..=stretch.last { @status(issue) == stretch.status }
  }

  claim every issue: Int { @status(issue) is none or is_drawn(result, issue) }

  (lowest, highest) = @bounds()
  var found = List<Stretch>()
  for issue in lowest..highest + 1 {
    invariant every stretch in found { stretch.last < issue }

    status = @status(issue) else continue
    if found.last() is some(previous) and previous.status == status and previous.last == issue - 1 {
      found[found.size - 1].last = issue
    } else {
      found.push(Stretch { first: issue, last: issue, status })
    }
  }

  found
}
