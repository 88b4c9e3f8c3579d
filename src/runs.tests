fn drawn(span: Span?, held: [Int], latest: IssueNumber?, next: Int? = none) -> Text {
  facts = Facts { span, held: Map.of(held, issue => (issue, Status.waiting)), latest, next }
  facts.stretches().map(it => "{it.first}-{it.last} {it.status.name}").join(", ")
}

test "a gap is any ordered issue up to the latest that the reader doesn't have" {
  expect drawn(Span { first: 2 }, [3, 4], 7, next: 8)
    == "2-2 missing, 3-4 waiting, 5-7 missing, 8-8 to_come"
  expect drawn(Span { first: 2, last: 5 }, [2], 9) == "2-2 waiting, 3-5 missing"
}

test "nothing is missing before the shop has received it or a later issue" {
  expect drawn(Span { first: 0 }, [], none, next: 0) == "0-0 to_come"
  expect drawn(Span { first: 9 }, [], 3, next: 9) == "9-9 to_come"
  expect drawn(Span { first: 3, last: 6 }, [], 3, next: 4) == "3-3 missing, 4-6 to_come"
}

test "copies stay in a run that's been dropped or narrowed, and its gaps don't" {
  expect drawn(none, [1, 3], 5) == "1-1 waiting, 3-3 waiting"
  expect drawn(Span { first: 4, last: 4 }, [1, 6], 6) == "1-1 waiting, 4-4 missing, 6-6 waiting"
  expect drawn(none, [], 5) == ""
}

test "the longest run is only a few stretches" {
  expect drawn(Span { first: 0, last: 9_999 }, [9_999], 9_999)
    == "0-9998 missing, 9999-9999 waiting"
}

type Small = Int where 0 <= it <= 12

test "the gaps agree with a plain count" (
  first: Small,
  length: Small?,
  held: List<Small>,
  latest: Small,
) {
  last = length.map(it => IssueNumber(first + it))
  facts = Facts {
    span: Span { first, last },
    held: Map.of(held, issue => (Int(issue), Status.waiting)),
    latest,
    next: none,
  }

  var found = List<Int>(), expected = List<Int>()
  for stretch in facts.stretches().filter(it => it.status is :missing) {
    for issue in stretch.first..=stretch.last { found.push(issue) }
  }

  for issue in first..=min(latest, last else latest) {
    if not held.any(it => it == issue) { expected.push(issue) }
  }

  expect found == expected
}
