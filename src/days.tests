fn days_in(spans: [(Day, Day)]) -> Int { count(spans.map(((from, until)) => Span { from, until })) }

test "days that two agents share count once" {
  expect days_in([(0, 30), (20, 40)]) == 40
  expect days_in([(0, 30), (5, 10), (0, 30)]) == 30
}

test "days off the market don't count" { expect days_in([(50, 60), (0, 30)]) == 40 }

test "a listing that went up today has run for no days" {
  expect days_in([(7, 7)]) == 0 and days_in([]) == 0
}

test "the whole calendar can be counted" {
  expect days_in([(first_day, last_day), (0, 1)]) == 3_652_424
}

test "it agrees with marking days on a calendar" (spans: List<(u8, u8)>) {
  var marked = Set<Int>()
  for (from, until) in spans {
    for day in Int(from)..Int(until) { marked.add(day) }
  }

  expect days_in(spans.map(((from, until)) => (Day(from), Day(until)))) == marked.size
}
