// Counts the days on which a home was advertised.
import time

pub type Day = time.DayNumber

// The ends of the calendar.
pub const first_day: Day = -719_528
pub const last_day: Day = 2_932_896

// A time during which a listing ran. It includes `from` but not `until`, so one that went up
// today has run for 0 days.
pub data Span { from: Day, until: Day }

pub spec fn is_advertised(spans: [Span], day: Int) -> Bool {
  any span in spans { span.from <= day < span.until }
}

// Goes through the calendar a day at a time, from its start up to `end`.
pub spec fn advertised_days_before(spans: [Span], end: Int) -> Int {
  decreases max(end - first_day, 0)

  if end <= first_day { return 0 }
  advertised_days_before(spans, end - 1) + if is_advertised(spans, end - 1) { 1 } else { 0 }
}

pub fn count(spans: [Span]) -> Int {
  // A day counts once if any listing ran on it, however many did.
  claim result == advertised_days_before(spans, last_day)

  ordered = spans.sorted_by(span => span.from)
  var total = 0, counted_until = first_day
  for at, span in ordered {
    invariant total == advertised_days_before(spans, counted_until)

    // Every earlier span has been counted to its end.
    invariant every i in 0..at {
      ordered[i].until <= counted_until or ordered[i].until <= ordered[i].from
    }

    start = max(span.from, counted_until)
    if span.until > start {
      proof quiet_days_add_nothing(spans, counted_until, start)
      proof advertised_days_add_one_each(spans, start, span.until)
      total += span.until - start
      counted_until = span.until
    }
  }

  // No listing runs past the last day that was counted.
  proof quiet_days_add_nothing(spans, counted_until, last_day)
  total
}

proof fn quiet_days_add_nothing(spans: [Span], from: Int, until: Int) {
  require from <= until
  require from == until
    or every span in spans { span.until <= max(from, span.from) or span.from >= until }
  claim advertised_days_before(spans, until) == advertised_days_before(spans, from)
  decreases until - from

  if from < until { quiet_days_add_nothing(spans, from, until - 1) }
}

proof fn advertised_days_add_one_each(spans: [Span], from: Int, until: Int) {
  require first_day <= from <= until
  require any span in spans { span.from <= from and until <= span.until }
  claim advertised_days_before(spans, until) == advertised_days_before(spans, from) + until - from
  decreases until - from

  if from < until { advertised_days_add_one_each(spans, from, until - 1) }
}
