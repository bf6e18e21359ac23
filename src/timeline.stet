// Splits a container's days between the inside and outside clocks, and runs them both.
import ./clock { Entry }
import ./dates { Day }
import ./relief { Relief }
import ./terms { Side, Terms }

// The days to price, including both ends. There's no `gate_out` while the container is inside.
pub data Span { first: Day, gate_out: Day?, last: Day }
  where first <= last and not (gate_out is some(day) and (day < first or last < day))

// Every day of a span, in order.
pub data Timeline { inside: List<Entry>, outside: List<Entry> }

// How many days the outside clock starts with.
pub spec fn carried_over(terms: Terms, inside: [Entry]) -> Int {
  if terms.free_time is :shared(_) { inside.count(entry => entry.counts()) } else { 0 }
}

// The clock that a day of the span belongs on.
pub spec fn side_of(day: Int, span: Span, terms: Terms) -> Side {
  gate_out = span.gate_out else return :inside
  if day < gate_out { :inside } else if day > gate_out { :outside } else { terms.gate_out_day }
}

pub fn run(terms: Terms, span: Span, relief: Relief) -> Timeline {
  // Each day of the span appears exactly once, and on the right clock.
  claim result.inside.size + result.outside.size == span.last - span.first + 1
  claim every i, entry in result.inside + result.outside { entry.day == span.first + i }
  claim every entry in result.inside { side_of(entry.day, span, terms) == :inside }
  claim every entry in result.outside { side_of(entry.day, span, terms) == :outside }

  // Each has the right status.
  claim clock.are_right(result.inside, terms.tariff(:inside), relief, 0)
  claim clock.are_right(
    result.outside,
    terms.tariff(:outside),
    relief,
    carried_over(terms, result.inside),
  )

  end = Int(span.last) + 1
  first_outside = match span.gate_out {
    none => end
    some(day) => if terms.gate_out_day is :inside { Int(day) + 1 } else { Int(day) }
  }

  inside = clock.run(terms.tariff(:inside), relief, span.first, first_outside, 0)
  start = if terms.free_time is :shared(_) { inside.count(entry => entry.counts()) } else { 0 }
  outside = clock.run(terms.tariff(:outside), relief, first_outside, end, start)
  Timeline { inside, outside }
}
