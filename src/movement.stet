// One trip of a container: off the ship, out of the terminal and back empty.
import time { Date }
import ./timeline { Span }

// One spelling for each container, so that its holds, refusals and other trips are all found.
pub type ContainerNumber = Text
  where it.size > 0 and it.bytes.all(c => c is 'A'..='Z' | '0'..='9'),
    "must be capital letters and digits, such as MSKU1234565"

pub data Movement {
  container: ContainerNumber,
  line: Text,
  customer: Text,
  terminal: Text,
  equipment: Text,
  discharged: Date,
  gate_out: Date? = none,
  returned: Date? = none,
}
  where not is_earlier(gate_out, discharged), "has a gate_out before it was discharged",
    returned is none or gate_out is not none, "was returned, but has no gate_out",
    not (gate_out is some(left) and is_earlier(returned, left)), "was returned before its gate_out"

fn is_earlier(date: Date?, other: Date) -> Bool {
  date is some(known) and known.day_number() < other.day_number()
}

// These four are for claims, and share nothing with the code that those judge.
pub spec fn Movement.has_begun(self, as_of: Date) -> Bool { @discharged <= as_of }

pub spec fn Movement.is_back(self, as_of: Date) -> Bool {
  @returned is some(returned) and returned <= as_of
}

pub spec fn Movement.is_under_way(self, as_of: Date) -> Bool {
  @has_begun(as_of) and not @is_back(as_of)
}

pub spec fn Movement.last_day(self, as_of: Date) -> Date {
  if @returned is some(returned) and returned < as_of { returned } else { as_of }
}

pub fn Movement.is_open(self, as_of: Date) -> Bool {
  claim result == not @is_back(as_of)

  not (@returned is some(returned) and returned.day_number() <= as_of.day_number())
}

// Returns the days up to the end of `as_of`, or none if the container hadn't arrived by then. A
// later gate-out or return hasn't happened yet.
internal fn Movement.span(self, as_of: Date) -> Span? {
  claim (result is none) == (as_of.day_number() < @discharged.day_number())
  claim if result is some(span) {
    span.first == @discharged.day_number()
      and span.last == min(as_of.day_number(), (@returned else as_of).day_number())
      and if @gate_out is some(left) and left.day_number() <= as_of.day_number() {
        span.gate_out == left.day_number()
      } else {
        span.gate_out is none
      }
  }

  first = @discharged.day_number()
  today = as_of.day_number()
  if today < first { return none }

  last = if @returned is some(returned) { min(returned.day_number(), today) } else { today }
  if @gate_out is some(left) and left.day_number() <= today {
    Span { first, gate_out: left.day_number(), last }
  } else {
    Span { first, gate_out: none, last }
  }
}
