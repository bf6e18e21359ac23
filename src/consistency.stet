// What it means for records to agree with each other, as NOTES.md has it. This is for claims, and
// shares nothing with the checks in conflicts.stet and invoice_conflicts.stet, so that one slip
// can't change both.
import time { Date }
import ./contract { Contract }
import ./dates { Day }
import ./invoice { Invoice, InvoiceLine }
import ./movement { Movement }
import ./records { Hold, Records, Refusal }
import ./relief { Calendar }
import ./tally { Fee }

pub spec fn are_consistent(records: Records) -> Bool {
  are_usable(records.contracts, records.terminals)
    and has_good_customers(records)
    and has_good_equipment(records)
    and has_good_lines(records)
    and are_apart(records.movements)
    and has_good_invoices(records)
    and (every hold in records.holds { is_plausible(hold, records.movements) })
    and every refusal in records.refusals { is_on_a_trip(refusal, records.movements) }
}

// Says whether each contract has its own id, and a calendar for any terminal that it names.
pub spec fn are_usable(contracts: [Contract], terminals: Map<Text, Calendar>) -> Bool {
  every at, contract in contracts {
    (every i in 0..at { contracts[i].id != contract.id })
      and if contract.terminal is some(terminal) { terminals.has(terminal) }
  }
}

pub spec fn has_good_customers(records: Records) -> Bool {
  (every contract in records.contracts {
    if contract.customer is some(name) { name != "" and allows(records.customers, name) }
  }) and every movement in records.movements { allows(records.customers, movement.customer) }
}

pub spec fn has_good_equipment(records: Records) -> Bool {
  (every contract in records.contracts {
    if contract.equipment is some(name) { name != "" and allows(records.equipment, name) }
  }) and every movement in records.movements { allows(records.equipment, movement.equipment) }
}

pub spec fn has_good_lines(records: Records) -> Bool {
  (every contract in records.contracts { allows(records.shipping_lines, contract.line) })
    and every movement in records.movements { allows(records.shipping_lines, movement.line) }
}

spec fn allows(list: List<Text>?, name: Text) -> Bool {
  if list is some(names) { names.has(name) } else { true }
}

// Says whether no two trips of one container share a day.
pub spec fn are_apart(movements: [Movement]) -> Bool {
  every j in 0..movements.size {
    every i in 0..j { share_no_day(movements[i], movements[j]) }
  }
}

spec fn share_no_day(a: Movement, b: Movement) -> Bool {
  a.container != b.container or ends_before(a, b) or ends_before(b, a)
}

pub spec fn ends_before(movement: Movement, other: Movement) -> Bool {
  movement.returned is some(returned) and returned < other.discharged
}

pub spec fn is_known(container: Str, movements: [Movement]) -> Bool {
  any movement in movements { movement.container == container }
}

// A container can't have left the terminal or come back while it was still held, and a hold is for
// one trip's cargo.
pub spec fn is_plausible(hold: Hold, movements: [Movement]) -> Bool {
  is_known(hold.container, movements)
    and movements.count(movement => covers_a_day(hold, movement)) <= 1
    and every movement in movements {
      if movement.container == hold.container and hold.released is none {
        (if movement.gate_out is some(left) { left < hold.placed })
          and (if movement.returned is some(returned) { returned < hold.placed })
      }
    }
}

// If they share any day, they share the one on which the later of them begins.
pub spec fn covers_a_day(hold: Hold, movement: Movement) -> Bool {
  date = if hold.placed < movement.discharged { movement.discharged } else { hold.placed }
  has_day(movement, hold.container, date) and date <= (hold.released else date)
}

pub spec fn is_on_a_trip(refusal: Refusal, movements: [Movement]) -> Bool {
  any movement in movements { has_day(movement, refusal.container, refusal.date) }
}

// Says whether this date of this container is on the movement's trip, which has no end until it has
// a return.
pub spec fn has_day(movement: Movement, container: Str, date: Date) -> Bool {
  movement.container == container and movement.discharged <= date <= (movement.returned else date)
}

pub spec fn has_good_invoices(records: Records) -> Bool {
  opaque
  have_own_numbers(records.invoices)
    and (every issued in records.invoices { is_sound(issued, records) })
    and charge_once_at_most(records.invoices)
}

pub spec fn charge_once_at_most(invoices: [Invoice]) -> Bool {
  every fee: Fee {
    every day: Day { 0 <= times_invoiced(invoices, fee, day) <= 1 }
  }
}

// An item's charges less its credits.
pub spec fn times_invoiced(invoices: [Invoice], fee: Fee, day: Int) -> Int {
  invoices.sum(issued => times_on(issued.lines, issued.customer, fee, day))
}

pub spec fn times_on(lines: [InvoiceLine], customer: Str, fee: Fee, day: Int) -> Int {
  lines.sum(line => {
    if customer == fee.customer and has_item(line, fee, day) { sign_of(line) } else { 0 }
  })
}

pub spec fn sign_of(line: InvoiceLine) -> Int {
  if line.days < 0 { -1 } else { 1 }
}

pub spec fn has_item(line: InvoiceLine, fee: Fee, day: Int) -> Bool {
  line.container == fee.container
    and line.side == fee.side
    and line.tier == fee.tier
    and line.rate == fee.rate
    and line.first.day_number() <= day <= line.last.day_number()
}

pub spec fn have_own_numbers(invoices: [Invoice]) -> Bool {
  every at, issued in invoices {
    every i in 0..at { invoices[i].number != issued.number }
  }
}

pub spec fn is_sound(issued: Invoice, records: Records) -> Bool {
  (issued.currency is none or issued.currency == records.currency)
    and issued.total.units == issued.lines.sum(line => line.amount.units)
    and every line in issued.lines {
      adds_up(line, issued.date) and may_be_invoiced(line.container, records)
    }
}

pub spec fn may_be_invoiced(container: Str, records: Records) -> Bool {
  is_known(container, records.movements)
    or (records.withdrawn_containers is some(numbers)
      and any number in numbers { number == container })
}

// Says whether a line's dates and figures are right, on an invoice with this date.
pub spec fn adds_up(line: InvoiceLine, date: Date) -> Bool {
  line.first <= line.last <= date
    and max(line.days, -line.days) == line.last.day_number() - line.first.day_number() + 1
    and line.amount.units == line.days * line.rate.units
}

pub spec fn movements_of(container: Str, movements: [Movement]) -> [Movement] {
  movements.filter(movement => movement.container == container)
}

// It's enough to look at one container at a time.
pub proof fn apart_by_container(movements: [Movement]) {
  claim are_apart(movements)
    == every movement in movements { are_apart(movements_of(movement.container, movements)) }
}
