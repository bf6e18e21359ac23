// Compares the conflicts that the library reports with a plain list of them, on records that are
// generated with no care for whether they agree. The list is written from NOTES.md.
import time { Date }
import ./contract { Contract }
import ../free_days
import ./generated { Cargo, Customer, Equipment, Few, Line, Offset, Scope, Terminal, on }
import ./helpers { a_contract }
import ./invoice { Invoice, InvoiceLine }
import ./invoicing_model { invoiced }
import ./movement { ContainerNumber, Movement }
import ./pricing_model { best_contracts }
import ./problem { NameKind, Problem }
import ./records { Hold, Records, Refusal }
import ./relief { Calendar }
import ./tariff { Money }

type Number = a1 | b2 | c3

type Currency = dollars | euros

type Length = Int where -1 <= it <= 3
type Slip = Int where -1 <= it <= 1

// A slip is added to the figure that would be right.
data CarelessLine {
  container: Number,
  first: Few,
  dates: Length,
  is_credit: Bool,
  days_slip: Slip?,
  amount_slip: Slip?,
}

fn CarelessLine.build(self) -> InvoiceLine {
  days = (if @is_credit { -@dates } else { @dates }) + (@days_slip else 0)
  InvoiceLine {
    container: @container.name.upper_ascii(),
    side: :inside,
    first: on(@first),
    last: on(@first + @dates - 1),
    tier: 1,
    days,
    rate: 50,
    amount: Money.units(days * 5000 + (@amount_slip else 0)),
  }
}

data CarelessInvoice {
  number: Few,
  customer: Customer,
  date: Few,
  currency: Currency?,
  lines: List<CarelessLine>,
  slip: Slip?,
}

fn CarelessInvoice.build(self) -> Invoice {
  lines = @lines.map(line => line.build())
  total = lines.sum(line => line.amount) + Money.units(@slip else 0)
  currency = @currency.map(given => Text(given.name))
  Invoice { number: @number + 1, customer: @customer.name, date: on(@date), currency, lines, total }
}

data CarelessWorld {
  no_calendar: Terminal?,
  contracts: List<(Few, Scope)>,
  movements: List<(Number, Cargo, Offset, Few?, Few?)>,
  holds: List<(Number, Offset, Few?)>,
  refusals: List<(Number, Offset)>,
  customers: List<Customer>?,
  equipment: List<Equipment>?,
  lines: List<Line>?,
  empty_name: NameKind?,
  invoices: List<CarelessInvoice>,
  withdrawn: List<Number>?,
}

// With `empty_name`, the customer bolt, the equipment reefer or the line coral is called ""
// wherever it appears.
fn CarelessWorld.spell(self, name: Str) -> Text {
  is_empty = (@empty_name == :customer and name == "bolt")
    or (@empty_name == :equipment and name == "reefer")
    or (@empty_name == :line and name == "coral")
  if is_empty { "" } else { name }
}

fn CarelessWorld.records(self) -> Records {
  known = Terminal.all.filter(terminal => terminal != @no_calendar)
  Records {
    currency: "dollars",
    terminals: Map.of(known, terminal => (Text(terminal.name), Calendar {})),
    contracts: @contracts.map(((id, scope)) => Contract {
      ..scope.contract("{id}", a_contract().terms),
      line: @spell(scope.line.name),
      customer: scope.customer.map(customer => @spell(customer.name)),
      equipment: scope.equipment.map(equipment => @spell(equipment.name)),
    }),
    movements: @movements.map(((number, cargo, discharged, gate_out, returned)) => {
      back: Few? = if gate_out is none { none } else { returned }
      Movement {
        ..cargo.movement(number.name.upper_ascii(), discharged, gate_out, back),
        line: @spell(cargo.line.name),
        customer: @spell(cargo.customer.name),
        equipment: @spell(cargo.equipment.name),
      }
    }),
    holds: @holds.map(((number, placed, length)) => Hold {
      container: number.name.upper_ascii(),
      placed: on(placed),
      released: length.map(days => on(placed + days)),
    }),
    refusals: @refusals.map(((number, day)) => {
      Refusal { container: number.name.upper_ascii(), date: on(day) }
    }),
    customers: @customers.map(list => list.map(customer => @spell(customer.name))),
    equipment: @equipment.map(list => list.map(equipment => @spell(equipment.name))),
    shipping_lines: @lines.map(list => list.map(line => @spell(line.name))),
    invoices: @invoices.map(sketch => sketch.build()),
    withdrawn_containers: @withdrawn.map(
      list => list.map(number => ContainerNumber(number.name.upper_ascii()))
    ),
  }
}

fn has_day(movement: Movement, date: Date) -> Bool {
  movement.discharged <= date <= (movement.returned else date)
}

fn name_of(movement: Movement) -> Text { "{movement.container} {movement.discharged}" }

fn is_unlisted(name: Text, list: List<Text>?) -> Bool {
  list is some(names) and not names.has(name)
}

fn expected_conflicts(records: Records) -> List<Text> {
  var found = List<Text>()
  for contract in records.contracts {
    if records.contracts.count(other => other.id == contract.id) > 1 {
      found.push_unique("repeated {contract.id}")
    }

    if contract.terminal is some(name) and not records.terminals.has(name) {
      found.push("no calendar for {contract.id}")
    }

    if contract.customer == "" { found.push("empty customer in {contract.id}") }
    if contract.customer is some(name) and name != "" and is_unlisted(name, records.customers) {
      found.push("unlisted customer {name} in {contract.id}")
    }

    if contract.equipment == "" { found.push("empty equipment in {contract.id}") }
    if contract.equipment is some(name) and name != "" and is_unlisted(name, records.equipment) {
      found.push("unlisted equipment {name} in {contract.id}")
    }

    if is_unlisted(contract.line, records.shipping_lines) {
      found.push("unlisted line {contract.line} in {contract.id}")
    }
  }

  for index, movement in records.movements {
    if not records.terminals.has(movement.terminal) {
      found.push("no calendar {name_of(movement)}")
    }

    if is_unlisted(movement.customer, records.customers) {
      found.push("unlisted customer {movement.customer} {name_of(movement)}")
    }

    if is_unlisted(movement.equipment, records.equipment) {
      found.push("unlisted equipment {movement.equipment} {name_of(movement)}")
    }

    if is_unlisted(movement.line, records.shipping_lines) {
      found.push("unlisted line {movement.line} {name_of(movement)}")
    }

    best = best_contracts(records, movement)
    if best.size == 0 { found.push("no contract {name_of(movement)}") }
    if best.size > 1 { found.push("tie {name_of(movement)}") }

    // Of two trips that begin on one day, the first in the records counts as the earlier.
    var is_during_another = false
    for at, other in records.movements {
      is_earlier = (other.discharged, at) < (movement.discharged, index)
      if other.container == movement.container
          and is_earlier
          and has_day(other, movement.discharged) {
        is_during_another = true
      }
    }

    if is_during_another { found.push("overlap {name_of(movement)}") }
  }

  for hold in records.holds {
    movements = records.movements.filter(movement => movement.container == hold.container)
    if movements.is_empty() { found.push("stray hold {hold.container} {hold.placed}") }
    moves = movements.filter_map(movement => movement.gate_out)
      + movements.filter_map(movement => movement.returned)
    if hold.released is none and moves.any(date => date >= hold.placed) {
      found.push("endless hold {hold.container} {hold.placed}")
    } else {
      // Every trip has begun by day 24.
      held = hold.placed.through(hold.released else on(24))
      if movements.count(movement => held.any(date => has_day(movement, date))) > 1 {
        found.push("shared hold {hold.container} {hold.placed}")
      }
    }
  }

  for refusal in records.refusals {
    movements = records.movements.filter(movement => movement.container == refusal.container)
    if movements.is_empty() {
      found.push("stray refusal {refusal.container} {refusal.date}")
    } else if movements.all(movement => not has_day(movement, refusal.date)) {
      found.push("misdated refusal {refusal.container} {refusal.date}")
    }
  }

  (found + invoice_conflicts(records)).sorted()
}

fn invoice_conflicts(records: Records) -> List<Text> {
  var found = List<Text>()
  for issued in records.invoices {
    if records.invoices.count(other => other.number == issued.number) > 1 {
      found.push_unique("repeated invoice {issued.number}")
    }

    if issued.total != issued.lines.sum(line => line.amount) { found.push("total {issued.number}") }
    if issued.currency is some(currency) and currency != records.currency {
      found.push("currency {issued.number} {currency} {records.currency}")
    }

    for line in issued.lines {
      name = "{issued.number} {line}"
      if line.last < line.first {
        found.push("ends_before_start {name}")
      } else if line.days.abs() != line.first.through(line.last).size {
        found.push("wrong_days {name}")
      }

      if line.last > issued.date { found.push("ends_after_invoice {name}") }
      if line.amount != line.rate * line.days { found.push("wrong_amount {name}") }
      if records.movements.all(movement => movement.container != line.container)
          and (records.withdrawn_containers else []).all(number => number != line.container) {
        found.push("no_movement {name}")
      }
    }
  }

  for item, times in invoiced(records.invoices) {
    if times != 0 and times != 1 { found.push("item {item.fee} {item.date} {times}") }
  }

  found
}

// Puts a problem as `expected_conflicts` does, and checks the details that this leaves out. A run
// of wrong items gets a line for each.
fn describe(problem: Problem, records: Records) -> Text {
  match problem {
    :repeated_contract(id) => "repeated {id}"
    :contract_without_calendar(id, _) => "no calendar for {id}"
    :contract_with_empty_name(id, kind) => "empty {kind.name} in {id}"
    :contract_with_unlisted_name(id, kind, name) => "unlisted {kind.name} {name} in {id}"
    :trip_with_unlisted_name(movement, kind, name) =>
      "unlisted {kind.name} {name} {name_of(movement)}"
    :trips_overlap(earlier, later) => {
      expect earlier.container == later.container and has_day(earlier, later.discharged)
      "overlap {name_of(later)}"
    }
    :hold_without_trip(hold) => "stray hold {hold.container} {hold.placed}"
    :hold_never_released(hold) | :left_while_held(hold) =>
      "endless hold {hold.container} {hold.placed}"
    :hold_across_trips(hold) => "shared hold {hold.container} {hold.placed}"
    :refusal_without_trip(refusal) => "stray refusal {refusal.container} {refusal.date}"
    :refusal_outside_trips(refusal) => "misdated refusal {refusal.container} {refusal.date}"
    :trip_without_calendar(movement) => "no calendar {name_of(movement)}"
    :trip_without_contract(movement) => "no contract {name_of(movement)}"
    :contracts_tie(movement, id, other_id) => {
      // If more than two tie, any two of them may be named.
      tied = best_contracts(records, movement).map(contract => contract.id)
      expect tied.find(id) is some(first) and tied[first + 1..].has(other_id)
      "tie {name_of(movement)}"
    }
    :repeated_invoice(number) => "repeated invoice {number}"
    :wrong_invoice_line(number, line, fault) => "{fault.name} {number} {line}"
    :wrong_invoice_total(number) => "total {number}"
    :wrong_invoice_currency(number, currency, expected) => "currency {number} {currency} {expected}"
    :wrongly_invoiced(fee, first, last, times) =>
      first.through(last).map(date => "item {fee} {date} {times}").join("\n")
  }
}

test "every conflict is listed, and nothing else" (world: CarelessWorld, as_of: Offset) {
  records = world.records()
  var reported = List<Text>()
  _ = free_days.rank(records, on(as_of)) catch invalid {
    reported = invalid.problems.flat_map(
      problem => describe(problem, records).lines().map(line => Text(line))
    )
    expect not reported.is_empty()
  }

  expect reported.sorted() == expected_conflicts(records)
}
