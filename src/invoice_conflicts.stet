// Checks the invoices on record. They decide what's invoiced next, so a slip in copying one mustn't
// get through.
import time { Date }
import ./consistency
import ./invoice { Invoice, InvoiceLine }
import ./problem { LineFault, Problem }
import ./records { Records }
import ./tally

pub fn find(records: Records) -> List<Problem> {
  claim result.is_empty() == consistency.has_good_invoices(records)

  if records.invoices.is_empty() { return [] }

  // A withdrawn number stays on its invoices, and on those that credit it.
  var containers = Set.of(records.movements.map(movement => Text(movement.container)))
  containers.extend((records.withdrawn_containers else []).map(number => Text(number)))

  var mistakes = List<Problem>()
  for at, issued in records.invoices {
    invariant mistakes.is_empty()
      == every earlier in records.invoices[..at] { consistency.is_sound(earlier, records) }

    mistakes.append(mistakes_in(issued, containers, records.currency))
  }

  repeated_numbers(records.invoices) + mistakes + wrong_items(records.invoices)
}

fn repeated_numbers(invoices: [Invoice]) -> List<Problem> {
  claim result.is_empty() == consistency.have_own_numbers(invoices)

  var seen = Set<Int>(), repeated = Set<Int>()
  for at, issued in invoices {
    invariant every number: Int {
      seen.has(number) == invoices[..at].any(earlier => earlier.number == number)
    }

    invariant repeated.is_empty() == consistency.have_own_numbers(invoices[..at])

    if seen.has(issued.number) { repeated.add(issued.number) }
    seen.add(issued.number)
  }

  repeated.keys().map(number => Problem.repeated_invoice(number))
}

fn mistakes_in(issued: Invoice, containers: Set<Text>, currency: Text) -> List<Problem> {
  claim result.is_empty()
    == ((issued.currency is none or issued.currency == currency)
      and issued.total.units == issued.lines.sum(line => line.amount.units)
      and every line in issued.lines {
        consistency.adds_up(line, issued.date) and containers.has(line.container)
      })

  var problems = List<Problem>()
  for at, line in issued.lines {
    invariant problems.is_empty() == every earlier in issued.lines[..at] {
      consistency.adds_up(earlier, issued.date) and containers.has(earlier.container)
    }

    faults = faults_of(line, issued.date, containers)
    problems.append(faults.map(fault => Problem.wrong_invoice_line(issued.number, line, fault)))
  }

  if invoice.sum_of(issued.lines.map(line => line.amount)) != issued.total {
    problems.push(:wrong_invoice_total(issued.number))
  }

  if issued.currency is some(given) and given != currency {
    problems.push(:wrong_invoice_currency(issued.number, given, currency))
  }

  problems
}

fn faults_of(line: InvoiceLine, date: Date, containers: Set<Text>) -> List<LineFault> {
  claim result.is_empty() == (consistency.adds_up(line, date) and containers.has(line.container))

  var faults = List<LineFault>()
  dates = line.last.day_number() - line.first.day_number() + 1
  if dates < 1 {
    faults.push(:ends_before_start)
  } else if line.days != dates and line.days != -dates {
    faults.push(:wrong_days)
  }

  if date < line.last { faults.push(:ends_after_invoice) }
  if line.days.checked_mul(line.rate.units) != line.amount.units { faults.push(:wrong_amount) }
  if not containers.has(line.container) { faults.push(:no_movement) }
  faults
}

// Lists the items that are charged twice, or credited without being charged.
fn wrong_items(invoices: [Invoice]) -> List<Problem> {
  claim result.is_empty() == consistency.charge_once_at_most(invoices)

  runs = invoice.runs_of(invoices)
  netted = tally.net(runs)
  proof tally.once_at_most(netted, runs)
  wrong = netted.filter(run => run.times != 1)
  wrong.map(run => {
    first = Date.from_day_number(run.first)
    Problem.wrongly_invoiced(run.fee, first, Date.from_day_number(run.last), run.times)
  })
}
