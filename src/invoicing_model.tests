// A slow, plain model of invoicing, which goes one item at a time. It's written from README.md and
// NOTES.md, and uses only the library's types.
import time { Date }
import ./generated { on }
import ./invoice { Invoice, InvoiceLine }
import ./pricing_model { model_days }
import ./records { Records }
import ./tally { Fee }
import ./tariff { Money }

pub data Item { fee: Fee, date: Date }

// Returns the charges less the credits of each item that the invoices mention.
pub fn invoiced(invoices: [Invoice]) -> Map<Item, Int> {
  var counts = Map<Item, Int>()
  for issued in invoices {
    for line in issued.lines {
      fee = Fee {
        customer: issued.customer,
        container: line.container,
        side: line.side,
        tier: line.tier,
        rate: line.rate,
      }

      for date in line.first.through(line.last) {
        counts.get_or_insert(Item { fee, date }, 0) += if line.days < 0 { -1 } else { 1 }
      }
    }
  }

  counts
}

pub fn owed(records: Records, today: Date) -> Set<Item> {
  var items = Set<Item>()
  for movement in records.movements {
    for day in model_days(records, movement, today, last: today).filter(day => day.cents > 0) {
      fee = Fee {
        customer: movement.customer,
        container: movement.container,
        side: day.side,
        tier: day.tier,
        rate: Money.units(day.cents),
      }

      items.add(Item { fee, date: day.date })
    }
  }

  items
}

pub fn standing(invoices: [Invoice]) -> Set<Item> {
  Set.of(invoiced(invoices).filter_map((item, times) => if times == 1 { item } else { none }))
}

// Starts a line at each item that doesn't follow another, and takes it as far as it goes.
fn model_lines(items: Set<Item>, customer: Str, sign: Int) -> List<InvoiceLine> {
  var lines = List<InvoiceLine>()
  for item in items {
    fee = item.fee
    offset = item.date.day_number() - on(0).day_number()
    if fee.customer != customer or items.has(Item { fee, date: on(offset - 1) }) { continue }

    var count = 1
    while items.has(Item { fee, date: on(offset + count) }) { count += 1 }
    lines.push(InvoiceLine {
      container: fee.container,
      side: fee.side,
      first: item.date,
      last: on(offset + count - 1),
      tier: fee.tier,
      days: sign * count,
      rate: fee.rate,
      amount: fee.rate * (sign * count),
    })
  }

  lines
}

pub fn model_invoices(records: Records, today: Date) -> List<Invoice> {
  to_charge = owed(records, today).difference(standing(records.invoices))
  to_credit = standing(records.invoices).difference(owed(records, today))
  customers = Set.of(to_charge.union(to_credit).map(item => item.fee.customer)).keys()

  var invoices = List<Invoice>()
  for customer in customers.sorted() {
    // Sorts are stable, so the rule that matters most goes last.
    var lines = model_lines(to_charge, customer, 1) + model_lines(to_credit, customer, -1)
    lines.sort_by(line => line.rate)
    lines.sort_by(line => line.tier)
    lines.sort_by(line => line.side.name)
    lines.sort_by(line => line.days.sign())
    lines.sort_by(line => line.first)
    lines.sort_by(line => line.container)

    number = ((records.invoices + invoices).map(issued => Int(issued.number)).max() else 0) + 1
    total = lines.sum(line => line.amount)
    invoices.push(Invoice {
      number,
      customer,
      date: today,
      currency: records.currency,
      lines,
      total,
    })
  }

  invoices
}

// Takes the invoices of a run for everyone, throws the others' away, and renumbers the rest.
pub fn model_invoices_for(names: [Text], records: Records, today: Date) -> List<Invoice> {
  all = model_invoices(records, today)
  var kept = all.filter(issued => names.has(issued.customer))
  for at in 0..kept.size { kept[at].number = all[at].number }
  kept
}

pub fn bill_a_day_twice(invoices: [Invoice]) -> Bool {
  items = standing(invoices)
  Set.of(items.map(item => (item.fee.container, item.date))).size < items.size
}
