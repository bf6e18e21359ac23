// An invoice, as it's issued and as it's kept on record.
import time { Date }
import ./consistency { times_invoiced, times_on }
import ./settlement { invoiced_to }
import ./tally { Fee, Run }
import ./tariff { Money, Rate }
import ./terms { Side }

pub type InvoiceNumber = Int where 1 <= it

// Charges every date from `first` through `last`, or credits them if `days` is negative. Its
// figures are checked with the other records, so that a message can say which invoice is wrong.
pub data InvoiceLine {
  container: Text,
  side: Side,
  first: Date,
  last: Date,
  tier: Int,
  days: Int,
  rate: Rate,
  amount: Money,
}

pub data Invoice {
  number: InvoiceNumber,
  customer: Text,
  date: Date,
  currency: Text? = none,  // if there's none, it's taken to be the records'
  lines: List<InvoiceLine>,
  total: Money,
}

pub spec fn Invoice.has_right_figures(self) -> Bool {
  @total.units == @lines.sum(line => line.amount.units)
    and every line in @lines { consistency.adds_up(line, @date) }
}

// Returns a run for each line. One that ends before it starts has no dates, and is left out.
pub fn runs_of(invoices: [Invoice]) -> List<Run> {
  claim tally.are_single(result)
  claim every fee: Fee {
    every day: Int {
      tally.count(result, fee, day) == times_invoiced(invoices, fee, day)
    }
  }

  claim if every issued in invoices { issued.has_right_figures() } {
    every customer: Text {
      tally.amount(result, customer) == invoiced_to(customer, invoices)
    }
  }

  var runs = List<Run>()
  for issued in invoices { runs.append(issued.runs()) }

  runs
}

fn Invoice.runs(self) -> List<Run> {
  claim tally.are_single(result)
  claim every fee: Fee {
    every day: Int {
      tally.count(result, fee, day) == times_on(@lines, @customer, fee, day)
    }
  }

  claim if @has_right_figures() {
    every customer: Text {
      tally.amount(result, customer) == if customer == @customer { @total.units } else { 0 }
    }
  }

  var runs = List<Run>()
  for at, line in @lines {
    invariant if @has_right_figures() {
      every customer: Text {
        tally.amount(runs, customer)
          == if customer == @customer { @lines[..at].sum(done => done.amount.units) } else { 0 }
      }
    }

    if line.first <= line.last { runs.push(line.run(@customer)) }
  }

  runs
}

fn InvoiceLine.run(self, customer: Str) -> Run {
  Run {
    fee: Fee { customer, container: @container, side: @side, tier: @tier, rate: @rate },
    first: @first.day_number(),
    last: @last.day_number(),
    times: if @days < 0 { -1 } else { 1 },
  }
}

// Returns none if the sum is too large to hold. Credits may bring it back into range, so only the
// whole of it has to fit.
pub fn sum_of(amounts: [Money]) -> Money? {
  spec exact = amounts.sum(amount => amount.units)
  claim (result is not none) == (Int.min_value() <= exact <= Int.max_value())
  claim if result is some(sum) { sum.units == exact }

  var units: i128 = 0
  for amount in amounts { units += amount.units }
  Money.units(try Int.of(units))
}
