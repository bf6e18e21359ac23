// An invoice, as it's issued and as it's kept on record.
import time { Date }
import ./agreement { times_invoiced, times_on }
import ./ledger { Side }
import ./tally { Fee, Run }
import ./tariff { Money, Rate }

pub type InvoiceNumber = Int where 1 <= it

// Charges every date from `first` through `last`, or credits them if `days` is negative. Its
// figures are checked with the other records, so that a message can say which invoice is wrong.
pub data InvoiceLine {
  container: Text,
  side: Side,
  first: Date,
  last: Date,
  tier: Int,
  days: Int,
  rate: Rate,
  amount: Money,
}

pub data Invoice {
  number: InvoiceNumber,
  customer: Text,
  date: Date,
  lines: List<InvoiceLine>,
  total: Money,
}

// Returns a run for each line. One that ends before it starts has no dates, and is left out.
pub fn runs_of(invoices: [Invoice]) -> List<Run> {
  claim tally.are_single(result)
  claim every fee: Fee {
    every day: Int {
      tally.count(result, fee, day) == times_invoiced(invoices, fee, day)
    }
  }

  var runs = List<Run>()
  for at, issued in invoices {
    invariant tally.are_single(runs)
    invariant every fee: Fee {
      every day: Int {
        tally.count(runs, fee, day) == times_invoiced(invoices[..at], fee, day)
      }
    }

    runs.append(issued.runs())
  }

  runs
}

fn Invoice.runs(self) -> List<Run> {
  claim tally.are_single(result)
  claim every fee: Fee {
    every day: Int {
      tally.count(result, fee, day) == times_on(@lines, @customer, fee, day)
    }
  }

  var runs = List<Run>()
  for at, line in @lines {
    invariant tally.are_single(runs)
    invariant every fee: Fee {
      every day: Int {
        tally.count(runs, fee, day) == times_on(@lines[..at], @customer, fee, day)
      }
    }

    if line.first <= line.last { runs.push(line.run(@customer)) }
  }

  runs
}

fn InvoiceLine.run(self, customer: Str) -> Run {
  Run {
    fee: Fee { customer, container: @container, side: @side, tier: @tier, rate: @rate },
    first: @first.day_number(),
    last: @last.day_number(),
    times: if @days < 0 { -1 } else { 1 },
  }
}

// Returns none if the sum is too large to hold. Credits may bring it back into range, so only the
// whole of it has to fit.
pub fn sum_of(amounts: [Money]) -> Money? {
  spec exact = amounts.sum(amount => amount.units)
  claim (result is not none) == (Int.min_value() <= exact <= Int.max_value())
  claim if result is some(sum) { sum.units == exact }

  var units: i128 = 0
  for amount in amounts { units += amount.units }
  Money.units(try Int.of(units))
}
