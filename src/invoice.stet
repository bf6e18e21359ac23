// An invoice, as it's issued and as it's kept on record.
import time { Date }
import ./ledger { Side }
import ./tariff { Money, Rate }

pub type InvoiceNumber = Int where 1 <= it

// Charges every date from `first` through `last`, or credits them if `days` is negative. Its
// figures are checked with the other records, so that a message can say which invoice is wrong.
pub data InvoiceLine {
  container: Text,
  side: Side,
  first: Date,
  last: Date,
  tier: Int,
  days: Int,
  rate: Rate,
  amount: Money,
}

pub data Invoice {
  number: InvoiceNumber,
  customer: Text,
  date: Date,
  lines: List<InvoiceLine>,
  total: Money,
}

// Returns none if the sum is too large to hold. Credits may bring it back into range, so only the
// whole of it has to fit.
pub fn sum_of(amounts: [Money]) -> Money? {
  spec exact = amounts.sum(amount => amount.units)
  claim (result is not none) == (Int.min_value() <= exact <= Int.max_value())
  claim if result is some(sum) { sum.units == exact }

  var units: i128 = 0
  for amount in amounts { units += amount.units }
  Money.units(try Int.of(units))
}
