// Lemmas for the claims in invoicing.stet.
part of invoicing

pub spec fn add_up_and_charge_once(invoices: [Invoice]) -> Bool {
  consistency.charge_once_at_most(invoices)
    and every issued in invoices { issued.has_right_figures() }
}

spec fn shows(line: InvoiceLine, customer: Text, run: Run) -> Bool {
  settlement.fee_of(line, customer) == run.fee
    and line.first.day_number() == run.first
    and line.last.day_number() == run.last
    and consistency.sign_of(line) == run.times
    and line.days == run.days()
    and consistency.adds_up(line, line.last)
}

// Says whether the invoice has just its customer's runs.
spec fn is_for(issued: Invoice, runs: [Run]) -> Bool {
  opaque
  has_runs(issued.lines, issued.customer, runs)
    and issued.total.units == tally.amount(runs, issued.customer)
}

spec fn has_runs(lines: [InvoiceLine], customer: Text, runs: [Run]) -> Bool {
  (every line in lines {
    any run in runs { shows(line, customer, run) }
  })
    and every fee: Fee {
      every day: Int {
        times_on(lines, customer, fee, day)
          == if fee.customer == customer { tally.count(runs, fee, day) } else { 0 }
      }
    }
}

spec fn are_for(invoices: [Invoice], runs: [Run]) -> Bool {
  (every issued in invoices { is_for(issued, runs) })
    and (every customer: Text {
      invoiced_to(customer, invoices) == tally.amount(runs, customer)
    })
    and every fee: Fee {
      every day: Int {
        times_invoiced(invoices, fee, day) == tally.count(runs, fee, day)
      }
    }
}

spec fn runs_for(customer: Text, runs: [Run]) -> [Run] {
  runs.filter(run => run.fee.customer == customer)
}

proof fn only_their_own(customer: Text, runs: [Run]) {
  claim tally.amount(runs_for(customer, runs), customer) == tally.amount(runs, customer)
  claim every issued: Invoice {
    if issued.customer == customer and is_for(issued, runs_for(customer, runs)) {
      is_for(issued, runs)
    }
  }

  prove every fee: Fee {
    every day: Int {
      if fee.customer == customer {
        tally.count(runs_for(customer, runs), fee, day) == tally.count(runs, fee, day)
      }
    }
  }
}

proof fn lines_match_runs(
  sorted: [InvoiceLine],
  lines: [InvoiceLine],
  customer: Text,
  runs: [Run],
) {
  require is_permutation(sorted, lines), lines.size == runs.size
  require every i, line in lines { shows(line, customer, runs[i]) }
  claim has_runs(sorted, customer, runs)
  claim sorted.sum(line => line.amount.units) == tally.amount(runs, customer)

  prove lines.sum(line => line.amount.units) == tally.amount(runs, customer)
  prove has_runs(lines, customer, runs)
}

spec fn have_own_customers(invoices: [Invoice]) -> Bool {
  every j, later in invoices {
    every i in 0..j { invoices[i].customer != later.customer }
  }
}

proof fn one_each(invoices: [Invoice], runs: [Run]) {
  require have_own_customers(invoices), every issued in invoices { is_for(issued, runs) }
  require every run in runs {
    any issued in invoices { issued.customer == run.fee.customer }
  }

  claim are_for(invoices, runs)

  prove every fee: Fee {
    every day: Int {
      times_invoiced(invoices, fee, day) == tally.count(runs, fee, day)
    }
  }
}

proof fn lines_are_longest(invoices: [Invoice], runs: [Run]) {
  require are_for(invoices, runs), every run in runs { run.is_longest_in(runs) }
  claim settlement.have_longest_lines(invoices)
}

// Says whether `own` has all of the named customers' runs, and no others.
spec fn are_just_for(names: [Text], own: [Run], runs: [Run]) -> Bool {
  tally.are_single(own)
    and (every run in own { names.has(run.fee.customer) and run.is_longest_in(own) })
    and (every customer: Text {
      tally.amount(own, customer)
        == if names.has(customer) { tally.amount(runs, customer) } else { 0 }
    })
    and every fee: Fee {
      every day: Int {
        tally.count(own, fee, day)
          == if names.has(fee.customer) { tally.count(runs, fee, day) } else { 0 }
      }
    }
}

spec fn holds_up_a_charge(credit: Fee, day: Int, runs: [Run], names: [Text]) -> Bool {
  not names.has(credit.customer) and tally.count(runs, credit, day) < 0 and any charge: Fee {
    names.has(charge.customer)
      and charge.container == credit.container
      and tally.count(runs, charge, day) > 0
  }
}

proof fn just_the_named(names: [Text], own: [Run], runs: [Run]) {
  require tally.are_single(runs), every run in runs { run.is_longest_in(runs) }
  require own == runs.filter(run => names.has(run.fee.customer))
  claim are_just_for(names, own, runs)

  prove every fee: Fee {
    every day: Int {
      tally.count(own, fee, day)
        == if names.has(fee.customer) { tally.count(runs, fee, day) } else { 0 }
    }
  }
}

proof fn nothing_is_held_up(runs: [Run], names: [Text]) {
  require every charge in runs {
    every credit in runs {
      if charge.times > 0
          and names.has(charge.fee.customer)
          and credit.times < 0
          and not names.has(credit.fee.customer) {
        not tally.overlap(charge, credit)
      }
    }
  }

  claim every fee: Fee {
    every day: Int { not holds_up_a_charge(fee, day, runs, names) }
  }
}
