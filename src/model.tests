// Compares the library's four calls with pricing_model.tests and invoicing_model.tests, on
// generated records.
import json
import ./charges
import ./corrections { Correction, correct }
import ../free_days
import ./generated { AnyDay, Customer, Offset, World, on }
import ./invoicing_model { bill_a_day_twice, model_invoices, model_invoices_for, owed, standing }
import ./pricing_model { ModelDay, contract_of, is_back, model_days }
import ./ranking { NextCharge, OpenContainer }
import ./records { Records }
import ./tariff { Money }

fn expect_same(actual: charges.ClockCharges, days: [ModelDay]) {
  charged = days.filter(day => day.kind == "charged")
  expect actual.free_days == days.count(day => day.kind == "free")
  expect actual.excused_days == days.count(day => day.kind == "excused")
  expect actual.charged_days == charged.size
  expect actual.amount.units == days.sum(day => day.cents)
  expect actual.lines.map(line => (line.tier, line.days, line.rate.units, line.amount.units))
    == charged.group_by(day => day.tier).map((tier, group) => {
      (tier, group.size, group[0].cents, group.sum(day => day.cents))
    })
}

test "the statement agrees with the model" (world: World, as_of: AnyDay) {
  records = world.records()
  today = on(as_of)
  statement = free_days.charges(records, today)
  begun = records.movements.filter(movement => movement.discharged <= today)
  expect statement.bills.size == begun.size

  var cents = 0
  for index, movement in begun {
    days = model_days(records, movement, today, last: today)
    bill = statement.bills[index]
    expect bill.container == movement.container and bill.customer == movement.customer
    expect bill.contract == contract_of(records, movement).id
    expect bill.discharged == days[0].date and bill.through == days[days.size - 1].date
    expect bill.is_open == not is_back(movement, today)
    expect_same(bill.charges.inside, days.filter(day => day.side is :inside))
    expect_same(bill.charges.outside, days.filter(day => day.side is :outside))
    cents += days.sum(day => day.cents)
  }

  expect statement.total.units == cents
}

test "the ranking agrees with the model" (world: World, as_of: AnyDay) {
  records = world.records()
  today = on(as_of)
  var expected = List<OpenContainer>()
  for movement in records.movements {
    if movement.discharged > today or is_back(movement, today) { continue }

    days = model_days(records, movement, today, last: on(as_of + 60))
    ahead = days.filter(day => day.date > today)
    expected.push(OpenContainer {
      container: movement.container,
      customer: movement.customer,
      side: ahead[0].side,
      so_far: Money.units(days.filter(day => day.date <= today).sum(day => day.cents)),
      next_day: Money.units(ahead[0].cents),
      next_charge: ahead
        .first_where(day => day.cents > 0)
        .map(day => NextCharge { date: day.date, amount: Money.units(day.cents) }),
    })
  }

  // Sorts are stable, so the rule that matters most goes last.
  expected.sort_by(row => row.container)
  expected.sort_by(row => -row.so_far.units)
  expected.sort_by(row => -(row.next_charge?.amount else 0).units)
  expected.sort_by(row => row.next_charge?.date else today)
  expected.sort_by(row => row.next_charge is none)
  expected.sort_by(row => -row.next_day.units)
  expect free_days.rank(records, today).containers == expected
}

test "a diary agrees with the model" (world: World, as_of: AnyDay) {
  records = world.records()
  today = on(as_of)
  for container, movements in records.movements.group_by(movement => movement.container) {
    days = free_days.days(records, today, container).days.map(day => ModelDay {
      date: day.date,
      side: day.side,
      kind: day.outcome.name,
      excuse: day.excuse?.name else "",
      tier: day.tier else 0,
      cents: day.amount.units,
    })

    expected = movements.flat_map(movement => model_days(records, movement, today, last: today))
    expect days == expected.sorted_by(day => day.date)
  }
}

type Rounds = List<(Offset, Correction?)> where it.size <= 6

test "each round of invoices agrees with the model, and settles all that's owed" (
  world: World,
  rounds: Rounds,
) {
  var records = world.records(), offset = 0
  for (wait, correction) in rounds {
    if correction is some(news) { correct(edit records, news) }
    offset += wait
    today = on(offset)

    issued = free_days.invoice(records, today)
    expect issued.invoices == model_invoices(records, today)
    expect issued.total == issued.invoices.sum(own => own.total)

    // They're copied in as JSON, and in another order.
    records.invoices = (records.invoices + issued.invoices).reversed()
    records = Records.from_json(json.encode(records))
    expect standing(records.invoices) == owed(records, today)
    expect free_days.invoice(records, today).invoices == []

    uninvoiced = Records { ..records, invoices: [] }
    statement = free_days.charges(records, today)
    expect statement == free_days.charges(uninvoiced, today)
    expect free_days.rank(records, today) == free_days.rank(uninvoiced, today)
    for movement in records.movements {
      expect free_days.days(records, today, movement.container)
        == free_days.days(uninvoiced, today, movement.container)
    }

    for customer in ["acme", "bolt"] {
      expect records.invoices.filter(own => own.customer == customer).sum(own => own.total)
        == statement.bills.filter(bill => bill.customer == customer).sum(bill => bill.charges.total)
    }
  }
}

type Named = List<Customer> where it.size <= 3
type NamedRounds = List<(Offset, Correction?, Named)> where it.size <= 6

test "rounds for named customers agree with the model, and a run for everyone settles the rest" (
  world: World,
  rounds: NamedRounds,
) {
  var records = Records { ..world.records(), customers: ["acme", "bolt"] }, offset = 0
  for (wait, correction, named) in rounds {
    if correction is some(news) { correct(edit records, news) }
    offset += wait
    today = on(offset)
    names = named.map(customer => Text(customer.name))

    expected = model_invoices_for(names, records, today)
    if bill_a_day_twice(records.invoices + expected) {
      expect free_days.invoice(
        records, today, names,
      ) fails free_days.CannotInvoice.invoiced_to_another(_, _, other) and not names.has(other)
      continue
    }

    issued = free_days.invoice(records, today, names)
    expect issued.invoices == expected
    expect issued.total == expected.sum(own => own.total)

    records.invoices += issued.invoices
    expect free_days.invoice(records, today, names).invoices == []
  }

  records.invoices += free_days.invoice(records, on(offset + 1)).invoices
  expect standing(records.invoices) == owed(records, on(offset + 1))
}
