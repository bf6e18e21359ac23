// The library's entry points. Each one prices the records as they stood at the end of `as_of`, and
// fails with InvalidRecords if they disagree with each other or leave a movement without terms.

pub module

import json { Json }
import time { Date }
import ./src/bill
import ./src/charges as pricing
import ./src/clock
import ./src/consistency
import ./src/contract
import ./src/diary
import ./src/invoice as issued
import ./src/invoicing
import ./src/movement
import ./src/owed
import ./src/problem
import ./src/ranking
import ./src/records as input
import ./src/relief
import ./src/settlement
import ./src/tally
import ./src/tariff
import ./src/terms
import ./src/trip

// What a caller supplies.
pub type Records = input.Records
pub type Hold = input.Hold
pub type Refusal = input.Refusal
pub type Invoice = issued.Invoice
pub type InvoiceNumber = issued.InvoiceNumber
pub type InvoiceLine = issued.InvoiceLine
pub type Movement = movement.Movement
pub type ContainerNumber = movement.ContainerNumber
pub type Calendar = relief.Calendar
pub type Weekday = relief.Weekday
pub type Contract = contract.Contract
pub type Terms = terms.Terms
pub type FreeTime = terms.FreeTime
pub type SeparateTariffs = terms.SeparateTariffs
pub type Side = terms.Side
pub type DischargeDay = terms.DischargeDay
pub type Tariff = tariff.Tariff
pub type Treatment = tariff.Treatment
pub type DayCount = tariff.DayCount
pub type Tiers = tariff.Tiers
pub type Tier = tariff.Tier
pub type Rate = tariff.Rate
pub type Money = tariff.Money
pub type Today = ranking.Today

// The parts of the answers.
pub type Bill = bill.Bill
pub type Charges = pricing.Charges
pub type ClockCharges = pricing.ClockCharges
pub type Line = pricing.Line
pub type OpenContainer = ranking.OpenContainer
pub type NextCharge = ranking.NextCharge
pub type PricedDay = diary.PricedDay
pub type Outcome = diary.Outcome
pub type Excuse = clock.Excuse

// Why a call fails.
pub type InvalidRecords = trip.InvalidRecords
pub type Problem = problem.Problem
pub type NameKind = problem.NameKind
pub type LineFault = problem.LineFault
pub type Fee = tally.Fee
pub type TotalTooLarge = bill.TotalTooLarge
pub type CannotInvoice = invoicing.CannotInvoice

pub data Statement is Json { as_of: Date, currency: Text, bills: List<Bill>, total: Money }

// Returns a bill for each movement that had begun, in the order of the records.
pub fn charges(records: Records, as_of: Date) -> Statement fails InvalidRecords | TotalTooLarge {
  claim never panics
  claim (fails trip.InvalidRecords) == not trip.can_be_priced(records)
  claim if succeeds {
    result.as_of == as_of
      and result.currency == records.currency
      and bill.are_for(result.bills, trip.match_up(records), as_of)
      and result.total.units == bill.amount_of(result.bills)
  }

  claim if fails bill.TotalTooLarge(_) {
    bill.amount_of(bill.for_trips(trip.match_up(records), as_of)) > Int.max_value()
  }

  bills = bill.for_trips(trip.match_up(records), as_of)
  Statement { as_of, currency: records.currency, total: bill.total(bills), bills }
}

pub data Ranking is Json { as_of: Date, currency: Text, containers: List<OpenContainer> }

// Returns the containers that aren't back yet, starting with the one whose next day costs most.
pub fn rank(records: Records, as_of: Today) -> Ranking fails InvalidRecords {
  claim never panics
  claim succeeds == trip.can_be_priced(records)
  claim if succeeds {
    result.as_of == as_of
      and result.currency == records.currency
      and ranking.are_for(result.containers, trip.match_up(records), as_of)
      and ranking.are_in_order(result.containers)
  }

  containers = ranking.rank(trip.match_up(records), as_of)
  Ranking { as_of, currency: records.currency, containers }
}

pub data Diary is Json { container: Text, currency: Text, days: List<PricedDay> }

pub data UnknownContainer { container: Text }

pub UnknownContainer is Shown {
  fn text(self) -> Text { "{@container} has no movement" }
}

// Returns every day of every trip that one container had begun, in order of date.
pub fn days(records: Records, as_of: Date, container: Str) -> Diary
    fails InvalidRecords | UnknownContainer {
  claim never panics
  claim (fails trip.InvalidRecords) == not trip.can_be_priced(records)
  claim succeeds
    == (trip.can_be_priced(records) and consistency.is_known(container, records.movements))
  claim if succeeds {
    result.container == container
      and result.currency == records.currency
      and diary.are_for_all(
        result.days,
        trip.of_container(trip.match_up(records), container),
        as_of,
      )
  }

  var trips = trip.match_up(records)
  trips.retain(matched => matched.movement.container == container)
  if trips.is_empty() { fail UnknownContainer { container } }

  Diary { container, currency: records.currency, days: diary.for_trips(trips, as_of) }
}

pub data NewInvoices is Json { as_of: Date, currency: Text, invoices: List<Invoice>, total: Money }

// Returns the invoices that charge what's owed and isn't on record, and credit what's on record and
// isn't owed. It keeps nothing, so add them to `records.invoices` before the next call.
// If `customers` is given, even as an empty list, only they are invoiced.
pub fn invoice(records: Records, as_of: Date, customers: List<Text>? = none) -> NewInvoices
    fails InvalidRecords | CannotInvoice {
  claim never panics
  claim (fails trip.InvalidRecords) == not trip.can_be_priced(records)
  claim (fails invoicing.CannotInvoice.unknown_customers(_))
    == (trip.can_be_priced(records) and not settlement.are_known(customers, records))
  claim (fails invoicing.CannotInvoice.later_invoice(_, _))
    == (trip.can_be_priced(records)
      and settlement.are_known(customers, records)
      and any earlier in records.invoices { as_of < earlier.date })
  claim if succeeds {
    result.as_of == as_of
      and result.currency == records.currency
      and settlement.are_right(
        result.invoices,
        records.invoices,
        trip.match_up(records),
        as_of,
        customers,
      )
      and (every new in result.invoices { new.currency == records.currency })
      and result.total.units == result.invoices.sum(new => new.total.units)
  }

  claim if fails invoicing.CannotInvoice.unknown_customers(unknown) {
    customers is some(names) and every name: Text {
      unknown.has(name) == (names.has(name) and not settlement.is_a_customer(name, records))
    }
  }

  claim if fails invoicing.CannotInvoice.invoiced_to_another(container, date, customer) {
    any fee: Fee {
      fee.container == container
        and fee.customer == customer
        and settlement.is_in_the_way(
          fee,
          date.day_number(),
          records.invoices,
          trip.match_up(records),
          as_of,
          customers,
        )
    }
  }

  claim if fails invoicing.CannotInvoice.number_too_large {
    any earlier in records.invoices { settlement.is_near_the_end(earlier.number) }
  }

  claim if fails invoicing.CannotInvoice.invoice_too_large(customer) {
    settlement.is_chosen(customer, customers)
      and not settlement.fits(
        owed.billed_to(customer, trip.match_up(records), as_of)
          - settlement.invoiced_to(customer, records.invoices)
      )
  }

  claim if fails invoicing.CannotInvoice.total_too_large {
    not settlement.fits(
      invoicing.issue(trip.match_up(records), records.invoices, as_of, records.currency, customers)
        .sum(new => new.total.units)
    )
  }

  trips = trip.match_up(records)
  if customers is some(names) { invoicing.check_names(names, records) }

  invoices = invoicing.issue(trips, records.invoices, as_of, records.currency, customers)
  NewInvoices { as_of, currency: records.currency, total: invoicing.total(invoices), invoices }
}
