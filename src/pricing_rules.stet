// The rules that are proved of `charges`, `rank` and `days`, in terms of the records that they're
// given. See also clock_rules.stet for one trip's clocks, and invoicing_rules.stet for `invoice`.
part proofs/pricing_rules

import time { Date }
import ./bill { Bill }
import ./clock_rules
import ./consistency { are_apart }
import ./contract { Contract }
import ./dates { Day }
import ./diary { Figure, PricedDay }
import ../free_days
import ./movement { Movement }
import ./ranking { OpenContainer, Today }
import ./records { Hold, Records, Refusal }
import ./timeline { Span }
import ./trip { Trip }

spec fn begun(movements: [Movement], as_of: Date) -> [Movement] {
  movements.filter(movement => movement.has_begun(as_of))
}

// Says whether there's a bill for each of these movements, in order, and no other.
spec fn are_one_each(bills: [Bill], movements: [Movement], as_of: Date) -> Bool {
  bills.size == movements.size and every i, bill in bills {
    bill.container == movements[i].container
      and bill.discharged == movements[i].discharged
      and bill.through == movements[i].last_day(as_of)
      and bill.has_every_day()
  }
}

pub proof fn each_begun_trip_is_billed_once(records: Records, as_of: Date) {
  claim if free_days.charges(records, as_of) returns statement {
    are_one_each(statement.bills, begun(records.movements, as_of), as_of)
  }

  if free_days.charges(records, as_of) returns statement {
    bills_follow_movements(statement.bills, trip.match_up(records), records.movements, as_of)
  }
}

spec fn share_no_day(bills: [Bill]) -> Bool {
  every j, b in bills {
    every a in bills[..j] {
      if a.container == b.container { a.through < b.discharged or b.through < a.discharged }
    }
  }
}

pub proof fn no_day_is_on_two_bills(records: Records, as_of: Date) {
  claim if free_days.charges(records, as_of) returns statement { share_no_day(statement.bills) }

  if free_days.charges(records, as_of) returns statement {
    each_begun_trip_is_billed_once(records, as_of)
    stay_apart(records.movements, movement => movement.has_begun(as_of))
    bills_are_apart(statement.bills, begun(records.movements, as_of), as_of)
  }
}

spec fn open_containers(movements: [Movement], as_of: Date) -> [Text] {
  movements
    .filter(movement => movement.is_under_way(as_of))
    .map(movement => Text(movement.container))
}

pub proof fn each_open_container_is_ranked_once(records: Records, as_of: Today) {
  claim if free_days.rank(records, as_of) returns ranked {
    is_permutation(
      ranked.containers.map(row => row.container),
      open_containers(records.movements, as_of),
    ) and ranked.containers.all_distinct(row => row.container)
  }

  if free_days.rank(records, as_of) returns ranked {
    spec trips = trip.match_up(records)
    prove trips.map(trip => trip.movement) == records.movements
    open_trips(trips, as_of)
    stay_apart(records.movements, movement => movement.is_under_way(as_of))
    one_open_trip_each(records.movements.filter(movement => movement.is_under_way(as_of)), as_of)
    permutation_distinct(
      ranked.containers.map(row => row.container),
      open_containers(records.movements, as_of),
      container => container,
    )
  }
}

// Says whether the days between each of the container's bills' dates add up to that bill, and
// whether there are no other days.
spec fn add_up(days: [PricedDay], bills: [Bill], container: Str) -> Bool {
  (every bill in bills {
    if bill.container == container { add_up_to(days, bill) }
  })
    and every day in days {
      any bill in bills {
        bill.container == container and bill.discharged <= day.date <= bill.through
      }
    }
}

spec fn add_up_to(days: [PricedDay], bill: Bill) -> Bool {
  own_days = diary.between(days, bill.discharged, bill.through)
  own_days.sum(day => day.amount.units) == bill.charges.total.units
    and every figure: Figure { figure.of_days(own_days) == figure.of_charges(bill.charges) }
}

pub proof fn days_add_up_to_the_bills(records: Records, as_of: Date, container: Str) {
  claim if free_days.charges(records, as_of) returns statement
      and free_days.days(records, as_of, container) returns listing {
    add_up(listing.days, statement.bills, container)
  }

  if free_days.charges(records, as_of) returns statement
      and free_days.days(records, as_of, container) returns listing {
    all_add_up(listing.days, statement.bills, trip.match_up(records), container, as_of)
  }
}

// Says whether the trip and its contract have only names that are on the lists that were given.
spec fn has_listed_names(trip: Trip, records: Records) -> Bool {
  (if records.customers is some(names) {
    names.has(trip.movement.customer)
      and if trip.contract.customer is some(name) { names.has(name) }
  })
    and (if records.equipment is some(names) {
      names.has(trip.movement.equipment)
        and if trip.contract.equipment is some(name) { names.has(name) }
    })
    and if records.shipping_lines is some(names) {
      names.has(trip.movement.line) and names.has(trip.contract.line)
    }
}

// Each of the library's calls claims that its answer is for these trips.
pub proof fn only_listed_names_are_priced(records: Records) {
  claim if trip.match_up(records) returns trips {
    every matched in trips { has_listed_names(matched, records) }
  }
}

// A contract under a misspelled name would fit no trip, so the claim above would never meet it.
pub proof fn no_contract_is_lost_to_an_unlisted_name(records: Records, contract: Contract) {
  require records.contracts.has(contract)
  claim if trip.can_be_priced(records) {
    (if records.shipping_lines is some(names) { names.has(contract.line) })
      and (if records.customers is some(names) and contract.customer is some(name) {
        names.has(name)
      })
      and (if records.equipment is some(names) and contract.equipment is some(name) {
        names.has(name)
      })
      and if contract.terminal is some(name) { records.terminals.has(name) }
  }
}

spec fn was_refused(records: Records, container: Str, date: Date) -> Bool {
  any refusal in records.refusals { refusal.container == container and refusal.date == date }
}

// Since the days add up to the bills, no bill charges for a refused day either.
pub proof fn every_refusal_is_honored(records: Records, as_of: Date, container: Str) {
  claim if free_days.days(records, as_of, container) returns listing {
    every day in listing.days {
      day.is_refused() == was_refused(records, container, day.date)
    }
  }

  if free_days.days(records, as_of, container) returns listing {
    spec trips = trip.match_up(records)
    prove every day in listing.days {
      every i, matched in trips {
        matched.refusals.has(day.date.day_number())
          == was_refused(records, matched.movement.container, day.date)
      }
    } by {
      has_own_refusals(matched, records.movements[i], records, day.date)
    }
  }
}

// No refusal is passed over. Once its date has come, that day is on a trip and is excused.
pub proof fn every_refusal_excuses_a_day(records: Records, as_of: Date, refusal: Refusal) {
  require records.refusals.has(refusal), refusal.date <= as_of
  claim if trip.can_be_priced(records) {
    free_days.days(records, as_of, refusal.container) returns listing
      and any day in listing.days { day.date == refusal.date and day.is_refused() }
  }

  if free_days.days(records, as_of, refusal.container) returns listing {
    every_refusal_is_honored(records, as_of, refusal.container)
    spec trips = trip.match_up(records)
    prove every i, movement in records.movements {
      if consistency.has_day(movement, refusal.container, refusal.date) {
        any day in listing.days { day.date == refusal.date }
      }
    } by {
      has_each_date(listing.days, trips[i], refusal.date, as_of)
    }
  }
}

// Says whether the container left the terminal or came back on one of these days.
spec fn moves_between(first: Date, last: Date, container: Str, movements: [Movement]) -> Bool {
  any movement in movements {
    movement.container == container and has_move(movement, first, last)
  }
}

spec fn has_move(movement: Movement, first: Date, last: Date) -> Bool {
  (movement.gate_out is some(left) and first <= left <= last)
    or (movement.returned is some(back) and first <= back <= last)
}

// Says whether the records show that the container was still held on this date, either by a later
// release or because it hasn't moved since.
spec fn was_held(records: Records, container: Str, date: Date) -> Bool {
  any hold in records.holds {
    hold.container == container and hold.placed <= date and match hold.released {
      some(released) => date <= released
      none => not moves_between(hold.placed, date, container, records.movements)
    }
  }
}

// Since the days add up to the bills, no bill loses a day to a hold that's over.
pub proof fn only_held_days_are_excused_as_held(records: Records, as_of: Date, container: Str) {
  claim if free_days.days(records, as_of, container) returns listing {
    every day in listing.days {
      if day.excuse == :customs_hold { was_held(records, container, day.date) }
    }
  }

  if free_days.days(records, as_of, container) returns listing {
    spec trips = trip.match_up(records)
    prove every day in listing.days {
      every i, matched in trips {
        if matched.relief().has_hold_on(day.date.day_number()) {
          was_held(records, matched.movement.container, day.date)
        }
      }
    } by {
      has_real_holds(matched, records.movements[i], records, day.date)
    }
  }
}

// Says whether the bill has this date of this container.
spec fn has_day(bill: Bill, container: Str, date: Date) -> Bool {
  bill.container == container and bill.discharged <= date <= bill.through
}

// Any two billed days of a hold are on one bill, so it can't excuse another customer's.
pub proof fn a_hold_excuses_one_trip_at_most(
  records: Records,
  as_of: Date,
  hold: Hold,
  first: Date,
  last: Date,
) {
  require records.holds.has(hold), hold.placed <= first <= last <= (hold.released else last)
  claim if free_days.charges(records, as_of) returns statement {
    every i, a in statement.bills {
      every j, b in statement.bills {
        if has_day(a, hold.container, first) and has_day(b, hold.container, last) { i == j }
      }
    }
  }

  if free_days.charges(records, as_of) returns statement {
    spec billed = begun(records.movements, as_of)
    each_begun_trip_is_billed_once(records, as_of)
    prove every i, bill in statement.bills {
      if has_day(bill, hold.container, first) or has_day(bill, hold.container, last) {
        consistency.covers_a_day(hold, billed[i])
      }
    }

    covers_one_at_most(hold, records.movements, as_of)
  }
}

// Says whether `more` is `less`, perhaps with further refusals, holds and closures.
spec fn reports_more(more: Records, less: Records) -> Bool {
  more.contracts == less.contracts
    and more.movements == less.movements
    and (every refusal in less.refusals { more.refusals.has(refusal) })
    and (every hold in less.holds { more.holds.has(hold) })
    and every name, calendar in less.terminals {
      more.terminals.get(name) is some(other) and every day: Day {
        if calendar.closes(day) { other.closes(day) }
      }
    }
}

spec fn are_no_larger(after: [Bill], before: [Bill]) -> Bool {
  after.size == before.size
    and every i, bill in after { bill.charges.total <= before[i].charges.total }
}

pub proof fn a_report_never_raises_a_bill(more: Records, less: Records, as_of: Date) {
  require reports_more(more, less)
  claim if free_days.charges(more, as_of) returns after
      and free_days.charges(less, as_of) returns before {
    are_no_larger(after.bills, before.bills)
  }

  if free_days.charges(more, as_of) returns after
      and free_days.charges(less, as_of) returns before {
    spec a = trip.match_up(more)
    spec b = trip.match_up(less)
    prove every i in 0..a.size { has_more_relief(a[i], b[i]) } by {
      gets_more_relief(a[i], b[i], less.movements[i], more, less)
    }

    all_cost_no_more(after.bills, before.bills, a, b, as_of)
  }
}

// Says whether this row is for an open bill of today's, and says what tomorrow's bill adds to it.
spec fn comes_true(row: OpenContainer, today: [Bill], tomorrow: [Bill]) -> Bool {
  any now in today {
    any next in tomorrow { foretells(row, now, next) }
  }
}

spec fn foretells(row: OpenContainer, now: Bill, next: Bill) -> Bool {
  now.container == row.container
    and now.is_open
    and next.container == row.container
    and next.discharged == now.discharged
    and row.so_far == now.charges.total
    and row.next_day.units == next.charges.total.units - now.charges.total.units
}

spec fn leaves_on(date: Date, container: Str, movements: [Movement]) -> Bool {
  any movement in movements {
    movement.container == container and movement.gate_out == date
  }
}

// Unless the container leaves the terminal tomorrow, the next day is what tomorrow's bill adds.
pub proof fn the_ranking_comes_true(records: Records, today: Today, tomorrow: Date) {
  require tomorrow.day_number() == today.day_number() + 1
  claim if free_days.rank(records, today) returns ranked
      and free_days.charges(records, today) returns now
      and free_days.charges(records, tomorrow) returns next {
    every row in ranked.containers {
      leaves_on(tomorrow, row.container, records.movements)
        or comes_true(row, now.bills, next.bills)
    }
  }

  if free_days.rank(records, today) returns ranked
      and free_days.charges(records, today) returns now
      and free_days.charges(records, tomorrow) returns next {
    spec trips = trip.match_up(records)
    prove every row in ranked.containers {
      every matched in trips {
        if row.is_for(matched, today) and matched.movement.gate_out != tomorrow {
          comes_true(row, now.bills, next.bills)
        }
      }
    } by {
      row_comes_true(row, matched, trips, now.bills, next.bills, today, tomorrow)
    }
  }
}

// The same for one trip. The claim above says nothing if a statement's total is too large to hold,
// though `rank` still answers then, so this one isn't covered by it.
pub proof fn forecast_comes_true(trip: Trip, today: Today, tomorrow: Date) {
  require tomorrow.day_number() == today.day_number() + 1
  require not (trip.movement.gate_out is some(left) and left.day_number() == tomorrow.day_number())

  claim if ranking.if_open(trip, today) is some(open) {
    bill.for_trip(trip, today) is some(now)
      and bill.for_trip(trip, tomorrow) is some(next)
      and open.container == now.container
      and open.so_far == now.charges.total
      and open.next_day.units == next.charges.total.units - now.charges.total.units
  }
}

// Says whether a later bill has grown as the row's next charge says, as far as that looks ahead.
spec fn grows_as_foretold(row: OpenContainer, later: Bill, today: Date) -> Bool {
  growth = later.charges.total.units - row.so_far.units
  match row.next_charge {
    none => if later.through.day_number() <= today.day_number() + 60 { growth == 0 }
    some(charge) => (if later.through < charge.date { growth == 0 })
      and (if later.through == charge.date { growth == charge.amount.units and growth > 0 })
  }
}

spec fn charge_comes_true(row: OpenContainer, bills: [Bill], today: Date, later: Date) -> Bool {
  any bill in bills {
    bill.container == row.container
      and bill.discharged <= today
      and bill.through == later
      and grows_as_foretold(row, bill, today)
  }
}

// `later` is any date from `tomorrow` on.
pub proof fn the_next_charge_comes_true(
  records: Records,
  today: Today,
  tomorrow: Date,
  later: Date,
) {
  require tomorrow.day_number() == today.day_number() + 1, tomorrow <= later
  claim if free_days.rank(records, today) returns ranked
      and free_days.charges(records, later) returns statement {
    every row in ranked.containers {
      moves_between(tomorrow, later, row.container, records.movements)
        or charge_comes_true(row, statement.bills, today, later)
    }
  }

  if free_days.rank(records, today) returns ranked
      and free_days.charges(records, later) returns statement {
    spec trips = trip.match_up(records)
    prove every row in ranked.containers {
      every matched in trips {
        if row.is_for(matched, today) and not has_move(matched.movement, tomorrow, later) {
          charge_comes_true(row, statement.bills, today, later)
        }
      }
    } by {
      row_foretells_a_charge(row, matched, trips, statement.bills, today, tomorrow, later)
    }
  }
}
