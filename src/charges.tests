import ./helpers { day, two_tiers }
import ./relief { Calendar }
import ./tariff { Tier }
import ./terms { SeparateTariffs }

fn priced(terms: Terms, span: Span, refusals: [dates.Day] = []) -> Charges {
  calendar = Calendar {}
  price(terms, span, Relief { calendar, holds: [], refusals })
}

test "each clock has a line for each tier that it reached, at its own rates" {
  outside = Tariff { free_days: 1, tiers: [Tier { from_day: 1, rate: 19.99 }] }
  terms = Terms { free_time: :separate(SeparateTariffs { inside: two_tiers(2), outside }) }
  charges = priced(terms, Span { first: 0, gate_out: 4, last: 10 }, refusals: [7, 8])

  expect charges.inside == ClockCharges {
    free_days: 2,
    excused_days: 0,
    charged_days: 3,
    lines: [
      Line { tier: 1, rate: 50, days: 2, amount: 100 },
      Line { tier: 2, rate: 120, days: 1, amount: 120 },
    ],
    amount: 220,
  }

  expect charges.outside == ClockCharges {
    free_days: 1,
    excused_days: 2,
    charged_days: 3,
    lines: [Line { tier: 1, rate: 19.99, days: 3, amount: 59.97 }],
    amount: 59.97,
  }

  expect charges.total == 279.97
}

test "a shared tariff's lines are split at the gate" {
  terms = Terms { free_time: :shared(two_tiers(1)) }
  charges = priced(terms, Span { first: 0, gate_out: 2, last: 4 })

  expect charges.inside.lines == [Line { tier: 1, rate: 50, days: 2, amount: 100 }]
  expect charges.outside.lines == [Line { tier: 2, rate: 120, days: 2, amount: 240 }]
}

test "a container that's back in time has no lines" {
  charges =
    priced(Terms { free_time: :shared(two_tiers(5)) }, Span { first: 0, gate_out: 2, last: 4 })
  expect charges.inside.lines == [] and charges.outside.lines == [] and charges.total == 0
}

test "the highest rate for the longest span doesn't overflow" {
  set_time_limit(120s)
  dearest = Tariff {
    free_days: 0,
    tiers: [Tier { from_day: 1, rate: 10_000_000_000 }],
    closed_days: :counted,
  }

  span = Span { first: day("0000-01-01"), gate_out: 0, last: day("9999-12-31") }
  expect priced(Terms { free_time: :shared(dearest) }, span).total == 36_524_250_000_000_000
}
