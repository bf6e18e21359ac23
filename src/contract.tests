import ./helpers { a_contract, a_movement, date }

const general = a_contract()
const arrival = a_movement("2027-01-04")

fn choose(contracts: [Contract], movement: Movement) -> Choice {
  Catalog(contracts).choose(movement)
}

test "a contract for someone or something else doesn't apply" {
  others = [
    Contract { ..general, line: "Coral" },
    Contract { ..general, customer: "Bolt" },
    Contract { ..general, terminal: "South" },
    Contract { ..general, equipment: "20DC" },
  ]

  expect choose(others, arrival) == :no_contract
  expect choose([], arrival) == :no_contract
}

test "a contract has to be in force on the day of discharge, and only then" {
  one_day = Contract { ..general, valid_from: date("2027-01-04"), valid_to: date("2027-01-04") }
  expect choose([one_day], a_movement("2027-01-03")) == :no_contract
  expect choose([one_day], Movement { ..arrival, gate_out: date("2027-03-01") }) == :chosen(0)
  expect choose([one_day], a_movement("2027-01-05")) == :no_contract
}

test "the customer matters most, then the terminal, the equipment and the latest start" {
  later = date("2027-01-02")
  weakest_first = [
    general,
    Contract { ..general, valid_from: later },
    Contract { ..general, equipment: "40HC" },
    Contract { ..general, terminal: "North" },
    Contract { ..general, terminal: "North", equipment: "40HC", valid_from: later },
    Contract { ..general, customer: "Acme" },
  ]

  size = each(1..=6)
  expect choose(weakest_first[..size], arrival) == :chosen(size - 1)
  expect choose(weakest_first[..size].reversed(), arrival) == :chosen(0)
}

test "a tie is reported, unless another contract beats both" {
  special = Contract { ..general, customer: "Acme" }
  expect choose([special, general, special], arrival) == :tie(0, 2)
  expect choose([general, general, special], arrival) == :chosen(2)
}
