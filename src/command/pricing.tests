// What `charges` and `days` print. The example's figures were worked by hand.
import server/scenarios { CommandResult, run_command }
import ./example { edited }
import ./handwritten {
  closed_days_counted, contract, movement, records, separate_terms, shared_terms, tariff,
}
import ../main { with_tool }

with scenarios

test "charges prints each bill by clock and tier" {
  stdout = """
    AZRU1000011 for Bolt under azure-general, 2026-12-14 to 2027-01-05, returned
      inside   4 free, 0 excused, 5 charged
               tier 1: 3 days at 75.00       225.00
               tier 2: 2 days at 150.00      300.00
      outside  3 free, 7 excused, 4 charged
               tier 1: 2 days at 40.00        80.00
               tier 2: 2 days at 92.50       185.00
      total                                  790.00

    AZRU2000022 for Acme under azure-acme, 2026-12-24 to 2027-01-07, still open
      inside   6 free, 0 excused, 0 charged
      outside  4 free, 0 excused, 5 charged
               tier 1: 5 days at 60.00       300.00
      total                                  300.00

    AZRU3000033 for Bolt under azure-general, 2026-12-23 to 2027-01-07, still open
      inside   4 free, 9 excused, 3 charged
               tier 1: 3 days at 75.00       225.00
      outside  0 free, 0 excused, 0 charged
      total                                  225.00

    Total as of 2027-01-07: 1315.00 USD

    """
  with_tool(() => {
    expect run_command("charges records.json --as-of 2027-01-07") == CommandResult { stdout }
  })
}

test "days shows how each day was priced" {
  stdout = """
    Days of AZRU3000033, in USD
    date        clock   day                       amount
    2026-12-23  inside  free                        0.00
    2026-12-24  inside  free                        0.00
    2026-12-25  inside  free                        0.00
    2026-12-26  inside  excused: terminal closed    0.00
    2026-12-27  inside  excused: terminal closed    0.00
    2026-12-28  inside  excused: customs hold       0.00
    2026-12-29  inside  excused: customs hold       0.00
    2026-12-30  inside  excused: customs hold       0.00
    2026-12-31  inside  excused: customs hold       0.00
    2027-01-01  inside  excused: terminal closed    0.00
    2027-01-02  inside  excused: terminal closed    0.00
    2027-01-03  inside  excused: terminal closed    0.00
    2027-01-04  inside  free                        0.00
    2027-01-05  inside  charged: tier 1            75.00

    """
  with_tool(() => {
    expect run_command("days AZRU3000033 records.json --as-of 2027-01-05")
      == CommandResult { stdout }
    expect run_command("days X1 records.json --as-of 2027-01-05")
      == CommandResult { exit_code: 1, stderr: "free-days: X1 has no movement\n" }
  })
}

test "days names an excused day of discharge" {
  input = edited([(`"gate_out_day"`, `"discharge_day": "excused", "gate_out_day"`)])
  with_tool(() => {
    command = "days AZRU2000022 - --as-of 2026-12-24"
    expect run_command(command, input: input).stdout
      .ends_with("2026-12-24  inside  excused: discharge day    0.00\n")
    expect run_command("{command} --json", input: input).stdout
      .contains(`"outcome":"excused","excuse":"discharge_day","amount":0.00`)
  })
}

test "the day of discharge is excused on the outside clock too, and only once if it's closed" {
  terms = separate_terms(
    tariff(1, [(1, 75)]),
    tariff(1, [(1, 40)]),
    `"discharge_day": "excused", "gate_out_day": "outside"`,
  )
  input = records(
    [contract("late", terms)],
    [
      movement("BOX1", "Bolt", "2027-01-04", "2027-01-04", "2027-01-06"),
      movement("BOX1", "Bolt", "2027-01-09"),
    ],
  )
  stdout = """
    Days of BOX1, in USD
    date        clock    day                       amount
    2027-01-04  outside  excused: discharge day      0.00
    2027-01-05  outside  free                        0.00
    2027-01-06  outside  charged: tier 1            40.00
    2027-01-09  inside   excused: terminal closed    0.00
    2027-01-10  inside   excused: terminal closed    0.00
    2027-01-11  inside   free                        0.00
    2027-01-12  inside   charged: tier 1            75.00

    """
  with_tool(() => {
    expect run_command("days BOX1 - --as-of 2027-01-12", input: input) == CommandResult { stdout }
  })
}

test "the day of discharge is excused where closed days are counted" {
  strict = tariff(0, [(1, 50), (2, 90)], closed_days_counted)
  terms = shared_terms(strict, `"discharge_day": "excused"`)
  input = records([contract("strict", terms)], [movement("BOX1", "Bolt", "2027-01-09")])
  stdout = `{"container":"BOX1","currency":"USD","days":[`
    + `{"date":"2027-01-09","side":"inside","outcome":"excused","excuse":"discharge_day",`
    + `"amount":0.00},`
    + `{"date":"2027-01-10","side":"inside","outcome":"charged","tier":1,"amount":50.00},`
    + `{"date":"2027-01-11","side":"inside","outcome":"charged","tier":2,"amount":90.00}]}`
    + "\n"
  with_tool(() => {
    expect run_command("days BOX1 - --as-of 2027-01-11 --json", input: input)
      == CommandResult { stdout }
  })
}
