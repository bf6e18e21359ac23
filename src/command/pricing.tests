// What `charges` and `days` print. The example's figures were worked by hand.
import server/scenarios { CommandResult, run_command }
import ./example { edited }
import ./handwritten {
  closed_days_counted, contract, flat_rate, movement, records, separate_terms, shared_terms, tariff,
}
import ../main { with_tool }

with scenarios

test "charges prints each bill by clock and tier" {
  stdout = """
    AZRU1000011 for Bolt under azure-general, 2026-12-14 to 2027-01-05, returned
      inside   4 free, 0 excused, 5 charged
               tier 1: 3 days at 75.00       225.00
               tier 2: 2 days at 150.00      300.00
      outside  3 free, 7 excused, 4 charged
               tier 1: 2 days at 40.00        80.00
               tier 2: 2 days at 92.50       185.00
      total                                  790.00

    AZRU2000022 for Acme under azure-acme, 2026-12-24 to 2027-01-07, still open
      inside   6 free, 0 excused, 0 charged
      outside  4 free, 0 excused, 5 charged
               tier 1: 5 days at 60.00       300.00
      total                                  300.00

    AZRU3000033 for Bolt under azure-general, 2026-12-23 to 2027-01-07, still open
      inside   4 free, 9 excused, 3 charged
               tier 1: 3 days at 75.00       225.00
      outside  0 free, 0 excused, 0 charged
      total                                  225.00

    Total as of 2027-01-07: 1315.00 USD

    """
  with_tool(() => {
    expect run_command("charges records.json --as-of 2027-01-07") == CommandResult { stdout }
  })
}

test "each trip is billed under the contract that fitted it best on the day of discharge" {
  input = records(
    [
      contract("general", flat_rate(2, 10)),
      contract("general-2027", flat_rate(2, 20), valid_from: "2027-01-04"),
      contract("reefer", flat_rate(2, 30), `"equipment": "40RF"`),
      contract("south", flat_rate(2, 40), `"terminal": "South"`),
      contract("acme", flat_rate(2, 50), `"customer": "Acme", "valid_to": "2027-01-04"`),
    ],
    [
      movement("BOX1", "Acme", "2027-01-04", terminal: "South", equipment: "40RF"),
      movement("BOX2", "Acme", "2027-01-05", terminal: "South", equipment: "40RF"),
      movement("BOX3", "Bolt", "2027-01-04", equipment: "40RF"),
      movement("BOX4", "Bolt", "2027-01-04"),
      movement("BOX5", "Bolt", "2027-01-01", "2027-01-05", "2027-01-07"),
    ],
  )
  stdout = """
    BOX1 for Acme under acme, 2027-01-04 to 2027-01-10, still open
      inside   2 free, 1 excused, 4 charged
               tier 1: 4 days at 50.00       200.00
      outside  0 free, 0 excused, 0 charged
      total                                  200.00

    BOX2 for Acme under south, 2027-01-05 to 2027-01-10, still open
      inside   2 free, 1 excused, 3 charged
               tier 1: 3 days at 40.00       120.00
      outside  0 free, 0 excused, 0 charged
      total                                  120.00

    BOX3 for Bolt under reefer, 2027-01-04 to 2027-01-10, still open
      inside   2 free, 2 excused, 3 charged
               tier 1: 3 days at 30.00       90.00
      outside  0 free, 0 excused, 0 charged
      total                                  90.00

    BOX4 for Bolt under general-2027, 2027-01-04 to 2027-01-10, still open
      inside   2 free, 2 excused, 3 charged
               tier 1: 3 days at 20.00       60.00
      outside  0 free, 0 excused, 0 charged
      total                                  60.00

    BOX5 for Bolt under general, 2027-01-01 to 2027-01-07, returned
      inside   2 free, 2 excused, 1 charged
               tier 1: 1 day at 10.00        10.00
      outside  0 free, 0 excused, 2 charged
               tier 1: 2 days at 10.00       20.00
      total                                  30.00

    Total as of 2027-01-10: 500.00 USD

    """
  with_tool(() => {
    expect run_command("charges - --as-of 2027-01-10", input: input) == CommandResult { stdout }
  })
}

test "a shared ladder carries on outside, and what happens after the date is left out" {
  ladder = tariff(1, [(1, 60), (4, 92.5)], closed_days_counted)
  refusal = `{"container": "BOX1", "date": "2027-01-08"}`
  input = records(
    [contract("shared", shared_terms(ladder, `"gate_out_day": "outside"`))],
    [
      movement("BOX2", "Bolt", "2027-01-12"),
      movement("BOX1", "Acme", "2027-01-04", "2027-01-07", "2027-01-13"),
    ],
    "\"refusals\": [{refusal}, {refusal}]",
  )
  stdout = `{"as_of":"2027-01-11","currency":"USD","bills":[{"container":"BOX1","customer":"Acme",`
    + `"contract":"shared","discharged":"2027-01-04","through":"2027-01-11","is_open":true,`
    + `"charges":{"inside":{"free_days":1,"excused_days":0,"charged_days":2,"lines":[`
    + `{"tier":1,"rate":60.00,"days":2,"amount":120.00}],"amount":120.00},`
    + `"outside":{"free_days":0,"excused_days":1,"charged_days":4,"lines":[`
    + `{"tier":1,"rate":60.00,"days":1,"amount":60.00},`
    + `{"tier":2,"rate":92.50,"days":3,"amount":277.50}],"amount":337.50},`
    + `"total":457.50}}],"total":457.50}`
    + "\n"
  with_tool(() => {
    expect run_command("charges - --as-of 2027-01-11 --json", input: input)
      == CommandResult { stdout }
  })
}

test "days shows how each day was priced" {
  stdout = """
    Days of AZRU3000033, in USD
    date        clock   day                       amount
    2026-12-23  inside  free                        0.00
    2026-12-24  inside  free                        0.00
    2026-12-25  inside  free                        0.00
    2026-12-26  inside  excused: terminal closed    0.00
    2026-12-27  inside  excused: terminal closed    0.00
    2026-12-28  inside  excused: customs hold       0.00
    2026-12-29  inside  excused: customs hold       0.00
    2026-12-30  inside  excused: customs hold       0.00
    2026-12-31  inside  excused: customs hold       0.00
    2027-01-01  inside  excused: terminal closed    0.00
    2027-01-02  inside  excused: terminal closed    0.00
    2027-01-03  inside  excused: terminal closed    0.00
    2027-01-04  inside  free                        0.00
    2027-01-05  inside  charged: tier 1            75.00

    """
  with_tool(() => {
    expect run_command("days AZRU3000033 records.json --as-of 2027-01-05")
      == CommandResult { stdout }
    expect run_command("days X1 records.json --as-of 2027-01-05")
      == CommandResult { exit_code: 1, stderr: "free-days: X1 has no movement\n" }
  })
}

test "each tariff says which held and closed days are excused, but a refused day always is" {
  in_free_time = `"closed_days": "excused_in_free_time", "held_days": "excused_in_free_time"`
  terms = separate_terms(
    tariff(2, [(1, 75), (2, 150)], in_free_time),
    tariff(0, [(1, 40)], `"held_days": "counted"`),
  )
  input = records(
    [contract("general", terms)],
    [movement("BOX1", "Bolt", "2027-01-08", "2027-01-16", "2027-01-20")],
    `"holds": [{"container": "BOX1", "placed": "2027-01-09", "released": "2027-01-14"}, `
      + `{"container": "BOX1", "placed": "2027-01-16", "released": "2027-01-18"}], `
      + `"refusals": [{"container": "BOX1", "date": "2027-01-10"}, `
      + `{"container": "BOX1", "date": "2027-01-20"}]`,
  )
  stdout = """
    Days of BOX1, in USD
    date        clock    day                       amount
    2027-01-08  inside   free                        0.00
    2027-01-09  inside   excused: customs hold       0.00
    2027-01-10  inside   excused: return refused     0.00
    2027-01-11  inside   excused: customs hold       0.00
    2027-01-12  inside   excused: customs hold       0.00
    2027-01-13  inside   excused: customs hold       0.00
    2027-01-14  inside   excused: customs hold       0.00
    2027-01-15  inside   free                        0.00
    2027-01-16  inside   charged: tier 1            75.00
    2027-01-17  outside  excused: terminal closed    0.00
    2027-01-18  outside  charged: tier 1            40.00
    2027-01-19  outside  charged: tier 1            40.00
    2027-01-20  outside  excused: return refused     0.00

    """
  with_tool(() => {
    expect run_command("days BOX1 - --as-of 2027-01-31", input: input) == CommandResult { stdout }
  })
}

test "days names an excused day of discharge" {
  input = edited([(`"gate_out_day"`, `"discharge_day": "excused", "gate_out_day"`)])
  with_tool(() => {
    command = "days AZRU2000022 - --as-of 2026-12-24"
    expect run_command(command, input: input).stdout
      .ends_with("2026-12-24  inside  excused: discharge day    0.00\n")
    expect run_command("{command} --json", input: input).stdout
      .contains(`"outcome":"excused","excuse":"discharge_day","amount":0.00`)
  })
}

test "the day of discharge is excused on the outside clock too, and only once if it's closed" {
  terms = separate_terms(
    tariff(1, [(1, 75)]),
    tariff(1, [(1, 40)]),
    `"discharge_day": "excused", "gate_out_day": "outside"`,
  )
  input = records(
    [contract("late", terms)],
    [
      movement("BOX1", "Bolt", "2027-01-04", "2027-01-04", "2027-01-06"),
      movement("BOX1", "Bolt", "2027-01-09"),
    ],
  )
  stdout = """
    Days of BOX1, in USD
    date        clock    day                       amount
    2027-01-04  outside  excused: discharge day      0.00
    2027-01-05  outside  free                        0.00
    2027-01-06  outside  charged: tier 1            40.00
    2027-01-09  inside   excused: terminal closed    0.00
    2027-01-10  inside   excused: terminal closed    0.00
    2027-01-11  inside   free                        0.00
    2027-01-12  inside   charged: tier 1            75.00

    """
  with_tool(() => {
    expect run_command("days BOX1 - --as-of 2027-01-12", input: input) == CommandResult { stdout }
  })
}

test "the day of discharge is excused where closed days are counted" {
  strict = tariff(0, [(1, 50), (2, 90)], closed_days_counted)
  terms = shared_terms(strict, `"discharge_day": "excused"`)
  input = records([contract("strict", terms)], [movement("BOX1", "Bolt", "2027-01-09")])
  stdout = `{"container":"BOX1","currency":"USD","days":[`
    + `{"date":"2027-01-09","side":"inside","outcome":"excused","excuse":"discharge_day",`
    + `"amount":0.00},`
    + `{"date":"2027-01-10","side":"inside","outcome":"charged","tier":1,"amount":50.00},`
    + `{"date":"2027-01-11","side":"inside","outcome":"charged","tier":2,"amount":90.00}]}`
    + "\n"
  with_tool(() => {
    expect run_command("days BOX1 - --as-of 2027-01-11 --json", input: input)
      == CommandResult { stdout }
  })
}
