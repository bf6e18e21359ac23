// What `invoice` charges and credits in a run for everyone.
import server/scenarios { CommandResult, run_command }
import ./example { adding, edited, first_invoices, with_fields }
import ./handwritten { contract, flat_rate, in_dollars, invoice_json, movement, records }
import ./january { acme_january, bolt_january, invoiced, invoiced_contracts, january_movements }
import ../main { with_tool }

with scenarios

test "invoice prints the two months in README.md" {
  december = """
    Invoice 1 for Bolt, 2026-12-31
    container    clock    first       last        tier  days    rate  amount
    AZRU1000011  inside   2026-12-18  2026-12-20     1     3   75.00  225.00
    AZRU1000011  inside   2026-12-21  2026-12-22     2     2  150.00  300.00
    AZRU1000011  outside  2026-12-28  2026-12-28     1     1   40.00   40.00
    AZRU1000011  outside  2026-12-31  2026-12-31     1     1   40.00   40.00
    total                                                             605.00

    Total as of 2026-12-31: 605.00 USD

    """
  january = """
    Invoice 2 for Acme, 2027-01-31
    container    clock    first       last        tier  days    rate   amount
    AZRU2000022  outside  2027-01-03  2027-01-07     1     5   60.00   300.00
    AZRU2000022  outside  2027-01-08  2027-01-31     2    24  110.00  2640.00
    total                                                             2940.00

    Invoice 3 for Bolt, 2027-01-31
    container    clock    first       last        tier  days    rate   amount
    AZRU1000011  outside  2026-12-28  2026-12-28     1    -1   40.00   -40.00
    AZRU1000011  outside  2027-01-04  2027-01-04     1     1   40.00    40.00
    AZRU1000011  outside  2027-01-05  2027-01-05     2     1   92.50    92.50
    AZRU3000033  inside   2027-01-05  2027-01-07     1     3   75.00   225.00
    AZRU3000033  inside   2027-01-08  2027-01-31     2    24  150.00  3600.00
    total                                                             3917.50

    Total as of 2027-01-31: 6857.50 USD

    """
  with_tool(() => {
    expect run_command("invoice records.json --as-of 2026-12-31")
      == CommandResult { stdout: december }

    late = adding("refusals", `{"container": "AZRU1000011", "date": "2026-12-28"}`)
    input = edited([first_invoices("2026-12-31", total: "605.00"), late])
    expect run_command("invoice - --as-of 2027-01-31", input: input)
      == CommandResult { stdout: january }
  })
}

test "the first invoices charge every day that costs something" {
  input = records(invoiced_contracts, january_movements())
  stdout = """
    Invoice 1 for Acme, 2027-01-31
    container  clock    first       last        tier  days    rate  amount
    AZRU2      inside   2027-01-26  2027-01-27     2     2   60.00  120.00
    AZRU2      outside  2027-01-28  2027-01-29     2     2   60.00  120.00
    AZRU2      outside  2027-01-30  2027-01-31     3     2  110.00  220.00
    total                                                           460.00

    Invoice 2 for Bolt, 2027-01-31
    container  clock    first       last        tier  days    rate   amount
    AZRU1      inside   2027-01-13  2027-01-13     1     1   75.00    75.00
    AZRU1      outside  2027-01-15  2027-01-15     1     1   40.00    40.00
    AZRU1      outside  2027-01-18  2027-01-18     1     1   40.00    40.00
    AZRU1      outside  2027-01-19  2027-01-19     2     1   92.50    92.50
    AZRU3      inside   2027-01-21  2027-01-22     1     2   75.00   150.00
    AZRU3      inside   2027-01-25  2027-01-25     1     1   75.00    75.00
    AZRU3      inside   2027-01-26  2027-01-29     2     4  150.00   600.00
    total                                                           1072.50

    Total as of 2027-01-31: 1532.50 USD

    """
  with_tool(() => {
    expect run_command("invoice - --as-of 2027-01-31", input: input) == CommandResult { stdout }
  })
}

test "the next month's invoices have only its days, and go on from the highest number" {
  input = invoiced(
    [
      movement("AZRU3", "Bolt", "2027-01-19", "2027-02-01", "2027-02-02"),
      movement("AZRU2", "Acme", "2027-01-22", "2027-01-27", "2027-02-02"),
      movement("AZRU4", "Cole", "2027-01-28", "2027-01-29", "2027-02-01"),
      movement("AZRU1", "Bolt", "2027-01-11", "2027-01-13", "2027-01-19"),
    ],
    [acme_january(1041), bolt_january(1007)],
  )
  stdout = `{"as_of":"2027-02-28","currency":"USD","invoices":[`
    + `{"number":1042,"customer":"Acme","date":"2027-02-28","currency":"USD","lines":[`
    + `{"container":"AZRU2","side":"outside","first":"2027-02-01","last":"2027-02-02",`
    + `"tier":3,"days":2,"rate":110.00,"amount":220.00}],"total":220.00},`
    + `{"number":1043,"customer":"Bolt","date":"2027-02-28","currency":"USD","lines":[`
    + `{"container":"AZRU3","side":"inside","first":"2027-02-01","last":"2027-02-01",`
    + `"tier":2,"days":1,"rate":150.00,"amount":150.00}],"total":150.00}],"total":370.00}`
    + "\n"
  with_tool(() => {
    expect run_command("invoice - --as-of 2027-02-28 --json", input: input)
      == CommandResult { stdout }
  })
}

test "a late return or refusal is credited, and then there's nothing more to invoice" {
  movements = january_movements(acme_returned: "2027-01-29")
  refusal = `"refusals": [{"container": "AZRU1", "date": "2027-01-15"}]`
  charges = [acme_january(1), bolt_january(2)]
  stdout = """
    Invoice 3 for Acme, 2027-01-31
    container  clock    first       last        tier  days    rate   amount
    AZRU2      outside  2027-01-30  2027-01-31     3    -2  110.00  -220.00
    total                                                           -220.00

    Invoice 4 for Bolt, 2027-01-31
    container  clock    first       last        tier  days   rate  amount
    AZRU1      outside  2027-01-15  2027-01-15     1    -1  40.00  -40.00
    AZRU1      outside  2027-01-19  2027-01-19     2    -1  92.50  -92.50
    AZRU1      outside  2027-01-19  2027-01-19     1     1  40.00   40.00
    total                                                          -92.50

    Total as of 2027-01-31: -312.50 USD

    """
  credits = [
    invoice_json(3, "Acme", "2027-01-31", "-220.00", [
      "AZRU2 outside 2027-01-30 2027-01-31 3 -2 110.00 -220.00",
    ]),
    invoice_json(4, "Bolt", "2027-01-31", "-92.50", [
      "AZRU1 outside 2027-01-15 2027-01-15 1 -1 40.00 -40.00",
      "AZRU1 outside 2027-01-19 2027-01-19 2 -1 92.50 -92.50",
      "AZRU1 outside 2027-01-19 2027-01-19 1  1 40.00  40.00",
    ]),
  ]
  with_tool(() => {
    command = "invoice - --as-of 2027-01-31"
    expect run_command(command, input: invoiced(movements, charges, refusal))
      == CommandResult { stdout }
    expect run_command(command, input: invoiced(movements, credits[..] + charges, refusal))
      == CommandResult { stdout: "Total as of 2027-01-31: 0.00 USD\n" }
  })
}

test "a misspelled customer is credited, though it isn't on the list" {
  misspelled = invoice_json(1, "ACME", "2027-01-31", "190.00", [
    "AZRU2 inside  2027-01-20 2027-01-21 1 2 75.00 150.00",
    "AZRU2 outside 2027-01-25 2027-01-25 1 1 40.00  40.00",
  ])
  movements = [movement("AZRU2", "Acme", "2027-01-18", "2027-01-21", "2027-01-25")]
  input = invoiced(movements, [misspelled], `"customers": ["Acme"]`)
  stdout = `{"as_of":"2027-02-05","currency":"USD","invoices":[`
    + `{"number":2,"customer":"ACME","date":"2027-02-05","currency":"USD","lines":[`
    + `{"container":"AZRU2","side":"inside","first":"2027-01-20","last":"2027-01-21",`
    + `"tier":1,"days":-2,"rate":75.00,"amount":-150.00},`
    + `{"container":"AZRU2","side":"outside","first":"2027-01-25","last":"2027-01-25",`
    + `"tier":1,"days":-1,"rate":40.00,"amount":-40.00}],"total":-190.00},`
    + `{"number":3,"customer":"Acme","date":"2027-02-05","currency":"USD","lines":[`
    + `{"container":"AZRU2","side":"outside","first":"2027-01-22","last":"2027-01-25",`
    + `"tier":2,"days":4,"rate":60.00,"amount":240.00}],"total":240.00}],"total":50.00}`
    + "\n"
  with_tool(() => {
    expect run_command("invoice - --as-of 2027-02-05 --json", input: input)
      == CommandResult { stdout }
  })
}

test "days that move to the other clock are credited and charged afresh, for a total of 0.00" {
  all_inside = invoice_json(1, "Acme", "2027-01-31", "460.00", [
    "AZRU2 inside 2027-01-26 2027-01-29 2 4  60.00 240.00",
    "AZRU2 inside 2027-01-30 2027-01-31 3 2 110.00 220.00",
  ])
  empty = invoice_json(9, "Bolt", "2027-01-04", "0", [])
  input = invoiced([movement("AZRU2", "Acme", "2027-01-22", "2027-01-27")], [all_inside, empty])
  stdout = """
    Invoice 10 for Acme, 2027-01-31
    container  clock    first       last        tier  days    rate   amount
    AZRU2      inside   2027-01-28  2027-01-29     2    -2   60.00  -120.00
    AZRU2      outside  2027-01-28  2027-01-29     2     2   60.00   120.00
    AZRU2      inside   2027-01-30  2027-01-31     3    -2  110.00  -220.00
    AZRU2      outside  2027-01-30  2027-01-31     3     2  110.00   220.00
    total                                                              0.00

    Total as of 2027-01-31: 0.00 USD

    """
  with_tool(() => {
    expect run_command("invoice - --as-of 2027-01-31", input: input) == CommandResult { stdout }
  })
}

test "a changed rate is credited across two invoices, and charged across two trips" {
  first =
    invoice_json(7, "Acme", "2027-01-05", "110", ["BOX1 inside 2027-01-04 2027-01-05 1 2 55 110"])
  second =
    invoice_json(8, "Acme", "2027-01-06", "55", ["BOX1 inside 2027-01-06 2027-01-06 1 1 55 55"])
  input = records(
    [contract("general", flat_rate(0, 50))],
    [
      movement("BOX1", "Acme", "2027-01-07"),
      movement("BOX1", "Acme", "2027-01-04", "2027-01-06", "2027-01-06"),
    ],
    "\"invoices\": [{in_dollars(first)}, {in_dollars(second)}]",
  )
  stdout = """
    Invoice 9 for Acme, 2027-01-08
    container  clock   first       last        tier  days   rate   amount
    BOX1       inside  2027-01-04  2027-01-06     1    -3  55.00  -165.00
    BOX1       inside  2027-01-04  2027-01-08     1     5  50.00   250.00
    total                                                           85.00

    Total as of 2027-01-08: 85.00 USD

    """
  with_tool(() => {
    expect run_command("invoice - --as-of 2027-01-08", input: input) == CommandResult { stdout }
  })
}

test "a corrected container is charged, and its withdrawn number is credited, as in README.md" {
  stdout = """
    Invoice 3 for Acme, 2027-01-07
    container    clock    first       last        tier  days   rate   amount
    AZRU2000022  outside  2027-01-03  2027-01-07     1    -5  60.00  -300.00
    AZRU2000023  outside  2027-01-03  2027-01-07     1     5  60.00   300.00
    total                                                               0.00

    Total as of 2027-01-07: 0.00 USD

    """
  with_tool(() => {
    withdrawn = with_fields(`"withdrawn_containers": ["AZRU2000022", "AZRU2000022"]`)
    input = edited([("AZRU2000022", "AZRU2000023"), first_invoices(), withdrawn])
    expect run_command("invoice - --as-of 2027-01-07", input: input) == CommandResult { stdout }
    expect run_command("days AZRU2000022 - --as-of 2027-01-07", input: input)
      == CommandResult { exit_code: 1, stderr: "free-days: AZRU2000022 has no movement\n" }
  })
}

test "a withdrawn number is credited in JSON, though only some invoices on record have a currency" {
  stdout = `{"as_of":"2027-01-07","currency":"USD","invoices":[`
    + `{"number":3,"customer":"Acme","date":"2027-01-07","currency":"USD","lines":[`
    + `{"container":"AZRU2000022","side":"outside","first":"2027-01-03","last":"2027-01-07",`
    + `"tier":1,"days":-5,"rate":60.00,"amount":-300.00},`
    + `{"container":"AZRU2000023","side":"outside","first":"2027-01-03","last":"2027-01-07",`
    + `"tier":1,"days":5,"rate":60.00,"amount":300.00}],"total":0.00}],"total":0.00}`
    + "\n"
  with_tool(() => {
    input = edited([
      ("AZRU2000022", "AZRU2000023"),
      first_invoices(),
      (`"Bolt","date":"2027-01-07","currency":"USD"`, `"Bolt","date":"2027-01-07"`),
      with_fields(`"withdrawn_containers": ["AZRU2000022"]`),
    ])
    expect run_command("invoice - --as-of 2027-01-07 --json", input: input)
      == CommandResult { stdout }
  })
}

test "only invoice refuses a date before an invoice on record" {
  input = invoiced(january_movements(), [acme_january(1041)])
  stderr = "free-days: invoice 1041 is dated 2027-01-31, so an earlier date can't be invoiced\n"
  with_tool(() => {
    expect run_command("invoice - --as-of 2027-01-30", input: input)
      == CommandResult { exit_code: 1, stderr }
    expect run_command(
      "{each("charges", "rank", "days AZRU2")} - --as-of 2027-01-30",
      input: input,
    ).exit_code == 0
  })
}
