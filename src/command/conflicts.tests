// The conflicts that every command refuses, and the records that come close to one and stand.
import server/scenarios { CommandResult, run_command }
import ./example { adding, edited, first_invoices, second_trip, with_fields }
import ./handwritten {
  acme, contract, flat_rate, general, invoice_json, movement, records, three_days_free,
}
import ./january { acme_january, bolt_january, invoiced, january_movements }
import ../main { expect_invalid, with_tool }

with scenarios

test "contracts that tie are refused, even for a trip that's still to come" {
  input = records(
    [contract("general", flat_rate(2, 10)), contract("twin", flat_rate(2, 20))],
    [movement("BOX1", "Bolt", "2027-02-01")],
  )
  message = "BOX1, discharged 2027-02-01: contracts general and twin apply equally"
  with_tool(() => expect_invalid(input, [message], "BOX1", as_of: "2027-01-08"))
}

test "a hold whose release was forgotten doesn't wipe out a bill" {
  input = edited([adding("holds", `{"container": "AZRU2000022", "placed": "2026-12-26"}`)])
  message = "AZRU2000022: left the terminal, but its hold from 2026-12-26 was never released"
  with_tool(() => expect_invalid(input, [message], "AZRU2000022"))
}

test "a hold with no release is refused even if the gate-out is still to come" {
  input = records(
    [general()],
    [movement("BOX1", "Bolt", "2027-01-04", "2027-01-08")],
    `"holds": [{"container": "BOX1", "placed": "2027-01-08"}]`,
  )
  message = "BOX1: left the terminal, but its hold from 2027-01-08 was never released"
  with_tool(() => expect_invalid(input, [message], "BOX1", as_of: "2027-01-06"))
}

test "one customer's hold doesn't excuse the next customer's days" {
  hold = `{"container": "AZRU1000011", "placed": "2027-01-04", "released": "2027-01-20"}`
  with_tool(() => {
    expect run_command("charges - --as-of 2027-01-31", input: edited([
      second_trip("2027-01-06"),
    ])).stdout.contains(" 1510.00\n")
    expect_invalid(edited([second_trip("2027-01-06"), adding("holds", hold)]), [
      "AZRU1000011: its hold from 2027-01-04 covers days of more than one trip",
    ])
  })
}

test "a refusal whose date is mistyped doesn't leave the refused day on the bill" {
  between_trips = adding("refusals", `{"container": "AZRU1000011", "date": "2027-01-06"}`)
  with_tool(() => {
    expect_invalid(edited([("2026-12-29", "2025-12-29")]), [
      "AZRU1000011: refused on 2025-12-29, which is on none of its trips",
    ])
    expect_invalid(edited([second_trip("2027-01-11"), between_trips]), [
      "AZRU1000011: refused on 2027-01-06, which is on none of its trips",
    ])
  })
}

test "other holds stand, and lists may repeat a name or have unused ones" {
  input = records(
    [general(), acme],
    [
      movement("BOX1", "Bolt", "2027-01-04", "2027-01-07"),
      movement("BOX2", "Acme", "2027-01-04"),
      movement("BOX3", "Bolt", "2027-01-04", "2027-01-05"),
    ],
    `"holds": [{"container": "BOX1", "placed": "2027-01-08"}, `
      + `{"container": "BOX2", "placed": "2026-12-30"}, `
      + `{"container": "BOX3", "placed": "2027-01-05", "released": "2027-01-14"}], `
      + `"customers": ["Bolt", "Acme", "Bolt", "Crane"], "equipment": ["40HC"]`,
  )
  stdout = `{"as_of":"2027-01-12","currency":"USD","containers":[`
    + `{"container":"BOX3","customer":"Bolt","side":"outside","so_far":0.00,"next_day":0.00,`
    + `"next_charge":{"date":"2027-01-18","amount":40.00}},`
    + `{"container":"BOX1","customer":"Bolt","side":"outside","so_far":150.00,"next_day":0.00},`
    + `{"container":"BOX2","customer":"Acme","side":"inside","so_far":0.00,"next_day":0.00}]}`
    + "\n"
  with_tool(() => {
    expect run_command("rank - --as-of 2027-01-12 --json", input: input) == CommandResult { stdout }
  })
}

test "holds and refusals that keep to one trip stand, and so does a listed container's bill" {
  stdout = """
    Invoice 1 for Acme, 2027-01-25
    container    clock    first       last        tier  days    rate   amount
    AZRU1000011  inside   2027-01-23  2027-01-25     1     3   60.00   180.00
    AZRU2000022  outside  2027-01-03  2027-01-07     1     5   60.00   300.00
    AZRU2000022  outside  2027-01-08  2027-01-25     2    18  110.00  1980.00
    total                                                             2460.00

    Invoice 2 for Bolt, 2027-01-25
    container    clock    first       last        tier  days    rate   amount
    AZRU1000011  inside   2026-12-18  2026-12-20     1     3   75.00   225.00
    AZRU1000011  inside   2026-12-21  2026-12-22     2     2  150.00   300.00
    AZRU1000011  outside  2026-12-28  2026-12-28     1     1   40.00    40.00
    AZRU1000011  outside  2026-12-31  2026-12-31     1     1   40.00    40.00
    AZRU3000033  inside   2027-01-05  2027-01-07     1     3   75.00   225.00
    AZRU3000033  inside   2027-01-08  2027-01-25     2    18  150.00  2700.00
    total                                                             3530.00

    Total as of 2027-01-25: 5990.00 USD

    """
  input = edited([
    second_trip("2027-01-11"),
    adding(
      "holds",
      `{"container": "AZRU1000011", "placed": "2027-01-04", "released": "2027-01-10"}`,
    ),
    adding(
      "holds",
      `{"container": "AZRU1000011", "placed": "2027-01-06", "released": "2027-01-12"}`,
    ),
    adding("refusals", `{"container": "AZRU1000011", "date": "2027-01-05"}`),
    adding("refusals", `{"container": "AZRU1000011", "date": "2027-01-11"}`),
    adding("refusals", `{"container": "AZRU2000022", "date": "2027-03-01"}`),
    with_fields(`"shipping_lines": ["Azure", "Coral", "Azure"]`),
    with_fields(`"withdrawn_containers": ["AZRU3000033"]`),
  ])
  with_tool(() => {
    expect run_command("invoice - --as-of 2027-01-25", input: input) == CommandResult { stdout }
  })
}

test "a misspelled customer is refused if the customers are listed" {
  misspelled = (Text(`"Acme", "terminal"`), Text(`"ACME", "terminal"`))
  listed = edited([misspelled, with_fields(`"customers": ["Acme", "Bolt"]`)])
  message = `AZRU2000022, discharged 2026-12-24: the customer "ACME" isn't on the list`
  with_tool(() => {
    expect_invalid(listed, [message], "AZRU2000022")

    command = "{each("charges", "rank", "days AZRU2000022", "invoice")} - --as-of 2027-01-07"
    for no_list in [edited([misspelled]), edited([misspelled, with_fields(`"customers": null`)])] {
      expect run_command(command, input: no_list).exit_code == 0
    }
  })
}

test "a misspelled shipping line is refused if the lines are listed" {
  misspelled = (Text(`"Azure",` + "\n      \"customer\""), Text(`"AZURE", "customer"`))
  lists = `"customers": ["Acme", "Bolt"], "equipment": ["40HC", "20DC"], "shipping_lines": `
  with_tool(() => {
    expect_invalid(edited([misspelled, with_fields(lists + `["Azure"]`)]), [
      `contract azure-acme: the line "AZURE" isn't on the list`,
    ])

    // With no list, Acme gets the general terms.
    input = edited([misspelled, with_fields(lists + "null")])
    expect run_command("charges - --as-of 2027-01-07", input: input).stdout.contains(" 155.00\n")
  })
}

test "an unlisted or empty name is reported with its container or contract" {
  misspelled = records(
    [general(), acme],
    [movement("BOX1", "ACME", "2027-01-04")],
    `"customers": ["Acme", "Bolt"]`,
  )
  blank_cell = contract("blank-cell", three_days_free, `"equipment": ""`)
  blank = records([general(), blank_cell], [movement("BOX1", "Bolt", "2027-01-04")])
  with_tool(() => {
    unlisted = `BOX1, discharged 2027-01-04: the customer "ACME" isn't on the list`
    expect_invalid(misspelled, [unlisted], "BOX1", as_of: "2027-01-12")

    empty = "contract blank-cell: its equipment is empty, so name one or leave the field out"
    expect_invalid(blank, [empty], "BOX1", as_of: "2027-01-12")
  })
}

test "every command refuses a day that's invoiced twice" {
  again = invoice_json(3, "Bolt", "2027-01-31", "75.00", [
    "AZRU3 inside 2027-01-22 2027-01-22 1 1 75.00 75.00",
  ])
  input = invoiced(january_movements(), [acme_january(1), bolt_january(2), again])
  message = "AZRU3, on 2027-01-22: Bolt's charges less credits for inside tier 1 at 75.00 come to "
    + "2, and not 0 or 1"
  with_tool(() => expect_invalid(input, [message], "AZRU2"))
}

test "an invoiced container with no movement is refused unless it's withdrawn" {
  with_tool(() => {
    withdrawn = with_fields(`"withdrawn_containers": ` + each(`["AZRU2000021"]`, "[]", "null"))
    expect_invalid(edited([("AZRU2000022", "AZRU2000023"), first_invoices(), withdrawn]), [
      "invoice 1: its line for AZRU2000022 from 2027-01-03 names a container that has no movement "
        + "and isn't in withdrawn_containers",
    ])
  })
}

test "a day that was charged in dollars isn't credited in euros" {
  in_euros = (Text(`"currency": "USD"`), Text(`"currency": "EUR"`))
  late = adding("refusals", `{"container": "AZRU1000011", "date": "2027-01-05"}`)
  with_tool(() => {
    expect_invalid(edited([in_euros, late, first_invoices()]), [
      `invoice 1: its currency is "USD", but the records' is "EUR"`,
      `invoice 2: its currency is "USD", but the records' is "EUR"`,
    ])
  })
}

test "an invoice whose currency is null is taken to be in the records'" {
  in_euros = (Text(`"currency": "USD"`), Text(`"currency": "EUR"`))
  with_tool(() => {
    input = edited([in_euros, first_invoices(), (`"currency":"USD"`, `"currency":null`)])
    expect run_command("invoice - --as-of 2027-01-07", input: input)
      == CommandResult { stdout: "Total as of 2027-01-07: 0.00 EUR\n" }
  })
}
