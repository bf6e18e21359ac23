// What `invoice --customer` does.
import server/scenarios { CommandResult, run_command }
import ./handwritten { contract, flat_rate, in_dollars, invoice_json, movement, records }
import ./january { acme_january, bolt_weekly, invoiced, invoiced_contracts, january_movements }
import ../main { with_tool }

with scenarios

test "invoice prints the run for one customer in README.md" {
  stdout = """
    Invoice 1 for Acme, 2027-01-08
    container    clock    first       last        tier  days    rate  amount
    AZRU2000022  outside  2027-01-03  2027-01-07     1     5   60.00  300.00
    AZRU2000022  outside  2027-01-08  2027-01-08     2     1  110.00  110.00
    total                                                             410.00

    Total as of 2027-01-08: 410.00 USD

    """
  with_tool(() => {
    expect run_command("invoice records.json --as-of 2027-01-08 --customer Acme")
      == CommandResult { stdout }
  })
}

test "only the named customer is invoiced" {
  input = records(invoiced_contracts, january_movements())
  stdout = """
    Invoice 1 for Bolt, 2027-01-29
    container  clock    first       last        tier  days    rate   amount
    AZRU1      inside   2027-01-13  2027-01-13     1     1   75.00    75.00
    AZRU1      outside  2027-01-15  2027-01-15     1     1   40.00    40.00
    AZRU1      outside  2027-01-18  2027-01-18     1     1   40.00    40.00
    AZRU1      outside  2027-01-19  2027-01-19     2     1   92.50    92.50
    AZRU3      inside   2027-01-21  2027-01-22     1     2   75.00   150.00
    AZRU3      inside   2027-01-25  2027-01-25     1     1   75.00    75.00
    AZRU3      inside   2027-01-26  2027-01-29     2     4  150.00   600.00
    total                                                           1072.50

    Total as of 2027-01-29: 1072.50 USD

    """
  with_tool(() => {
    command = "invoice - --as-of 2027-01-29 --customer Bolt"
    expect run_command(command, input: input) == CommandResult { stdout }
  })
}

test "a named customer's number goes on from another customer's" {
  input = invoiced(january_movements(), bolt_weekly())
  stdout = `{"as_of":"2027-01-31","currency":"USD","invoices":[`
    + in_dollars(acme_january(3))
    + `],"total":460.00}`
    + "\n"
  with_tool(() => {
    command = "invoice - --as-of 2027-01-31 --customer Acme --json"
    expect run_command(command, input: input) == CommandResult { stdout }
  })
}

test "the order of the names doesn't matter, and a repeated one counts once" {
  input = invoiced(january_movements(), bolt_weekly())
  stdout = """
    Invoice 3 for Bolt, 2027-02-05
    container  clock   first       last        tier  days    rate  amount
    AZRU3      inside  2027-02-01  2027-02-05     2     5  150.00  750.00
    total                                                          750.00

    Invoice 4 for Cole, 2027-02-05
    container  clock   first       last        tier  days    rate  amount
    AZRU4      inside  2027-02-01  2027-02-03     1     3   75.00  225.00
    AZRU4      inside  2027-02-04  2027-02-05     2     2  150.00  300.00
    total                                                          525.00

    Total as of 2027-02-05: 1275.00 USD

    """
  with_tool(() => {
    command = "invoice - --as-of 2027-02-05 --customer Cole --customer Bolt --customer Cole"
    expect run_command(command, input: input) == CommandResult { stdout }
  })
}

test "named customers with nothing to charge or credit get no invoice" {
  input = records(
    invoiced_contracts,
    january_movements(),
    `"customers": ["Acme", "Bolt", "Cole", "Dane"]`,
  )
  stdout = "Total as of 2027-01-31: 0.00 USD\n"
  with_tool(() => {
    command = "invoice - --as-of 2027-01-31 --customer Cole --customer Dane"
    expect run_command(command, input: input) == CommandResult { stdout }
  })
}

test "a named customer is credited for a late refusal" {
  input = invoiced(
    january_movements(),
    bolt_weekly() + [acme_january(3)],
    `"refusals": [{"container": "AZRU1", "date": "2027-01-15"}]`,
  )
  stdout = """
    Invoice 4 for Bolt, 2027-02-01
    container  clock    first       last        tier  days    rate  amount
    AZRU1      outside  2027-01-15  2027-01-15     1    -1   40.00  -40.00
    AZRU1      outside  2027-01-19  2027-01-19     2    -1   92.50  -92.50
    AZRU1      outside  2027-01-19  2027-01-19     1     1   40.00   40.00
    AZRU3      inside   2027-02-01  2027-02-01     2     1  150.00  150.00
    total                                                            57.50

    Total as of 2027-02-01: 57.50 USD

    """
  with_tool(() => {
    command = "invoice - --as-of 2027-02-01 --customer Bolt"
    expect run_command(command, input: input) == CommandResult { stdout }
  })
}

test "a run for everyone invoices what the weekly runs left" {
  input = invoiced(january_movements(), bolt_weekly())
  stdout = """
    Invoice 3 for Acme, 2027-01-31
    container  clock    first       last        tier  days    rate  amount
    AZRU2      inside   2027-01-26  2027-01-27     2     2   60.00  120.00
    AZRU2      outside  2027-01-28  2027-01-29     2     2   60.00  120.00
    AZRU2      outside  2027-01-30  2027-01-31     3     2  110.00  220.00
    total                                                           460.00

    Total as of 2027-01-31: 460.00 USD

    """
  with_tool(() => {
    command = "invoice - --as-of 2027-01-31"
    expect run_command(command, input: input) == CommandResult { stdout }
  })
}

test "a misspelled name stops the whole run" {
  input = records(invoiced_contracts, january_movements())
  with_tool(() => {
    command = "invoice - --as-of 2027-01-31 --customer Acme --customer bolt"
    expect run_command(command, input: input) == CommandResult {
      exit_code: 1,
      stderr: "free-days: the records have no customer \"bolt\"\n",
    }

    expect run_command("{command} --customer 'Émile & Co'", input: input).stderr
      == "free-days: the records have no customer \"bolt\" or \"Émile & Co\"\n"
  })
}

test "the date can't be before another customer's invoice" {
  input = invoiced(january_movements(), bolt_weekly(second_number: 58))
  stderr = "free-days: invoice 58 is dated 2027-01-29, so an earlier date can't be invoiced\n"
  with_tool(() => {
    expect run_command("invoice - --as-of 2027-01-28 --customer Acme", input: input)
      == CommandResult { exit_code: 1, stderr }
  })
}

test "a day that has moved to a named customer isn't billed twice" {
  input = invoiced([movement("AZRU2", "Bolt", "2027-01-22", "2027-01-27")], [acme_january(1)])
  stderr =
    "free-days: AZRU2, on 2027-01-26: still invoiced to \"Acme\", so name that customer too, "
      + "or the day would be billed twice\n"
  with_tool(() => {
    command = "invoice - --as-of 2027-01-31"
    expect run_command("{command} --customer Bolt", input: input)
      == CommandResult { exit_code: 1, stderr }
    expect run_command("{command} --customer Bolt --customer Acme", input: input)
      == CommandResult { stdout: run_command(command, input: input).stdout }
  })
}

test "a day isn't billed twice, even if the other customer is only on an invoice" {
  to_acme =
    invoice_json(1, "Acme", "2027-01-05", "100", ["BOX1 inside 2027-01-04 2027-01-05 1 2 50 100"])
  input = records(
    [contract("general", flat_rate(0, 50))],
    [movement("BOX1", "Bolt", "2027-01-04")],
    "\"invoices\": [{in_dollars(to_acme)}]",
  )
  stderr = "free-days: BOX1, on 2027-01-04: still invoiced to \"Acme\", so name that customer too, "
    + "or the day would be billed twice\n"
  with_tool(() => {
    expect run_command("invoice - --as-of 2027-01-08 --customer Bolt", input: input)
      == CommandResult { exit_code: 1, stderr }
  })
}
