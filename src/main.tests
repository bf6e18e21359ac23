// These tests run the real main on a simulated machine. The example's figures were worked by hand.
import server/scenarios { CommandResult, run_command }

const example: [u8] = embed "../example/records.json"

with scenarios

fn with_tool(scene: fn()) {
  scenarios.run(main, autostart: false, files: [("records.json", example.utf8_lossy())], scene)
}

// Runs a command on the example, with `before` replaced by `after`.
fn run_edited(command: Str, before: Str, after: Str) -> CommandResult {
  run_command(command, input: example.utf8_lossy().replace(before, after))
}

test "charges prints each bill by clock and tier" {
  stdout = """
    AZRU1000011 for Bolt under azure-general, 2026-12-14 to 2027-01-05, returned
      inside   4 free, 0 excused, 5 charged
               tier 1: 3 days at 75.00       225.00
               tier 2: 2 days at 150.00      300.00
      outside  3 free, 7 excused, 4 charged
               tier 1: 2 days at 40.00        80.00
               tier 2: 2 days at 92.50       185.00
      total                                  790.00

    AZRU2000022 for Acme under azure-acme, 2026-12-24 to 2027-01-07, still open
      inside   6 free, 0 excused, 0 charged
      outside  4 free, 0 excused, 5 charged
               tier 1: 5 days at 60.00       300.00
      total                                  300.00

    AZRU3000033 for Bolt under azure-general, 2026-12-23 to 2027-01-07, still open
      inside   4 free, 9 excused, 3 charged
               tier 1: 3 days at 75.00       225.00
      outside  0 free, 0 excused, 0 charged
      total                                  225.00

    Total as of 2027-01-07: 1315.00 USD

    """
  with_tool(() => {
    expect run_command("charges records.json --as-of 2027-01-07") == CommandResult { stdout }
  })
}

test "rank prints the open containers" {
  stdout = """
    Open containers as of 2027-01-07, in USD
    container    customer  clock    so far  next day  next charge  amount
    AZRU3000033  Bolt      inside   225.00    150.00  2027-01-08   150.00
    AZRU2000022  Acme      outside  300.00    110.00  2027-01-08   110.00

    """
  with_tool(() => {
    expect run_command("rank records.json --as-of 2027-01-07") == CommandResult { stdout }
  })
}

test "days shows how each day was priced" {
  stdout = """
    Days of AZRU3000033, in USD
    date        clock   day                       amount
    2026-12-23  inside  free                        0.00
    2026-12-24  inside  free                        0.00
    2026-12-25  inside  free                        0.00
    2026-12-26  inside  excused: terminal closed    0.00
    2026-12-27  inside  excused: terminal closed    0.00
    2026-12-28  inside  excused: customs hold       0.00
    2026-12-29  inside  excused: customs hold       0.00
    2026-12-30  inside  excused: customs hold       0.00
    2026-12-31  inside  excused: customs hold       0.00
    2027-01-01  inside  excused: terminal closed    0.00
    2027-01-02  inside  excused: terminal closed    0.00
    2027-01-03  inside  excused: terminal closed    0.00
    2027-01-04  inside  free                        0.00
    2027-01-05  inside  charged: tier 1            75.00

    """
  with_tool(() => {
    expect run_command("days AZRU3000033 records.json --as-of 2027-01-05")
      == CommandResult { stdout }
    expect run_command("days X1 records.json --as-of 2027-01-05")
      == CommandResult { exit_code: 1, stderr: "free-days: X1 has no movement\n" }
  })
}

test "each command can print JSON" {
  with_tool(() => {
    expect run_command("charges records.json --as-of 2026-12-18 --json").stdout
      == `{"as_of":"2026-12-18","currency":"USD","bills":[{"container":"AZRU1000011",`
        + `"customer":"Bolt","contract":"azure-general","discharged":"2026-12-14",`
        + `"through":"2026-12-18","is_open":true,"charges":{"inside":{"free_days":4,`
        + `"excused_days":0,"charged_days":1,"lines":[{"tier":1,"rate":75.00,"days":1,`
        + `"amount":75.00}],"amount":75.00},"outside":{"free_days":0,"excused_days":0,`
        + `"charged_days":0,"lines":[],"amount":0.00},"total":75.00}}],"total":75.00}`
        + "\n"

    expect run_command("rank records.json --as-of 2026-12-18 --json").stdout
      == `{"as_of":"2026-12-18","currency":"USD","containers":[{"container":"AZRU1000011",`
        + `"customer":"Bolt","side":"inside","so_far":75.00,"next_day":75.00,`
        + `"next_charge":{"date":"2026-12-19","amount":75.00}}]}`
        + "\n"

    expect run_command("days AZRU1000011 records.json --as-of 2026-12-29 --json").stdout.ends_with(
      `{"date":"2026-12-28","side":"outside","outcome":"charged","tier":1,"amount":40.00},`
        + `{"date":"2026-12-29","side":"outside","outcome":"excused","excuse":"return_refused",`
        + `"amount":0.00}]}`
        + "\n"
    )
  })
}

test "bad records exit with 1, and print no bills" {
  with_tool(() => {
    command = "{each("charges", "rank", "days AZRU2000022")} - --as-of 2027-01-07"
    expect run_edited(command, `"customer": "Bolt"`, `"customer": 7`) == CommandResult {
      exit_code: 1,
      stderr: "free-days: \"movements[0].customer\": must be a string\n",
    }

    expect run_edited(command, "2026-01-01", "2027-01-01") == CommandResult {
      exit_code: 1,
      stderr: "free-days: AZRU1000011, discharged 2026-12-14: no contract applies\n"
        + "free-days: AZRU3000033, discharged 2026-12-23: no contract applies\n",
    }
  })
}

test "a missing file or date exits with 2" {
  with_tool(() => {
    expect run_command("rank x --as-of 2027-01-07")
      == CommandResult { exit_code: 2, stderr: "free-days: \"x\": no such file or folder\n" }
    expect run_command("rank records.json")
      == CommandResult { exit_code: 2, stderr: "free-days: --as-of is needed (see --help)\n" }
  })
}

test "the last date, which has no next day, is refused" {
  with_tool(() => {
    expect run_command("rank records.json --as-of 9999-12-31") == CommandResult {
      exit_code: 2,
      stderr: "free-days: --as-of: must be before 9999-12-31 (see --help)\n",
    }
  })
}

test "a name can't add a line to a report" {
  with_tool(() => {
    result = run_edited("{each("charges", "rank")} - --as-of 2027-01-07", "Bolt", `Bolt\nPaid`)
    expect result.stdout.contains("Bolt\u{fffd}Paid") and not result.stdout.contains("\nPaid")
  })
}

test "a hold whose release was forgotten doesn't wipe out a bill" {
  with_tool(() => {
    command = "{each("charges", "rank", "days AZRU2000022")} - --as-of 2027-01-07"
    forgotten = `"holds": [{ "container": "AZRU2000022", "placed": "2026-12-26" }, `
    expect run_edited(command, `"holds": [`, forgotten) == CommandResult {
      exit_code: 1,
      stderr: "free-days: AZRU2000022: left the terminal, but its hold from 2026-12-26 was never "
        + "released\n",
    }
  })
}

test "a misspelled customer is refused if the customers are listed" {
  with_tool(() => {
    command = "{each("charges", "rank", "days AZRU2000022")} - --as-of 2027-01-07"
    misspelled = example.utf8_lossy().replace(`"Acme", "terminal"`, `"ACME", "terminal"`)
    input = misspelled.replace(`"holds"`, `"customers": ["Acme", "Bolt"], "holds"`)
    expect run_command(command, input: input) == CommandResult {
      exit_code: 1,
      stderr: "free-days: AZRU2000022, discharged 2026-12-24: the customer \"ACME\" isn't on the "
        + "list\n",
    }

    for no_list in [misspelled, misspelled.replace(`"holds"`, `"customers": null, "holds"`)] {
      expect run_command(command, input: no_list).exit_code == 0
    }
  })
}

test "days names an excused day of discharge" {
  with_tool(() => {
    command = "days AZRU2000022 - --as-of 2026-12-24"
    terms = `"discharge_day": "excused", "gate_out_day"`
    expect run_edited(command, `"gate_out_day"`, terms).stdout
      .ends_with("2026-12-24  inside  excused: discharge day    0.00\n")
    expect run_edited("{command} --json", `"gate_out_day"`, terms).stdout
      .contains(`"outcome":"excused","excuse":"discharge_day","amount":0.00`)
  })
}
