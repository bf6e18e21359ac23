// These tests run the real main on a simulated machine. They cover what all the commands share: the
// options, JSON and the exit codes. Each other subject has a file in src/command/.
import server/scenarios { CommandResult, run_command }
import ./command/example { edited, example }
import ./command/handwritten { contract, flat_rate, movement, records }

with scenarios

pub fn with_tool(scene: fn()) {
  scenarios.run(main, autostart: false, files: [("records.json", example.utf8_lossy())], scene)
}

// Every command has to refuse bad records, whatever the date. This tries `as_of` and two others,
// and asks `days` for `container`.
pub fn expect_invalid(
  input: Str,
  messages: [Str],
  container: Str = "AZRU3000033",
  as_of: Str = "2027-01-07",
) {
  stderr = messages.map(message => "free-days: {message}\n").join("")
  for command in ["charges", "rank", "days {container}", "invoice"] {
    for date in ["2026-12-31", as_of, "2027-01-31"] {
      expect run_command("{command} - --as-of {date}", input: input)
        == CommandResult { exit_code: 1, stderr }
    }
  }
}

test "each command can print JSON" {
  with_tool(() => {
    expect run_command("charges records.json --as-of 2026-12-18 --json").stdout
      == `{"as_of":"2026-12-18","currency":"USD","bills":[{"container":"AZRU1000011",`
        + `"customer":"Bolt","contract":"azure-general","discharged":"2026-12-14",`
        + `"through":"2026-12-18","is_open":true,"charges":{"inside":{"free_days":4,`
        + `"excused_days":0,"charged_days":1,"lines":[{"tier":1,"rate":75.00,"days":1,`
        + `"amount":75.00}],"amount":75.00},"outside":{"free_days":0,"excused_days":0,`
        + `"charged_days":0,"lines":[],"amount":0.00},"total":75.00}}],"total":75.00}`
        + "\n"

    expect run_command("rank records.json --as-of 2026-12-18 --json").stdout
      == `{"as_of":"2026-12-18","currency":"USD","containers":[{"container":"AZRU1000011",`
        + `"customer":"Bolt","side":"inside","so_far":75.00,"next_day":75.00,`
        + `"next_charge":{"date":"2026-12-19","amount":75.00}}]}`
        + "\n"

    expect run_command("days AZRU1000011 records.json --as-of 2026-12-29 --json").stdout.ends_with(
      `{"date":"2026-12-28","side":"outside","outcome":"charged","tier":1,"amount":40.00},`
        + `{"date":"2026-12-29","side":"outside","outcome":"excused","excuse":"return_refused",`
        + `"amount":0.00}]}`
        + "\n"
    )
  })
}

test "bad records exit with 1, and print no bills" {
  with_tool(() => {
    expect_invalid(
      edited([(`"customer": "Bolt"`, `"customer": 7`)]),
      [`"movements[0].customer": must be a string`],
      "AZRU2000022",
    )
    expect_invalid(
      edited([("2026-01-01", "2027-01-01")]),
      [
        "AZRU1000011, discharged 2026-12-14: no contract applies",
        "AZRU3000033, discharged 2026-12-23: no contract applies",
      ],
      "AZRU2000022",
    )
  })
}

test "an unknown field is refused, and not passed over" {
  input = records(
    [contract("general", flat_rate(0, 50))],
    [movement("BOX1", "Bolt", "2027-01-04")],
    `"refused_returns": [{"container": "BOX1", "date": "2027-01-05"}]`,
  )
  column = input.cut_text(`"refused_returns"`).0.size + 1
  message = "line 1: the name at column {column} isn't allowed here"
  with_tool(() => expect_invalid(input, [message], "BOX1", as_of: "2027-01-08"))
}

test "a missing file or date exits with 2" {
  with_tool(() => {
    expect run_command("rank x --as-of 2027-01-07")
      == CommandResult { exit_code: 2, stderr: "free-days: \"x\": no such file or folder\n" }
    expect run_command("rank records.json")
      == CommandResult { exit_code: 2, stderr: "free-days: --as-of is needed (see --help)\n" }
  })
}

test "the last date, which has no next day, is refused" {
  with_tool(() => {
    expect run_command("{each("charges", "rank")} records.json --as-of 9999-12-31")
      == CommandResult {
        exit_code: 2,
        stderr: "free-days: --as-of: must be before 9999-12-31 (see --help)\n",
      }
  })
}

test "a name can't add a line to a report" {
  input = edited([("Bolt", `Bolt\nPaid`)])
  with_tool(() => {
    result = run_command("{each("charges", "rank", "invoice")} - --as-of 2027-01-07", input: input)
    expect result.stdout.contains("Bolt\u{fffd}Paid") and not result.stdout.contains("\nPaid")
  })
}

test "only invoice takes --customer" {
  with_tool(() => {
    command = each("charges", "rank", "days AZRU2000022")
    expect run_command("{command} records.json --as-of 2027-01-07 --customer Acme")
      == CommandResult {
        exit_code: 2,
        stderr: "free-days: unknown option --customer (see --help)\n",
      }
  })
}
