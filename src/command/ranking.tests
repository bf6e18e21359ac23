// What `rank` prints.
import server/scenarios { CommandResult, run_command }
import ./handwritten {
  acme, closed_days_counted, contract, general, movement, records, shared_terms, tariff,
}
import ../main { with_tool }

with scenarios

test "rank prints the open containers" {
  stdout = """
    Open containers as of 2027-01-07, in USD
    container    customer  clock    so far  next day  next charge  amount
    AZRU3000033  Bolt      inside   225.00    150.00  2027-01-08   150.00
    AZRU2000022  Acme      outside  300.00    110.00  2027-01-08   110.00

    """
  with_tool(() => {
    expect run_command("rank records.json --as-of 2027-01-07") == CommandResult { stdout }
  })
}

test "on a Friday, rank shows what to move first on Monday" {
  no_free_days = shared_terms(tariff(0, [(1, 20)], closed_days_counted))
  crane = contract("crane", no_free_days, `"customer": "Crane"`)
  input = records(
    [general(), acme, crane],
    [
      movement("BOX1", "Bolt", "2027-01-15"),
      movement("BOX2", "Bolt", "2027-01-04", "2027-01-08"),
      movement("BOX3", "Bolt", "2027-01-08"),
      movement("BOX4", "Acme", "2027-01-13"),
      movement("BOX5", "Bolt", "2027-01-04"),
      movement("BOX6", "Crane", "2027-01-15"),
    ],
    `"holds": [{"container": "BOX5", "placed": "2027-01-14"}]`,
  )
  stdout = """
    Open containers as of 2027-01-15, in USD
    container  customer  clock    so far  next day  next charge  amount
    BOX6       Crane     inside    20.00     20.00  2027-01-16    20.00
    BOX3       Bolt      inside   375.00      0.00  2027-01-18   150.00
    BOX4       Acme      inside     0.00      0.00  2027-01-18    60.00
    BOX2       Bolt      outside  385.00      0.00  2027-01-18    40.00
    BOX1       Bolt      inside     0.00      0.00  2027-01-19    75.00
    BOX5       Bolt      inside   675.00      0.00  -                 -

    """
  with_tool(() => {
    expect run_command("rank - --as-of 2027-01-15", input: input) == CommandResult { stdout }
  })
}

test "a charge on the 60th day is shown, and one on the 61st isn't" {
  long = contract("long", shared_terms(tariff(50, [(1, 0), (12, 30)], closed_days_counted)))
  input = records(
    [long],
    [movement("BOX1", "Bolt", "2027-01-05"), movement("BOX2", "Bolt", "2027-01-04")],
  )
  stdout = `{"as_of":"2027-01-05","currency":"USD","containers":[`
    + `{"container":"BOX2","customer":"Bolt","side":"inside","so_far":0.00,"next_day":0.00,`
    + `"next_charge":{"date":"2027-03-06","amount":30.00}},`
    + `{"container":"BOX1","customer":"Bolt","side":"inside","so_far":0.00,"next_day":0.00}]}`
    + "\n"
  with_tool(() => {
    expect run_command("rank - --as-of 2027-01-05 --json", input: input) == CommandResult { stdout }
  })
}
