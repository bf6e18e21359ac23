import ../free_days
import ./generated { AnyDay, World, on }

const example: [u8] = embed "../example/records.json"

// Returns what's wrong with the example once `before` is replaced by `after`.
fn read_error(before: Str, after: Str) -> Text {
  _ = Records.from_json(example.replace(before, after)) catch e { return "{e}" }
  "nothing"
}

test "the example is read exactly" {
  records = Records.from_json(example)
  expect records.conflicts() == [] and records.movements.size == 3
  expect records.contracts[0].terms.tariff(:outside).tiers[1].rate == 92.50
  expect records.contracts[1].terms.gate_out_day == :outside
}

test "any good records read back as they were written" (world: World) {
  records = world.records()
  expect Records.from_json(json.encode(records)) == records
}

test "a date may be closed twice, as for a holiday and a strike" {
  twice = example.replace(`["2027-01-01"]`, `["2027-01-01", "2027-01-01"]`)
  expect Records.from_json(twice) == Records.from_json(example)
}

// Repeats the items of each list called `name`, which can't have lists inside it.
fn with_items_twice(source: Str, name: Str) -> Text {
  opening = "\"{name}\":["
  var parts = source.split_text(opening).map(part => Text(part))
  for edit part in parts[1..] {
    (items, _) = part.cut(']')
    if not items.is_empty() { part = "{items},{part}" }
  }

  parts.join(opening)
}

test "a closure, hold or refusal that's in the file twice counts once" (
  world: World,
  as_of: AnyDay,
) {
  records = world.records()
  var source = json.encode(records)
  for name in ["closed_weekdays", "closed_dates", "holds", "refusals"] {
    source = with_items_twice(source, name)
  }

  repeated = Records.from_json(source)
  expect repeated.holds.size == 2 * records.holds.size
  expect free_days.charges(repeated, on(as_of)) == free_days.charges(records, on(as_of))
}

test "a misspelled or repeated name is refused" {
  expect read_error(`"refusals"`, `"refusal"`)
    == "line 60: refusal isn't allowed here. Did you mean refusals?"
  expect read_error(`"closed_dates"`, `"closed_date"`)
    == `"terminals.*": line 4: closed_date isn't allowed here. Did you mean closed_dates?`
  expect read_error(`"terminals": {`, `"terminals": { "North Quay": {},`)
    == `"terminals.*, line 5": appears twice`
}

test "a withdrawn number is spelled like any other" {
  expect read_error(`"holds"`, `"withdrawn_containers": ["azru2000022"], "holds"`)
    == `"withdrawn_containers[0]": must be capital letters and digits, such as MSKU1234565`
}

test "a bad tariff is refused, with where and why" {
  at = "\"contracts[1].terms.free_time.shared"
  expect read_error(`"free_days": 10`, `"free_days": -1`) == "{at}.free_days\": must be at least 0"
  expect read_error(`"rate": 60`, each(`"rate": -0.01`, `"rate": 10000000000.01`))
    == "{at}.tiers[0].rate\": must be 0 to 10000000000"
  expect read_error(`"rate": 60`, `"rate": 60.005`)
    == "{at}.tiers[0].rate\": must have at most 2 digits after the point"
  expect read_error(`"from_day": 6`, `"from_day": 1`)
    == "{at}.tiers\": must be in rising order of from_day"
  expect read_error(`"from_day": 1, "rate": 60`, `"from_day": 5, "rate": 60`)
    == "{at}.tiers\": must start with a tier from day 1"
}

test "dates that can't be right are refused" {
  expect read_error("2027-06-30", "2026-06-30")
    == `"contracts[1]": has a valid_to before its valid_from`
  expect read_error("2026-12-22", "2026-12-13")
    == `"movements[0]": has a gate_out before it was discharged`
  expect read_error("2027-01-05", "2026-12-21")
    == `"movements[0]": was returned before its gate_out`
  expect read_error(`"gate_out": "2026-12-22",`, "")
    == `"movements[0]": was returned, but has no gate_out`
  expect read_error("2026-12-31", "2026-12-27") == `"holds[0]": was released before it was placed`
  expect read_error("2026-12-31", "2027-02-29")
    == `"holds[0].released": must be a date, such as 2026-01-02`
}
