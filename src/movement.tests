import ./helpers { a_movement, date, day }

fn round_trip() -> Movement {
  Movement {
    ..a_movement("2027-01-04"),
    gate_out: date("2027-01-08"),
    returned: date("2027-01-12"),
  }
}

fn span_to(last: Str, gate_out: Str?) -> Span {
  Span { first: day("2027-01-04"), gate_out: gate_out.map(text => day(text)), last: day(last) }
}

test "a span has only what had happened by the end of the day" {
  movement = round_trip()
  expect movement.span(date("2027-01-03")) is none
  expect movement.span(date("2027-01-04")) == span_to("2027-01-04", gate_out: none)
  expect movement.span(date("2027-01-07")) == span_to("2027-01-07", gate_out: none)
  expect movement.span(date("2027-01-08")) == span_to("2027-01-08", gate_out: "2027-01-08")
  expect movement.span(date("9999-12-31")) == span_to("2027-01-12", gate_out: "2027-01-08")
}

test "a container is open until the day it's returned" {
  expect round_trip().is_open(date("2027-01-11"))
  expect not round_trip().is_open(date("2027-01-12"))
  expect a_movement("2027-01-04").is_open(date("9999-12-31"))
}

test "a container number has one spelling" {
  expect ContainerNumber.of("MSKU1234565") is not none
  expect ContainerNumber.of(each("", "msku1234565", "MSKU 123456-5")) is none
}
