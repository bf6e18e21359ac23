import ./helpers { picture, two_tiers }
import ./relief { Calendar }
import ./terms { FreeTime, SeparateTariffs }

const separate = FreeTime.separate(SeparateTariffs { inside: two_tiers(2), outside: two_tiers(3) })
const shared_five = FreeTime.shared(two_tiers(5))

// Draws days 0 to `last`, with a bar between the two clocks.
fn draw(terms: Terms, gate_out: Day?, last: Day, refusals: [Day] = []) -> Text {
  calendar = Calendar {}
  days = run(terms, Span { first: 0, gate_out, last }, Relief { calendar, holds: [], refusals })
  "{picture(days.inside)}|{picture(days.outside)}"
}

test "separate clocks each have their own free days and tiers" {
  expect draw(Terms { free_time: separate }, gate_out: 4, last: 10) == "ff112|fff112"
}

test "free days that weren't used inside are lost, unless they're shared" {
  expect draw(Terms { free_time: separate }, gate_out: 0, last: 6) == "f|fff112"
  expect draw(Terms { free_time: shared_five }, gate_out: 0, last: 6) == "f|ffff11"
}

test "shared tiers carry on through the gate" {
  expect draw(Terms { free_time: shared_five }, gate_out: 5, last: 8) == "fffff1|122"
}

test "an excused day inside leaves the shared allowance alone" {
  expect draw(Terms { free_time: shared_five }, gate_out: 2, last: 7, refusals: [2]) == "ffR|fff11"
}

test "the gate-out day is on the clock that the terms name" {
  expect draw(Terms { free_time: separate }, gate_out: 2, last: 5) == "ff1|fff"
  expect draw(Terms { free_time: separate, gate_out_day: :outside }, gate_out: 2, last: 5)
    == "ff|fff1"
}

test "a container that's discharged, collected and returned on one day has one day" {
  expect draw(Terms { free_time: separate }, gate_out: 0, last: 0) == "f|"
  expect draw(Terms { free_time: separate, gate_out_day: :outside }, gate_out: 0, last: 0) == "|f"
}

test "a container that hasn't left has no outside days" {
  terms = Terms { free_time: each(separate, shared_five), gate_out_day: each(Side.all) }
  expect draw(terms, gate_out: none, last: 1) == "ff|"
}
