// The ways in which records can be in conflict, and the message for each.
import time { Date }
import ./invoice { InvoiceLine }
import ./movement { Movement }
import ./records { Hold, Refusal }
import ./tally { Fee }

pub type NameKind = customer | equipment | line

pub type LineFault =
  | ends_before_start
  | ends_after_invoice
  | wrong_days
  | wrong_amount
  | no_movement

// Each of these could make a bill or an invoice wrong, so nothing is priced until it's mended.
pub type Problem =
  | repeated_contract(id: Text)
  | contract_without_calendar(id: Text, terminal: Text)
  | contract_with_empty_name(id: Text, kind: NameKind)
  | contract_with_unlisted_name(id: Text, kind: NameKind, name: Text)
  | trip_with_unlisted_name(Movement, kind: NameKind, name: Text)
  | trips_overlap(earlier: Movement, later: Movement)
  | hold_without_trip(Hold)
  | hold_never_released(Hold)
  | left_while_held(Hold)
  | hold_across_trips(Hold)
  | refusal_without_trip(Refusal)
  | refusal_outside_trips(Refusal)
  | trip_without_calendar(Movement)
  | trip_without_contract(Movement)
  | contracts_tie(Movement, id: Text, other_id: Text)
  | repeated_invoice(number: Int)
  | wrong_invoice_line(number: Int, InvoiceLine, LineFault)
  | wrong_invoice_total(number: Int)
  | wrong_invoice_currency(number: Int, currency: Text, expected: Text)
  | wrongly_invoiced(Fee, first: Date, last: Date, times: Int)  // its charges less its credits

pub Problem is Shown {
  fn text(self) -> Text {
    match self {
      :repeated_contract(id) => "more than one contract has the id {id}"
      :contract_without_calendar(id, terminal) => "contract {id}: {terminal} has no calendar"
      :contract_with_empty_name(id, kind) =>
        "contract {id}: its {kind.name} is empty, so name one or leave the field out"
      :contract_with_unlisted_name(id, kind, name) =>
        "contract {id}: the {kind.name} \"{name}\" isn't on the list"
      :trip_with_unlisted_name(movement, kind, name) =>
        "{name_of(movement)}: the {kind.name} \"{name}\" isn't on the list"
      :trips_overlap(earlier, later) =>
        "{name_of(later)}: overlaps its trip from {earlier.discharged}"
      :hold_without_trip(hold) => "{hold.container}: held from {hold.placed}, but has no movement"
      :hold_never_released(hold) =>
        "{hold.container}: returned, but its hold from {hold.placed} was never released"
      :left_while_held(hold) =>
        "{hold.container}: left the terminal, but its hold from {hold.placed} was never released"
      :hold_across_trips(hold) =>
        "{hold.container}: its hold from {hold.placed} covers days of more than one trip"
      :refusal_without_trip(refusal) =>
        "{refusal.container}: refused on {refusal.date}, but has no movement"
      :refusal_outside_trips(refusal) =>
        "{refusal.container}: refused on {refusal.date}, which is on none of its trips"
      :trip_without_calendar(movement) => "{name_of(movement)}: {movement.terminal} has no calendar"
      :trip_without_contract(movement) => "{name_of(movement)}: no contract applies"
      :contracts_tie(movement, id, other_id) =>
        "{name_of(movement)}: contracts {id} and {other_id} apply equally"
      :repeated_invoice(number) => "more than one invoice has the number {number}"
      :wrong_invoice_line(number, line, fault) =>
        "invoice {number}: its line for {line.container} from {line.first} {describe(fault)}"
      :wrong_invoice_total(number) => "invoice {number}: its total isn't the sum of its lines"
      :wrong_invoice_currency(number, currency, expected) =>
        "invoice {number}: its currency is \"{currency}\", but the records' is \"{expected}\""
      :wrongly_invoiced(fee, first, last, times) => {
        dates = if first == last { "on {first}" } else { "on each day from {first} to {last}" }
        "{fee.container}, {dates}: {fee.customer}'s charges less credits for {fee.side.name} tier "
          + "{fee.tier} at {fee.rate} come to {times}, and not 0 or 1"
      }
    }
  }
}

fn name_of(movement: Movement) -> Text { "{movement.container}, discharged {movement.discharged}" }

table describe(fault: LineFault) -> Str {
  :ends_before_start  => "ends before it starts"
  :ends_after_invoice => "ends after the invoice's date"
  :wrong_days         => "has days that aren't the count of its dates"
  :wrong_amount       => "has an amount that isn't its days times its rate"
  :no_movement        => "names a container that has no movement and isn't in withdrawn_containers"
}
