// The library's results as tables for people to read.
import free_days {
  Bill, ClockCharges, Diary, Invoice, Money, NewInvoices, Ranking, Side, Statement,
}
import printf
import time { Date }
import unicode

pub fn statement(statement: Statement) -> Text {
  var text = ""
  for bill in statement.bills { text.add("{heading(bill)}\n{breakdown(bill)}\n") }
  text + total_line(statement.as_of, statement.total, statement.currency)
}

fn total_line(as_of: Date, total: Money, currency: Str) -> Text {
  "Total as of {as_of}: {total} {printable(currency)}\n"
}

fn heading(bill: Bill) -> Text {
  state = if bill.is_open { "still open" } else { "returned" }
  dates = "{bill.discharged} to {bill.through}, {state}"
  printable("{bill.container} for {bill.customer} under {bill.contract}, {dates}")
}

fn breakdown(bill: Bill) -> Text {
  var rows = clock_rows(:inside, bill.charges.inside) + clock_rows(:outside, bill.charges.outside)
  rows.push(["", "total", "", "{bill.charges.total}"])
  unicode.format_table(rows, [:left, :left, :left, :right])
}

fn clock_rows(side: Side, clock: ClockCharges) -> List<List<Text>> {
  days = "{clock.free_days} free, {clock.excused_days} excused, {clock.charged_days} charged"
  var rows: List<List<Text>> = [["", side.name, days]]
  for line in clock.lines {
    tier = "tier {line.tier}: {line.days.with_noun("day", "days")} at {line.rate}"
    rows.push(["", "", tier, "{line.amount}"])
  }

  rows
}

pub fn ranking(ranking: Ranking) -> Text {
  var rows: List<List<Text>> = [
    ["container", "customer", "clock", "so far", "next day", "next charge", "amount"],
  ]
  for open in ranking.containers {
    rows.push([
      open.container,
      open.customer,
      open.side.name,
      "{open.so_far}",
      "{open.next_day}",
      if open.next_charge is some(charge) { "{charge.date}" } else { "-" },
      if open.next_charge is some(charge) { "{charge.amount}" } else { "-" },
    ])
  }

  title = printable("Open containers as of {ranking.as_of}, in {ranking.currency}")
  "{title}\n{unicode.format_table(rows, [:left, :left, :left, :right, :right, :left, :right])}"
}

pub fn diary(diary: Diary) -> Text {
  var rows: List<List<Text>> = [["date", "clock", "day", "amount"]]
  for day in diary.days {
    var outcome = Text(day.outcome.name)
    if day.excuse is some(excuse) { outcome.add(": {excuse.name.replace("_", " ")}") }
    if day.tier is some(tier) { outcome.add(": tier {tier}") }
    rows.push(["{day.date}", day.side.name, outcome, "{day.amount}"])
  }

  title = printable("Days of {diary.container}, in {diary.currency}")
  "{title}\n{unicode.format_table(rows, [:left, :left, :left, :right])}"
}

pub fn invoices(new: NewInvoices) -> Text {
  var text = ""
  for issued in new.invoices {
    title = printable("Invoice {issued.number} for {issued.customer}, {issued.date}")
    text.add("{title}\n{invoice_table(issued)}\n")
  }

  text + total_line(new.as_of, new.total, new.currency)
}

fn invoice_table(issued: Invoice) -> Text {
  var rows: List<List<Text>> = [
    ["container", "clock", "first", "last", "tier", "days", "rate", "amount"],
  ]
  for line in issued.lines {
    rows.push([
      line.container,
      line.side.name,
      "{line.first}",
      "{line.last}",
      "{line.tier}",
      "{line.days}",
      "{line.rate}",
      "{line.amount}",
    ])
  }

  rows.push(["total", "", "", "", "", "", "", "{issued.total}"])
  unicode.format_table(rows, [:left, :left, :left, :left, :right, :right, :right, :right])
}

// Names come from the records, so they mustn't be able to add a line or drive the terminal.
fn printable(line: Str) -> Text { printf.replace_control_chars(line) }
