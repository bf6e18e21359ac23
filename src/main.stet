// The command, which reads a file of records and prints what the library makes of them.
import cli
import free_days { Records, Today }
import io
import json { Json }
import system
import ./report

// Prices the days that shipping containers spend inside and outside the terminal.
type Command =
  | charges(Options)                // bill each trip, by clock and tier
  | rank(Options)                   // list open containers by what another day would cost
  | days(container: Text, Options)  // show how each of one container's days was priced
  | invoice(Options, Choice)        // invoice each customer for what hasn't been invoiced yet

data Options {
  records: cli.FileOrDash,  // a JSON file, or - for standard input
  as_of: Today,             // the last day to price
  is_json: Bool,            // print JSON and not a table
}

data Choice {
  customers: List<Text>,  // invoice only the customers that are named
}

Command is cli.Cli

Choice is cli.Cli { customers as "--customer NAME" }

Options is cli.Cli {
  records as "RECORDS", as_of as "--as-of DATE", is_json as "--json"
}

fn read_records(options: Options) -> Records {
  Records.from_json(io.reader_or_stdin(options.records.path()).read_all())
}

fn render<T: Json>(answer: T, options: Options, as_table: fn(T) -> Text) -> Text {
  if options.is_json { "{json.encode(answer)}\n" } else { as_table(answer) }
}

fn run(command: Command) -> Text {
  match command {
    :charges(options) => {
      render(free_days.charges(read_records(options), options.as_of), options, report.statement)
    }
    :rank(options) => {
      render(free_days.rank(read_records(options), options.as_of), options, report.ranking)
    }
    :days(container, options) => {
      render(free_days.days(read_records(options), options.as_of, container), options, report.diary)
    }
    :invoice(options, choice) => {
      customers = if choice.customers.is_empty() { none } else { choice.customers }
      new = free_days.invoice(read_records(options), options.as_of, customers)
      render(new, options, report.invoices)
    }
  }
}

fn complain(exit_code: u8, messages: [Text]) -> u8 {
  for message in messages {
    _ = io.report(exit_code, "free-days: {system.unquoted_line(message)}")
  }

  exit_code
}

fn main() -> u8 {
  command = cli.read<Command>("free-days") catch e { return cli.report(e) }
  output = run(command) catch e {
    return match e {
      io.Error(unreadable) => complain(2, ["{unreadable}"])
      json.Error(malformed) => complain(1, ["{malformed}"])
      free_days.InvalidRecords(invalid) =>
        complain(1, invalid.problems.map(problem => problem.text()))
      free_days.TotalTooLarge(too_large) => complain(1, ["{too_large}"])
      free_days.UnknownContainer(unknown) => complain(1, ["{unknown}"])
      free_days.CannotInvoice(reason) => complain(1, ["{reason}"])
    }
  }

  io.with_stdout(add => add(output)) catch e { return complain(3, ["output was lost: {e}"]) }
  0
}
