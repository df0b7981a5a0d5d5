// The command: reads the files, and prints the report or the first thing that's wrong.
import cli
import io
import system
import ./books
import ./layout
import ./ledger { ImpossibleEntry }
import ./money
import ./period { Period }
import ./report
import ./sheet { Mistake }

// Prints taxable sales and tax due per rate for a period, on a cash basis.
data Options {
  invoices: cli.File,    // CSV with the columns invoice, date, rate, net, tax
  payments: cli.File,    // CSV with payment, date, invoice, amount (negative for a refund)
  credits: cli.File?,    // CSV with credit, date, invoice, amount, and optionally rate
  transfers: cli.File?,  // CSV with transfer, date, from, to, amount
  period: Period,        // 2026, 2026-Q1, 2026-03 or 2026-01-15..2026-04-14
}

Options is cli.Cli { period as "--period PERIOD" }

data BadFile { name: Text, mistake: Mistake }

fn load<T: Owned>(file: cli.File, parse: fn(Str) -> T fails Mistake) -> T {
  text = io.read_text(file.path())
  parse(text) catch mistake { fail BadFile { name: file.text(), mistake } }
}

fn make_report(options: Options) -> report.Report {
  invoices = load(options.invoices, text => books.read_invoices(text))
  var entries = load(options.payments, text => books.read_payments(text, invoices))
  if options.credits is some(file) {
    entries.append(load(file, text => books.read_credits(text, invoices)))
  }

  if options.transfers is some(file) {
    entries.append(load(file, text => books.read_transfers(text, invoices)))
  }

  report.build(invoices, entries, options.period) catch e { fail blame(e, options) }
}

fn blame(impossible: ImpossibleEntry, options: Options) -> BadFile {
  ImpossibleEntry { entry, most } = impossible
  (file, limit) = match entry.kind {
    :credit => (
      options.credits?.text(),
      "invoice {entry.invoice} had left to credit{money.at_rate(entry.rate)}",
    )
    :payment | :refund => (options.payments.text(), "invoice {entry.invoice} had received")
    :transfer_out | :transfer_in =>
      (options.transfers?.text(), "invoice {entry.invoice} had free to move")
  }

  message = "{entry.kind.noun} {entry.id} of {entry.amount} is more than the {most} that {limit}"
    + " by {entry.date}"
  name = file else panic("the entry was read from that file")
  BadFile { name, mistake: Mistake { line: entry.line, message } }
}

fn stop(exit_code: u8, message: Str) -> u8 {
  io.report(exit_code, "cashtax: {system.unquoted_line(message)}")
}

fn main() -> u8 {
  options = cli.read<Options>("cashtax", reject_repeats: true) catch e { return cli.report(e) }
  figures = make_report(options) catch failure {
    return match failure {
      BadFile(bad) => stop(1, "{bad.name}:{bad.mistake.line}: {bad.mistake.message}")
      io.Error(e) => stop(2, e.unquoted())
    }
  }

  io.with_stdout(print => print(layout.render(figures))) catch e {
    return stop(3, "the report is incomplete: {e}")
  }

  0
}
