// These tests run the real main on a simulated machine.
import server/scenarios { CommandResult, run_command, start_command, write_file }

const invoices_csv: Str = embed "../example/invoices.csv"
const payments_csv: Str = embed "../example/payments.csv"
const credits_csv: Str = embed "../example/credits.csv"
const first_quarter: Str = embed "../example/2026-Q1.txt"
const second_quarter: Str = embed "../example/2026-Q2.txt"

const files = "--invoices i.csv --payments p.csv"

fn with_example(scene: fn()) {
  scenarios.run(
    main,
    autostart: false,
    files: [("i.csv", invoices_csv), ("p.csv", payments_csv), ("c.csv", credits_csv)],
    scene,
  )
}

fn run_with_payments(rows: Str) -> CommandResult {
  write_file("p.csv", "payment,date,invoice,amount\n{rows}")
  run_command("{files} --period 2026")
}

fn refusal(exit_code: u8, message: Str) -> CommandResult {
  CommandResult { exit_code, stderr: "cashtax: {message}\n" }
}

test "the example's two quarters" with scenarios {
  with_example(() => {
    expect run_command("{files} --credits c.csv --period 2026-Q1")
      == CommandResult { stdout: first_quarter }
    expect run_command("{files} --credits c.csv --period 2026-Q2")
      == CommandResult { stdout: second_quarter }
  })
}

test "a period with no payments owes nothing" with scenarios {
  stdout = """
    Cash-basis sales tax, 2025-01-01 to 2025-12-31

    Rate   Taxable sales  Tax due
    Total           0.00     0.00

    """
  with_example(() => {
    expect run_command("{files} --period 2025") == CommandResult { stdout }
  })
}

test "a mistake in a file is named by its line, and no report is printed" with scenarios {
  with_example(() => {
    expect run_with_payments("P,2026-01-01,INV-1,5\nQ,2026-01-01,INV-9,5\n")
      == refusal(1, "p.csv:3: invoice INV-9 isn't in the invoices file")
    expect run_with_payments("R,2027-01-02,INV-1,-6\nP,2026-01-01,INV-1,5\n") == refusal(
      1,
      "p.csv:2: refund R of 6.00 is more than the 5.00 that invoice INV-1 had received by 2027-01-02",
    )
    expect run_command("--invoices i.csv --payments c.csv --period 2026") == refusal(
      1,
      "c.csv:1: there's no column named payment (the header needs payment, date, invoice, amount)",
    )
  })
}

test "a mistake is named by its own file and line, even if it's after the period" with scenarios {
  with_example(() => {
    write_file("c.csv", "{credits_csv}\nCN-3,2099-01-01,INV-1,-1\n")
    expect run_command("{files} --credits c.csv --period 2026")
      == refusal(1, "c.csv:5: a credit's amount can't be negative")
  })
}

test "a wrong command line or a file that can't be read exits with 2" with scenarios {
  with_example(() => {
    expect run_command("{files} --credits x.csv --period 2026")
      == refusal(2, "x.csv: no such file or folder")
    expect run_command(files).exit_code == 2
    expect run_command("{files} --period 2026-Q5").exit_code == 2

    // Otherwise one of the two files would be left out of the report.
    expect run_command("{files} --payments p.csv --period 2026").exit_code == 2
  })
}

test "an id can't forge a line of the report or control the terminal" with scenarios {
  with_example(() => {
    run = run_with_payments("\"P\nTotal\u{1b}[2J\",2026-01-01,INV-2,999\n")
    expect run.exit_code == 0 and run.stdout.contains("OVERPAYMENT")
    expect not run.stdout.contains("\u{1b}")
    expect run.stdout.lines().count(line => line.starts_with("Total")) == 1
  })
}

test "a reader that goes away ends the tool with 141" with scenarios {
  with_example(() => {
    process = start_command("{files} --period 2026")
    process.close_output()
    expect process.wait_for_exit(1m) == 141
  })
}

test "the largest amount goes through exactly" with scenarios {
  with_example(() => {
    write_file("i.csv", "invoice,date,rate,net,tax\nA,2026-01-01,20,76861433640456465.05,\n")
    write_file("c.csv", "credit,date,invoice,amount\nC,2026-01-03,A,92233720368547758.07\n")
    write_file("p.csv", "payment,date,invoice,amount\nP,2026-01-02,A,92233720368547758.07\n")
    run = run_command("{files} --credits c.csv --period 2026")
    expect run.stdout.contains("Total  76,861,433,640,456,465.05  15,372,286,728,091,293.01\n")
    expect run.stdout.contains("settled, 0.01 overpaid, 92,233,720,368,547,758.07 of credit held\n")
  })
}
