// These tests run the real main on a simulated machine.
import server/scenarios { CommandResult, run_command, start_command, write_file }
import ./testing/files { Files }

const invoices_csv: Str = embed "../example/invoices.csv"
const payments_csv: Str = embed "../example/payments.csv"
const credits_csv: Str = embed "../example/credits.csv"
const first_quarter: Str = embed "../example/2026-Q1.txt"
const second_quarter: Str = embed "../example/2026-Q2.txt"

const required = "--invoices i.csv --payments p.csv"
const header_without_rate = "credit,date,invoice,amount"

const three_rates: List<Text> = [
  "A,2026-01-05,20,500.00,100.00", "A,2026-01-05,5,400.00,20.00", "A,2026-01-05,0,180.00,0.00",
]

const half_exempt: List<Text> = ["A,2026-01-05,20,1000.00,200.00", "A,2026-01-05,0,1000.00,0.00"]

const three_invoices: List<Text> = [
  "A,2026-01-05,20,100.00,20.00", "B,2026-02-05,5,200.00,10.00", "C,2026-02-06,20,50.00,10.00",
]

// This is README.md's customer who pays short before the credit note is written.
const paid_short = Files {
  invoices: half_exempt,
  payments: ["P1,2026-02-10,A,1200.00"],
  credits: ["C1,2026-03-20,A,1000.00,0"],
  transfers: ["T1,2026-04-02,A,A,545.45"],
}

// A's 0% goods are credited at that rate before the rest is paid.
const exempt_goods_returned = Files {
  invoices: ["A,2026-01-01,20,1000.00,200.00", "A,2026-01-01,0,1000.00,0.00"],
  payments: ["P1,2026-02-01,A,1200.00"],
  credits: ["C1,2026-01-10,A,1000.00,0"],
}

// Three invoices are paid in full, by rows that have these cells for their notes.
fn paid_with_notes(notes: [Str; 3]) -> Files {
  var files = Files { payments_header: "payment,date,invoice,amount,notes" }
  for at, invoice in ["A", "B", "C"] {
    files.invoices.push("{invoice},2026-01-01,20,1000.00,200.00")
    files.payments.push("P{at + 1},2026-01-1{at},{invoice},1200.00,{notes[at]}")
  }

  files
}

// Runs the command on a new machine. It's given credits and transfers only if there are any.
fn run_on(files: Files, period: Str) -> CommandResult {
  var options = "{required} --period {period}", result = CommandResult {}
  if not files.credits.is_empty() { options += " --credits c.csv" }
  if not files.transfers.is_empty() { options += " --transfers t.csv" }
  scenarios.run(main, autostart: false, scene: () => {
    write_file("i.csv", "{files.invoices_csv()}\n")
    write_file("p.csv", "{files.payments_csv()}\n")
    write_file("c.csv", "{files.credits_csv()}\n")
    write_file("t.csv", "{files.transfers_csv()}\n")
    result = run_command(options)
  })

  result
}

fn with_example(scene: fn()) {
  scenarios.run(
    main,
    autostart: false,
    files: [("i.csv", invoices_csv), ("p.csv", payments_csv), ("c.csv", credits_csv)],
    scene,
  )
}

fn refusal(exit_code: u8, message: Str) -> CommandResult {
  CommandResult { exit_code, stderr: "cashtax: {message}\n" }
}

// ---- The example, the command line and the output ----

test "the example's two quarters" with scenarios {
  with_example(() => {
    expect run_command("{required} --credits c.csv --period 2026-Q1")
      == CommandResult { stdout: first_quarter }
    expect run_command("{required} --credits c.csv --period 2026-Q2")
      == CommandResult { stdout: second_quarter }
  })
}

test "a period with no payments owes nothing" with scenarios {
  stdout = """
    Cash-basis sales tax, 2025-01-01 to 2025-12-31

    Rate   Taxable sales  Tax due
    Total           0.00     0.00

    Tax by invoice, at 2025-12-31
    Invoice  Charged  Due earlier  Due now  Canceled  Not yet due  Status
    INV-1     220.00         0.00     0.00      0.00       220.00  1,620.00 unpaid
    Total     220.00         0.00     0.00      0.00       220.00

    """
  with_example(() => {
    expect run_command("{required} --period 2025") == CommandResult { stdout }
  })
}

test "credits and transfers with no rows are the same as none" with scenarios {
  with_example(() => {
    write_file("c.csv", Files { credits_header: header_without_rate }.credits_csv())
    write_file("rated.csv", Files {}.credits_csv())
    write_file("t.csv", Files {}.transfers_csv())
    without = run_command("{required} --period 2026")
    expect without.exit_code == 0
    expect run_command("{required} --credits c.csv --period 2026") == without
    expect run_command("{required} --credits rated.csv --transfers t.csv --period 2026") == without
  })
}

test "a wrong command line or a file that can't be read exits with 2" with scenarios {
  with_example(() => {
    expect run_command("{required} --credits x.csv --period 2026")
      == refusal(2, "x.csv: no such file or folder")
    expect run_command(required).exit_code == 2
    expect run_command("{required} --period 2026-Q5").exit_code == 2

    // Otherwise one of the two files would be left out of the report.
    expect run_command("{required} --payments p.csv --period 2026").exit_code == 2
  })
}

test "a period that ends before it starts is a wrong option" with scenarios {
  files = Files { invoices: ["A,2026-01-05,20,100.00,20.00"], payments: ["P1,2026-01-10,A,60.00"] }

  run = run_on(files, "2026-03-31..2026-01-01")
  expect run.exit_code == 2 and run.stdout.is_empty() and run.stderr.contains("earlier date first")
}

test "a reader that goes away ends the tool with 141" with scenarios {
  with_example(() => {
    process = start_command("{required} --period 2026")
    process.close_output()
    expect process.wait_for_exit(1m) == 141
  })
}

test "an id can't forge a line of the report or control the terminal" with scenarios {
  files = Files {
    invoices: ["INV-2,2026-01-20,20,250.00,", "INV-2,2026-01-20,0,50.00,"],
    payments: ["\"P\nTotal\u{1b}[2J\",2026-01-01,INV-2,999"],
  }

  run = run_on(files, "2026")
  expect run.exit_code == 0 and run.stdout.contains("OVERPAYMENT")
  expect not run.stdout.contains("\u{1b}")

  // One ends the table by rate, and one the table by invoice.
  expect run.stdout.lines().count(line => line.starts_with("Total")) == 2
}

// ---- Reading the files ----

test "files are read as a spreadsheet saves them, with columns in any order" with scenarios {
  files = Files {
    invoices_header: "Net,Tax,Rate,Item,Date,Invoice\r",
    invoices: [
      "120.00,,8.875,Desk,2026-02-02,A\r",
      "-20.00,,8.875%,Discount,2026-02-02,A\r",
      "108.88,,0,\"Books, used\",2026-02-02,A\r",
    ],
    payments_header: "Amount,Invoice,Date,Payment\r",
    payments: ["100.01,A,2026-12-31,P1\r", "117.75,A,2027-01-01,P2\r"],
  }

  stdout = """
    Cash-basis sales tax, 2026-01-01 to 2026-12-31

    Rate    Taxable sales  Tax due
    8.875%          45.93     4.08
    0%              50.00     0.00
    Total           95.93     4.08

    Payments and refunds
    Date        Entry       Invoice  Received    Rate  Taxable sales  Tax due  Overpaid
    2026-12-31  payment P1  A          100.01  8.875%          45.93     4.08
    2026-12-31  payment P1  A                      0%          50.00     0.00

    Tax by invoice, at 2026-12-31
    Invoice  Charged  Due earlier  Due now  Canceled  Not yet due  Status
    A           8.88         0.00     4.08      0.00         4.80  117.75 unpaid
    Total       8.88         0.00     4.08      0.00         4.80

    """
  expect run_on(files, "2026") == CommandResult { stdout }
}

test "a mistake in a file is named by its line, and no report is printed" with scenarios {
  var files = Files { invoices: ["INV-1,2025-12-10,20,1000.00,200.00"] }
  files.payments = ["P,2026-01-01,INV-1,5", "Q,2026-01-01,INV-9,5"]
  expect run_on(files, "2026") == refusal(1, "p.csv:3: invoice INV-9 isn't in the invoices file")

  files.payments = ["R,2027-01-02,INV-1,-6", "P,2026-01-01,INV-1,5"]
  expect run_on(files, "2026") == refusal(
    1,
    "p.csv:2: refund R of 6.00 is more than the 5.00 that invoice INV-1 had received by 2027-01-02",
  )
}

test "a mistake is named by its own file and line, even if it's after the period" with scenarios {
  with_example(() => {
    write_file("c.csv", "{credits_csv}\nCN-3,2099-01-01,INV-1,-1\n")
    expect run_command("{required} --credits c.csv --period 2026")
      == refusal(1, "c.csv:5: a credit's amount can't be negative")
  })
}

test "a refund of a cent too much is refused, even after the period" with scenarios {
  files = Files {
    invoices: ["A,2026-01-05,20,100.00,20.00"],
    payments: ["P1,2026-01-10,A,60.00", "R1,2026-07-01,A,-60.01"],
  }

  expect run_on(files, "2026-Q1") == refusal(
    1,
    "p.csv:3: refund R1 of 60.01 is more than the 60.00 that invoice A had received by 2026-07-01",
  )
}

test "a negative credit is refused, even if it names a rate" with scenarios {
  files = Files {
    invoices: ["A,2026-01-05,20,100.00,20.00"],
    payments: ["P1,2026-01-10,A,60.00"],
    credits: ["C1,2026-01-20,A,12.00,", "C2,2026-01-21,A,-12.00,20"],
  }

  expect run_on(files, "2026-Q1") == refusal(1, "c.csv:3: a credit's amount can't be negative")
}

test "a file that's given as another kind is refused for its header" with scenarios {
  with_example(() => {
    expect run_command("--invoices i.csv --payments c.csv --period 2026") == refusal(
      1,
      "c.csv:1: there's no column named payment (the header needs payment, date, invoice, amount)",
    )
  })
}

test "ditto marks that would hide a payment are refused" with scenarios {
  files = paid_with_notes(["bank", `"`, `"`])
  message = "p.csv:3: a quote may have joined rows: two or more of this row's lines have enough"
    + " commas for a whole row"
  expect run_on(files, "2026-Q1") == refusal(1, message)
}

test "an address of several lines is accepted, and so are quoted ditto marks" with scenarios {
  files = paid_with_notes(["\"Unit 4,\nMill Lane, rear door\"", `""""`, `""""`])
  stdout = """
    Cash-basis sales tax, 2026-01-01 to 2026-03-31

    Rate   Taxable sales  Tax due
    20%         3,000.00   600.00
    Total       3,000.00   600.00

    Payments and refunds
    Date        Entry       Invoice  Received  Rate  Taxable sales  Tax due  Overpaid
    2026-01-10  payment P1  A        1,200.00   20%       1,000.00   200.00
    2026-01-11  payment P2  B        1,200.00   20%       1,000.00   200.00
    2026-01-12  payment P3  C        1,200.00   20%       1,000.00   200.00

    Tax by invoice, at 2026-03-31
    Invoice  Charged  Due earlier  Due now  Canceled  Not yet due  Status
    A         200.00         0.00   200.00      0.00         0.00  settled
    B         200.00         0.00   200.00      0.00         0.00  settled
    C         200.00         0.00   200.00      0.00         0.00  settled
    Total     600.00         0.00   600.00      0.00         0.00

    """
  expect run_on(files, "2026-Q1") == CommandResult { stdout }
}

test "an invisible character doesn't split an invoice" with scenarios {
  files = Files {
    invoices: ["INV-1,2026-01-01,0,100.00,0.00", "INV-1\u{200b},2026-01-01,20,1000.00,200.00"],
    payments: ["P\u{ad}1,2026-02-01,\u{202a} INV-1 \u{202c},1300.00"],
  }

  stdout = """
    Cash-basis sales tax, 2026-01-01 to 2026-03-31

    Rate   Taxable sales  Tax due
    20%         1,000.00   200.00
    0%            100.00     0.00
    Total       1,100.00   200.00

    Payments and refunds
    Date        Entry       Invoice  Received  Rate  Taxable sales  Tax due  Overpaid
    2026-02-01  payment P1  INV-1    1,300.00   20%       1,000.00   200.00
    2026-02-01  payment P1  INV-1                0%         100.00     0.00

    Tax by invoice, at 2026-03-31
    Invoice  Charged  Due earlier  Due now  Canceled  Not yet due  Status
    INV-1     200.00         0.00   200.00      0.00         0.00  settled
    Total     200.00         0.00   200.00      0.00         0.00

    """
  expect run_on(files, "2026-Q1") == CommandResult { stdout }
}

test "an invisible character doesn't hide a repeated payment" with scenarios {
  files = Files {
    invoices: ["A,2026-01-01,20,1000.00,200.00"],
    payments: ["P1,2026-02-01,A,600.00", "P1\u{200b},2026-02-01,A,600.00"],
  }

  expect run_on(files, "2026-Q1")
    == refusal(1, "p.csv:3: payment P1 for invoice A is already on line 2")
}

test "a column is found despite invisible characters, and beside others like it" with scenarios {
  alone = Files {
    ..exempt_goods_returned,
    credits_header: "credit,date,invoice,amount,rate\u{200b}",
  }

  beside_others = Files {
    ..exempt_goods_returned,
    payments_header: "payment,date,invoice,amount\u{200e},tax rate",
    payments: ["P1,2026-02-01,A,1200.00,20"],
    credits_header: "credit,date,invoice,amount,exchange rate,rate \u{200b}",
    credits: ["C1,2026-01-10,A,1000.00,1.0,0"],
  }

  stdout = """
    Cash-basis sales tax, 2026-01-01 to 2026-03-31

    Rate   Taxable sales  Tax due
    20%         1,000.00   200.00
    Total       1,000.00   200.00

    Payments and refunds
    Date        Entry       Invoice  Received  Rate  Taxable sales  Tax due  Overpaid
    2026-02-01  payment P1  A        1,200.00   20%       1,000.00   200.00

    Credit notes
    Date        Entry      Invoice  Credited  Rate  Sales canceled  Tax canceled  Held
    2026-01-10  credit C1  A        1,000.00    0%        1,000.00          0.00

    Tax by invoice, at 2026-03-31
    Invoice  Charged  Due earlier  Due now  Canceled  Not yet due  Status
    A         200.00         0.00   200.00      0.00         0.00  settled
    Total     200.00         0.00   200.00      0.00         0.00

    """
  expect run_on(alone, "2026-Q1") == CommandResult { stdout }
  expect run_on(beside_others, "2026-Q1") == CommandResult { stdout }
}

// ---- Rounding ----

test "small credits cancel their tax between them" with scenarios {
  files = Files {
    invoices: ["A,2026-01-01,20,100.00,20.00"],
    payments: ["P1,2026-02-01,A,119.80"],
    credits: List.filled_by(10, i => "C{(i + 1).zero_pad(2)},2026-01-{(i + 2).zero_pad(2)},A,0.02"),
    credits_header: header_without_rate,
  }

  stdout = """
    Cash-basis sales tax, 2026-01-01 to 2026-03-31

    Rate   Taxable sales  Tax due
    20%            99.83    19.97
    Total          99.83    19.97

    Payments and refunds
    Date        Entry       Invoice  Received  Rate  Taxable sales  Tax due  Overpaid
    2026-02-01  payment P1  A          119.80   20%          99.83    19.97

    Credit notes
    Date        Entry       Invoice  Credited  Rate  Sales canceled  Tax canceled  Held
    2026-01-02  credit C01  A            0.02   20%            0.02          0.00
    2026-01-03  credit C02  A            0.02   20%            0.01          0.01
    2026-01-04  credit C03  A            0.02   20%            0.02          0.00
    2026-01-05  credit C04  A            0.02   20%            0.02          0.00
    2026-01-06  credit C05  A            0.02   20%            0.01          0.01
    2026-01-07  credit C06  A            0.02   20%            0.02          0.00
    2026-01-08  credit C07  A            0.02   20%            0.02          0.00
    2026-01-09  credit C08  A            0.02   20%            0.01          0.01
    2026-01-10  credit C09  A            0.02   20%            0.02          0.00
    2026-01-11  credit C10  A            0.02   20%            0.02          0.00

    Tax by invoice, at 2026-03-31
    Invoice  Charged  Due earlier  Due now  Canceled  Not yet due  Status
    A          20.00         0.00    19.97      0.03         0.00  settled
    Total      20.00         0.00    19.97      0.03         0.00

    """
  expect run_on(files, "2026-Q1") == CommandResult { stdout }
}

test "a period's rounding carries on from the one before" with scenarios {
  files = Files {
    invoices: ["A,2026-01-01,20,1000.00,200.00"],
    payments: List.filled_by(5, i => "P{i + 2},2026-04-0{i + 1},A,3.02") + ["P1,2026-03-31,A,3.02"],
  }

  stdout = """
    Cash-basis sales tax, 2026-04-01 to 2026-06-30

    Rate   Taxable sales  Tax due
    20%            12.58     2.52
    Total          12.58     2.52

    Payments and refunds
    Date        Entry       Invoice  Received  Rate  Taxable sales  Tax due  Overpaid
    2026-04-01  payment P2  A            3.02   20%           2.51     0.51
    2026-04-02  payment P3  A            3.02   20%           2.52     0.50
    2026-04-03  payment P4  A            3.02   20%           2.52     0.50
    2026-04-04  payment P5  A            3.02   20%           2.51     0.51
    2026-04-05  payment P6  A            3.02   20%           2.52     0.50

    Tax by invoice, at 2026-06-30
    Invoice  Charged  Due earlier  Due now  Canceled  Not yet due  Status
    A         200.00         0.50     2.52      0.00       196.98  1,181.88 unpaid
    Total     200.00         0.50     2.52      0.00       196.98

    """
  expect run_on(files, "2026-Q2") == CommandResult { stdout }
}

test "half a cent is reported and not canceled, whichever comes first" with scenarios {
  files = Files {
    invoices: ["A,2026-01-01,20,100.00,20.00", "B,2026-01-01,20,100.00,20.00"],
    payments: ["P1,2026-02-01,A,119.97", "P2,2026-02-01,B,119.97"],
    credits: ["C1,2026-01-10,A,0.03", "C2,2026-03-10,B,0.03"],
    credits_header: header_without_rate,
  }

  stdout = """
    Cash-basis sales tax, 2026-01-01 to 2026-03-31

    Rate   Taxable sales  Tax due
    20%           199.94    40.00
    Total         199.94    40.00

    Payments and refunds
    Date        Entry       Invoice  Received  Rate  Taxable sales  Tax due  Overpaid
    2026-02-01  payment P1  A          119.97   20%          99.97    20.00
    2026-02-01  payment P2  B          119.97   20%          99.97    20.00

    Credit notes
    Date        Entry      Invoice  Credited  Rate  Sales canceled  Tax canceled  Held
    2026-01-10  credit C1  A            0.03   20%            0.03          0.00
    2026-03-10  credit C2  B            0.03   20%            0.03          0.00

    Tax by invoice, at 2026-03-31
    Invoice  Charged  Due earlier  Due now  Canceled  Not yet due  Status
    A          20.00         0.00    20.00      0.00         0.00  settled
    B          20.00         0.00    20.00      0.00         0.00  settled
    Total      40.00         0.00    40.00      0.00         0.00

    """
  expect run_on(files, "2026-Q1") == CommandResult { stdout }
}

test "refunds and the credit that they release keep to the invoice's ratio" with scenarios {
  files = Files {
    invoices: ["A,2026-01-01,20,100.00,20.00", "A,2026-01-01,5,100.00,5.00"],
    payments: [
      "P1,2026-01-10,A,230.00", "R1,2026-04-10,A,-10.66", "R2,2026-04-11,A,-5.66",
      "R3,2026-04-12,A,-5.66",
    ],
    credits: ["C1,2026-04-01,A,15.00"],
    credits_header: header_without_rate,
  }

  stdout = """
    Cash-basis sales tax, 2026-04-01 to 2026-06-30

    Rate   Taxable sales  Tax due
    20%            -7.55    -1.51
    5%             -7.54    -0.38
    Total         -15.09    -1.89

    Flags
    EXCESS CREDIT: credit C1 on 2026-04-01 exceeds invoice A's balance by 15.00, which cancels no tax until it's refunded or transferred.

    Payments and refunds
    Date        Entry      Invoice  Received  Rate  Taxable sales  Tax due  Overpaid
    2026-04-10  refund R1  A          -10.66   20%          -2.52    -0.50
    2026-04-10  refund R1  A                    5%          -2.51    -0.13
    2026-04-10  refund R1  A                                                   -5.00
    2026-04-11  refund R2  A           -5.66   20%          -2.51    -0.51
    2026-04-11  refund R2  A                    5%          -2.52    -0.12
    2026-04-12  refund R3  A           -5.66   20%          -2.52    -0.50
    2026-04-12  refund R3  A                    5%          -2.51    -0.13

    Credit notes
    Date        Entry      Invoice  Credited  Rate  Sales canceled  Tax canceled   Held
    2026-04-01  credit C1  A           15.00                                      15.00
    2026-04-10  refund R1  A                   20%            2.52          0.50
    2026-04-10  refund R1  A                    5%            2.51          0.13
    2026-04-10  refund R1  A                                                      -5.66
    2026-04-11  refund R2  A                   20%            2.51          0.51
    2026-04-11  refund R2  A                    5%            2.52          0.12
    2026-04-11  refund R2  A                                                      -5.66
    2026-04-12  refund R3  A                   20%            1.64          0.32
    2026-04-12  refund R3  A                    5%            1.64          0.08
    2026-04-12  refund R3  A                                                      -3.68

    Tax by invoice, at 2026-06-30
    Invoice  Charged  Due earlier  Due now  Canceled  Not yet due  Status
    A          25.00        25.00    -1.89      1.66         0.23  1.98 unpaid
    Total      25.00        25.00    -1.89      1.66         0.23

    """
  expect run_on(files, "2026-Q2") == CommandResult { stdout }
}

// ---- Credits at a rate ----

test "a note's rows are taken highest rate first, and blank last" with scenarios {
  files = Files {
    invoices: three_rates,
    payments: ["P1,2026-02-10,A,810.00"],
    credits: ["C1,2026-01-20,A,90.00,", "C1,2026-01-20,A,180.00,0%", "C1,2026-01-20,A,120.00,20.0"],
  }

  stdout = """
    Cash-basis sales tax, 2026-01-01 to 2026-03-31

    Rate   Taxable sales  Tax due
    20%           360.00    72.00
    5%            360.00    18.00
    Total         720.00    90.00

    Payments and refunds
    Date        Entry       Invoice  Received  Rate  Taxable sales  Tax due  Overpaid
    2026-02-10  payment P1  A          810.00   20%         360.00    72.00
    2026-02-10  payment P1  A                    5%         360.00    18.00

    Credit notes
    Date        Entry      Invoice  Credited  Rate  Sales canceled  Tax canceled  Held
    2026-01-20  credit C1  A          120.00   20%          100.00         20.00
    2026-01-20  credit C1  A          180.00    0%          180.00          0.00
    2026-01-20  credit C1  A           90.00   20%           40.00          8.00
    2026-01-20  credit C1  A                    5%           40.00          2.00

    Tax by invoice, at 2026-03-31
    Invoice  Charged  Due earlier  Due now  Canceled  Not yet due  Status
    A         120.00         0.00    90.00     30.00         0.00  settled
    Total     120.00         0.00    90.00     30.00         0.00

    """
  expect run_on(files, "2026-Q1") == CommandResult { stdout }
}

test "credit is held at its own rate while another is unpaid" with scenarios {
  stdout = """
    Cash-basis sales tax, 2026-01-01 to 2026-03-31

    Rate   Taxable sales  Tax due
    20%           545.46   109.09
    0%            545.45     0.00
    Total       1,090.91   109.09

    Flags
    EXCESS CREDIT: credit C1 on 2026-03-20 exceeds invoice A's balance at 0% by 545.45, which cancels no tax until it's refunded or transferred.

    Payments and refunds
    Date        Entry       Invoice  Received  Rate  Taxable sales  Tax due  Overpaid
    2026-02-10  payment P1  A        1,200.00   20%         545.46   109.09
    2026-02-10  payment P1  A                    0%         545.45     0.00

    Credit notes
    Date        Entry      Invoice  Credited  Rate  Sales canceled  Tax canceled    Held
    2026-03-20  credit C1  A        1,000.00    0%          454.55          0.00
    2026-03-20  credit C1  A                                                      545.45

    Tax by invoice, at 2026-03-31
    Invoice  Charged  Due earlier  Due now  Canceled  Not yet due  Status
    A         200.00         0.00   109.09      0.00        90.91  545.45 unpaid, 545.45 of credit held
    Total     200.00         0.00   109.09      0.00        90.91

    """
  expect run_on(paid_short, "2026-Q1") == CommandResult { stdout }
}

test "refunds release credit at named rates before other held credit" with scenarios {
  files = Files {
    invoices: three_rates,
    payments: ["P1,2026-01-10,A,1210.00", "R1,2026-02-10,A,-85.00", "R2,2026-03-10,A,-255.00"],
    credits: ["C1,2026-02-01,A,120.00,20", "C1,2026-02-01,A,105.00,5", "C2,2026-02-01,A,42.00,"],
  }

  stdout = """
    Cash-basis sales tax, 2026-01-01 to 2026-03-31

    Rate   Taxable sales  Tax due
    20%           356.92    71.39
    5%            267.70    13.38
    0%            160.61     0.00
    Total         785.23    84.77

    Flags
    OVERPAYMENT: payment P1 on 2026-01-10 exceeds invoice A's balance by 10.00, which isn't a taxable sale.
    EXCESS CREDIT: credit C1 on 2026-02-01 exceeds invoice A's balance at 20% by 120.00, which cancels no tax until it's refunded or transferred.
    EXCESS CREDIT: credit C1 on 2026-02-01 exceeds invoice A's balance at 5% by 105.00, which cancels no tax until it's refunded or transferred.
    EXCESS CREDIT: credit C2 on 2026-02-01 exceeds invoice A's balance by 42.00, which cancels no tax until it's refunded or transferred.

    Payments and refunds
    Date        Entry       Invoice  Received  Rate  Taxable sales  Tax due  Overpaid
    2026-01-10  payment P1  A        1,210.00   20%         500.00   100.00
    2026-01-10  payment P1  A                    5%         400.00    20.00
    2026-01-10  payment P1  A                    0%         180.00     0.00
    2026-01-10  payment P1  A                                                   10.00
    2026-02-10  refund R1   A          -85.00   20%         -33.33    -6.67
    2026-02-10  refund R1   A                    5%         -33.33    -1.67
    2026-02-10  refund R1   A                                                  -10.00
    2026-03-10  refund R2   A         -255.00   20%        -109.75   -21.94
    2026-03-10  refund R2   A                    5%         -98.97    -4.95
    2026-03-10  refund R2   A                    0%         -19.39     0.00

    Credit notes
    Date        Entry      Invoice  Credited  Rate  Sales canceled  Tax canceled     Held
    2026-02-01  credit C1  A          120.00                                       120.00
    2026-02-01  credit C1  A          105.00                                       105.00
    2026-02-01  credit C2  A           42.00                                        42.00
    2026-02-10  refund R1  A                   20%           33.33          6.67
    2026-02-10  refund R1  A                    5%           33.33          1.67
    2026-02-10  refund R1  A                                                       -75.00
    2026-03-10  refund R2  A                   20%           83.90         16.78
    2026-03-10  refund R2  A                    5%           79.59          3.98
    2026-03-10  refund R2  A                    0%            7.75          0.00
    2026-03-10  refund R2  A                                                      -192.00

    Tax by invoice, at 2026-03-31
    Invoice  Charged  Due earlier  Due now  Canceled  Not yet due  Status
    A         120.00         0.00    84.77     29.10         6.13  63.00 unpaid
    Total     120.00         0.00    84.77     29.10         6.13

    """
  expect run_on(files, "2026-Q1") == CommandResult { stdout }
}

test "a bounced payment and its replacement can change the tax after such a credit" with scenarios {
  files = Files {
    invoices: ["A,2026-01-01,20,1000.00,200.00", "A,2026-01-01,0,1000.00,0.00"],
    payments: ["P1,2026-01-10,A,1100.00", "R1,2026-02-10,A,-1100.00", "P2,2026-02-10,A,1100.00"],
    credits: ["C1,2026-01-20,A,500.00,0"],
  }

  stdout = """
    Cash-basis sales tax, 2026-01-01 to 2026-03-31

    Rate   Taxable sales  Tax due
    20%           647.06   129.41
    0%            323.53     0.00
    Total         970.59   129.41

    Flags
    OVERPAYMENT: payment P2 on 2026-02-10 exceeds invoice A's balance by 500.00, which isn't a taxable sale.

    Payments and refunds
    Date        Entry       Invoice   Received  Rate  Taxable sales  Tax due  Overpaid
    2026-01-10  payment P1  A         1,100.00   20%         500.00   100.00
    2026-01-10  payment P1  A                     0%         500.00     0.00
    2026-02-10  payment P2  A         1,100.00   20%         500.00   100.00
    2026-02-10  payment P2  A                                                   500.00
    2026-02-10  refund R1   A        -1,100.00   20%        -352.94   -70.59
    2026-02-10  refund R1   A                     0%        -176.47     0.00
    2026-02-10  refund R1   A                                                  -500.00

    Credit notes
    Date        Entry      Invoice  Credited  Rate  Sales canceled  Tax canceled  Held
    2026-01-20  credit C1  A          500.00    0%          500.00          0.00

    Tax by invoice, at 2026-03-31
    Invoice  Charged  Due earlier  Due now  Canceled  Not yet due  Status
    A         200.00         0.00   129.41      0.00        70.59  600.00 unpaid
    Total     200.00         0.00   129.41      0.00        70.59

    """
  expect run_on(files, "2026-Q1") == CommandResult { stdout }
}

test "a credit beyond what's left at its rate, or at a rate that isn't there, is refused"
    with scenarios {
  var files = Files { invoices: half_exempt, payments: ["P1,2026-02-10,A,1200.00"] }
  files.credits = ["C1,2026-03-20,A,900.00,0", "C2,2026-03-21,A,100.01,0"]
  expect run_on(files, "2026-Q1") == refusal(
    1,
    "c.csv:3: credit C2 of 100.01 is more than the 100.00 that invoice A had left to credit at 0% by 2026-03-21",
  )

  files.credits = ["C1,2026-03-20,A,10.50,5"]
  expect run_on(files, "2026-Q1") == refusal(1, "c.csv:2: invoice A has no line at 5%")
}

// ---- Transfers ----

test "a transfer from an invoice to itself settles it" with scenarios {
  stdout = """
    Cash-basis sales tax, 2026-04-01 to 2026-06-30

    Rate   Taxable sales  Tax due
    20%           454.54    90.91
    0%           -545.45     0.00
    Total         -90.91    90.91

    Payments and refunds
    Date        Entry        Invoice  Received  Rate  Taxable sales  Tax due  Overpaid
    2026-04-02  transfer T1  A         -545.45    0%        -545.45     0.00
    2026-04-02  transfer T1  A          545.45   20%         454.54    90.91

    Credit notes
    Date        Entry        Invoice  Credited  Rate  Sales canceled  Tax canceled     Held
    2026-04-02  transfer T1  A                    0%          545.45          0.00
    2026-04-02  transfer T1  A                                                      -545.45

    Tax by invoice, at 2026-06-30
    Invoice  Charged  Due earlier  Due now  Canceled  Not yet due  Status
    A         200.00       109.09    90.91      0.00         0.00  settled
    Total     200.00       109.09    90.91      0.00         0.00

    """
  expect run_on(paid_short, "2026-Q2") == CommandResult { stdout }
}

test "one transfer can pass on what another overpaid" with scenarios {
  files = Files {
    invoices: three_invoices,
    payments: ["P1,2026-01-10,A,150.00", "P2,2026-02-10,B,147.00"],
    credits: ["C1,2026-01-20,A,60.00,"],
    transfers: ["T2,2026-02-10,B,C,27.00", "T1,2026-02-10,A,B,90.00"],
  }

  stdout = """
    Cash-basis sales tax, 2026-02-01 to 2026-02-28

    Rate   Taxable sales  Tax due
    20%           -27.50    -5.50
    5%            200.00    10.00
    Total         172.50     4.50

    Flags
    OVERPAYMENT: transfer T1 on 2026-02-10 exceeds invoice B's balance by 27.00, which isn't a taxable sale.

    Payments and refunds
    Date        Entry        Invoice  Received  Rate  Taxable sales  Tax due  Overpaid
    2026-02-10  payment P2   B          147.00    5%         140.00     7.00
    2026-02-10  transfer T1  A          -90.00   20%         -50.00   -10.00
    2026-02-10  transfer T1  A                                                  -30.00
    2026-02-10  transfer T1  B           90.00    5%          60.00     3.00
    2026-02-10  transfer T1  B                                                   27.00
    2026-02-10  transfer T2  B          -27.00                                  -27.00
    2026-02-10  transfer T2  C           27.00   20%          22.50     4.50

    Credit notes
    Date        Entry        Invoice  Credited  Rate  Sales canceled  Tax canceled    Held
    2026-02-10  transfer T1  A                   20%           50.00         10.00
    2026-02-10  transfer T1  A                                                      -60.00

    Tax by invoice, at 2026-02-28
    Invoice  Charged  Due earlier  Due now  Canceled  Not yet due  Status
    A          20.00        20.00   -10.00     10.00         0.00  settled
    B          10.00         0.00    10.00      0.00         0.00  settled
    C          10.00         0.00     4.50      0.00         5.50  33.00 unpaid
    Total      40.00        20.00     4.50     10.00         5.50

    """
  expect run_on(files, "2026-02") == CommandResult { stdout }
}

test "a transfer that's too large is refused with the most that could move" with scenarios {
  files = Files {
    invoices: three_invoices,
    payments: ["P1,2026-01-10,A,30.00"],
    credits: ["C1,2026-01-20,A,150.00,"],
    transfers: ["T1,2026-02-10,A,B,20.00", "T2,2026-02-11,A,C,10.01"],
  }

  expect run_on(files, "2026-Q1") == refusal(
    1,
    "t.csv:3: transfer T2 of 10.01 is more than the 10.00 that invoice A had free to move by 2026-02-11",
  )
}

test "the transfer that's named is the first that's too large, and not one that relies on it"
    with scenarios {
  files = Files {
    invoices: three_invoices,
    payments: ["P,2026-01-10,B,210"],
    transfers: ["T2,2026-02-10,B,C,60", "T1,2026-02-10,A,B,50"],
  }

  expect run_on(files, "2026") == refusal(
    1,
    "t.csv:3: transfer T1 of 50.00 is more than the 0.00 that invoice A had free to move by 2026-02-10",
  )
}

test "of two transfers that are too large, the earlier one is named" with scenarios {
  files = Files {
    invoices: [
      "A,2026-01-05,20,100.00,20.00", "B,2026-01-06,20,100.00,20.00",
      "Z,2026-01-07,20,100.00,20.00",
    ],
    payments: ["P1,2026-01-10,A,120.00", "P2,2026-01-10,Z,130.00"],
    transfers: ["T2,2026-02-11,A,B,60.00", "T1,2026-02-10,Z,A,50.00"],
  }

  expect run_on(files, "2026-Q1") == refusal(
    1,
    "t.csv:3: transfer T1 of 50.00 is more than the 10.00 that invoice Z had free to move by 2026-02-10",
  )
}

// ---- The table by invoice ----

test "an invoice that nobody has paid is listed" with scenarios {
  files = Files {
    invoices: [
      "A,2026-01-05,20,100.00,20.00", "B,2026-02-05,20,6000.00,1200.00", "B,2026-02-05,5,200.00,",
    ],
    payments: ["P1,2026-01-10,A,120.00"],
  }

  stdout = """
    Cash-basis sales tax, 2026-01-01 to 2026-03-31

    Rate   Taxable sales  Tax due
    20%           100.00    20.00
    Total         100.00    20.00

    Payments and refunds
    Date        Entry       Invoice  Received  Rate  Taxable sales  Tax due  Overpaid
    2026-01-10  payment P1  A          120.00   20%         100.00    20.00

    Tax by invoice, at 2026-03-31
    Invoice   Charged  Due earlier  Due now  Canceled  Not yet due  Status
    A           20.00         0.00    20.00      0.00         0.00  settled
    B        1,210.00         0.00     0.00      0.00     1,210.00  7,410.00 unpaid
    Total    1,230.00         0.00    20.00      0.00     1,210.00

    """
  expect run_on(files, "2026-Q1") == CommandResult { stdout }
}

test "open invoices go among the others by id, even at 0%" with scenarios {
  files = Files {
    invoices: [
      "INV-9,2026-01-05,20,500.00,100.00", "INV-10,2026-04-05,5,200.00,10.00",
      "INV-8,2026-01-04,20,100.00,20.00", "INV-1,2025-11-20,0,75.00,0.00",
    ],
    payments: [
      "P1,2026-01-20,INV-8,120.00", "P2,2026-02-10,INV-9,240.00", "P3,2026-05-01,INV-10,105.00",
    ],
    credits: ["C1,2026-03-01,INV-9,60.00,"],
  }

  stdout = """
    Cash-basis sales tax, 2026-04-01 to 2026-06-30

    Rate   Taxable sales  Tax due
    5%            100.00     5.00
    Total         100.00     5.00

    Payments and refunds
    Date        Entry       Invoice  Received  Rate  Taxable sales  Tax due  Overpaid
    2026-05-01  payment P3  INV-10     105.00    5%         100.00     5.00

    Tax by invoice, at 2026-06-30
    Invoice  Charged  Due earlier  Due now  Canceled  Not yet due  Status
    INV-1       0.00         0.00     0.00      0.00         0.00  75.00 unpaid
    INV-10     10.00         0.00     5.00      0.00         5.00  105.00 unpaid
    INV-9     100.00        40.00     0.00     10.00        50.00  300.00 unpaid
    Total     110.00        40.00     5.00     10.00        55.00

    """
  expect run_on(files, "2026-Q2") == CommandResult { stdout }
}

test "an invoice that's dated after the period is listed only if it had a deposit" with scenarios {
  files = Files {
    invoices: [
      "A,2026-04-10,20,1000.00,200.00", "B,2026-04-01,20,100.00,20.00",
      "C,2026-03-31,5,100.00,5.00",
    ],
    payments: ["P1,2026-02-20,A,600.00", "P2,2026-04-02,B,120.00"],
  }

  stdout = """
    Cash-basis sales tax, 2026-03-01 to 2026-03-31

    Rate   Taxable sales  Tax due
    Total           0.00     0.00

    Tax by invoice, at 2026-03-31
    Invoice  Charged  Due earlier  Due now  Canceled  Not yet due  Status
    A         200.00       100.00     0.00      0.00       100.00  600.00 unpaid
    C           5.00         0.00     0.00      0.00         5.00  105.00 unpaid
    Total     205.00       100.00     0.00      0.00       105.00

    """
  expect run_on(files, "2026-03") == CommandResult { stdout }
}

test "what's still held from an earlier period is listed, and isn't flagged again" with scenarios {
  files = Files {
    invoices: [
      "A,2026-01-05,20,100.00,20.00", "B,2026-01-06,20,200.00,40.00",
      "C,2026-01-07,20,1000.00,200.00", "C,2026-01-07,0,1000.00,0.00",
    ],
    payments: ["P1,2026-01-10,A,150.00", "P2,2026-01-11,B,240.00", "P3,2026-02-10,C,1200.00"],
    credits: ["C1,2026-02-01,B,60.00,", "C2,2026-03-20,C,1000.00,0"],
  }

  stdout = """
    Cash-basis sales tax, 2026-04-01 to 2026-06-30

    Rate   Taxable sales  Tax due
    Total           0.00     0.00

    Tax by invoice, at 2026-06-30
    Invoice  Charged  Due earlier  Due now  Canceled  Not yet due  Status
    A          20.00        20.00     0.00      0.00         0.00  settled, 30.00 overpaid
    B          40.00        40.00     0.00      0.00         0.00  settled, 60.00 of credit held
    C         200.00       109.09     0.00      0.00        90.91  545.45 unpaid, 545.45 of credit held
    Total     260.00       169.09     0.00      0.00        90.91

    """
  expect run_on(files, "2026-Q2") == CommandResult { stdout }
}

test "an earlier transfer or refund can close or open an invoice" with scenarios {
  files = Files {
    invoices: [
      "A,2026-01-05,20,100.00,20.00", "B,2026-02-05,20,100.00,20.00",
      "C,2026-02-06,5,100.00,5.00", "D,2026-04-02,20,50.00,10.00",
    ],
    payments: ["P1,2026-01-10,A,150.00", "P2,2026-02-20,C,105.00", "R1,2026-02-25,C,-105.00"],
    credits: ["C1,2026-04-10,D,60.00,20"],
    transfers: ["T1,2026-02-05,A,B,30.00"],
  }

  stdout = """
    Cash-basis sales tax, 2026-04-01 to 2026-06-30

    Rate   Taxable sales  Tax due
    Total           0.00     0.00

    Credit notes
    Date        Entry      Invoice  Credited  Rate  Sales canceled  Tax canceled  Held
    2026-04-10  credit C1  D           60.00   20%           50.00         10.00

    Tax by invoice, at 2026-06-30
    Invoice  Charged  Due earlier  Due now  Canceled  Not yet due  Status
    B          20.00         5.00     0.00      0.00        15.00  90.00 unpaid
    C           5.00         0.00     0.00      0.00         5.00  105.00 unpaid
    D          10.00         0.00     0.00     10.00         0.00  settled
    Total      35.00         5.00     0.00     10.00        20.00

    """
  expect run_on(files, "2026-Q2") == CommandResult { stdout }
}

test "finished invoices and one for nothing leave no table" with scenarios {
  files = Files {
    invoices: [
      "A,2026-01-05,20,100.00,20.00", "B,2026-01-06,5,100.00,5.00", "Z,2026-04-06,20,0.00,0.00",
    ],
    payments: ["P1,2026-01-10,A,130.00", "R1,2026-01-20,A,-10.00"],
    credits: ["C1,2026-02-01,B,105.00,"],
  }

  stdout = """
    Cash-basis sales tax, 2026-04-01 to 2026-06-30

    Rate   Taxable sales  Tax due
    Total           0.00     0.00

    """
  expect run_on(files, "2026-Q2") == CommandResult { stdout }
}

test "a cent that's unpaid keeps an invoice open" with scenarios {
  files = Files { invoices: ["A,2026-01-05,20,100.00,20.00"], payments: ["P1,2026-01-10,A,119.99"] }

  stdout = """
    Cash-basis sales tax, 2026-03-01 to 2026-03-31

    Rate   Taxable sales  Tax due
    Total           0.00     0.00

    Tax by invoice, at 2026-03-31
    Invoice  Charged  Due earlier  Due now  Canceled  Not yet due  Status
    A          20.00        20.00     0.00      0.00         0.00  0.01 unpaid
    Total      20.00        20.00     0.00      0.00         0.00

    """
  expect run_on(files, "2026-03") == CommandResult { stdout }
}

// ---- Likely slips ----

test "tax that's more than 1.00 from its rate is flagged, and still counts" with scenarios {
  files = Files {
    invoices: [
      "A,2026-01-01,20,500.00,200.00", "A,2026-01-01,20,500.00,200.00",
      "B,2026-01-05,20,100.00,21.00", "C,2026-01-05,20,100.02,19.00",
      "D,2026-01-05,5,100.00,0.00", "D,2026-01-05,5,100.00,10.00", "D,2026-01-05,0,50.00,10.00",
      "E,2026-01-05,20,200.00,1000.00",
    ],
    payments: [
      "P1,2026-02-01,A,1200.00", "P2,2026-02-02,B,121.00", "P3,2026-02-03,C,119.02",
      "P4,2026-04-01,E,1200.00",
    ],
    credits: ["C1,2026-02-10,D,210.00,5"],
  }

  stdout = """
    Cash-basis sales tax, 2026-01-01 to 2026-03-31

    Rate   Taxable sales  Tax due
    20%         1,057.16   382.86
    Total       1,057.16   382.86

    Flags
    CHECK TAX: invoice A has 400.00 of tax on 1,000.00, which isn't 20%.
    CHECK TAX: invoice C has 19.00 of tax on 100.02, which isn't 20%.
    CHECK TAX: invoice D has 10.00 of tax on 50.00, which isn't 0%.

    Payments and refunds
    Date        Entry       Invoice  Received  Rate  Taxable sales  Tax due  Overpaid
    2026-02-01  payment P1  A        1,200.00   20%         857.14   342.86
    2026-02-02  payment P2  B          121.00   20%         100.00    21.00
    2026-02-03  payment P3  C          119.02   20%         100.02    19.00

    Credit notes
    Date        Entry      Invoice  Credited  Rate  Sales canceled  Tax canceled  Held
    2026-02-10  credit C1  D          210.00    5%          200.00         10.00

    Tax by invoice, at 2026-03-31
    Invoice   Charged  Due earlier  Due now  Canceled  Not yet due  Status
    A          400.00         0.00   342.86      0.00        57.14  200.00 unpaid
    B           21.00         0.00    21.00      0.00         0.00  settled
    C           19.00         0.00    19.00      0.00         0.00  settled
    D           20.00         0.00     0.00     10.00        10.00  60.00 unpaid
    E        1,000.00         0.00     0.00      0.00     1,000.00  1,200.00 unpaid
    Total    1,460.00         0.00   382.86     10.00     1,067.14

    """
  expect run_on(files, "2026-Q1") == CommandResult { stdout }
}

test "a transfer of nothing gets the tax of both its invoices checked" with scenarios {
  files = Files {
    invoices: [
      "A,2026-01-05,20,100.00,30.00", "B,2026-01-06,20,100.00,20.00",
      "C,2026-01-07,20,100.00,30.00",
    ],
    payments: ["P1,2026-01-10,A,130.00", "P2,2026-01-10,B,120.00", "P3,2026-01-10,C,130.00"],
    transfers: ["T1,2026-04-02,A,B,0.00"],
  }

  stdout = """
    Cash-basis sales tax, 2026-04-01 to 2026-06-30

    Rate   Taxable sales  Tax due
    Total           0.00     0.00

    Flags
    CHECK TAX: invoice A has 30.00 of tax on 100.00, which isn't 20%.

    Tax by invoice, at 2026-06-30
    Invoice  Charged  Due earlier  Due now  Canceled  Not yet due  Status
    A          30.00        30.00     0.00      0.00         0.00  settled
    B          20.00        20.00     0.00      0.00         0.00  settled
    Total      50.00        50.00     0.00      0.00         0.00

    """
  expect run_on(files, "2026-Q2") == CommandResult { stdout }
}

test "a credit's rate under another name is refused, and not ignored" with scenarios {
  files = Files { ..exempt_goods_returned, credits_header: "credit,date,invoice,amount,Tax Rate" }
  expect run_on(files, "2026-Q1") == refusal(
    1,
    "c.csv:1: column \"Tax Rate\" would be ignored, so rename it or add a rate column",
  )
}

test "a payment that's long before its invoice is flagged in the invoice's period" with scenarios {
  files = Files {
    invoices: [
      "A,2026-01-01,20,1000.00,200.00", "B,2026-03-31,20,100.00,20.00",
      "C,2026-03-31,20,100.00,20.00", "D,2026-04-01,20,100.00,20.00",
    ],
    payments: [
      "P1,2025-01-10,A,1200.00", "P2,2025-09-29,B,60.00", "P3,2025-09-28,C,60.00",
      "P4,2025-01-10,D,120.00", "P5,2025-01-10,B,0.00",
    ],
  }

  stdout = """
    Cash-basis sales tax, 2026-01-01 to 2026-03-31

    Rate   Taxable sales  Tax due
    Total           0.00     0.00

    Flags
    CHECK DATE: payment P1 on 2025-01-10 is long before invoice A, dated 2026-01-01.
    CHECK DATE: payment P3 on 2025-09-28 is long before invoice C, dated 2026-03-31.

    Tax by invoice, at 2026-03-31
    Invoice  Charged  Due earlier  Due now  Canceled  Not yet due  Status
    B          20.00        10.00     0.00      0.00        10.00  60.00 unpaid
    C          20.00        10.00     0.00      0.00        10.00  60.00 unpaid
    Total      40.00        20.00     0.00      0.00        20.00

    """
  expect run_on(files, "2026-Q1") == CommandResult { stdout }
}

test "such a payment is flagged until 183 days after its invoice, and a refund never is"
    with scenarios {
  files = Files {
    invoices: ["A,2026-01-01,20,1000.00,200.00", "B,2025-12-31,20,100.00,20.00"],
    payments: [
      "P1,2025-01-10,A,720.00", "R1,2025-01-20,A,-120.00", "P2,2025-01-10,B,120.00",
      "P3,2026-07-10,A,600.00",
    ],
  }

  stdout = """
    Cash-basis sales tax, 2026-07-03 to 2026-09-30

    Rate   Taxable sales  Tax due
    20%           500.00   100.00
    Total         500.00   100.00

    Flags
    CHECK DATE: payment P1 on 2025-01-10 is long before invoice A, dated 2026-01-01.

    Payments and refunds
    Date        Entry       Invoice  Received  Rate  Taxable sales  Tax due  Overpaid
    2026-07-10  payment P3  A          600.00   20%         500.00   100.00

    Tax by invoice, at 2026-09-30
    Invoice  Charged  Due earlier  Due now  Canceled  Not yet due  Status
    A         200.00       100.00   100.00      0.00         0.00  settled
    Total     200.00       100.00   100.00      0.00         0.00

    """
  expect run_on(files, "2026-07-03..2026-09-30") == CommandResult { stdout }
}

test "a rate between 0 and 1 needs its sign, on invoices and on credits" with scenarios {
  on_an_invoice = Files {
    invoices: [
      "B,2026-01-01,0.5%,1000.00,", "C,2026-01-01,1,1000.00,", "D,2026-01-01,0.00,1000.00,",
      "A,2026-01-01,0.2,1000.00,",
    ],
    payments: ["P1,2026-02-01,A,600.00"],
  }

  on_a_credit = Files {
    invoices: ["A,2026-01-01,0.5%,1000.00,5.00"],
    payments: ["P1,2026-02-01,A,603.00"],
    credits: ["C1,2026-01-10,A,201.00,0.5%", "C2,2026-01-11,A,201.00,0.5"],
  }

  advice = "may be a fraction, so write a percentage with its sign, like 20% or 0.5%"
  expect run_on(on_an_invoice, "2026-Q1") == refusal(1, "i.csv:5: rate \"0.2\" {advice}")
  expect run_on(on_a_credit, "2026-Q1") == refusal(1, "c.csv:3: rate \"0.5\" {advice}")
}

test "payments or refunds that are alike are flagged once for each group, and all count"
    with scenarios {
  files = Files {
    invoices: [
      "A,2026-01-01,20,1000.00,200.00", "B,2025-12-01,20,500.00,100.00",
      "C,2026-01-01,5,100.00,20.00",
    ],
    payments: [
      "0017,2026-02-01,A,600.00", "17,2026-02-01,A,600.00", "P1,2025-12-10,B,120.00",
      "P2,2025-12-10,B,120.00", "P3,2026-03-01,B,120.00", "P4,2026-03-02,B,120.00",
      "R1,2026-03-02,B,-120.00", "R2,2026-03-02,B,-120.00", "R3,2026-03-02,B,-120.00",
      "P5,2026-02-01,C,600.00", "Z1,2026-02-05,A,0.00", "Z2,2026-02-05,A,0.00",
    ],
  }

  stdout = """
    Cash-basis sales tax, 2026-01-01 to 2026-03-31

    Rate   Taxable sales  Tax due
    20%           900.00   180.00
    5%            100.00    20.00
    Total       1,000.00   200.00

    Flags
    OVERPAYMENT: payment P5 on 2026-02-01 exceeds invoice C's balance by 480.00, which isn't a taxable sale.
    CHECK REPEAT: invoice A has 2 payments of 600.00 on 2026-02-01.
    CHECK REPEAT: invoice B has 3 refunds of 120.00 on 2026-03-02.
    CHECK TAX: invoice C has 20.00 of tax on 100.00, which isn't 5%.

    Payments and refunds
    Date        Entry         Invoice  Received  Rate  Taxable sales  Tax due  Overpaid
    2026-02-01  payment 0017  A          600.00   20%         500.00   100.00
    2026-02-01  payment 17    A          600.00   20%         500.00   100.00
    2026-02-01  payment P5    C          600.00    5%         100.00    20.00
    2026-02-01  payment P5    C                                                  480.00
    2026-03-01  payment P3    B          120.00   20%         100.00    20.00
    2026-03-02  payment P4    B          120.00   20%         100.00    20.00
    2026-03-02  refund R1     B         -120.00   20%        -100.00   -20.00
    2026-03-02  refund R2     B         -120.00   20%        -100.00   -20.00
    2026-03-02  refund R3     B         -120.00   20%        -100.00   -20.00

    Tax by invoice, at 2026-03-31
    Invoice  Charged  Due earlier  Due now  Canceled  Not yet due  Status
    A         200.00         0.00   200.00      0.00         0.00  settled
    B         100.00        40.00   -20.00      0.00        80.00  480.00 unpaid
    C          20.00         0.00    20.00      0.00         0.00  settled, 480.00 overpaid
    Total     320.00        40.00   200.00      0.00        80.00

    """
  expect run_on(files, "2026-Q1") == CommandResult { stdout }
}

// ---- The largest amounts ----

test "the largest amount goes through exactly" with scenarios {
  files = Files {
    invoices: ["A,2026-01-01,20,76861433640456465.05,"],
    payments: ["P,2026-01-02,A,92233720368547758.07"],
    credits: ["C,2026-01-03,A,92233720368547758.07"],
    credits_header: header_without_rate,
  }

  run = run_on(files, "2026")
  expect run.stdout.contains("Total  76,861,433,640,456,465.05  15,372,286,728,091,293.01\n")
  expect run.stdout.contains("settled, 0.01 overpaid, 92,233,720,368,547,758.07 of credit held\n")
}

test "the largest transfer is made or refused, and never overflows" with scenarios {
  largest = "92233720368547758.07"
  var files = Files {
    invoices: ["A,2026-01-01,0,1,", "B,2026-01-01,0,0,"],
    payments: ["P,2026-01-10,B,{largest}"],
  }

  files.transfers = ["T,2026-02-10,B,A,{largest}"]
  expect run_on(files, "2026").stdout.contains("settled, 92,233,720,368,547,757.07 overpaid\n")

  files.transfers = ["T,2026-02-10,A,B,{largest}"]
  expect run_on(files, "2026") == refusal(
    1,
    "t.csv:2: transfer T of {largest} is more than the 0.00 that invoice A had free to move by 2026-02-10",
  )
}

test "open invoices with the most tax that a file can have are totaled exactly" with scenarios {
  files = Files { invoices: ["A,2026-01-01,20,0,92233720368547758.06", "B,2026-01-01,20,0,0.01"] }
  largest = "92,233,720,368,547,758.07"
  total = run_on(files, "2026").stdout.lines().last()?.words().list().join(" ")
  expect total == "Total {largest} 0.00 0.00 0.00 {largest}"
}
