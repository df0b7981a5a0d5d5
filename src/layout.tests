import ./testing/files { Files }
import ./testing/reports { checks_in, printed }

test "a flag gives just the amount beyond the balance" {
  credit_last = Files {
    invoices: ["A,2026-01-01,20,100,20"],
    payments: ["P,2026-01-02,A,60"],
    credits: ["C,2026-01-03,A,100,"],
  }

  payment_last = Files {
    ..credit_last,
    payments: ["P,2026-01-03,A,100"],
    credits: ["C,2026-01-02,A,60,"],
  }

  excess = "on 2026-01-03 exceeds invoice A's balance by 40.00,"
  expect printed(credit_last, "2026-01").contains("credit C {excess}")
  expect printed(payment_last, "2026-01").contains("payment P {excess}")
}

test "an id can't forge a flag, and flags are in the order of what's printed" {
  invoices: List<Text> = ["\"A\nB\",2026-01-01,0,1,2", "AZ,2026-01-01,0,1,2"]
  payments: List<Text> = ["P,2026-01-02,\"A\nB\",1", "P,2026-01-02,AZ,1"]
  expect checks_in(printed(Files { invoices, payments }, "2026-01")) == [
    "CHECK TAX: invoice AZ has 2.00 of tax on 1.00, which isn't 0%.",
    "CHECK TAX: invoice A\u{fffd}B has 2.00 of tax on 1.00, which isn't 0%.",
  ]
}

test "a large refund is printed with its sign and its commas" {
  payments: List<Text> = ["P,2025-12-31,A,720000", "R,2026-01-01,A,-720000"]
  text = printed(Files { invoices: ["A,2025-12-01,20,600000,"], payments }, "2026-01")
  expect text.contains("\nTotal    -600,000.00  -120,000.00\n")
}
