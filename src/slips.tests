import ./testing/files { Files, dollars }
import ./testing/reports { checks_in, printed }

fn day_after(date: time.Date, count: Int) -> time.Date {
  date.plus_days(count) else panic("that's within the calendar")
}

test "at any size and rate, tax is flagged just when it's more than 1.00 out, before rounding" (
  net: u32,
  below_full: u16,
) {
  // The rate is in millionths, and the exact tax is `whole` cents and perhaps a fraction.
  rate = 1_000_000 - 15 * Int(below_full)
  (whole, has_fraction) = (Int(net) * rate / 1_000_000, Int(net) * rate % 1_000_000 != 0)
  (gap, is_flagged) =
    each((-101, true), (-100, has_fraction), (-99, false), (0, false), (100, false), (101, true))
  if whole + gap < 0 { return }
  percentage = "{rate / 10_000}.{(rate % 10_000).zero_pad(4)}"
  invoice = "A,2026-01-01,{percentage},{dollars(net)},{dollars(whole + gap)}"
  files = Files { invoices: [invoice], payments: ["P,2026-01-02,A,{each("0", "5")}"] }
  expect checks_in(printed(files, "2026-01")).size == if is_flagged { 1 } else { 0 }
}

test "the largest net at the largest rate is flagged, and doesn't overflow" {
  invoices: List<Text> = ["A,2026-01-01,922337203685477.5807,92233720368547758.07,0"]
  files = Files { invoices, payments: ["P,2026-01-02,A,1"] }
  expect checks_in(printed(files, "2026-01")) == [
    "CHECK TAX: invoice A has 0.00 of tax on 92,233,720,368,547,758.07,"
      + " which isn't 922337203685477.5807%.",
  ]
}

test "on any date, an early payment is flagged in just the periods that the rule gives" (
  days_on: u16,
  length: u8,
) {
  dated = day_after(time.Date.of(1970, 1, 1) else panic("that's a date"), days_on)
  early = each(-184, 0, 183, 184, 365, 700_000)
  start = each(-Int(length) - 1, -Int(length), 0, 183, 184)
  files = Files {
    invoices: ["A,{dated},20,100,"],
    payments: ["P,{day_after(dated, -early)},A,120"],
  }

  text = printed(files, "{day_after(dated, start)}..{day_after(dated, start + length)}")

  is_flagged = early >= 184 and start + length >= 0 and start <= 183
  expect checks_in(text).size == if is_flagged { 1 } else { 0 }
}

test "a payment is flagged for an invoice on the calendar's last day" {
  files = Files { invoices: ["A,9999-12-31,0,1,"], payments: ["P,0001-01-01,A,1"] }
  expect checks_in(printed(files, "9999"))
    == ["CHECK DATE: payment P on 0001-01-01 is long before invoice A, dated 9999-12-31."]
}

test "a repeat is flagged however its id and its amount are written" {
  (a, b) = each(("P-1", "P\u{2011}1"), ("\u{e9}", "e\u{301}"), ("P1", "P1\u{61c}"))
  payments: List<Text> = ["{a},2026-01-02,A,1200", "{b},2026-01-02,A\u{200b},1200.00"]
  expect checks_in(printed(Files { invoices: ["A,2026-01-01,20,5000,"], payments }, "2026-01"))
    == ["CHECK REPEAT: invoice A has 2 payments of 1,200.00 on 2026-01-02."]
}
