// Goes from the files' text to the printed report without a simulated machine, which is quicker.
import ../books
import ../layout
import ../period { Period }
import ../report
import ./files { Files }

pub fn printed(files: Files, period: Str) -> Text {
  invoices = books.read_invoices(files.invoices_csv())
  entries = books.read_payments(files.payments_csv(), invoices)
    + books.read_credits(files.credits_csv(), invoices)
    + books.read_transfers(files.transfers_csv(), invoices)
  layout.render(report.build(invoices, entries, Period.read(period) else panic("that's a period")))
}

pub fn checks_in(text: Str) -> List<Text> {
  text.lines().filter(line => line.starts_with("CHECK ")).map(line => "{line}")
}

pub const by_invoice = "\nTax by invoice"

// Returns the invoices' rows in the table by invoice, with single spaces.
pub fn listed(text: Str) -> List<Text> {
  rows = (text.cut_text(by_invoice).1 else return []).lines()
  rows[2..rows.size - 1].map(row => row.words().list().join(" "))
}
