// The command's four files, as a test writes them.

pub data Files {
  invoices: List<Text> = [],  // the rows below each header
  payments: List<Text> = [],
  credits: List<Text> = [],
  transfers: List<Text> = [],
  invoices_header: Text = "invoice,date,rate,net,tax",
  payments_header: Text = "payment,date,invoice,amount",
  credits_header: Text = "credit,date,invoice,amount,rate",
  transfers_header: Text = "transfer,date,from,to,amount",
}

pub fn Files.invoices_csv(self) -> Text { csv(@invoices_header, @invoices) }
pub fn Files.payments_csv(self) -> Text { csv(@payments_header, @payments) }
pub fn Files.credits_csv(self) -> Text { csv(@credits_header, @credits) }
pub fn Files.transfers_csv(self) -> Text { csv(@transfers_header, @transfers) }

// The last row has no line break.
fn csv(header: Str, rows: [Text]) -> Text { "{header}\n{rows.join("\n")}" }

// An amount as it's written in a file.
pub fn dollars(cents: i128) -> Text {
  size = max(cents, -cents)
  "{if cents < 0 { "-" } else { "" }}{size / 100}.{Int(size % 100).zero_pad(2)}"
}
