// Returns the amounts of a file whose only required column is `amount`.
fn amounts(text: Str) -> List<Money> {
  var found = List<Money>()
  each_row(text, ["amount"], [], row => found.push(row.money("amount")))
  found
}

fn rate_of(cell: Str) -> Rate { Row { line: 2, names: ["rate"], cells: [cell] }.rate("rate") }

test "a file is read as a spreadsheet saves it" {
  expect amounts("\u{feff}Note, Amount \r\n\"a, b\", 12.5 \r\n,\r\n\r\nc,-3\r\n") == [12.50, -3]
}

test "any kind of space around a name or a cell is ignored" {
  space = each(" ", "\t", "\u{a0}", "\u{202f}", "\u{3000}")
  expect amounts("note,{space}amount{space}\n{space},{space}\na,{space}5{space}\n") == [5]
  expect rate_of("20{space}%") == 20
}

test "an amount is never rounded or guessed at" {
  cell = each("1.005", "1e3", "1,000", "$5", "--5", "-", ".", "1.2.3", "92233720368547758.08")
  message = "amount \"{cell}\" isn't an amount like 1234.50, in whole cents"
  expect amounts("amount\n1\n\"{cell}\"\n") fails Mistake { line: 3, message }
}

test "a point between thousands isn't taken for a decimal point" {
  cell = each("1.500", "-12.000")
  message = "amount \"{cell}\" isn't an amount like 1234.50, in whole cents"
  expect amounts("amount\n60\n{cell}\n") fails Mistake { line: 3, message }
}

type Thousands = Int where 0 <= it <= 2_000
type Units = Int where 0 <= it <= 999
type Cents = Int where 0 <= it <= 99

test "however an amount is grouped, it's read as what was meant or it's refused" (
  thousands: Thousands,
  units: Units,
  cents: Cents,
) {
  (separator, point) = each((",", "."), (".", ","), (" ", ","), ("'", "."), ("\u{a0}", ","))
  (sign, whole) = (each(1, -1), thousands * 1000 + units)
  start = "{if sign < 0 { "-" } else { "" }}{whole.with_commas().replace(",", separator)}"
  (cell, meant) =
    each((start, whole * 100), ("{start}{point}{cents.zero_pad(2)}", whole * 100 + cents))
  read = amounts("amount\n\"{cell}\"\n") catch _ { return }
  expect read == [Money.units(sign * meant)]
}

test "an amount without separators is read, with two decimal places or four" (cents: i32) {
  amount = Money.units(cents)
  expect amounts("amount\n{amount}\n{amount}00\n") == [amount, amount]
}

test "columns that aren't used may share a name" {
  expect amounts("Name,amount,{each("Name", "name")}\nAnn,5,Bo\n") == [5]
}

type Heading = Int where 0 <= it <= 6
data Column { heading: Heading, cell: Text }

const headings: [Str] = ["amount", " Amount", "amounts", "note", "Note", "", " "]

fn csv_row(cells: [Text]) -> Text {
  "{cells.map(cell => "\"{cell.replace("\"", "\"\"")}\"").join(",")}\n"
}

// README.md's rule, on a row as it's written in the file.
fn has_two_whole_rows(row: Str, columns: Int) -> Bool {
  row.lines().count(line => line.split(',').count() >= columns) >= 2
}

test "other columns make no difference, unless they have a needed name or could hide a row" (
  before: List<Column>,
  after: List<Column>,
) {
  columns = before + [Column { heading: 0, cell: "5" }] + after
  tail = each("", ",,,\n,,,")
  row = csv_row(columns.map(column => "{column.cell}{if column.heading == 0 { "" } else { tail }}"))
  text = csv_row(columns.map(column => "{headings[column.heading]}")) + row
  if (before + after).any(column => column.heading <= 1) {
    expect amounts(text) fails Mistake { line: 1, .. }
  } else if has_two_whole_rows(row, columns.size) {
    expect amounts(text) fails Mistake { line: 2, .. }
  } else {
    expect amounts(text) == [5]
  }
}

type Note = Int where 0 <= it <= 5
data Notes { before: Note, after: Note }
type NotedRows = List<Notes> where it.size <= 5

const notes: [Str] = ["", `"`, "bank", `""`, `""""`, `"a, b"`]

test "whatever quotes are in the rows' notes, every row is read or the file is refused" (
  rows: NotedRows,
) {
  ending = each("\n", "\r\n", "\n\n")
  var text = "note,amount,note{ending}"
  for at, row in rows {
    text += "{notes[row.before]},{at},{notes[row.after]}{ending}"
  }

  found = amounts(text) catch _ {
    expect rows.any(row => notes[row.before] == `"` or notes[row.after] == `"`)
    return
  }

  expect found == List.filled_by(rows.size, at => Money(at))
}

type Piece = Int where 0 <= it <= 4
type Pieces = List<Piece> where it.size <= 8

fn note_of(pieces: [Piece]) -> Text {
  pieces.map(piece => "{[",", "\n", "\r\n", "x", `"`][piece]}").join("")
}

test "a row or a header of several lines is refused just when two could be whole rows" (
  before: Pieces,
  after: Pieces,
) {
  is_header = each(false, true)
  row = csv_row([note_of(before), if is_header { "amount" } else { "5" }, note_of(after)])
  (text, line) = if is_header { ("\n{row}a,5,b\n", 2) } else { ("\na,amount,b\n{row}", 3) }
  found = "{amounts(text)}" catch e { "{e.line}: {e.message.cut(':').0}" }
  expect found
    == if has_two_whole_rows(row, 3) { "{line}: a quote may have joined rows" } else { "[5.00]" }
}

test "joined rows are named as such, even if they have too many cells or hide a column" {
  (text, line) = each(
    ("a,amount,b\nx,1,\"\n\",2,x\n", 2),
    ("a,amount,b\n\",1,x\nx,2,\"\n", 2),
    ("\",amount\n\",1\n", 1),
  )
  found = "{amounts(text)}" catch e { "{e.line}: {e.message}" }
  expect found.starts_with("{line}: a quote may have joined rows")
}

// This is a limit of the rule, which README.md names.
test "a header of several lines is measured against all of its columns" {
  expect amounts("note,amount,\"\n\",1,x\n") == []
  expect amounts("note,amount,\"\n\",1,x\nx,2,x\n") fails Mistake { line: 3, .. }
}

test "a blank row of several lines is still skipped" {
  blank = ",\"\n\",\n"
  expect amounts("{blank}note,amount\n{blank}a,1\n") == [1]
}

test "a mistake in the file's shape names its line" {
  expect amounts("total\n1\n") fails Mistake {
    line: 1,
    message: "there's no column named amount (the header needs amount)",
  }

  expect amounts("") fails Mistake { line: 1, .. }
  expect amounts("amount,Amount\n") fails Mistake {
    line: 1,
    message: "there's more than one column named amount",
  }

  expect amounts("amount,note\n1,a\n2\n") fails Mistake { line: 3, .. }
  expect amounts("amount\n1\n1,000.00\n") fails Mistake { line: 3, .. }
  expect amounts("note,amount\na,\n") fails Mistake { line: 2, message: "amount is blank" }
}

test "a header below blank rows is found, and a mistake in it names its own line" {
  expect amounts("\n\nnote,total\na,1\n") fails Mistake { line: 3, .. }
  expect amounts(",\nnote,amount\na,1\n \n") == [1]
}

type BlankRow = Int where 0 <= it <= 5

fn blank_rows(rows: [BlankRow]) -> Text {
  rows.map(row => "{["", "\r", " ", ",", ", ,,", "\"\""][row]}\n").join("")
}

test "blank rows anywhere change nothing but the line that a mistake is on" (
  above: List<BlankRow>,
  between: List<BlankRow>,
  below: List<BlankRow>,
) {
  (top, middle, bottom) = (blank_rows(above), blank_rows(between), blank_rows(below))
  expect amounts("{top}note,amount\n{middle}a,1\n{bottom}") == [1]

  (header, row, line) = each(
    ("note,total", "a,1", above.size + 1),
    ("amount,amount", "1,1", above.size + 1),
    ("note,amount", "a,x", above.size + between.size + 2),
    ("note,amount", "1", above.size + between.size + 2),
  )
  expect amounts("{top}{header}\n{middle}{row}\n{bottom}") fails Mistake { line, .. }
}

test "a rate is a percentage, with or without its sign" {
  expect rate_of("8.875") == 8.875 and rate_of("20%") == 20 and rate_of("20.00 %") == 20
  expect rate_of(each("-5", "%", "high", "8.12345")) fails Mistake { .. }
}

// In hundredths of a percent, below 100%. As a fraction, 100% can't be told from 1%.
type Hundredths = Int where 0 <= it <= 9_999

test "as a fraction or as a percentage, a rate is read as what was meant or it's refused" (
  hundredths: Hundredths,
) {
  meant = Rate.units(hundredths * 100)
  fraction = "{each("0", "", "00")}.{hundredths.zero_pad(4)}"
  for cell in [fraction, "{meant}"] {
    read = rate_of(cell) catch _ { continue }
    expect read == meant
  }

  // Only what could be a fraction is refused.
  expect rate_of("{meant}{each("%", " %")}") == meant
  if meant == 0 or meant >= 1 { expect rate_of("{meant}") == meant }
}

test "a fraction gets the same advice, however many places it has" {
  cell = each("0.9999", "0.08875", "0.0700000000000000066613")
  expect rate_of(cell) fails Mistake {
    line: 2,
    message: "rate \"{cell}\" may be a fraction, so write a percentage with its sign, like 20% or 0.5%",
  }
}

test "of all characters, just the listed ones are dropped from inside an id" {
  var dropped = List<Text>()
  for code in 0..=0x10ffff {
    char = Char.of(u32(code)) else continue
    cell = "a{char}b"
    id = Row { line: 2, names: ["id"], cells: [cell] }.id("id")
    if id == "ab" { dropped.push(code.hex(4)) } else { expect id == cell }
  }

  expect dropped.join(" ")
    == "00ad 200b 200c 200d 200e 200f 202a 202b 202c 202d 202e"
      + " 2060 2061 2062 2063 2064 2065 2066 2067 2068 2069 feff"
}

test "an invisible character in an amount is still a mistake" {
  expect amounts("amount\n1\u{200b}5\n") fails Mistake { line: 2, .. }
}
