// Reads the rows and cells of a CSV file, and says where one is wrong.
import csv
import time
import unicode
import ./money { Money, Rate }

pub data Mistake { line: Int, message: Text }

pub type Row { pub readonly line: Int, names: [Text], cells: [Text] }

// Passes each row that isn't blank to `handle`. The file must have each of these columns once, in
// any order and any case, and each optional one at most once. It may have others, unless one looks
// like an optional column that's missing.
pub fn each_row(text: Str, columns: [Str], optional: [Str], handle: fn(Row) fails Mistake) {
  {
    // A named_reader would refuse a repeated name even in the columns that aren't used.
    var reader = csv.reader(text, ',')
    header = read_header(edit reader)
    header.check(columns, optional)
    names = header.names
    while skip_to_row(edit reader) {
      refuse_joined_rows(reader, names.size)
      if reader.row.size != names.size {
        fail csv.ParseError { line: reader.line, kind: :wrong_cell_count }
      }

      handle(Row { line: reader.line, names, cells: reader.row })
    }
  } catch csv.ParseError(e) {
    fail Mistake { line: e.line, message: "{e.kind.message()}" }
  }
}

// Moves to the next row that isn't blank, and returns false if there's none.
fn skip_to_row(edit reader: csv.Reader) -> Bool {
  while reader.next() {
    if reader.row.any(cell => not unicode.trim(cell).is_empty()) { return true }
  }

  false
}

// Lone quotes in two rows, such as ditto marks, are valid CSV for one cell that swallows what's
// between them.
fn refuse_joined_rows(reader: csv.Reader, column_count: Int) {
  if not reader.row.any(cell => cell.has('\n')) { return }

  // This has the commas and the line breaks that the row has in the file.
  unquoted = reader.row.join(",")
  if unquoted.split('\n').list().count(line => line.count(",") >= column_count - 1) >= 2 {
    message = "a quote may have joined rows: two or more of this row's lines have enough commas"
      + " for a whole row"
    fail Mistake { line: reader.line, message }
  }
}

// `headings` are as they were written, and `names` are the same in lower case.
data Header { line: Int, headings: List<Text>, names: List<Text> }

fn read_header(edit reader: csv.Reader) -> Header {
  if not skip_to_row(edit reader) { return Header { line: 1, headings: [], names: [] } }
  refuse_joined_rows(reader, reader.row.size)
  headings = reader.row.map(heading => visible_part(heading))
  Header { line: reader.line, names: headings.map(heading => heading.lower_ascii()), headings }
}

fn Header.mistake(self, message: Str) -> Mistake { Mistake { line: @line, message } }

fn Header.check(self, columns: [Str], optional: [Str]) {
  for column in columns {
    @refuse_repeated(column)
    if not @names.has(column) {
      fail @mistake("there's no column named {column} (the header needs {columns.join(", ")})")
    }
  }

  for column in optional {
    @refuse_repeated(column)
    @refuse_near_miss(column)
  }
}

fn Header.refuse_repeated(self, column: Str) {
  if @names.count(name => name == column) > 1 {
    fail @mistake("there's more than one column named {column}")
  }
}

// In a file that lacks an optional column such as `rate`, one like `Tax Rate` was probably meant
// for it. Ignoring that could change the tax with no warning.
fn Header.refuse_near_miss(self, column: Str) {
  if @names.has(column) { return }
  at = @names.find_where(name => name.contains(column)) else return
  fail @mistake(
    "column \"{@headings[at]}\" would be ignored, so rename it or add a {column} column"
  )
}

pub fn Row.mistake(self, message: Str) -> Mistake { Mistake { line: @line, message } }

fn Row.cell(self, column: Str) -> Str {
  unicode.trim(@cells[@names.find(column) else panic("the header was checked for this column")])
}

fn Row.misfit(self, column: Str, expected: Str) -> Mistake {
  cell = @cell(column)
  @mistake(
    if cell.is_empty() { "{column} is blank" } else { "{column} \"{cell}\" isn't {expected}" }
  )
}

// An optional column that the file lacks is blank.
pub fn Row.is_blank(self, column: Str) -> Bool {
  not @names.has(column) or @cell(column).is_empty()
}

pub fn Row.id(self, column: Str) -> Text {
  id = visible_part(@cell(column))
  if id.is_empty() { fail @mistake("{column} is blank") }
  id
}

fn visible_part(text: Str) -> Text {
  var visible = ""
  for char in text.chars {
    if not is_invisible(char) { visible.push_char(char) }
  }

  // Spaces that were behind an invisible character may now be at the ends.
  unicode.trim(visible)
}

// These are the soft hyphen, zero-width characters and marks of text direction.
fn is_invisible(char: Char) -> Bool {
  Int(char) is 0xad | 0x200b..=0x200f | 0x202a..=0x202e | 0x2060..=0x2069 | 0xfeff
}

pub fn Row.date(self, column: Str) -> time.Date {
  time.Date.parse(@cell(column)) else fail @misfit(column, "a date like 2026-01-31")
}

pub fn Row.money(self, column: Str) -> Money {
  cell = @cell(column)
  expected = "an amount like 1234.50, in whole cents"
  size = read_unsigned<Money>(cell.trim_prefix("-")) else fail @misfit(column, expected)

  // In much of the world, 1.500 is fifteen hundred.
  if cell.cut('.') is (_, some(decimals)) and decimals.size == 3 { fail @misfit(column, expected) }
  if cell.starts_with("-") { -size } else { size }
}

pub fn Row.rate(self, column: Str) -> Rate {
  cell = @cell(column)
  if is_bare_fraction(cell) {
    advice = "write a percentage with its sign, like 20% or 0.5%"
    fail @mistake("{column} \"{cell}\" may be a fraction, so {advice}")
  }

  read_unsigned<Rate>(unicode.trim(cell.trim_suffix("%")))
    else fail @misfit(column, "a percentage like 20 or 8.875, with up to four decimal places")
}

// Whether this is a number between 0 and 1, with no percent sign. It goes by the text, since 8.875%
// as a fraction has more places than a Rate.
fn is_bare_fraction(cell: Str) -> Bool {
  cell.cut('.') is (whole, some(decimals))
    and whole.bytes.all(byte => byte == '0')
    and decimals.bytes.all(byte => byte.is_digit())
    and decimals.bytes.any(byte => byte != '0')
}

// An exponent is refused, since a spreadsheet that writes 1.23E+11 has already dropped digits.
fn read_unsigned<D: Decimal>(text: Str) -> D? {
  if text.bytes.all(byte => byte.is_digit() or byte == '.') { D.read(text) } else { none }
}
