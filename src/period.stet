// A reporting period, and the ways to name one.
import time { Date, YearMonth }

// Both ends are part of the period.
pub data Period { first: Date, last: Date } where first <= last

pub fn Period.has(self, date: Date) -> Bool { @first <= date <= @last }

pub Period is Shown, FromText {
  misfit = "must be like 2026, 2026-Q1, 2026-03 or 2026-01-15..2026-04-14 (earlier date first)"

  fn text(self) -> Text { "{@first}..{@last}" }

  fn read(text: Str) -> Period? {
    if text.cut_text("..") is (from, some(to)) {
      return between(try Date.parse(from), try Date.parse(to))
    }

    if text.upper_ascii().cut_text("-Q") is (year, some(quarter)) {
      return match quarter {
        "1" => months("{year}-01", "{year}-03")
        "2" => months("{year}-04", "{year}-06")
        "3" => months("{year}-07", "{year}-09")
        "4" => months("{year}-10", "{year}-12")
        else => none
      }
    }

    months(text, text) else months("{text}-01", "{text}-12")
  }
}

fn between(first: Date, last: Date) -> Period? {
  if first <= last { Period { first, last } } else { none }
}

fn months(first: Str, last: Str) -> Period? {
  between((try YearMonth.parse(first)).first_day(), (try YearMonth.parse(last)).last_day())
}
