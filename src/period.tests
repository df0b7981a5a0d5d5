fn days_of(text: Str) -> Text {
  Period.read(text).map(period => period.text()) else "refused"
}

test "a period is a year, a quarter, a month or a range of dates" {
  expect days_of("2026") == "2026-01-01..2026-12-31"
  expect days_of("2026-Q1") == "2026-01-01..2026-03-31"
  expect days_of("2026-Q2") == "2026-04-01..2026-06-30"
  expect days_of("2026-q3") == "2026-07-01..2026-09-30"
  expect days_of("2026-Q4") == "2026-10-01..2026-12-31"
  expect days_of("2028-02") == "2028-02-01..2028-02-29"
  expect days_of("2026-04-06..2027-04-05") == "2026-04-06..2027-04-05"
  expect days_of("2026-04-06..2026-04-06") == "2026-04-06..2026-04-06"
}

test "anything else is refused" {
  text = each(
    "",
    "26",
    "2026-Q0",
    "2026-Q5",
    "2026-13",
    "2026-1",
    "2026-01-15",
    "2026-01-15..",
    "2026-02-30..2026-03-01",
    "2026-03-02..2026-03-01",
  )
  expect days_of(text) == "refused"
}

test "a period includes its first and last days, and none beyond" {
  period = Period.read("2026-Q2") else panic("that's a period")
  inside = ["2026-03-31", "2026-04-01", "2026-06-30", "2026-07-01"].map(
    day => period.has(Date.parse(day) else panic("that's a date"))
  )
  expect inside == [false, true, true, false]
}
