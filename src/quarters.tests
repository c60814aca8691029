fn quarter_of(text: Str) -> Quarter {
  containing(Date.parse(text) else panic("a test's date is well formed"))
}

test "a year runs from April to March" {
  for (day, expected) in [
    ("2026-03-31", "2025-26 Q4"),
    ("2026-04-01", "2026-27 Q1"),
    ("2026-06-30", "2026-27 Q1"),
    ("2026-07-01", "2026-27 Q2"),
    ("2026-12-31", "2026-27 Q3"),
    ("2027-01-01", "2026-27 Q4"),
    ("2100-01-01", "2099-00 Q4"),
  ] {
    found = quarter_of(day)
    expect "{found.year} Q{found.quarter}" == expected
  }

  expect quarter_of("2026-04-01").position() == quarter_of("2026-03-31").position() + 1
}

expect FinancialYear.read("2026-27") == FinancialYear { starts_in: 2026 }
expect FinancialYear.read(each("", "2026", "2026-28", "2026-2027", "+2026-27", "26-27")) is none
