// India's financial years, which run from April to March, and their quarters.
import json { Json }
import sql { Row }
import time { Date }

// It's written as 2026-27.
pub data FinancialYear { starts_in: Int }

pub FinancialYear is Shown {
  fn text(self) -> Text { "{@starts_in}-{(@starts_in + 1).floor_mod(100).zero_pad(2)}" }
}

pub FinancialYear is FromText {
  misfit = "must be a financial year, such as 2026-27"

  fn read(text: Str) -> FinancialYear? {
    starts_in = try text.cut('-').0.to_int()
    if not 1000 <= starts_in <= 9998 { return none }
    year = FinancialYear { starts_in }
    if "{year}" == text { year } else { none }
  }
}

pub type Number = Int where 1 <= it <= 4

pub data Quarter { year: FinancialYear, quarter: Number }
pub Quarter is Json
pub Quarter is Row

pub fn containing(day: Date) -> Quarter {
  // The day's month is one of the quarter's three, and a year's first quarter starts with April.
  claim 0 <= (day.year - result.year.starts_in) * 12 + day.month - 4 - (result.quarter - 1) * 3 < 3

  months_since_april = (Int(day.month) + 8) % 12
  starts_in = if day.month >= 4 { Int(day.year) } else { Int(day.year) - 1 }
  Quarter { year: FinancialYear { starts_in }, quarter: months_since_april / 3 + 1 }
}

// Each quarter's position is one more than that of the quarter before it.
pub fn Quarter.position(self) -> Int { @year.starts_in * 4 + @quarter }
