// The values that documents are made of. Each range is tested where a request is read.
import json { Json }
import sql { Row }
import time { Date }

pub type Rupees = Decimal(2)

// Ten thousand crore, which leaves room to add up a year's documents.
pub type Amount = Rupees where 0 <= it <= 100_000_000_000

pub type Rate = Decimal(4)
pub type Percent = Rate where 0 <= it <= 100

// The financial year of such a date has four digits at both ends.
pub type Day = Date where 1001 <= it.year <= 9998, "must be in the years 1001 to 9998"

// What a document or a section of the Act goes by. It's compared exactly as it's written.
pub type Code = Text
  where 1 <= it.char_count() <= 64 and it == it.trim(),
    "must have 1 to 64 characters, with no space at either end"

// Whether a customer deducts tax on booking an invoice or on paying it.
pub type DeductsOn = booking | payment
pub DeductsOn is Json
pub DeductsOn is Row
