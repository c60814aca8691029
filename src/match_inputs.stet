// The deductions and the lines that are to be matched.
part of matching

// The tax that one invoice has from an advance.
pub data Part { invoice: Text, tax: Amount }

pub type Source =
  | payment(invoice: Text)
  | advance(reference: Text, parts: List<Part>)
  // Tax that's still to come on an invoice. A customer may report that before paying, and the
  // report mustn't then be taken for some other deduction's.
  | unpaid(invoice: Text)

pub data Deducted { day: DayNumber, is_on_receipt: Bool }

// Quarters here are positions. A customer deducts on booking an invoice or on paying it, so tax is
// reported in a quarter from `first` to `last`. Unpaid tax has no `last` yet. It's ahead of the
// lines of any quarter before `due`, and of them all if that's none. Only dated lines go by
// `deducted`, which is none if the customer won't deduct the tax until they pay.
pub data Deduction {
  source: Source,
  amount: Amount,
  first: Int,
  last: Int?,
  due: Int?,
  deducted: Deducted? = none,
}

// A line without names is a dated line if it has a date, and otherwise a plain one.
pub data Line {
  quarter: Int,
  tax: Amount,
  dated: DayNumber? = none,
  invoices: List<Text> = [],
  advances: List<Text> = [],
}

fn Line.has_names(self) -> Bool { not @invoices.is_empty() or not @advances.is_empty() }
