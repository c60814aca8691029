// The deductions and the lines that are to be matched.
part of matching

// The tax that one invoice has from an advance, by the row of advance_use that has this id.
pub data Part { use_id: Int, invoice: Text, tax: Amount }
pub Part is Json

// What tax is withheld on: an invoice, or an advance of which invoices may have parts.
pub type Source = invoice(number: Text) | advance(reference: Text, parts: List<Part>)

pub data Deducted { day: DayNumber, is_on_receipt: Bool }

// The tax that a payment or an advance withheld, or else an invoice's tax to come. A customer may
// report that before paying, and the report mustn't then be taken for some other deduction's.
//
// Quarters here are positions, as Quarter.position gives them.
pub data Deduction {
  source: Source,
  amount: Amount,
  // The quarter of its invoice or of its receipt, whichever is earlier.
  booked_in: Int,
  // The quarter of its receipt. Tax to come has none.
  received_in: Int?,
  // The first quarter that it isn't ahead of. With none, it's ahead of them all.
  ahead_until: Int?,
  // The day that dated lines go by. It's none if the customer won't deduct the tax until they pay.
  deducted: Deducted? = none,
}

fn Deduction.is_to_come(self) -> Bool { @received_in is none }

// An advance has none, whichever invoices use it.
fn Deduction.invoice(self) -> Str? {
  match @source {
    :invoice(number) => number[..]
    :advance(_, _) => none
  }
}

// A line without names is a dated line if it has a date, and otherwise a plain one.
pub data Line {
  quarter: Int,
  tax: Amount,
  dated: DayNumber? = none,
  invoices: List<Text> = [],
  advances: List<Text> = [],
}

fn Line.has_names(self) -> Bool { not @invoices.is_empty() or not @advances.is_empty() }
