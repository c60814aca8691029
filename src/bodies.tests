// The bodies of requests. They have ' for ", as Customer.post expects.
import ./values { Rupees }

// A field that's none is left out.
fn optional(name: Str, amount: Rupees?) -> Text {
  if amount is some(given) { ",'{name}':{given}" } else { "" }
}

pub fn payment(invoice: Str, cash: Rupees, stated: Rupees? = none) -> Text {
  "\{'invoice':'{invoice}','cash':{cash}{optional("stated", stated)}}"
}

pub fn receipt(reference: Str, on: Str, payments: [Text]) -> Text {
  "\{'reference':'{reference}','received_on':'{on}','payments':[{payments.join(",")}]}"
}

// The receipt of an advance for a fee under 194J, with no GST, from which 10% was withheld.
pub fn advance(reference: Str, on: Str, fee: Int) -> Text {
  advance = "\{'section':'194J','amount':{fee},'cash':{fee * 9 / 10}}"
  "\{'reference':'{reference}','received_on':'{on}','advance':{advance}}"
}

pub fn credit_note(number: Str, on: Str, amount: Int, gst: Rupees? = none, line: Int = 1) -> Text {
  "\{'number':'{number}','issued_on':'{on}','line':{line},'amount':{amount}{optional("gst", gst)}}"
}

pub fn naming(invoice: Str, tax: Int) -> Text { "\{'tax':{tax},'invoices':['{invoice}']}" }

pub fn dated(tax: Int, on: Str) -> Text { "\{'tax':{tax},'dated':'{on}'}" }
