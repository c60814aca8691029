// Splits what an invoice is short by into tax that was withheld and ordinary underpayment.
//
// An invoice is always settled afresh from all of its documents, so the answer doesn't depend on
// the order in which they were entered.
import sql { Row }
import time { Date }
import ./values { Amount, Percent, Rupees }

// Tax is withheld on the amount alone, and never on the GST.
pub data Charge { amount: Amount, gst: Amount, percent: Percent }
pub Charge is Row

// `stated` is what the customer's remittance advice says was withheld, if it says.
pub data Payment { received_on: Date, cash: Amount, stated: Amount? }

pub data Bill {
  charges: List<Charge>,
  payments: List<Payment> = [],  // the earliest first
}

pub data Balance {
  cash: Rupees,
  withheld: Rupees,
  open: Rupees,
  tax_to_come: Rupees,  // the part of the open balance that the customer is still due to withhold
}

pub data Settlement { balance: Balance, withheld_by_payment: List<Rupees> }

pub data Overpaid {}

const nothing: Rupees = 0

pub fn total_of(charges: [Charge]) -> Rupees { charges.sum(charge => charge.amount + charge.gst) }

// Paise times ten-thousandths of a percent.
const exact_units_per_rupee = 100_000_000

fn exact_tax(charges: [Charge]) -> i128 {
  charges.sum(charge => i128(charge.amount.units) * i128(charge.percent.units))
}

// Tax is rounded once for the whole invoice, to the nearest rupee.
fn to_nearest_rupee(exact: i128) -> Rupees {
  Rupees(Int((exact + exact_units_per_rupee / 2) / exact_units_per_rupee))
}

pub fn tax_on(charges: [Charge]) -> Rupees { to_nearest_rupee(exact_tax(charges)) }

pub fn settle(bill: Bill) -> Settlement {
  (total, tax) = (total_of(bill.charges), tax_on(bill.charges))
  cash = bill.payments.sum(payment => payment.cash)
  if cash > total { fail Overpaid {} }

  shortfall = total - cash
  withheld_by_payment = share_out(bill.payments, min(tax, shortfall))
  withheld = withheld_by_payment.sum()
  open = shortfall - withheld
  tax_to_come = min(tax - withheld, open)
  Settlement { balance: Balance { cash, withheld, open, tax_to_come }, withheld_by_payment }
}

// Says how much each payment withheld. Those that state it are believed, up to `allowed` in all.
// The first that doesn't is taken to have withheld the rest.
fn share_out(payments: [Payment], allowed: Rupees) -> List<Rupees> {
  var shares = List<Rupees>(), believed = nothing
  for payment in payments {
    share = if payment.stated is some(stated) { min(stated, allowed - believed) } else { nothing }
    shares.push(share)
    believed += share
  }

  if payments.find_where(payment => payment.stated is none) is some(first) {
    shares[first] = allowed - believed
  }

  shares
}
