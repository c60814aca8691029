// Splits what an invoice is short by into tax that was withheld and ordinary underpayment.
//
// An invoice is always settled afresh from all of its documents, so the answer doesn't depend on
// the order in which they were entered.
part proofs/settlement

import sql { Row }
import time { Date }
import ./values { Amount, Percent, Rupees }

// Tax is withheld on the amount alone, and never on the GST.
pub data Charge { amount: Amount, gst: Amount, percent: Percent }
pub Charge is Row

// `stated` is what the customer's remittance advice says was withheld, if it says.
pub data Payment { id: Int = 0, received_on: Date, cash: Amount, stated: Amount? }
pub Payment is Row

// A credit note takes back part of a charge.
pub data Credit { issued_on: Date, charge: Charge }
pub Credit is Row

// An advance, or a part of one.
pub data Prepaid { cash: Amount, withheld: Amount }
pub Prepaid is Row

pub data Bill {
  charges: List<Charge>,
  advances: List<Prepaid> = [],
  credits: List<Credit> = [],
  payments: List<Payment> = [],  // the earliest first
}

pub data Balance {
  cash: Rupees,
  withheld: Rupees,
  credits: Rupees,
  open: Rupees,         // below zero if a credit note has left the customer owed money
  tax_to_come: Rupees,  // the part of the open balance that the customer is still due to withhold
}

pub data Settlement { balance: Balance, withheld_by_payment: List<Rupees> }

pub data Overpaid {}

const nothing: Rupees = 0

pub fn total_of(charges: [Charge]) -> Rupees { charges.sum(charge => charge.amount + charge.gst) }

// Paise times ten-thousandths of a percent.
const exact_units_per_rupee = 100_000_000

fn exact_tax(charges: [Charge]) -> i128 {
  charges.sum(charge => i128(charge.amount.units) * i128(charge.percent.units))
}

// Tax is rounded once for the whole invoice, to the nearest rupee.
fn to_nearest_rupee(exact: i128) -> Rupees {
  Rupees(Int((exact + exact_units_per_rupee / 2).floor_div(exact_units_per_rupee)))
}

pub fn tax_on(charges: [Charge]) -> Rupees {
  // It's a whole number of rupees, within half a rupee of each amount times its rate.
  claim result.units % 100 == 0
  claim -50_000_000
    < result.units * 1_000_000 - charges.sum(charge => charge.amount.units * charge.percent.units)
    <= 50_000_000

  to_nearest_rupee(exact_tax(charges))
}

// Returns the part of an advance that pays `amount` of an invoice, or none if too little is left.
// It takes its share of the advance's tax, but no more than the invoice is due while the cash
// lasts. An excess would be wasted there, and then be expected again on the next invoice.
pub fn Prepaid.draw(self, amount: Amount, tax_due: Rupees) -> Prepaid? {
  require amount > 0 and tax_due >= 0

  // The part comes to exactly the amount, and takes no more cash or tax than is left.
  claim (result is none) == (amount > @cash + @withheld)
  claim if result is some(part) {
    part.cash + part.withheld == amount and part.cash <= @cash and part.withheld <= @withheld
  }

  // It takes more tax than the invoice is due only once the cash has run out.
  claim if result is some(part) { part.withheld <= tax_due or part.cash == @cash }

  // Otherwise it takes its share to the nearest paisa, so that none is left to be expected again.
  spec whole = (@cash + @withheld).units
  claim if result is some(part) {
    spec excess = part.withheld.units * whole - @withheld.units * amount.units
    2 * excess <= whole and (2 * excess > -whole or part.withheld >= tax_due)
  }

  unused = @cash + @withheld
  if amount > unused { return none }
  share = @withheld.mul_div(amount.units, unused.units, :half_up)
    else panic("a share is no larger than the whole")
  withheld = max(min(share, tax_due), amount - @cash)
  Prepaid { cash: amount - withheld, withheld }
}

fn Bill.withheld_ahead(self) -> Rupees { @advances.sum(advance => advance.withheld) }

// The tax that's left for payments to withhold, after the advances and some credits.
fn Bill.tax_after(self, credited: [Charge]) -> Rupees {
  claim 0 <= result <= max(tax_on(@charges) - @withheld_ahead(), nothing)
  claim if credited.is_empty() { result == max(tax_on(@charges) - @withheld_ahead(), nothing) }

  tax = to_nearest_rupee(exact_tax(@charges) - exact_tax(credited))
  max(tax - @withheld_ahead(), nothing)
}

// The tax that's left after the advances and all of the credits.
pub fn Bill.tax_due(self) -> Rupees {
  claim result == tax_left(self, @credits)

  @tax_after(@credits.map(credit => credit.charge))
}

fn Bill.credited_by(self, day: Date) -> List<Charge> {
  @credits.filter(credit => credit.issued_on <= day).map(credit => credit.charge)
}

// If the cash is short by exactly the credit notes up to some day, and the tax on what they leave,
// returns that tax. The latest such day counts, and it may be before all of the notes.
fn Bill.tax_that_fits(self, short_of_cash: Rupees) -> Rupees? {
  proved require short_of_cash == cash_shortfall(self)
  claim (result is not none) == any day: Date? { is_latest_fit(self, day) }
  claim if short_of_cash == kept_with(self, @credits) { result == some(tax_less(self, @credits)) }
  claim every day: Date? {
    if is_latest_fit(self, day) { result == some(tax_less(self, taken_by(self, day))) }
  }

  claim if result is some(tax) {
    short_of_cash - worth(@credits) <= tax <= min(tax_less(self, []), short_of_cash)
  }

  notes = @credits.sorted_by(credit => credit.issued_on)
  var exact = exact_tax(@charges), credited = nothing
  var fit: Rupees? = if to_nearest_rupee(exact) == short_of_cash { short_of_cash } else { none }
  spec var fit_day: Date? = none
  for at, note in notes {
    invariant exact == exact_less(self, notes[..at]) and credited == worth(notes[..at])
    invariant (fit is not none) == fits(self, fit_day)
    invariant if fit is some(tax) { tax == tax_less(self, taken_by(self, fit_day)) }
    invariant fit is not none or fit_day is none
    invariant if at == notes.size and short_of_cash == credited + tax_less(self, notes[..at]) {
      fit == some(short_of_cash - credited)
    }

    invariant every i in 0..at {
      (at < notes.size and notes[i].issued_on == notes[at].issued_on)
        or is_by(notes[i], fit_day)
        or not fits(self, notes[i].issued_on)
    }

    exact -= exact_tax([note.charge])
    credited += total_of([note.charge])
    if at + 1 < notes.size and notes[at + 1].issued_on == note.issued_on { continue }

    proof first_are_issued_by(self, notes, at + 1, note.issued_on)
    if credited + to_nearest_rupee(exact) == short_of_cash {
      fit = short_of_cash - credited
      spec fit_day = note.issued_on
    }
  }

  // Rounding can let fewer notes fit a customer who has underpaid even with them all.
  if short_of_cash > credited + to_nearest_rupee(exact) { return none }
  prove if fit is not none { is_latest_fit(self, fit_day) }
  fit
}

pub fn settle(bill: Bill) -> Settlement {
  spec invoiced = bill.charges.sum(charge => charge.amount + charge.gst)
  spec received = bill.payments.sum(each => each.cash) + bill.advances.sum(each => each.cash)
  spec ahead = bill.advances.sum(advance => advance.withheld)
  spec credited = bill.credits.sum(credit => credit.charge.amount + credit.charge.gst)

  claim fails == (received + ahead > invoiced)

  // Cash, withholding, credits and the open balance add up exactly to the invoice.
  claim if succeeds {
    result.balance.cash == received
      and result.balance.credits == credited
      and result.balance.withheld == ahead + result.withheld_by_payment.sum()
      and received + result.balance.withheld + credited + result.balance.open == invoiced
  }

  // No payment withholds less than nothing, and together they withhold no more than was kept back.
  claim if succeeds {
    result.withheld_by_payment.size == bill.payments.size
      and result.withheld_by_payment.all(share => share >= 0)
      and received + result.balance.withheld <= invoiced
  }

  // What's withheld after an advance, or is still to come, is only the tax that it left over.
  claim if succeeds {
    result.balance.tax_to_come >= 0
      and result.withheld_by_payment.sum() + result.balance.tax_to_come
        <= max(tax_on(bill.charges) - ahead, nothing)
  }

  // In the plain case, all of the shortfall that the rates allow is taken for tax.
  claim if succeeds and bill.credits.is_empty() and bill.payments.any(each => each.stated is none) {
    result.withheld_by_payment.sum()
      == min(max(tax_on(bill.charges) - ahead, nothing), invoiced - received - ahead)
  }

  // Whatever the documents, each payment withholds just what the rules in NOTES.md say. The last
  // claim settles the one that takes the rest of a fit.
  claim if succeeds {
    every at in 0..bill.payments.size {
      takes_rest_of_fit(bill, at)
        or result.withheld_by_payment[at] == share_of(bill, at, invoiced - received - ahead)
    }
  }

  // If every payment states its tax, all that's stated is believed, up to the same limit.
  claim if succeeds and bill.payments.all(each => each.stated is not none) {
    result.withheld_by_payment.sum()
      == min(stated_by(bill.payments), min(tax_left(bill, []), invoiced - received - ahead))
  }

  // The rest of the tax is still to come, as far as there's a balance to withhold it from.
  claim if succeeds {
    spec rest = tax_left(bill, bill.credits) - result.withheld_by_payment.sum()
    result.balance.tax_to_come == max(min(rest, result.balance.open), nothing)
  }

  // A customer who takes off their credit notes and the tax on what's left is never chased for
  // money. One who keeps back more, and states no tax, owes exactly the difference.
  spec underpaid = invoiced - received - ahead - credited - tax_left(bill, bill.credits)
  claim if succeeds and bill.payments.any(each => each.stated is none) and is_credited_first(bill) {
    result.balance.open <= max(underpaid, nothing)
      and (stated_by(bill.payments) > 0
        or result.balance.open >= underpaid
        or (underpaid < 0 and is_explained(bill)))
  }

  // Where the shortfall is some credit notes and the tax on what they leave, just that tax was
  // withheld, and the customer is owed the notes that they didn't take.
  claim if succeeds {
    every day: Date? {
      if is_explained_by(bill, day) {
        result.balance.withheld == tax_less(bill, taken_by(bill, day))
          and result.balance.open == worth(taken_by(bill, day)) - credited
      }
    }
  }

  total = total_of(bill.charges)
  cash = bill.advances.sum(advance => advance.cash) + bill.payments.sum(payment => payment.cash)
  shortfall = total - cash - bill.withheld_ahead()
  if shortfall < 0 { fail Overpaid {} }

  withheld_by_payment = bill.share_out(shortfall)
  withheld_now = withheld_by_payment.sum()
  withheld = bill.withheld_ahead() + withheld_now

  credits = total_of(bill.credits.map(credit => credit.charge))
  open = shortfall - withheld_now - credits
  tax_to_come = max(min(bill.tax_due() - withheld_now, open), nothing)
  Settlement {
    balance: Balance { cash, withheld, credits, open, tax_to_come },
    withheld_by_payment,
  }
}

// Says how much each payment withheld. Stated tax is believed, and the first payment that states
// none withheld the rest: by the credit note rule if that fits, since an exact fit is the better
// evidence, and otherwise by the dates.
fn Bill.share_out(self, shortfall: Rupees) -> List<Rupees> {
  require shortfall >= 0
  proved require shortfall == cash_shortfall(self) - @advances.sum(each => each.withheld)
  spec most = min(max(tax_on(@charges) - @withheld_ahead(), nothing), shortfall)
  claim result.size == @payments.size and result.all(share => share >= 0)
  claim result.sum() <= most
  claim if @credits.is_empty() and @payments.any(each => each.stated is none) {
    result.sum() == most
  }

  claim every at in 0..@payments.size {
    takes_rest_of_fit(self, at) or result[at] == share_of(self, at, shortfall)
  }

  claim every day: Date? {
    if is_explained_by(self, day) {
      @advances.sum(each => each.withheld) + result.sum() == tax_less(self, taken_by(self, day))
    }
  }

  claim if @payments.all(each => each.stated is not none) {
    result.sum() == min(stated_by(@payments), most)
  }

  claim if @payments.any(each => each.stated is none)
      and is_credited_first(self)
      and not is_explained(self) {
    spec credited = @credits.sum(credit => credit.charge.amount + credit.charge.gst)
    result.sum()
      == max(min(tax_left(self, @credits), shortfall - credited), min(stated_by(@payments), most))
  }

  claim if is_explained(self) {
    spec kept = @advances.sum(each => each.withheld) + result.sum() + worth(@credits)
    cash_shortfall(self) <= min(kept, kept_with(self, @credits))
      and (cash_shortfall(self) < kept_with(self, @credits) or kept == cash_shortfall(self))
  }

  var shares = @believe_stated(shortfall)
  first_unstated = @payments.find_where(payment => payment.stated is none) else return shares
  shares[first_unstated] = @rest_by_credit_note_rule(shortfall)
    else @rest_by_dates(first_unstated, shortfall, believed: shares.sum())
  shares
}

// Gives each payment the tax that it states, up to the tax before credit notes, since a customer
// may deduct on booking the invoice. A payment that states none has nothing yet.
fn Bill.believe_stated(self, shortfall: Rupees) -> List<Rupees> {
  require shortfall >= 0
  claim result.size == @payments.size
  claim result.sum() == min(stated_by(@payments), min(tax_left(self, []), shortfall))
  claim every at, payment in @payments {
    result[at] >= 0
      and result[at] == if payment.stated is none { nothing } else { share_of(self, at, shortfall) }
  }

  most_believed = min(@tax_after([]), shortfall)
  var shares = List<Rupees>(), believed = nothing
  for at, payment in @payments {
    invariant shares.size == at and shares.sum() == believed and 0 <= believed <= most_believed
    invariant believed == min(stated_by(@payments[..at]), most_believed)
    invariant every i in 0..at {
      @payments[i].stated is none or shares[i] == share_of(self, i, shortfall)
    }

    invariant every i in 0..at {
      shares[i] >= 0 and (@payments[i].stated is not none or shares[i] == 0)
    }

    share = if payment.stated is some(stated) {
      min(stated, most_believed - believed)
    } else {
      nothing
    }

    shares.push(share)
    believed += share
  }

  shares
}

// Returns what's left of the tax that fits the cash, after the advances' tax and all that's stated.
// The rule doesn't fit if those come to more.
fn Bill.rest_by_credit_note_rule(self, shortfall: Rupees) -> Rupees? {
  proved require shortfall == cash_shortfall(self) - @advances.sum(each => each.withheld)

  tax = try @tax_that_fits(shortfall + @withheld_ahead())
  rest = tax - @withheld_ahead() - @payments.sum(payment => payment.stated else 0)
  if rest >= 0 { rest } else { none }
}

// Returns what's left of the tax that was due on the day of the payment at `first_unstated`, as far
// as the last payment left the invoice short. So a credit note can't undo tax that had been
// withheld before it was issued.
fn Bill.rest_by_dates(self, first_unstated: Int, shortfall: Rupees, believed: Rupees) -> Rupees {
  proved require @payments.find_where(payment => payment.stated is none) == some(first_unstated)
  proved require believed == min(stated_by(@payments), min(tax_left(self, []), shortfall))
  claim result == share_of(self, first_unstated, shortfall)

  (first_day, last_day) =
    (@payments[first_unstated].received_on, @payments[@payments.size - 1].received_on)
  due = @tax_after(@credited_by(first_day))
  kept_back = shortfall - total_of(@credited_by(last_day))
  prove due == tax_left(self, issued_by(self, first_day))
  prove kept_back == shortfall - worth(issued_by(self, last_day))
  max(min(due, kept_back) - believed, nothing)
}

// ## What the claims mean
// These use none of the code above, so that a slip there can't change both.

spec fn exact_less(bill: Bill, credits: [Credit]) -> Int {
  bill.charges.sum(charge => charge.amount.units * charge.percent.units)
    - credits.sum(credit => credit.charge.amount.units * credit.charge.percent.units)
}

// The tax on the invoice less these credit notes, to the nearest rupee.
spec fn tax_less(bill: Bill, credits: [Credit]) -> Rupees {
  Rupees.units((exact_less(bill, credits) + 50_000_000).floor_div(100_000_000) * 100)
}

// What the invoice's advances left over of that.
spec fn tax_left(bill: Bill, credits: [Credit]) -> Rupees {
  max(tax_less(bill, credits) - bill.advances.sum(advance => advance.withheld), Rupees(0))
}

spec fn worth(credits: [Credit]) -> Rupees {
  credits.sum(credit => credit.charge.amount + credit.charge.gst)
}

spec fn stated_by(payments: [Payment]) -> Rupees { payments.sum(each => each.stated else 0) }

spec fn issued_by(bill: Bill, day: Date) -> [Credit] {
  bill.credits.filter(credit => credit.issued_on <= day)
}

spec fn is_credited_first(bill: Bill) -> Bool {
  every payment in bill.payments {
    every credit in bill.credits { credit.issued_on <= payment.received_on }
  }
}

// With no day, the customer took none of the credit notes.
spec fn taken_by(bill: Bill, day: Date?) -> [Credit] {
  if day is some(last) { issued_by(bill, last) } else { [] }
}

spec fn cash_shortfall(bill: Bill) -> Rupees {
  bill.charges.sum(charge => charge.amount + charge.gst)
    - bill.payments.sum(each => each.cash)
    - bill.advances.sum(each => each.cash)
}

// What a customer keeps back who takes these credit notes, and withholds the tax on the rest.
spec fn kept_with(bill: Bill, credits: [Credit]) -> Rupees {
  worth(credits) + tax_less(bill, credits)
}

// The day is a credit note's, or none, and the notes up to it explain the cash.
spec fn fits(bill: Bill, day: Date?) -> Bool {
  (day is none or any credit in bill.credits { day == some(credit.issued_on) })
    and cash_shortfall(bill) == kept_with(bill, taken_by(bill, day))
}

spec fn is_by(credit: Credit, day: Date?) -> Bool { day is some(last) and credit.issued_on <= last }

spec fn is_latest_fit(bill: Bill, day: Date?) -> Bool {
  fits(bill, day)
    and cash_shortfall(bill) <= kept_with(bill, bill.credits)
    and every credit in bill.credits { is_by(credit, day) or not fits(bill, credit.issued_on) }
}

// Rule 11 in NOTES.md applies, with the notes up to this day.
spec fn is_explained_by(bill: Bill, day: Date?) -> Bool {
  bill.payments.any(each => each.stated is none)
    and is_latest_fit(bill, day)
    and bill.advances.sum(each => each.withheld) + stated_by(bill.payments)
      <= tax_less(bill, taken_by(bill, day))
}

spec fn is_explained(bill: Bill) -> Bool {
  any day: Date? { is_explained_by(bill, day) }
}

spec fn takes_rest_of_fit(bill: Bill, at: Int) -> Bool {
  is_explained(bill) and bill.payments.find_where(each => each.stated is none) == some(at)
}

// What any other payment withheld, if the invoice's cash and advances leave it short by
// `shortfall`.
spec fn share_of(bill: Bill, at: Int, shortfall: Rupees) -> Rupees {
  require 0 <= at < bill.payments.size

  // Stated tax is believed in order, up to the tax before credit notes.
  (payment, earlier) = (bill.payments[at], bill.payments[..at])
  limit = min(tax_left(bill, []), shortfall)
  if payment.stated is some(stated) {
    return min(stated, max(limit - stated_by(earlier), Rupees(0)))
  }

  // The first payment that states none withheld the rest of the tax that was due on its day, as far
  // as the last payment left the invoice short.
  if earlier.any(each => each.stated is none) { return 0 }
  due = tax_left(bill, issued_by(bill, payment.received_on))
  credited = issued_by(bill, bill.payments[bill.payments.size - 1].received_on)
    .sum(credit => credit.charge.amount + credit.charge.gst)
  max(min(due, shortfall - credited) - stated_by(bill.payments), Rupees(0))
}
