# Notes

## Open questions
SPEC.md is a brief, so these were decided here. The owner may want other answers.

- **How much of a part payment is tax?** Unless the receipt says what was withheld, the first payment is taken to withhold the invoice's whole tax, as far as the invoice is short. It isn't spread over instalments.
- **What if a customer withholds more than the table allows?** The excess is an underpayment and stays open, even if a statement reports it. To accept it, give the customer a rate of their own and refresh the invoice's rates.
- **Which year does a deduction belong to?** The financial year (April to March) in which the money was received, even if a statement of another year reports it.
- **What about a credit note on an invoice that's already paid?** The open balance goes below zero, which means that the customer is owed money. Refunds aren't recorded.
- **Does a deduction have to be reported under the right section?** No. The tax is documented whichever section the customer files it under, so statements are entered without sections.

## Rules that must always hold
1. Cash, withholding, credits and the open balance add up exactly to each invoice.
2. An underpayment is never passed off as tax: a payment withholds no more than our rates allow, and no more than the customer kept back.
3. Tax withheld on an advance is never expected again on the final bill, and no part of an advance is used twice.
4. No reported rupee supports two deductions, and no deduction is documented for more than was withheld.
5. A revised statement replaces its predecessor, reopening any deduction that it no longer supports.
6. Only accountants change the books, and an account manager sees only their own customers.
