# Notes
README.md defines the terms, and has the rules that aren't here.

## Rules that must always hold
1. Cash, withholding, credits and the open balance add up exactly to each invoice.
2. An underpayment is never passed off as tax: a payment withholds no more than our rates allow, and no more than the customer kept back.
3. Tax withheld on an advance is never expected again on the final bill, and no part of an advance is used twice. Nor is it wasted on one invoice while another that could take it is still due tax.
4. No reported rupee supports two deductions, and no deduction is documented for more than was withheld.
5. A revised statement replaces its predecessor, reopening any deduction that it no longer supports.
6. Only accountants change the books, and an account manager sees only their own customers.
7. Lines with names together account for as much tax as their names allow. So if they can be shared out to cover every deduction that they name, counting tax that's still to come, none of those is unsupported.
8. A line with names supports only what they allow. So one that names only invoices supports only those invoices' tax, and by invoice documents only their years.
9. The answer doesn't depend on the order in which statements and receipts were entered.
10. No plain line has tax unmatched while a deduction that's on time in its quarter is unsupported, unless the line is exactly all of one invoice's tax to come.
11. Where the credit note rule fits, the invoice's withholding is exactly that tax, and its open balance is minus the notes that the customer didn't take.
12. A dated line supports only deductions within its reach.
13. Of what other lines leave, dated lines together account for as much tax as their reach allows, counting tax to come.
14. In every row of the years' totals, by receipt or by invoice, `withheld` is `documented` plus `unsupported`.
15. No line with names waits for an invoice's tax while a payment of that invoice is unsupported.
16. A plain line supports nothing that's ahead of it.

## Other rules

### Rates and payments
- Tax is withheld on a line's amount and never on its GST. A line with no section has none, and a section with no rate in force is refused.
- An invoice takes the rates of its own date, and an advance those of its receipt's. A customer's own rate comes before a general one, and otherwise the latest to start applies.
- Stated tax is believed up to the invoice's tax before credit notes. What's withheld beyond the rates stays open, even if a statement reports it.
- The first payment that states no tax is taken to withhold the rest of the invoice's, as far as the invoice is short. It isn't spread over instalments. So a shortfall that's smaller than the tax counts as withholding, until it's paid in cash.
- Cash and advances can't exceed an invoice's total. Enter the excess of an overpayment as an advance.

### Credit notes
- The credit note rule is for an invoice with a payment that states no tax. It goes by all of the invoice's cash, whatever the payments' dates, and may fit with no notes taken. If several dates fit, the latest counts. Advances' tax and stated tax count toward it, and the first payment that states none withheld the rest.
- That rule doesn't fit if advances and stated tax already exceed that tax, or if the cash is short by more than all of the notes plus the tax on what they leave.
- Where it doesn't fit, a credit note lowers the tax if it's dated no later than the first payment that states none. And notes dated up to the last payment come off the shortfall before any of that is taken for tax that no payment states, so a later payment can lower what an earlier one withheld.
- Credit notes can't exceed their line's amount or its GST.
- A credit note on an invoice that's already paid takes the open balance below zero, which means that the customer is owed money. Refunds aren't recorded.

### Advances
- An advance may be set against an invoice before or after the final payment, but only once.
- A part takes its share of the advance's tax, but no more than the invoice is due while the advance's cash lasts. Parts are drawn in the order in which they were set against invoices.
- Tax that an invoice isn't due goes to other invoices that share the advance and are due some, in exchange for their cash, and on through any other advances that they use.
- Every change splits the advances again, so a refreshed rate, a deleted credit note or a part that's taken back can change other invoices' cash and tax. A credit note counts for that only if it was entered before an advance was last set against its invoice. After a later one, its invoice keeps the tax that it had, and the next invoice may expect that much more.
- Tax that an advance withheld beyond a wrong rate is expected on the final bill, until the advance is entered again.
- An advance that's short by more than its tax leaves no underpayment of its own. That shows on the invoices that it was meant for.

### Matching
- Tax is documented whichever section the customer files it under, so statements are entered without sections.
- A statement may name documents that haven't been entered yet. That line stays unmatched until they are.
- Among lines with names, those with less of a choice go first. The other lines go quarter by quarter, with dated lines before plain ones. Dated lines go by date, and then by their place in the statement.
- A line with names first takes payments and named advances that were received in its quarter, if some add up to it exactly. Otherwise it takes another exact fit, or else fills deductions in order. Either way:
  - It takes tax that's ahead only after all else that it may support.
  - It takes any one invoice's tax *in turn*: payments received in the line's quarter, earlier ones, later ones, and tax to come.
  - Within those two limits, the order is: payments and named advances whose quarters, from the invoice's to the receipt's, include the line's; other payments and named advances; tax to come; and advances that it reaches only through an invoice. But an exact fit can have it wait for one invoice while another's payment stays unsupported.
- Lines that reach a part by its invoice's name support it only once between them. A line that names the advance, or has no names, sees all of the advance.
- A line that names several invoices of one advance sees their parts as one amount, and fills the earliest invoice's first. If it names the advance too, it gets the parts that lines with only invoices' names leave, earlier statements first.
- A dated line first takes an exact fit among the deductions of its own day, a single one before a lump. On `booking`, those include the tax to come on that day's invoices. Otherwise it takes the nearest deduction whose unsupported tax equals it, or else the exact lump whose farthest deduction is nearest, and then whose next farthest is. Those of the quarter that found no fit then fill deductions, nearest first. Ties go to the earlier date, and then to the oldest, with tax to come last.
- Lines with names and dated lines are then moved only to account for more, and never so that a deduction loses support. What's gained goes to withheld tax before tax to come. For dated lines, the gain that moves the fewest lines comes first, and then the deduction that's nearest to the line that gains it.
- A plain line's lump may wait for unpaid invoices if its quarter's lines, between them, support all that's on time. If they wouldn't, each takes the first of these that fits: one unpaid invoice, a lump with all that's on time, and a lump with no unpaid invoice. Failing those, it's filled in order.
- The search for a lump tries every choice among 13 deductions. Among more, it's only sure to find one or two, or all but one or two. A dated line's lump is then the nearest of those that are found. And if a line names several invoices and the lump that's found is out of turn, only each invoice's first turn with tax unsupported is searched again.

### Years
- By invoice, support for an advance counts in the years of the invoices by whose names it was reached. The rest fills the earliest year that has room, earlier statements first.
- A year, or a customer in it, is listed only if some tax counts there or a current statement of that year has a line.

### Documents and the service
- One deployment serves one supplier.
- Invoice numbers, credit note numbers and receipt references are each unique within a customer, over all years, and are compared exactly. So a write that's sent twice gets 409, and there are no idempotency keys.
- An invoice can be deleted once it has no payments, advances or credit notes, and a receipt once no invoice uses its advance. Nothing keeps a deleted document.
- Statements are never deleted. To withdraw one, revise it with no lines. Its quarter still counts as having a statement.
- Ids follow the order of entry, and so does the order in which one day's deductions are listed.
- Gaps in ids may tell a manager how many documents other customers have. All are one supplier's staff, and no name or amount shows.
- A request that's already under way can still finish after its token is revoked.
- When a new build changes the rules of matching, of settling invoices or of splitting advances, it brings the affected customers' books up to date before it serves. If that fails for a customer, it's logged, and left for their next change or the next start.
