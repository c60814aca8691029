# Notes

## Rules that must always hold
1. Cash, withholding, credits and the open balance add up exactly to each invoice.
2. An underpayment is never passed off as tax: a payment withholds no more than our rates allow, and no more than the customer kept back.
3. Tax withheld on an advance is never expected again on the final bill, and no part of an advance is used twice. Nor is it wasted on one invoice while another that could take it is still due tax.
4. No reported rupee supports two deductions, and no deduction is documented for more than was withheld.
5. A revised statement replaces its predecessor, reopening any deduction that it no longer supports.
6. Only accountants change the books, and an account manager sees only their own customers.
7. Lines with names together account for as much tax as their names allow. So if they can be shared out to cover every deduction that they name, counting tax that's still to come, none of those is unsupported.
8. A line with names supports only what they allow. So one that names only invoices supports only those invoices' tax, and by invoice documents only their years.
9. The answer doesn't depend on the order in which statements and receipts were entered.
10. No plain line (one with neither names nor a date) has tax unmatched while a deduction that's on time in its quarter is unsupported, unless the line is exactly one unpaid invoice's tax to come.
11. Where the credit note rule below fits, the invoice's withholding is exactly that tax, and its open balance is minus the notes that the customer didn't take.
12. A dated line (one with a date and no names) supports only deductions within its reach.
13. Of what other lines leave, dated lines together account for as much tax as their reach allows, counting tax to come.
14. In every row of the years' totals, by receipt or by invoice, `withheld` is `documented` plus `unsupported`.
15. No line with names waits for an invoice's tax while a payment of that invoice is unsupported.
16. A plain line supports nothing that's ahead of it.

## Other rules
- One deployment serves one supplier.
- Tax is withheld on a line's amount and never on its GST. A line with no section has none, and a section with no rate in force is refused.
- An invoice takes the rates of its own date, and an advance those of its receipt's. A customer's own rate comes before a general one, and otherwise the latest to start applies.
- Unless the receipt says what was withheld, the first payment is taken to withhold the invoice's whole tax, as far as the invoice is short. It isn't spread over instalments.
- What a customer withholds beyond the table is an underpayment and stays open, even if a statement reports it. To accept it, give the customer a rate of their own and refresh the invoice's rates.
- A shortfall that's smaller than the tax counts as withholding, unless the payment states otherwise. If it's later paid in cash, it stops counting.
- Stated tax is believed up to the invoice's tax before credit notes.
- The credit note rule is for an invoice with a payment that states no tax. Say that its total less all of its cash is exactly the credit notes up to some date (perhaps none), plus the tax on the invoice less those notes. Then that tax was withheld, whatever the payments' dates. If several dates fit, the latest counts. Advances' tax and stated tax count toward it, and the first payment that states none withheld the rest.
- That rule doesn't fit if advances and stated tax already exceed that tax, or if the cash is short by more than all of the notes plus the tax on what they leave.
- Where it doesn't fit, a credit note lowers the tax if it's dated no later than the first payment that states none. And notes dated up to the last payment come off the shortfall before any of that is taken for tax that no payment states, so a later payment can lower what an earlier one withheld.
- Credit notes can't exceed their line's amount or its GST.
- A credit note on an invoice that's already paid takes the open balance below zero, which means that the customer is owed money. Refunds aren't recorded.
- Cash and advances can't exceed an invoice's total. Enter the excess of an overpayment as an advance.
- An advance counts toward an invoice only once an accountant has set it against that invoice, which may be before or after the final payment. An invoice uses each advance at most once.
- A part of an advance takes its share of the advance's tax, but no more than the invoice is due while the advance's cash lasts. Parts are drawn in the order in which they were set against invoices.
- Tax that an invoice isn't due goes to other invoices that share the advance and are due some, in exchange for their cash, and on through any other advances that they use.
- Every change splits the advances again, so a refreshed rate, a deleted credit note or a part that's taken back can change other invoices' cash and tax. A credit note counts for that only if it was entered before an advance was last set against its invoice.
- So a later credit note doesn't change how an advance is split. Its invoice keeps the tax that it had from the advance, and the next invoice may expect that much more.
- A corrected rate doesn't reach an advance. Tax that was withheld beyond the wrong rate is expected on the final bill, until the advance is entered again.
- An advance that's short by more than its tax leaves no underpayment of its own. That shows on the invoices that it was meant for.
- In the list of deductions and the totals by receipt, a deduction belongs to the financial year (April to March) in which the money was received, even if a statement of another year reports it.
- In the totals by invoice, the tax that an invoice shows as `withheld` counts in the year of the invoice's date, whatever `deducts_on` is. Tax that's on no invoice stays in its receipt's year, and tax to come isn't counted. `documented` and `unsupported` go with the tax, and `reported` and `unmatched` stay with their statement.
- An invoice's name reaches only the tax that this invoice has from an advance, and lines that reach that part by the invoice's name support it only once between them. A line that names the advance, or has no names, sees all of it.
- A line that names several invoices of one advance sees their parts as one amount, and fills the earliest invoice's first. If it names the advance too, it gets the parts that lines with only invoices' names leave, earlier statements first.
- By invoice, support for an advance counts in the years of the invoices by whose names it was reached. The rest fills the earliest year that has room, earlier statements first.
- A year, or a customer in it, is listed only if some tax counts there or a current statement of that year has a line.
- Tax is documented whichever section the customer files it under, so statements are entered without sections.
- An advance is on time only in its receipt's quarter.
- A line with names first takes payments and named advances that were received in its quarter, if some add up to it exactly. Otherwise it takes other deductions that add up to it exactly, or else fills them in order: those whose quarters, from the invoice's to the receipt's, include the line's; other payments and named advances; tax to come; and advances that it reaches only through an invoice.
- Tax is *ahead* of a line if its invoice and receipt, where it has them, are from later quarters. An advance goes by its receipt alone. For a customer on `payment`, tax to come is ahead too, and so is a payment received more than 7 days after the line's quarter.
- A line with names takes tax that's ahead only after all else that it may support, even if what's ahead fits exactly.
- Any one invoice's tax is taken in turn, which outranks both an exact fit and that order: payments received in the line's quarter, earlier ones, later ones, and tax to come.
- Among lines with names, those with less of a choice go first. A choice is changed only to account for more, and never so that a deduction loses support. What's gained goes to withheld tax before tax that's still to come.
- A line with names may wait for a named invoice that it fits and that isn't ahead of it, while a payment of another invoice that it names stays unsupported.
- A line's date can't be after its statement's quarter, even if the line has names. An earlier date is a late report.
- A deduction's `deducted_on` is its receipt's date for a customer who deducts on `payment`, and for an advance. On `booking` it's the invoice's date, or the receipt's if that's earlier. Only dated lines go by it.
- A dated line reaches what was deducted on its day or in the 120 days before. Where `deducted_on` is a receipt's date, it also reaches 7 days ahead, and on `booking` that includes an invoice that was paid on its own day. On `booking` it reaches tax to come by its invoice's date, and on `payment` it never waits.
- Lines with names go first, and the others go quarter by quarter, with dated lines before plain ones. Dated lines take turns by date, and then by their place in the statement.
- In its turn, a dated line first takes an exact fit among the deductions of its own day, a single one before a lump. On `booking`, those include the tax to come on that day's invoices. Otherwise it takes the nearest deduction whose unsupported tax equals it, or else the exact lump whose farthest deduction is nearest. Those of the quarter that found no fit then fill deductions, nearest first. Ties go to the earlier date, and then to the oldest, with tax to come last.
- Between lumps with the same farthest deduction, the next farthest decides.
- Dated lines' choices are changed only to account for more, and never so that a deduction loses support. What's gained goes to withheld tax before tax to come. Among those, the gain that moves the fewest lines comes first, and then the deduction that's nearest to the line that gains it.
- A plain line never waits for tax that's ahead of it, so on `payment` it never waits. For rule 10, such tax isn't on time.
- For rule 10, the line has to be all of that invoice's `tax_to_come`, and not just what other lines leave of it.
- A plain line's lump may wait for unpaid invoices if its quarter's lines, between them, support all that's on time. If they wouldn't, each takes the first of these that fits: one unpaid invoice, a lump with all that's on time, and a lump with no unpaid invoice. Failing those, it's filled in order.
- The search for a lump tries every choice among 13 deductions. Among more, it's only sure to find one or two, or all but one or two. A dated line's lump is then the nearest of those that are found. And if a line names several invoices and the lump that's found is out of turn, only each invoice's first turn with tax unsupported is searched again.
- Every change matches the customer's books again, so a later document can move a line that names nothing, dated or not, to another deduction.
- Old years aren't closed, so a late report can reach any of them.
- When a new build changes the rules of matching, of settling invoices or of splitting advances, it brings the affected customers' books up to date before it serves. If that fails for a customer, it's logged, and left for their next change or the next start.
- A statement may name documents that haven't been entered yet. That line stays unmatched until they are.
- Ids follow the order of entry, and so does the order in which one day's deductions are listed.
- Gaps in ids may tell a manager how many documents other customers have. All are one supplier's staff, and no name or amount shows.
- Statements are never deleted. To withdraw one, revise it with no lines.
- Invoice numbers, credit note numbers and receipt references are each unique within a customer, and are compared exactly. So a write that's sent twice gets 409, and there are no idempotency keys.
- An invoice can be deleted once it has no payments, advances or credit notes, and a receipt once no invoice uses its advance. Nothing keeps a deleted document.
- A request that's already under way can still finish after its token is revoked.
- A request has at most 1 MiB, an invoice 1,000 lines, a receipt 1,000 payments and a statement 2,000 lines. An amount, an invoice or a statement is at most ten thousand crore rupees.
