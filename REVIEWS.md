# Reviews

## 2027-01-09, of d484e5a
Two bugs were found, both where a line names an invoice that uses an advance. Everything below was seen on the built program, with Postgres.

Amounts are written as in TICKET.md: 194J at 10%, 18% GST on top of each invoice, no GST on advances, no tax stated unless it says so, and dates in 2026. A row is `withheld` / `documented` / `documented_in_other_years` / `unsupported` / `reported` / `unmatched`.

### Bug 1. A line for exactly one invoice's tax documents another invoice, in another year
**Input.** An advance ADV of 100,000 is received with 90,000 of cash on 1 February. A is for 100,000 on 1 March, and B for 100,000 on 10 April. 50,000 of ADV is set against each. 63,000 is received for A on 20 March, and for B on 20 April. Each invoice now shows 10,000 withheld: 5,000 from ADV, and 5,000 from its payment. The only statement is quarter 1 of 2026-27, with the line `{"tax":10000,"invoices":["B"]}`.

**Right answer.** The customer has reported all of B's tax, by name, and none of A's. So B's payment is `documented`. By invoice, 2025-26 is 10,000 / 0 / 0 / 10,000 / 0 / 0, and 2026-27 is 10,000 / 10,000 / 0 / 0 / 10,000 / 0.

**What it did.** The line supports all of ADV, and B's payment of 5,000 is `unreported`. By invoice, 2025-26 is 10,000 / **5,000** / **5,000** / **5,000** / 0 / 0, and 2026-27 is 10,000 / **5,000** / 0 / **5,000** / 10,000 / 0. So one year's return claims 5,000 that no line reports, the next leaves out 5,000 that was reported, and the manager chases the wrong deduction.

With a line of 9,999, 2025-26 has nothing documented and 2026-27 has 9,999. Revising that up to 10,000 lists B's 5,000 as `reopened`.

NOTES.md's preference for an exact fit permits this, but a line that's right to the rupee shouldn't give a worse return than one that's short.

### Bug 2. With an advance of half the bill, a customer who reported it on time is chased for it
**Input.** An advance ADV of 50,000 is received with 45,000 of cash on 1 February. A is for 100,000 on 10 April, and all of ADV is set against it. 63,000 is received for A on 10 May. So 5,000 was withheld in February, and 5,000 in May. Quarter 4 of 2025-26 has the line `{"tax":5000,"invoices":["A"],"dated":"2026-02-01"}`.

**Right answer.** The line supports ADV, which it may, and which is the only deduction that existed by the end of its quarter. May's payment is `no_statement`. Once quarter 1 of 2026-27 has a line of 5,000 that names A too, each year by receipt is 5,000 / 5,000 / 0 / 0 / 5,000 / 0.

**What it did.** The line for January to March supports May's payment, and ADV is `unreported`. Once the second statement is in, that one supports ADV, so the two stay crossed: each year by receipt is 5,000 / 5,000 / **5,000** / 0 / 5,000 / 0, though both deductions were reported in their own quarters. It's the same on `booking` and on `payment`.

It doesn't take a tie. With an advance of 40,000 (36,000 of cash), A unpaid, and a line of 3,999 that names A, all 4,000 is `unreported` and all 3,999 is `unmatched`. One rupee should be unsupported. NOTES.md lets a line wait for an invoice that it fits, but this one doesn't fit A's 6,000 to come.

### For the owner to decide
These follow the written rules, and each could hurt a user. They aren't counted as bugs.
1. **An over-report hides another invoice's gap.** In bug 1's books, a line of 15,000 that names only B has nothing `unmatched`, and documents 5,000 of A's year. Should a name reach only that invoice's part of an advance?
2. **A customer who counts an advance's tax against the first bill is shown as underpaying.** Take bug 1's amounts, but A is paid 68,000 stating 0, and B 58,000 stating 10,000. The customer has withheld exactly the 20,000 that's due, and reports it. The books have 15,000 withheld, 5,000 `open` on B, and 5,000 `unmatched`. Should stated tax have a say in how an advance is split?
3. **A plain line that's a rupee short can fit an old gap by chance.** Quarter 1 omits a deduction of 6,999. Quarter 2 has 7,000 and 5,000, reported as 11,999. The old gap becomes `documented`, and the 7,000 `unreported`.
4. **A plain line's spare tax reaches back without limit.** A stray 7,000 in 2026-27 documented an omission of 2018-19, and nothing was `unmatched`. A line that's entered twice does the same to last year's gap.
5. **An instalment that states no tax takes all of the tax.** Half of a bill of 100,000 is paid with 54,000, and its 5,000 is reported by name. Another 5,000 is `unreported`, though it hasn't been withheld yet.
6. **A later credit note can lower tax that's already documented.** A bill of 100,000 is part paid with 54,000, and 10,000 is reported by name. A note for half of the bill, months later, cuts `withheld` to 5,000 and leaves 5,000 `unmatched`.
7. **Tax that's withheld twice can't be claimed.** If a customer withholds 10,000 on an advance and again on the bill, and reports both, the second stays `open` and `unmatched`.
8. **The open question in NOTES.md moves money between returns.** In bug 1's books, a line of 5,000 that names ADV all goes to 2025-26.

These limits, which the owner has already accepted, also behave as written: a stray dated line in December covers a gap in May, a late booking leaves the wrong one of two equal deductions unsupported, a report 121 days late stays unmatched, and a later credit note leaves an advance's tax on its invoice. The third statement of 2,000 lines on an invoice with 600 payments gets 500, and saves nothing.

### What else was tried, with nothing found
- 400 customers with 70 random actions each, including deletions, revisions and all three kinds of line, and five more with eight callers at once. There was no 500. Invoices added up, and both views of the years agreed with the invoices and the deductions. With one caller, `reopened` was exactly what was lost.
- Odd names (`NULL`, quotes, braces, a newline, emoji, a zero byte), the years 1001, 2000 and 9998, the largest amounts, a rate of 100%, and bad query strings.
- No token, a wrong one, each role and another manager, on ten paths. One statement sent eight times at once was entered once.
- Killing the server during a receipt of 1,000 payments. After a restart none of it was there, and it could be sent again.
- A year of 8,000 invoices, with exact, short, lumped, dated and named lines. No request took 3 s.

## 2027-01-09, a second review, of 3b13594
One more bug was found, where a line names an invoice that's paid in instalments. It needs no advance. The code is the same as above, so both of those bugs are still open. Amounts and rows are written as above, and everything was seen on the built program, with Postgres.

### Bug 3. A customer who pays in instalments, and reports each by name, is chased for them
**Input.** The customer is on `payment`. A is for 100,000 on 5 April. Receipts on 5 May and 5 June each bring 27,000 for it, and each states 2,500. So 5,000 is withheld, and 5,000 is to come. Quarter 1 of 2026-27 has the line `{"tax":5000,"invoices":["A"],"dated":"2026-06-05"}`.

**Right answer.** The line names only A, and is exactly what was withheld on A in its quarter. So both deductions are `documented`, and the year is 5,000 / 5,000 / 0 / 0 / 5,000 / 0.

**What it did.** The line supports nothing. Both deductions are `unreported`, the customer is in `GET /unsupported`, and in both views the year is 5,000 / **0** / 0 / **5,000** / 5,000 / **5,000**. It's the same on `booking`, and without the date. A line of 4,999 documents 4,999, and revising that up to 5,000 lists all 4,999 as `reopened`.

**A receipt can also undo what was documented.** A is for 120,000 on 1 April. From April, 10,800 is received on the 10th of each month, stating 1,000. Quarters 1 and 2 each have a line of 3,000 that names A, and April to September are `documented`. Once December's receipt is entered, April to June are `unreported`, and quarter 1's line is all `unmatched`. Nothing says so in the reply, and a correct statement for quarter 3 doesn't mend it.

**Paying the rest can leave it wrong.** A is for 100,000 on 5 January. 27,000 is received on 5 February and on 5 March, each stating 2,500, and 54,000 on 20 April, stating 5,000. A line of 5,000 in quarter 4 of 2025-26 that names A supports April's payment, and February's and March's are `unreported`. With quarter 1's line in too, the two stay crossed, as in bug 2.

With monthly instalments it's the usual result, and not a matter of chance. I entered a year for 20 customers on `payment`, each with 12 bills of odd amounts, paid at once or in 6 or 12 monthly parts. They reported every rupee on time, with one line for each invoice in each quarter. All 20 had a reported deduction unsupported at some point in the year.

NOTES.md lets a line wait for a named invoice that it fits, while a paid one that it also names stays unsupported. Here there's only one invoice, and the line isn't its whole tax, so it can't be a report on booking.

### For the owner to decide
These follow the written rules, and each could hurt a user. They aren't counted as bugs. The numbers go on from the list above.

9. **A dated lump passes over its own day's receipt, and can change a return.** On `payment`, one receipt on 28 March withholds 3,000 and 7,000 on two February bills. A bill of 1 April is paid on 4 April, and withholds 10,000. Quarter 4's line of 10,000, dated 28 March, supports April's. So by invoice 2025-26 has nothing documented, until the next quarter's statement is in. I tried 48 customers on `payment` who reported everything, in one dated line a month. 23 had a reported deduction unsupported after some statement, and 13 still did after the fourth, by 8,500 to 54,097. Should a lump that ends on the line's day come before anything ahead of it?
10. **A plain lump moves to money that came after its quarter.** On `payment`, 3,000 and 7,000 are withheld in quarter 4, and a line of 10,000 documents them. Then a March bill is paid in April, and withholds 10,000. The line moves to that, and both become `unreported`. The next quarter's 10,000 waits for an unpaid bill of that size, so they stay so. Of 48 customers like those above, but with no dates, four ended the year with 12,000 to 43,500 unreported. Should plain lines go by `deducts_on`?
11. **One rupee makes a whole deduction vanish.** A bill of 100,000 has a credit note for 10,000, which the customer ignores. If they then pay 108,000, it shows 10,000 withheld. If they pay 107,999 or 108,001, it shows none, and their line of 10,000 that names it is `unmatched`. Had they not reported it, nobody would be told. Should the credit note rule allow for a small difference?
12. **Using up an advance can reopen a settled bill.** An advance of 100,000 has 10,000 of tax. Half is set against a bill of 100,000, whose payment of 63,000 states 5,000. All 15,000 is documented, and nothing is open. Months later, the other half is set against a bill with no section. The first bill now has 5,000 `open`, its payment's deduction is gone, and that line is `unmatched`. Should an advance's excess displace tax that a payment has stated?
13. **Case 5 doesn't end when the bill is paid.** On `payment`, two halves that state no tax come on 20 April and 20 October, and each is reported by a line dated that day. All 10,000 is taken for April's, which October's line can't reach. So 5,000 stays `unreported`, and 5,000 `unmatched`.
14. **An invoice number can't be used again in a later year.** A supplier whose numbers start again each April gets 409 when one comes round for the same customer.
15. **A statement that's entered by mistake still counts as filed.** After it's withdrawn, by revising it with no lines, that quarter's deductions are `unreported` and not `no_statement`.
16. **One slow customer holds up everyone's reading.** With 40 changes sent at once to a customer for whom each takes 1.8 s, a `GET` of another customer took 28 s. 24 of the changes got 503, and none of those was saved. README.md names this limit, but not its size.

### What else was tried, with nothing found
- Books built from a known answer, entered in the order of their dates, for 840 customers who reported everything on time. On `booking`, or with a line for each deduction, nothing that was reported was left unsupported. Lumps on `payment` led to bug 3 and cases 9 and 10.
- Upgrades. 300 customers' random books were entered on the builds of d52edea and b6464be, and then opened by this one. None was left out of date. They matched books that were entered afresh, but for two from d52edea, where the migration has to guess whether a credit note came before an advance.
- Two servers started at once on an empty database, with eight callers on one customer, while the database's connections were cut eight times. All 1,606 accepted receipts were kept, no refused one was, and the advance was used only once.
- 13,000 readings of an invoice or a statement during changes to it. None showed half of a change.
- Another customer's ids in eight paths and in `replaces`, a change of manager, a change to a TAN that's taken, misspelt and repeated fields, odd ways to write a number, and nine lists paged one row at a time.
- A customer's own rate on its first and last days, and a refresh there and back.
- One line of each kind for 8,000 deductions, one advance on 2,000 invoices, and 2,000 advances. No request took over 3.2 s.
