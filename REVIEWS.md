# Reviews

## 2027-01-09, of d484e5a
Two bugs were found, both where a line names an invoice that uses an advance. Everything below was seen on the built program, with Postgres.

Amounts are written as in TICKET.md: 194J at 10%, 18% GST on top of each invoice, no GST on advances, no tax stated unless it says so, and dates in 2026. A row is `withheld` / `documented` / `documented_in_other_years` / `unsupported` / `reported` / `unmatched`.

### Bug 1. A line for exactly one invoice's tax documents another invoice, in another year
**Input.** An advance ADV of 100,000 is received with 90,000 of cash on 1 February. A is for 100,000 on 1 March, and B for 100,000 on 10 April. 50,000 of ADV is set against each. 63,000 is received for A on 20 March, and for B on 20 April. Each invoice now shows 10,000 withheld: 5,000 from ADV, and 5,000 from its payment. The only statement is quarter 1 of 2026-27, with the line `{"tax":10000,"invoices":["B"]}`.

**Right answer.** The customer has reported all of B's tax, by name, and none of A's. So B's payment is `documented`. By invoice, 2025-26 is 10,000 / 0 / 0 / 10,000 / 0 / 0, and 2026-27 is 10,000 / 10,000 / 0 / 0 / 10,000 / 0.

**What it did.** The line supports all of ADV, and B's payment of 5,000 is `unreported`. By invoice, 2025-26 is 10,000 / **5,000** / **5,000** / **5,000** / 0 / 0, and 2026-27 is 10,000 / **5,000** / 0 / **5,000** / 10,000 / 0. So one year's return claims 5,000 that no line reports, the next leaves out 5,000 that was reported, and the manager chases the wrong deduction.

With a line of 9,999, 2025-26 has nothing documented and 2026-27 has 9,999. Revising that up to 10,000 lists B's 5,000 as `reopened`.

NOTES.md's preference for an exact fit permits this, but a line that's right to the rupee shouldn't give a worse return than one that's short.

### Bug 2. With an advance of half the bill, a customer who reported it on time is chased for it
**Input.** An advance ADV of 50,000 is received with 45,000 of cash on 1 February. A is for 100,000 on 10 April, and all of ADV is set against it. 63,000 is received for A on 10 May. So 5,000 was withheld in February, and 5,000 in May. Quarter 4 of 2025-26 has the line `{"tax":5000,"invoices":["A"],"dated":"2026-02-01"}`.

**Right answer.** The line supports ADV, which it may, and which is the only deduction that existed by the end of its quarter. May's payment is `no_statement`. Once quarter 1 of 2026-27 has a line of 5,000 that names A too, each year by receipt is 5,000 / 5,000 / 0 / 0 / 5,000 / 0.

**What it did.** The line for January to March supports May's payment, and ADV is `unreported`. Once the second statement is in, that one supports ADV, so the two stay crossed: each year by receipt is 5,000 / 5,000 / **5,000** / 0 / 5,000 / 0, though both deductions were reported in their own quarters. It's the same on `booking` and on `payment`.

It doesn't take a tie. With an advance of 40,000 (36,000 of cash), A unpaid, and a line of 3,999 that names A, all 4,000 is `unreported` and all 3,999 is `unmatched`. One rupee should be unsupported. NOTES.md lets a line wait for an invoice that it fits, but this one doesn't fit A's 6,000 to come.

### For the owner to decide
These follow the written rules, and each could hurt a user. They aren't counted as bugs.
1. **An over-report hides another invoice's gap.** In bug 1's books, a line of 15,000 that names only B has nothing `unmatched`, and documents 5,000 of A's year. Should a name reach only that invoice's part of an advance?
2. **A customer who counts an advance's tax against the first bill is shown as underpaying.** Take bug 1's amounts, but A is paid 68,000 stating 0, and B 58,000 stating 10,000. The customer has withheld exactly the 20,000 that's due, and reports it. The books have 15,000 withheld, 5,000 `open` on B, and 5,000 `unmatched`. Should stated tax have a say in how an advance is split?
3. **A plain line that's a rupee short can fit an old gap by chance.** Quarter 1 omits a deduction of 6,999. Quarter 2 has 7,000 and 5,000, reported as 11,999. The old gap becomes `documented`, and the 7,000 `unreported`.
4. **A plain line's spare tax reaches back without limit.** A stray 7,000 in 2026-27 documented an omission of 2018-19, and nothing was `unmatched`. A line that's entered twice does the same to last year's gap.
5. **An instalment that states no tax takes all of the tax.** Half of a bill of 100,000 is paid with 54,000, and its 5,000 is reported by name. Another 5,000 is `unreported`, though it hasn't been withheld yet.
6. **A later credit note can lower tax that's already documented.** A bill of 100,000 is part paid with 54,000, and 10,000 is reported by name. A note for half of the bill, months later, cuts `withheld` to 5,000 and leaves 5,000 `unmatched`.
7. **Tax that's withheld twice can't be claimed.** If a customer withholds 10,000 on an advance and again on the bill, and reports both, the second stays `open` and `unmatched`.
8. **The open question in NOTES.md moves money between returns.** In bug 1's books, a line of 5,000 that names ADV all goes to 2025-26.

These limits, which the owner has already accepted, also behave as written: a stray dated line in December covers a gap in May, a late booking leaves the wrong one of two equal deductions unsupported, a report 121 days late stays unmatched, and a later credit note leaves an advance's tax on its invoice. The third statement of 2,000 lines on an invoice with 600 payments gets 500, and saves nothing.

### What else was tried, with nothing found
- 400 customers with 70 random actions each, including deletions, revisions and all three kinds of line, and five more with eight callers at once. There was no 500. Invoices added up, and both views of the years agreed with the invoices and the deductions. With one caller, `reopened` was exactly what was lost.
- Odd names (`NULL`, quotes, braces, a newline, emoji, a zero byte), the years 1001, 2000 and 9998, the largest amounts, a rate of 100%, and bad query strings.
- No token, a wrong one, each role and another manager, on ten paths. One statement sent eight times at once was entered once.
- Killing the server during a receipt of 1,000 payments. After a restart none of it was there, and it could be sent again.
- A year of 8,000 invoices, with exact, short, lumped, dated and named lines. No request took 3 s.
