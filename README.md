# Tax Withheld by Customers

An HTTP service on Postgres for a supplier whose Indian business customers deduct tax at source. Accountants enter rates, invoices, receipts and the customers' quarterly statements. The service separates withholding from underpayment, and matches each deduction to the statements. Account managers get the deductions that nothing supports, and the controller sees what's documented for each year. NOTES.md has the rules.

## Running it
`stet build` writes tmp/main. It takes ADMIN_TOKEN (at least 16 bytes) and DATABASE_URL (Postgres 14 or later), and optionally HOST, PORT and HOSTS. This runs it on a development database, at http://127.0.0.1:8080:

    export ADMIN_TOKEN=$(openssl rand -hex 16)
    kit/bin/with-database tmp/main &

On an empty database, add an accountant and a rate, and bill a customer twice:

    as() { curl -s -w '\n' -H "Authorization: Bearer $1" "127.0.0.1:${PORT:-8080}$2" ${3:+--json "$3"}; }
    as $ADMIN_TOKEN /accounts '{"name":"asha","role":"accountant"}'
    T=$(as $ADMIN_TOKEN /accounts/1/token '{}' | cut -d'"' -f4)
    as $T /rates '{"section":"194J","percent":10,"starts_on":"2026-04-01"}'
    as $T /customers '{"name":"Acme","tan":"MUMA12345B"}'
    as $T /customers/1/invoices '{"number":"A","issued_on":"2026-04-05","lines":[{"description":"Fees","section":"194J","amount":10000,"gst":1800}]}'
    as $T /customers/1/invoices '{"number":"B","issued_on":"2026-05-05","lines":[{"description":"Fees","section":"194J","amount":20000,"gst":3600}]}'

The customer withholds 1,000 and 2,000, underpays B by 600, and reports both deductions in one line. A revision then drops A's, which is unsupported again:

    as $T /customers/1/receipts '{"reference":"UTR1","received_on":"2026-06-10","payments":[{"invoice":"A","cash":10800},{"invoice":"B","cash":21000}]}'
    as $T '/customers/1/invoices?only_open=true'
    as $T /customers/1/statements '{"year":"2026-27","quarter":1,"lines":[{"tax":3000}]}'
    as $T /customers/1/statements '{"year":"2026-27","quarter":1,"replaces":1,"lines":[{"tax":2000}]}'
    as $T '/customers/1/deductions?only_unsupported=true'
    as $T /years

## Routes
Amounts are rupees, with up to two places. `?` marks a field that may be left out. A list takes `limit` (up to 100) and `after`, which is the last page's `next`. An error has a sentence in `error`, and often a `code`.

The admin only manages accounts. Everything else is changed by accountants alone. The controller and accountants read it all, and a manager reads their own customers, but not rates or years.

| Route | Body, or what it shows |
|-|-|
| `POST`, `GET /accounts` | `name`, `role` (`accountant`, `manager` or `controller`) |
| `POST`, `DELETE /accounts/:id/token` | Replaces or revokes the account's bearer token |
| `POST`, `GET /rates`, `DELETE /rates/:id` | `section`, `percent`, `starts_on`, `ends_on?`, `customer_id?` |
| `POST`, `GET /customers`, `GET`, `PATCH /customers/:id` | `name`, `tan`, `manager_id?`, `deducts_on?` (`booking`, which is the default, or `payment`). Changing that matches their books again |
| `GET /unsupported` | Each customer with unsupported deductions, and their total |
| `GET /years`, `GET /years/2026-27` | Totals for each year, or for each customer in one. `withheld` is `documented` plus `unsupported`. `reported` is the year's current statements, and `unmatched` is the part of them that supports nothing. Both take `by`, which is `receipt` (the default) or `invoice` |

These are below `/customers/:id`:

| Route | Body, or what it shows |
|-|-|
| `POST /invoices` | `number`, `issued_on`, `lines` of `description`, `section?`, `amount`, `gst?` |
| `GET /invoices`, `GET`, `DELETE /invoices/:id` | `cash`, `withheld`, `credits` and `open`. `tax_to_come` is the part of `open` that's still due to be withheld. The list takes `number` and `only_open` |
| `POST /invoices/:id/refresh-rates` | Looks the invoice's rates up again |
| `POST /invoices/:id/credit-notes`, `DELETE …/:id` | `number`, `issued_on`, `line` (from 1), `amount`, `gst?` |
| `POST /invoices/:id/advances`, `DELETE …/:id` | The advance's receipt `reference`, and the `amount` to use, counting its cash and its tax |
| `POST /receipts` | `reference`, `received_on`, `payments?` of `invoice`, `cash`, `stated?`, and an `advance?` of `section?`, `amount`, `gst?`, `cash`, `stated?`. `stated` is the tax on the remittance advice |
| `GET /receipts`, `GET`, `DELETE /receipts/:id` | What each payment withheld. The list takes `reference` |
| `GET /advances` | What's unused of each advance |
| `POST /statements` | `year`, `quarter`, `replaces?`, `lines` of `tax`, `dated?` (no later than the quarter's end), `invoices?` (numbers), `advances?` (references). The reply lists what it `reopened` |
| `GET /statements`, `GET /statements/:id` | What each line `supports`, and on what `basis` |
| `GET /deductions` | Each one's `deducted_on`, and its `documented` and `unsupported` parts. Its `status` is `documented`, `unreported`, or `no_statement` if its receipt's quarter has none yet. It takes `year` and `only_unsupported` |

## Which year tax counts in
**Use `by=invoice` for the return,** since the credit is claimed in the year in which the income is booked. The tax that an invoice shows as `withheld`, including what it has from advances, then counts in the year of the invoice's date. Tax that's on no invoice stays in its receipt's year, and tax to come isn't counted. So an old year's totals change when one of its bills is paid, or when its advance is set against a later bill.

`by=receipt` counts tax in the year in which the money was received, as the list of deductions does.

In both views, `documented` and `unsupported` go with the tax, and `documented_in_other_years` is the part of `documented` that any other year's statements give. `reported` and `unmatched` stay with their statement's year. `deducts_on` has no say in which year tax counts in.

One advance's tax can count in several years. Support that reached it by an invoice's name counts in that invoice's year. Which year the rest documents is an inference, and it goes to the earliest that has room.

## Credit notes and tax
A customer may take a credit note before it's issued, or ignore one. So if an invoice's cash is short by exactly the credit notes up to some date, plus the tax on what they leave, that tax is taken to have been withheld, whatever the payments' dates. Any notes that the customer didn't take leave `open` below zero. That fit is an inference, and `stated` overrules it: it isn't used where every payment states its tax, and it never lowers what's stated.

## How statements are matched
A line that names invoices or advances supports only those, in any quarter (basis `named`). An invoice's name also reaches the tax that this invoice has from an advance, but not the rest of that advance. Such lines are shared out together, across all of the customer's current statements, so that they account for as much tax as their names allow. Tax that waits for a named invoice's payment counts as accounted for, and shows as unmatched until then. Where the lines really fall short, which of their deductions stays unsupported is an inference.

Such a line first takes payments and named advances that were received in its quarter, if some add up to it exactly. Otherwise it takes each invoice's tax in turn, even if something else fits exactly: payments received in its quarter, earlier ones, later ones, and tax to come. Tax that's ahead of it comes after all else. Lines are then moved only where that lets them account for more.

Tax is *ahead* of a line if its invoice and receipt, where it has them, are from later quarters. An advance goes by its receipt alone. For a customer on `payment`, tax to come is ahead too, and so is a payment received more than 7 days after the line's quarter.

Names outrank a date, which is then only shown. The other lines take what those leave, quarter by quarter, and within a quarter dated lines go first.

A *dated* line has a date and no names (basis `dated`). It reaches what was deducted on its day or in the 120 days before, and 7 days ahead too where `deducted_on` is a receipt's date. That's the receipt's date for an advance, and for a customer who deducts on `payment`. On `booking` it's the invoice's, unless the receipt came first, and the line may also wait for an unpaid invoice's tax, which shows as unmatched until it's paid. The line first takes an exact fit among its own day's deductions, a single one before a lump. Otherwise it takes the nearest deduction that equals it, or else the nearest lump that adds up to it, or else fills the nearest deductions. Dated lines are then moved only where that lets them account for more.

A match by date is an inference, and has limits:
- A customer who books late can leave the wrong one of two equal deductions unsupported.
- A lump from other days still loses to one equal deduction. A line dated 29 March, for two deductions of the 28th, goes to an equal one of 4 April.
- A report that's out of reach stays unmatched. It needs names, or no date.
- A dated line with tax to spare can move a chain of others, and so cover an omission far beyond its own reach. With a monthly retainer, one stray line in December covered a gap in May.

A *plain* line has neither names nor a date, and never supports or waits for tax that's ahead of it. It goes first to deductions that are on time, which are those that aren't ahead of it and weren't received before its quarter. Next, on `booking`, it waits for tax that's still to come on unpaid invoices, and shows that as unmatched. Only then does it count as a late report of an earlier deduction. Deductions that add up to exactly the line are preferred (`exact`), even if some are late or still to come, and otherwise they're filled in order (`oldest_first`). Both are inferences, so name the invoices when you know them.

A plain line doesn't wait while a deduction that's on time in its quarter is unsupported, unless it's exactly one unpaid invoice's tax to come. That has a limit: if a lump really has unpaid invoices in place of a paid one, the gap shows only once they're paid.

## Correcting an advance's rate
A corrected rate doesn't reach an advance that's already entered. To enter it again:
1. Correct the table of rates, and refresh the rates of any invoices that were wrong too.
2. Note each invoice that uses the advance, and the amount, which is the `cash` and `withheld` under the invoice's `advances`. Take each part back, with `DELETE /invoices/:id/advances/:id`.
3. Note any payments on the advance's receipt, since they go with it, and `DELETE /receipts/:id`.
4. `POST /receipts` again, with those payments and the same `reference`, so that statements that name it still find it.
5. Set it against the invoices again, in the same order. An `amount` counts tax as well as cash, so allow for the tax that has changed. Credit notes that were entered in the meantime now count in the split.

## How large a customer's books can get
Old years aren't closed, so every change matches all of that customer's years again. A change that needs over 10 s of CPU or 256 MiB gets 500, and saves nothing. There's no fixed count, since the cost depends on the statements. These were measured on four cores:

| The customer's books | Each change |
|-|-|
| Ten years, with 8,000 paid invoices and an exact line for each | 0.1 s |
| The same, if no line fits exactly | 0.6 s |
| One year, with 8,000 paid invoices and a dated line for each, of which none fits exactly | 0.5 to 2 s |
| 1,000 deductions, and plain lines that fit nothing | 0.15 to 0.4 s for each 1,000 lines, which would reach the limit at 25,000 to 60,000 |
| Three statements of 2,000 lines that all name one invoice with 600 payments | Refused, for memory |

Changes that queue for a slow customer also hold up other callers. Only current statements count, so revising one with fewer lines lowers the cost.

The years' totals read all customers' books. With 200,000 invoices and 40,000 advances, a page takes up to 0.5 s by receipt, and 2 to 3 s by invoice.

## What's proved, and what's tested
The proofs cover the calls that return, so they don't rule out a request that panics or runs out of time. They can't see what SQL does. For invoices and advances they cover the calculation alone: giving it the right documents, and saving each answer with the right payment or invoice, is only tested.

Proved of an invoice, given its documents with the payments in order:
- Cash, withholding, credits and the open balance add up exactly to the invoice.
- The rate that's picked for a day is in force on that day. The customer's own comes first, and then the latest to start. An invoice's tax is each amount times its rate, to the nearest rupee.
- What payments withhold, with what's still to come, is at most the tax that the invoice's advances left over. Cash and withholding never exceed the invoice.
- Each payment withholds exactly what NOTES.md says, with or without credit notes and stated tax, and the rest of the tax is still to come, up to the open balance.
- Where the credit note rule in NOTES.md fits, the withholding is exactly that tax, and the open balance is minus the notes that weren't taken.
- If no credit note is dated after a payment, and some payment states no tax, a customer who keeps back only the credit notes and the tax on what's left owes nothing. One who keeps back more, and states no tax, owes exactly the difference.

Proved of advances, given the amounts that are set against invoices and the tax that each invoice is due:
- Each part comes to exactly the amount asked for, and no advance gives more cash or tax than it has.
- An advance never gives tax to an invoice that has too much while it gives cash to one that has too little.
- A part takes its share of the advance's remaining tax, to the nearest paisa, but no more than its invoice is still due while the advance's cash lasts. Only the formula for one part is proved. That the saved parts follow it, apart from passing on an excess, is only tested. So the rule that an advance's tax is never expected again on the final bill rests partly on tests.

Proved of matching, given the lines and the deductions:
- No line supports more than it reports, and no deduction is supported for more than was withheld.
- A line with names supports only the invoices and advances that it names, and those invoices' parts of advances. Lines that reach a part by its invoice's name support it only once between them.
- A dated line supports only what's within its reach. A plain line supports nothing that's ahead of it.
- Lines with names account for as much tax as they can, counting tax that's still to come. If they can cover everything that they may support, none of it is unsupported.
- Of what the other lines leave, dated lines account for as much tax as they can, counting tax that's still to come. Moving them to get there takes support from no deduction, and moves no other kind of line.
- No deduction is left unsupported while a line that may support it has tax to spare, unless there's an unpaid invoice that the line may wait for. On `payment`, only a line with names can wait.
- A plain line has no tax unmatched while a deduction that's on time in its quarter is unsupported, unless it's exactly one unpaid invoice's tax to come. That such a line does wait is only tested.

None of that says that a line goes to the deduction which the customer meant.

The rules on what a line may support, and on tax that's left to spare or unmatched, are proved all the way from the rows that are loaded to the supports that are to be saved. For the rest, including that a part is supported only once, turning rows into lines and deductions, and the answer back into rows, is only tested.

Proved of requests:
- A change to a customer's documents, or to `deducts_on`, succeeds only if it ends by matching their books again. That's proved route by route, so a new route needs a claim of its own. That it first splits the advances and settles the right invoices is only tested.
- Matching starts afresh from the lines that are loaded, so a deduction that none of them may support keeps no support. A revision is matched after the step that retires its predecessor, and `reopened` lists just the support that was lost. The SQL that retires the predecessor, loads only current lines, and reads and saves supports is only tested.
- Only an accountant's request writes anything, and that covers new routes too. It leaves out migrations, the matching at the start, and requests that use the table of accounts. That only the admin can change accounts is only tested.

Checked by the database at each commit: an invoice adds up and agrees with its documents, no advance, part of an advance, line or deduction is used beyond its amount, and a replaced statement supports nothing.

Only tested:
- Which of the allowed deductions a plain line goes to: lumps, on time before late, and waiting before a late report. So is that plain lines together support as much as they could.
- The first choice of lines with names: their own quarter first, each invoice's tax in turn, and tax that's ahead last. So is that none waits for an invoice's tax while a payment of that invoice is unsupported. These are tried on drawn books.
- Which deductions a dated line takes first, including its own day's, that it's moved only for a gain, and that withheld tax gains first. Drawn books are compared with a slow model that tries every lump.
- That the `deducted_on` which is shown is the day that matching goes by, and that a date after the quarter is refused.
- That an advance's excess tax is passed on through a chain of advances, and that corrected books are split as if they had been right from the start. Both are tried on drawn books.
- That the order of entry doesn't matter. Drawn books, with ties in dates and amounts, are entered in two orders.
- Loading, saving and the reports. A plain model with credit notes, stated tax, lines with names or dates, changes of `deducts_on` and two years is compared with the server after each generated action.
- The years' totals in both views, including that `withheld` is `documented` plus `unsupported`, and that a line which names only invoices documents only their years. Drawn books, with advances spread over three years, are compared by invoice with a slow model, and have to come to the same sums as by receipt.
- Signing in, and who may read what. A manager's replies are compared byte for byte with and without another manager's customer's books, except that gaps in ids are hidden first (see NOTES.md).
- That saved books follow a new build's rules from its start, and that the service starts, and matches the other customers, when that fails for one.
- Simultaneous requests, crashes, and the largest requests on the built program. slow/dated_year.sh, which the gate doesn't run, enters 8,000 invoices with a dated line for each.
