# Tax Withheld by Customers

This HTTP service finds tax that a supplier's Indian business customers withheld and never reported. Accountants enter the documents, account managers see whom to chase, and the controller sees each year's totals.

- A *deduction* is the tax that a customer held back from one payment, or from an advance.
- A *statement* is the customer's report of a quarter's deductions. One of its lines may lump several together, and a revised statement replaces its predecessor.
- *Support* is the part of a line that's matched to a deduction. A deduction is `documented` as far as it has support, and the rest is `unsupported`. What a line has left over is `unmatched`.

## Running it
The program needs ADMIN_TOKEN (at least 16 bytes) and DATABASE_URL (Postgres 14 or later), and also reads HOST, PORT and HOSTS. These commands build it, and start it on a new development database:

    stet build
    export ADMIN_TOKEN=$(openssl rand -hex 16)
    DATA=$(mktemp -d) kit/bin/with-database tmp/main 2> server.log &
    curl -s -w '\n' --retry 30 --retry-delay 1 --retry-connrefused "127.0.0.1:${PORT:-8080}/healthz"

Add an accountant and a rate of 10%, bill a customer twice, and enter their payment:

    as() { curl -s -w '\n' -H "Authorization: Bearer $1" "127.0.0.1:${PORT:-8080}$2" ${3:+--json} ${3:+"$3"}; }
    as $ADMIN_TOKEN /accounts '{"name":"asha","role":"accountant"}'
    T=$(as $ADMIN_TOKEN /accounts/1/token '{}' | cut -d'"' -f4)
    as $T /rates '{"section":"194J","percent":10,"starts_on":"2026-04-01"}'
    as $T /customers '{"name":"Acme","tan":"MUMA12345B"}'
    as $T /customers/1/invoices '{"number":"A","issued_on":"2026-04-05","lines":[{"description":"Fees","section":"194J","amount":10000,"gst":1800}]}'
    as $T /customers/1/invoices '{"number":"B","issued_on":"2026-05-05","lines":[{"description":"Fees","section":"194J","amount":20000,"gst":3600}]}'
    as $T /customers/1/receipts '{"reference":"UTR1","received_on":"2026-06-10","payments":[{"invoice":"A","cash":10800},{"invoice":"B","cash":21000}]}'
    as $T '/customers/1/invoices?only_open=true'

The receipt shows 1,000 `withheld` on A and 2,000 on B. The last reply shows 600 `open` on B, which is an underpayment. Now enter a statement, and then a revision of it:

    as $T /customers/1/statements '{"year":"2026-27","quarter":1,"lines":[{"tax":3000}]}'
    as $T /customers/1/statements '{"year":"2026-27","quarter":1,"replaces":1,"lines":[{"tax":2000}]}'
    as $T '/customers/1/deductions?only_unsupported=true'
    as $T /years
    kill $!

The first statement's line `supports` both deductions. The revision supports only B's, and lists A's as `reopened`. So A's 1,000 is `unreported`, and the year has 2,000 `documented` and 1,000 `unsupported`.

## Routes
Amounts are rupees, with up to two places, and `?` marks an optional field. A list takes `limit` (up to 100) and `after`, which is the last page's `next`. An error has a sentence in `error`, and often a `code`.

The admin only manages accounts, and only accountants change anything else. The controller and accountants read it all. A manager reads their own customers, but not rates or years.

| Route | Body, or what it shows |
|-|-|
| `POST`, `GET /accounts` | `name`, `role` (`accountant`, `manager` or `controller`) |
| `POST`, `DELETE /accounts/:id/token` | It replaces or revokes the bearer token. |
| `POST`, `GET /rates`, `DELETE /rates/:id` | `section`, `percent`, `starts_on`, `ends_on?`, `customer_id?` |
| `POST`, `GET /customers`, `GET`, `PATCH /customers/:id` | `name`, `tan`, `manager_id?`, `deducts_on?` (`booking` by default, or `payment`) |
| `GET /unsupported` | It totals each customer's unsupported deductions. |
| `GET /years`, `GET /years/2026-27` | They total each year, or each customer in one, and take `by`. |

These routes are below `/customers/:id`:

| Route | Body, or what it shows |
|-|-|
| `POST /invoices` | `number`, `issued_on`, `lines` of `description`, `section?`, `amount`, `gst?` |
| `GET /invoices`, `GET`, `DELETE /invoices/:id` | They show `cash`, `withheld`, `credits`, `open` and `tax_to_come`. The list takes `number` and `only_open`. |
| `POST /invoices/:id/refresh-rates` | It looks the invoice's rates up again. |
| `POST /invoices/:id/credit-notes`, `DELETE …/:id` | `number`, `issued_on`, `line` (from 1), `amount`, `gst?` |
| `POST /invoices/:id/advances`, `DELETE …/:id` | The advance's receipt `reference`, and the `amount` of its cash and tax to use |
| `POST /receipts` | `reference`, `received_on`, `payments?` of `invoice`, `cash`, `stated?`, and an `advance?` of `section?`, `amount`, `gst?`, `cash`, `stated?` |
| `GET /receipts`, `GET`, `DELETE /receipts/:id` | They show what each payment withheld. The list takes `reference`. |
| `GET /advances` | It shows what's unused of each advance. |
| `POST /statements` | `year`, `quarter`, `replaces?`, `lines` of `tax`, `dated?` (by the quarter's end), `invoices?` (numbers), `advances?` (references) |
| `GET /statements`, `GET /statements/:id` | They show what each line `supports`, and on what `basis`. |
| `GET /deductions` | Each is `documented`, `unreported`, or `no_statement` if its receipt's quarter has none yet. It takes `year` and `only_unsupported`. |

## Rules
NOTES.md has the finer rules, such as how ties are broken.

### What counts as withheld
What a customer keeps back counts as tax as far as your rates allow, and the rest stays `open`. To accept more, give the customer their own rate and refresh the invoice's rates. If the remittance advice gives the tax, enter it as `stated`. *Tax to come* is the part of `open` that's still to be withheld.

A customer may take a credit note before it's issued, or ignore one. So the *credit note rule* says that if the cash is short by exactly the notes up to some date, plus the tax on what they leave, that tax was withheld. A payment that's one rupee off that rule can show no tax at all. To mend that, delete the receipt and enter it again with `stated`.

An advance counts toward an invoice once you set it against that invoice, whose *part* of it has both cash and tax. A corrected rate doesn't reach an advance, so enter it again:
1. Correct the rates, and refresh any invoices that were wrong too.
2. Note each invoice's part and any payments on the advance's receipt. Delete the parts, and then the receipt.
3. Enter the receipt again, with those payments and the same `reference`.
4. Set it against the invoices in the same order, allowing in each `amount` for the tax that has changed.

### How statements are matched
Every change to a document, or to `deducts_on`, matches all of the customer's books again. Where a line could support several deductions, the choice is an inference, so name the invoices when you know them. A line may also *wait* for tax to come, and shows that as `unmatched` until the invoice is paid.

A customer deducts on `booking` an invoice or on its `payment`. Tax is *ahead* of a line if its invoice and its receipt, where it has them, are from later quarters. An advance goes by its receipt alone. On `payment`, tax to come is ahead too, and so is a payment received more than 7 days after the line's quarter.

**A line with names** lists invoices or advances, and supports only those, in any quarter and whatever its date (basis `named`). An invoice's name also reaches that invoice's part of an advance. These lines go first, and are shared out together to account for as much tax as they can.

**A dated line** has a date and no names (basis `dated`). It goes by each deduction's `deducted_on`, which is the receipt's date, except that on `booking` an invoice's payment takes the invoice's date if that's earlier. The line reaches what was deducted on its day or in the 120 days before, and 7 days ahead where `deducted_on` is a receipt's date. On `booking` it also reaches tax to come, by its invoice's date. Matching by date has limits:
- A customer who books late can leave the wrong one of two equal deductions unsupported.
- A lump from other days loses to one equal deduction, even a later one.
- A report that's out of reach stays unmatched, and needs names or no date.
- A line with tax to spare can move a chain of others. One stray line in December can cover a monthly retainer's gap in May.

**A plain line** has neither names nor a date, and never takes tax that's ahead of it. It goes first to deductions that are *on time*, which are neither ahead of it nor received before its quarter. Next it waits for tax to come, and only then counts as a late report. It prefers deductions that add up to it (basis `exact`), even if some are late or to come, and otherwise fills them in that order (`oldest_first`). If a lump really has unpaid invoices in place of a paid one, the gap shows only once they're paid.

### Which year tax counts in
**Use `by=invoice` for the tax return.** An invoice's `withheld`, including its parts of advances, then counts in the financial year (April to March) of the invoice's date. Tax on no invoice stays in its receipt's year, and tax to come isn't counted. So an old year's totals change when one of its bills is paid, or its advance is set against a later bill.

The default is `by=receipt`, which counts tax in the year of its receipt, as the list of deductions does.

Neither view depends on `deducts_on`. In both, `documented` and `unsupported` go with the tax, and `documented_in_other_years` is the part that other years' statements support. `reported` and `unmatched` stay with their current statement's year.

### Size and speed
A request may have 1 MiB, an invoice 1,000 lines, a receipt 1,000 payments and a statement 2,000 lines. An amount, an invoice or a statement may come to ten thousand crore rupees.

Old years aren't closed, so a customer's changes get slower as their books grow, and a queue of them holds up other callers. A change that needs over 10 s of CPU or 256 MiB gets 500, and saves nothing. Revising a statement with fewer lines lowers the cost. These times were measured on four cores:

| The customer's books | Each change |
|-|-|
| 8,000 paid invoices in ten years, with a line for each | 0.1 s, or 0.6 s if none fits exactly |
| 8,000 in one year, with a dated line for each, of which none fits exactly | 0.5 to 2 s |
| 1,000 deductions, and plain lines that fit nothing | 0.15 to 0.4 s for each 1,000 lines |
| Three statements of 2,000 lines that all name one invoice with 600 payments | Refused, for memory |

With 200,000 invoices and 40,000 advances, a page of the years takes up to 0.5 s by receipt. By invoice it takes 2 to 3 s, and has taken up to 6 s on a busy machine.

## What's proved, and what's only tested
The proofs cover the calls that return, so a request may still panic or run out of time. They can't see what SQL does, so loading the right rows and saving the answers is only tested.

These are proved of an invoice, given its documents with the payments in order:
- Cash, withholding, credits and the open balance add up exactly to it, and cash and withholding never exceed it.
- The rate that's picked is the one in force, and the tax is each amount times its rate, to the nearest rupee.
- Each payment withholds exactly what the rules above and in NOTES.md say. Together, and with the tax to come, they withhold at most the tax that the invoice's advances left over.
- Where the credit note rule fits, just that tax is withheld, and the open balance is minus the notes that weren't taken.
- If no credit note is dated after a payment, and some payment states no tax, a customer who keeps back only the notes and the tax on the rest owes nothing. One who keeps back more, and states no tax, owes exactly the difference.

These are proved of advances, given the amounts that are set against invoices and each invoice's tax:
- Each part comes to the amount asked for, and no advance gives more cash or tax than it has.
- No advance gives tax to an invoice that has too much while it gives cash to one that has too little.
- The formula for one part gives it its share of the remaining tax, but no more than its invoice is due while the cash lasts. That the saved parts follow it is only tested, so the rule that an advance's tax is never expected again rests partly on tests.

These are proved of matching, but turning rows into its lines and deductions, and back, is only tested:
- No line supports more than it reports, and no deduction is supported for more than was withheld. Invoices' names support a part of an advance only once.
- Lines with names account for as much tax as they can, counting tax to come. So do dated lines, of what the others leave, and moving them takes support from no deduction and moves no other kind of line.

These are proved all the way from the rows that are loaded to the supports that are to be saved:
- A line supports only what its names allow, or what its date reaches, or if it's plain, what isn't ahead of it.
- No deduction is unsupported while a line that may support it has tax to spare, unless there's tax to come that the line may wait for.
- A plain line has nothing unmatched while a deduction that's on time is unsupported, unless the line is exactly one invoice's tax to come.

These are proved of requests:
- Each route that changes a customer's documents or `deducts_on` succeeds only if it ends by matching their books afresh. A revision is matched after the step that retires its predecessor, and `reopened` lists just the support that was lost.
- Only an accountant's request writes anything, apart from migrations, the matching at the start, and requests that use the table of accounts.

At each commit, the database checks that an invoice adds up and agrees with its documents, that no advance, part, line or deduction is used beyond its amount, and that a replaced statement supports nothing.

Nothing shows that a line goes to the deduction which the customer meant. The rest is only tested, mostly on random books or against slow models:
- Each kind of line takes its deductions in the documented order, and waits or is moved only when the rules say. Plain lines together support all that they could.
- An advance's excess tax passes along a chain of advances. Neither the order of entry nor a corrected mistake changes the answers.
- The reports are right, including `deducted_on` and the years' totals. A line that names only invoices documents only their years.
- Callers sign in and read only what they may, and only the admin changes accounts.
- The books survive upgrades, simultaneous requests, crashes and the largest requests. slow/dated_year.sh, which the gate doesn't run, enters 8,000 invoices with a dated line for each.
