# Tax Withheld by Customers

An HTTP service on Postgres for a supplier whose Indian business customers deduct tax at source. Accountants enter rates, invoices, receipts and the customers' quarterly statements. The service separates withholding from underpayment, and matches each deduction to the statements. Account managers get the deductions that nothing supports, and the controller sees what's documented for each year. NOTES.md has the rules and the open questions.

## Running it
`stet build` writes tmp/main. It takes ADMIN_TOKEN (at least 16 bytes) and DATABASE_URL (Postgres 14 or later), and optionally HOST, PORT and HOSTS. This runs it on a development database, at http://127.0.0.1:8080:

    export ADMIN_TOKEN=$(openssl rand -hex 16)
    kit/bin/with-database tmp/main &

On an empty database, add an accountant and a rate, and bill a customer twice:

    as() { curl -s -w '\n' -H "Authorization: Bearer $1" "127.0.0.1:${PORT:-8080}$2" ${3:+--json "$3"}; }
    as $ADMIN_TOKEN /accounts '{"name":"asha","role":"accountant"}'
    T=$(as $ADMIN_TOKEN /accounts/1/token '{}' | cut -d'"' -f4)
    as $T /rates '{"section":"194J","percent":10,"starts_on":"2026-04-01"}'
    as $T /customers '{"name":"Acme","tan":"MUMA12345B"}'
    as $T /customers/1/invoices '{"number":"A","issued_on":"2026-04-05","lines":[{"description":"Fees","section":"194J","amount":10000,"gst":1800}]}'
    as $T /customers/1/invoices '{"number":"B","issued_on":"2026-05-05","lines":[{"description":"Fees","section":"194J","amount":20000,"gst":3600}]}'

The customer withholds 1,000 and 2,000, underpays B by 600, and reports both deductions in one line. A revision then drops A's, which is unsupported again:

    as $T /customers/1/receipts '{"reference":"UTR1","received_on":"2026-06-10","payments":[{"invoice":"A","cash":10800},{"invoice":"B","cash":21000}]}'
    as $T '/customers/1/invoices?only_open=true'
    as $T /customers/1/statements '{"year":"2026-27","quarter":1,"lines":[{"tax":3000}]}'
    as $T /customers/1/statements '{"year":"2026-27","quarter":1,"replaces":1,"lines":[{"tax":2000}]}'
    as $T '/customers/1/deductions?only_unsupported=true'
    as $T /years

## Routes
Amounts are rupees, with up to two places. `?` marks a field that may be left out. A list takes `limit` (up to 100) and `after`, which is the last page's `next`. An error has a sentence in `error`, and often a `code`.

The admin only manages accounts. Everything else is changed by accountants alone. The controller and accountants read it all, and a manager reads their own customers, but not rates or years.

| Route | Body, or what it shows |
|-|-|
| `POST`, `GET /accounts` | `name`, `role` (`accountant`, `manager` or `controller`) |
| `POST`, `DELETE /accounts/:id/token` | Replaces or revokes the account's bearer token |
| `POST`, `GET /rates`, `DELETE /rates/:id` | `section`, `percent`, `starts_on`, `ends_on?`, `customer_id?` |
| `POST`, `GET /customers`, `GET`, `PATCH /customers/:id` | `name`, `tan`, `manager_id?` |
| `GET /unsupported` | Each customer with unsupported deductions, and their total |
| `GET /years`, `GET /years/2026-27` | Totals for each year, or for each customer in one. `withheld` is `documented` plus `unsupported`. `reported` is the year's current statements, and `unmatched` is the part of them that supports nothing |

These are below `/customers/:id`:

| Route | Body, or what it shows |
|-|-|
| `POST /invoices` | `number`, `issued_on`, `lines` of `description`, `section?`, `amount`, `gst?` |
| `GET /invoices`, `GET`, `DELETE /invoices/:id` | `cash`, `withheld`, `credits` and `open`. `tax_to_come` is the part of `open` that's still due to be withheld. The list takes `number` and `only_open` |
| `POST /invoices/:id/refresh-rates` | Looks the invoice's rates up again |
| `POST /invoices/:id/credit-notes`, `DELETE …/:id` | `number`, `issued_on`, `line` (from 1), `amount`, `gst?` |
| `POST /invoices/:id/advances`, `DELETE …/:id` | The advance's receipt `reference`, and the `amount` to use, counting its cash and its tax |
| `POST /receipts` | `reference`, `received_on`, `payments?` of `invoice`, `cash`, `stated?`, and an `advance?` of `section?`, `amount`, `gst?`, `cash`, `stated?`. `stated` is the tax on the remittance advice |
| `GET /receipts`, `GET`, `DELETE /receipts/:id` | What each payment withheld. The list takes `reference` |
| `GET /advances` | What's unused of each advance |
| `POST /statements` | `year`, `quarter`, `replaces?`, `lines` of `tax`, `invoices?` (numbers), `advances?` (references). The reply lists what it `reopened` |
| `GET /statements`, `GET /statements/:id` | What each line `supports`, and on what `basis` |
| `GET /deductions` | Each one's `documented` and `unsupported` parts. Its `status` is `documented`, `unreported`, or `no_statement` if its receipt's quarter has none yet. It takes `year` and `only_unsupported` |

## How statements are matched
A line that names invoices or advances supports only those, and advances that those invoices use, in any quarter (basis `named`). Such lines are shared out together, across all of the customer's current statements, so that they account for as much tax as their names allow. Tax that waits for a named invoice's payment counts as accounted for, and shows as unmatched until then. Where the lines really fall short, which of their deductions stays unsupported is an inference.

Any other line takes what they leave. It goes first to deductions that are on time in its quarter, which is any from the invoice's to the receipt's. Next it waits for tax that's still to come on unpaid invoices, and shows that as unmatched. Only then does it count as a late report of an earlier deduction. Deductions that add up to exactly the line are preferred (`exact`), even if some are late, and otherwise they're filled in order (`oldest_first`). Both are inferences, so name the invoices when you know them.

## What's proved, and what's tested
Proved of the calculations, for every call that returns:
- Cash, withholding, credits and the open balance add up exactly to the invoice.
- An invoice's tax is each amount times its rate, to the nearest rupee.
- What payments withhold, with what's still to come, is at most the tax that the invoice's advances left over. Cash and withholding never exceed the invoice.
- If there's no credit note and some payment has no `stated` tax, all of the shortfall up to that limit is withholding.
- A part of an advance comes to exactly the amount asked for, and takes no more cash or tax than is left.
- No line supports more than it reports, and no deduction is supported for more than was withheld.

Checked by the database at each commit: an invoice adds up and agrees with its documents, no advance, line or deduction is used beyond its amount, and a replaced statement supports nothing.

Only tested: finding the rate, how credit notes and stated tax change what's withheld, which deductions a line is matched to, that lines with names support only those and as much as they can, that the order of entry doesn't matter, that a revision reopens them, loading and saving, the reports, and who may do what. The tests include simultaneous requests, crashes, a plain model, drawn lines against the most that their names allow, and the largest requests on the built program.
