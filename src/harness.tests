// What the tests of the API share. A file of them says `with harness`, and most of its tests begin
// with `with_customer`.
import json
import sql
import server/db
import server/scenarios { Reply, TestClient, as_user }
import server/test_db
import ./bodies { payment }
import ./main { with_server }
import ./replies
import ./values { Percent, Rupees }

// ## People and customers

fn with_token(name: Str, token: Str) -> TestClient {
  as_user(name).with_header("authorization", "Bearer {token}")
}

pub fn admin() -> TestClient { with_token("admin", admin_token) }

pub data Person { id: Int, client: TestClient }

pub fn hire(name: Str, role: Str) -> Person {
  body = json.object().put("name", name).put("role", role).finish()
  id = admin().post("/accounts", body).int_at("id")
  token = admin().post("/accounts/{id}/token", "").text_at("token")
  Person { id, client: with_token(name, token) }
}

// A customer, with the accountant who keeps its books.
pub data Customer { id: Int, accountant: TestClient }

pub fn add_customer(
  accountant: TestClient,
  tan: Str = "MUMA12345B",
  manager_id: Int? = none,
) -> Customer {
  var body = json.object().put("name", "Acme {tan}").put("tan", tan)
  if manager_id is some(id) { body = body.put("manager_id", id) }
  Customer { id: accountant.post("/customers", body.finish()).int_at("id"), accountant }
}

// Adds an accountant, and the rates of 10% for 194J and 2% for 194C.
pub fn open_office() -> TestClient {
  asha = hire("asha", "accountant").client
  _ = asha.post("/rates", `{"section":"194J","percent":10,"starts_on":"2020-04-01"}`)
  _ = asha.post("/rates", `{"section":"194C","percent":2,"starts_on":"2020-04-01"}`)
  asha
}

pub fn with_customer(scene: fn(Customer)) { with_server(() => scene(add_customer(open_office()))) }

// ## Requests

// These take a path below the customer's. A body has ' for ", so that it's easy to interpolate.
pub fn Customer.get(self, path: Str) -> Reply { @accountant.get("/customers/{@id}{path}") }

pub fn Customer.delete(self, path: Str) -> Reply { @accountant.delete("/customers/{@id}{path}") }

pub fn Customer.post(self, path: Str, body: Str) -> Reply {
  @accountant.post("/customers/{@id}{path}", body.replace("'", `"`))
}

pub fn Customer.patch(self, body: Str) -> Reply {
  @accountant.patch("/customers/{@id}", body.replace("'", `"`))
}

// Returns the id of what a request has added.
pub fn added(reply: Reply) -> Int {
  expect reply.status() == 201
  reply.int_at("id")
}

pub fn execute(statement: sql.Statement) {
  with db.Pool = db.new_pool(), db.Db = test_db.of_scene() {
    db.transaction(tx => tx.execute(statement))
  }
}

// ## Entering documents

pub fn Customer.deduct_on(self, event: Str) {
  expect @patch("\{'deducts_on':'{event}'}").text_at("deducts_on") == event
}

// The invoice is for a fee under 194J, with 18% GST.
pub fn Customer.try_to_bill(self, number: Str, on: Str, fee: Int = 100_000) -> Reply {
  line = "\{'description':'Fees','section':'194J','amount':{fee},'gst':{Rupees.units(fee * 18)}}"
  @post("/invoices", "\{'number':'{number}','issued_on':'{on}','lines':[{line}]}")
}

pub fn Customer.bill(self, number: Str, on: Str, fee: Int = 100_000) -> Int {
  added(@try_to_bill(number, on, fee))
}

// Gives the customer their own rate for 194J, and returns its id.
pub fn Customer.set_rate(self, percent: Percent, from: Str) -> Int {
  body = "\{'section':'194J','percent':{percent},'starts_on':'{from}','customer_id':{@id}}"
  added(@accountant.post("/rates", body.replace("'", `"`)))
}

// Enters a credit note on the invoice's first line, with 18% GST or none, and returns its id.
pub fn Customer.credit(
  self,
  invoice: Int,
  number: Str,
  on: Str,
  amount: Int = 10_000,
  has_gst: Bool = true,
) -> Int {
  gst: Rupees? = if has_gst { Rupees.units(amount * 18) } else { none }
  reply = @post("/invoices/{invoice}/credit-notes", bodies.credit_note(number, on, amount, gst))
  expect reply.status() == 201
  reply.int_at("credit_notes.{reply.int_at("credit_notes.size") - 1}.id")
}

pub fn Customer.receive(self, reference: Str, on: Str, payments: [Text]) -> Reply {
  @post("/receipts", bodies.receipt(reference, on, payments))
}

pub fn Customer.pay(
  self,
  reference: Str,
  on: Str,
  invoice: Str,
  cash: Rupees,
  stated: Rupees? = none,
) {
  _ = added(@receive(reference, on, [payment(invoice, cash, stated)]))
}

// Enters an invoice, and one receipt that pays it less the tax.
pub fn Customer.bill_and_pay(self, number: Str, on: Str, paid_on: Str, fee: Int = 100_000) {
  _ = @bill(number, on, fee)
  @pay("R-{number}", paid_on, number, Rupees.units(fee * 108))
}

pub fn Customer.pay_ahead(self, reference: Str, on: Str, fee: Int) -> Int {
  added(@post("/receipts", bodies.advance(reference, on, fee)))
}

pub fn Customer.use_advance(self, reference: Str, invoice: Int, amount: Int) -> Reply {
  @post("/invoices/{invoice}/advances", "\{'reference':'{reference}','amount':{amount}}")
}

pub fn Customer.file(self, quarter: Int, lines: Str, year: Str = "2026-27") -> Reply {
  @post("/statements", "\{'year':'{year}','quarter':{quarter},'lines':[{lines}]}")
}

pub fn Customer.revise(
  self,
  replaces: Int,
  quarter: Int,
  lines: Str,
  year: Str = "2026-27",
) -> Reply {
  @post(
    "/statements",
    "\{'year':'{year}','quarter':{quarter},'replaces':{replaces},'lines':[{lines}]}",
  )
}

// ## Books that several files use

pub const mixed_invoice: Str = """
  \{'number':'A','issued_on':'2026-05-01','lines':[
    \{'description':'Fees','section':'194J','amount':100000,'gst':18000},
    \{'description':'Delivery','section':'194C','amount':5000.50,'gst':900},
    \{'description':'Stamp duty','amount':300}]}
  """

// Invoices A, B and C are paid in the first quarter, less tax of 1,000, 2,000 and 4,000.
pub fn Customer.pay_three(self) {
  for (number, fee) in [("A", 10_000), ("B", 20_000), ("C", 40_000)] {
    _ = @bill(number, "2026-04-05", fee)
    @pay("R-{number}", "2026-05-10", number, Rupees.units(fee * 108))
  }
}

// An advance of February has 10,000 of tax, which A of March and B of April share equally. Each is
// for this fee. B is entered first, so that their ids aren't in the order of their dates.
pub fn Customer.share_advance(self, fee: Int = 50_000) {
  _ = @pay_ahead("ADV", "2026-02-01", 100_000)
  for (number, on) in [("B", "2026-04-10"), ("A", "2026-03-01")] {
    _ = added(@use_advance("ADV", @bill(number, on, fee), 50_000))
  }
}

// ## Reading the books

// Returns some of a reply's amounts in rupees, with spaces between them.
pub fn amounts(reply: Reply, names: [Str], under: Str = "") -> Text {
  names.map(name => Text(reply.json_at("{under}{name}").trim_suffix(".00"))).join(" ")
}

pub fn Customer.balance(self, invoice: Int) -> Text {
  amounts(@get("/invoices/{invoice}"), ["cash", "withheld", "credits", "open"])
}

// What one of a statement's lines supports, as in "R1 for A: 5000 exact" or "ADV: 5000 named".
pub fn Customer.supports(self, statement: Int, line: Int = 0) -> List<Text> {
  replies.statement(self, statement).lines[line].supports.map(support => support.text())
}

pub fn Customer.unmatched(self, statement: Int, line: Int = 0) -> Text {
  amounts(@get("/statements/{statement}"), ["unmatched"], "lines.{line}.")
}

// Each is its receipt, the amount that's unsupported, and its status.
pub fn Customer.unsupported(self) -> List<Text> {
  reply = @get("/deductions?only_unsupported=true")
  List.filled_by(reply.int_at("items.size"), at => {
    amount = amounts(reply, ["unsupported"], "items.{at}.")
    "{reply.text_at("items.{at}.reference")} {amount} {reply.text_at("items.{at}.status")}"
  })
}

// Each is a deduction's receipt, and the day on which it was deducted.
pub fn Customer.deducted_on(self) -> List<Text> {
  reply = @get("/deductions")
  List.filled_by(
    reply.int_at("items.size"),
    at => "{reply.text_at("items.{at}.reference")} {reply.text_at("items.{at}.deducted_on")}",
  )
}

// The customer's totals in a year.
pub fn Customer.row(self, year: Str, by: Str? = "invoice") -> Text {
  replies.totals(self, year, by)?.text() else "no row"
}

pub fn Customer.rows(self, by: Str? = "invoice") -> List<Text> {
  [@row("2025-26", by), @row("2026-27", by)]
}
