// Who is calling, and which rows they may reach. A statement takes each table from one of these
// functions, so a handler can't forget a rule.
import error
import json { Json }
import keys
import sql { Row }
import server/auth
import server/db { Tx }
import server/http { SignedIn, Staff }
import server/tables
import server/verbs { NoDatabase }

// ## Callers

// The library knows a role by its position here.
pub type Role = manager | controller | accountant
pub Role is Json
pub Role is Row

// The admin hands out accounts, and has no account of their own.
pub const admin_rank = 100

data TokenOwner is Row { id: Int, role: Role }

// The admin's token is a setting. Every other is stored, as its hash.
pub fn sign_in(request: http.SignInRequest, admin_token: keys.Key) -> auth.SignIn<Text> {
  proof = auth.verify_key("ADMIN_TOKEN", request.bearer(), admin_token) catch e {
    return auth.key_unavailable(e)
  }

  if proof is not none {
    return auth.by_proof_lookup(proof, _ => :found("admin", admin_rank))
  }

  auth.by_hash(request.bearer(), hash => {
    owner = Accounts.whole().find_by_token<TokenOwner>("token_hash", hash) else return :unknown
    :found("{owner.id}", Int(owner.role))
  })
}

// Anyone with an account.
pub check Colleague { id: Int, role: Role }

pub Colleague is verbs.Caller<Text> {
  checks = ["has an account"]
  may_write = false
  fn admit(take by: SignedIn<Text>, _given: (), edit _tx: NoDatabase) -> Colleague {
    colleague(by, Role.all)
  }
}

fn colleague(caller: SignedIn<Text>, allowed: [Role]) -> Colleague {
  role = allowed.first_where(role => Int(role) == caller.role) else fail error.forbidden()
  id = caller.id.to_int() else panic("sign_in names an account by its number")
  Colleague { id, role }
}

// The controller or an accountant, who see every customer.
pub check Finance { pub readonly colleague: Colleague }

pub Finance is verbs.Caller<Text> {
  checks = ["not a manager"]
  may_write = false
  fn admit(take by: SignedIn<Text>, _given: (), edit _tx: NoDatabase) -> Finance {
    claim succeeds == (by.role == Int(Role.accountant) or by.role == Int(Role.controller))

    Finance { colleague: colleague(by, [:controller, :accountant]) }
  }
}

pub check Accountant { colleague: Colleague }

pub Accountant is verbs.Caller<Text> {
  checks = ["accountant"]
  fn admit(take by: SignedIn<Text>, _given: (), edit _tx: NoDatabase) -> Accountant {
    claim succeeds == (by.role == Int(Role.accountant))

    Accountant { colleague: colleague(by, [:accountant]) }
  }
}

// The rows of the customer in the path. In a request, only a Reader or a Keeper has one.
pub check Books { pub readonly customer_id: Int }

data InCustomer { customer: Int }

// Someone who may see the customer in the path. Another manager's customer gets 404.
pub check Reader { pub readonly colleague: Colleague, pub readonly books: Books }

pub Reader is verbs.Caller<Text> {
  checks = ["sees the customer"]
  may_write = false
  fn admit(take by: SignedIn<Text>, given: InCustomer, edit tx: Tx) -> Reader {
    caller = colleague(by, Role.all)
    id = error.found(tx.one<Int>("select id from {caller.customers()} where id = {given.customer}"))
    Reader { colleague: caller, books: Books { customer_id: id } }
  }
}

// An accountant who has locked the customer in the path. Every change to a customer's books takes
// one, so those changes take turns, and what a handler has read stays true until it commits.
pub check Keeper { pub readonly books: Books }

pub Keeper is verbs.Caller<Text> {
  checks = ["accountant"]
  fn admit(take by: SignedIn<Text>, given: InCustomer, edit tx: Tx) -> Keeper {
    claim if succeeds { by.role == Int(Role.accountant) }

    _ = colleague(by, [:accountant])
    locked = tx.one<Int>("select id from {Customers.rows()} where id = {given.customer} for update")
    Keeper { books: Books { customer_id: error.found(locked) } }
  }
}

// ## Tables

pub type Table<T> = sql.Writable<T, sql.Everyone>

pub type Accounts {}
Accounts is tables.Shared { name = "account" }

pub fn accounts(_: Staff<Text>) -> Table<Accounts> { Accounts.rows() }

pub fn is_manager(edit tx: Tx, id: Int) -> Bool {
  tx.one<Role>("select role from {Accounts.rows()} where id = {id}") == :manager
}

pub type Customers {}
Customers is tables.Shared { name = "customer" }

pub fn Colleague.customers(self) -> sql.Rows<Customers> {
  match @role {
    :manager => Customers.rows().where("manager_id = {@id}").read_only()
    :controller | :accountant => Customers.rows().read_only()
  }
}

pub fn Accountant.customers(self) -> Table<Customers> { Customers.rows() }
pub fn Books.customer(self) -> Table<Customers> { Customers.rows().where("id = {@customer_id}") }

pub type Rates {}
Rates is tables.Shared { name = "rate" }

pub fn Finance.rates(self) -> sql.Rows<Rates> { Rates.rows().read_only() }
pub fn Accountant.rates(self) -> Table<Rates> { Rates.rows() }

pub fn Books.rates(self) -> sql.Rows<Rates> {
  Rates.rows().where("customer_id is null or customer_id = {@customer_id}").read_only()
}

pub type Invoices {}
Invoices is tables.Shared { name = "invoice" }

pub type InvoiceLines {}
InvoiceLines is tables.Shared { name = "invoice_line" }

pub fn Books.invoices(self) -> Table<Invoices> {
  Invoices.rows().restrict_to("customer_id = {@customer_id}")
}

pub fn Books.invoice_lines(self) -> Table<InvoiceLines> {
  InvoiceLines.rows().restrict_to("customer_id = {@customer_id}")
}

pub type Receipts {}
Receipts is tables.Shared { name = "receipt" }

pub fn Books.receipts(self) -> Table<Receipts> {
  Receipts.rows().restrict_to("customer_id = {@customer_id}")
}

pub type Payments {}
Payments is tables.Shared { name = "payment" }

pub fn Books.payments(self) -> Table<Payments> {
  Payments.rows().restrict_to("customer_id = {@customer_id}")
}

pub type CreditNotes {}
CreditNotes is tables.Shared { name = "credit_note" }

pub fn Books.credit_notes(self) -> Table<CreditNotes> {
  CreditNotes.rows().restrict_to("customer_id = {@customer_id}")
}

pub type AdvanceUses {}
AdvanceUses is tables.Shared { name = "advance_use" }

pub fn Books.advance_uses(self) -> Table<AdvanceUses> {
  AdvanceUses.rows().restrict_to("customer_id = {@customer_id}")
}

pub type Statements {}
Statements is tables.Shared { name = "statement" }

pub fn Books.statements(self) -> Table<Statements> {
  Statements.rows().restrict_to("customer_id = {@customer_id}")
}

pub type StatementLines {}
StatementLines is tables.Shared { name = "statement_line" }

pub fn Books.statement_lines(self) -> Table<StatementLines> {
  StatementLines.rows().restrict_to("customer_id = {@customer_id}")
}

pub type Supports {}
Supports is tables.Shared { name = "support" }

pub fn Books.supports(self) -> Table<Supports> {
  Supports.rows().restrict_to("customer_id = {@customer_id}")
}

// ## Books that were worked out by earlier rules

pub type ToSettle {}
ToSettle is tables.Shared { name = "to_settle" }

pub fn Books.to_settle(self) -> Table<ToSettle> {
  ToSettle.rows().restrict_to("customer_id = {@customer_id}")
}

pub type ToRematch {}
ToRematch is tables.Shared { name = "to_rematch" }

pub fn customers_to_rematch(edit tx: Tx) -> List<Int> {
  tx.all<Int>("select customer_id from {ToRematch.rows()} order by customer_id")
}

// Locks the customer as a Keeper does, and takes them off the list. Returns none if they aren't on
// it, as when another replica came first.
pub fn take_to_rematch(edit tx: Tx, id: Int) -> Books? {
  _ = try tx.one<Int>("select id from {Customers.rows()} where id = {id} for update")
  customer_id = try tx.execute_one<Int>("""
    delete from {ToRematch.rows()} where customer_id = {id} returning customer_id
    """)
  Books { customer_id }
}

// ## Reports, which read the books of every customer that the caller sees

fn Colleague.visible<T: sql.Named>(self, take rows: Table<T>) -> sql.Rows<T> {
  match @role {
    :manager => rows.where("customer_id in (select customer.id from {@customers()})").read_only()
    :controller | :accountant => rows.read_only()
  }
}

pub fn Colleague.invoices(self) -> sql.Rows<Invoices> { @visible(Invoices.rows()) }
pub fn Colleague.receipts(self) -> sql.Rows<Receipts> { @visible(Receipts.rows()) }
pub fn Colleague.payments(self) -> sql.Rows<Payments> { @visible(Payments.rows()) }
pub fn Colleague.advance_uses(self) -> sql.Rows<AdvanceUses> { @visible(AdvanceUses.rows()) }
pub fn Colleague.statements(self) -> sql.Rows<Statements> { @visible(Statements.rows()) }
pub fn Colleague.supports(self) -> sql.Rows<Supports> { @visible(Supports.rows()) }

pub fn Colleague.statement_lines(self) -> sql.Rows<StatementLines> {
  @visible(StatementLines.rows())
}
