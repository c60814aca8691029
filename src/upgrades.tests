// Starts the server on books that an earlier build saved.
import sql
import server/scenarios { anonymous, becomes_true, checkpoint, kill, start }
import server/test_db
import ./harness { Customer, amounts, execute, hire, open_office }
import ./main { with_books_saved_before, with_stopped_server }

with harness

// ## New rules of matching

// Invoices A, B and C each withheld 1,000. The line that names A and B took A, which left one of
// the two that name A and C with nothing.
const matched_by_earlier_rules: Sql = """
  do $$ begin
  insert into customer (name, tan) values ('Acme', 'MUMA12345B');
  insert into invoice (customer_id, number, issued_on, total, tax, cash, withheld, open, tax_to_come)
    select 1, number, '2026-04-05', 10000, 1000, 9000, 1000, 0, 0
    from unnest(array['A', 'B', 'C']) number;
  insert into invoice_line select 1, id, 1, 'Fees', '194J', 10, 10000, 0 from invoice;
  insert into receipt (customer_id, reference, received_on, year, quarter)
    values (1, 'R', '2026-05-05', '2026-27', 1);
  insert into payment (customer_id, receipt_id, invoice_id, cash, withheld)
    select 1, 1, id, 9000, 1000 from invoice order by id;
  insert into statement (customer_id, year, quarter) values (1, '2026-27', 1);
  insert into statement_line select 1, 1, line, 1000, array['A', other], array[]::text[]
    from (values (1, 'B'), (2, 'C'), (3, 'C')) lines (line, other);
  insert into support (customer_id, statement_id, line, payment_id, amount, basis)
    values (1, 1, 1, 1, 1000, 'named'), (1, 1, 2, 3, 1000, 'named');
  end $$
  """

test "overlapping lines that an earlier build saved are shared out at the start" {
  with_books_saved_before(:rematch_named_lines, [matched_by_earlier_rules], () => {
    acme = Customer { id: 1, accountant: hire("asha", "accountant").client }
    expect acme.row("2026-27", by: "receipt") == "3000 3000 0 0 3000 0"
      and acme.supports(1) == ["R for B: 1000 named"]
    expect test_db.rows("select * from to_rematch").is_empty()
  })
}

// Invoice 0 withheld 1,00,000, and the 20 after it 1,001 to 1,020. A line reports just those 20,
// but it was taken for a part of the first.
const lump_that_was_missed: Sql = """
  do $$ begin
  insert into customer (name, tan) values ('Acme', 'MUMA12345B');
  insert into invoice (customer_id, number, issued_on, total, tax, cash, withheld, open, tax_to_come)
    select 1, n, '2026-04-05', tax * 10, tax, tax * 9, tax, 0, 0
    from (select n, case n when 0 then 100000 else 1000 + n end as tax from generate_series(0, 20) n) taxes;
  insert into invoice_line select 1, id, 1, 'Fees', '194J', 10, total, 0 from invoice;
  insert into receipt (customer_id, reference, received_on, year, quarter)
    values (1, 'R', '2026-05-05', '2026-27', 1);
  insert into payment (customer_id, receipt_id, invoice_id, cash, withheld)
    select 1, 1, id, cash, withheld from invoice order by id;
  insert into statement (customer_id, year, quarter) values (1, '2026-27', 1);
  insert into statement_line values (1, 1, 1, 20210, array[]::text[], array[]::text[]);
  insert into support (customer_id, statement_id, line, payment_id, amount, basis)
    values (1, 1, 1, 1, 20210, 'oldest_first');
  end $$
  """

test "a lump that an earlier build missed is found at the start" {
  with_books_saved_before(:rematch_large_lumps, [lump_that_was_missed], () => {
    acme = Customer { id: 1, accountant: hire("asha", "accountant").client }
    expect acme.unsupported() == ["R 100000 unreported"]
  })
}

// A and B withheld 5,000 and 7,000. A line of 11,999 took A's, and waited for C and D.
const waited_too_soon: Sql = """
  do $$ begin
  insert into customer (name, tan) values ('Acme', 'MUMA12345B');
  insert into invoice (customer_id, number, issued_on, total, tax, cash, withheld, open, tax_to_come)
    values (1, 'A', '2026-04-05', 50000, 5000, 45000, 5000, 0, 0),
      (1, 'B', '2026-04-20', 70000, 7000, 63000, 7000, 0, 0),
      (1, 'C', '2026-06-10', 43210, 4321, 0, 0, 43210, 4321),
      (1, 'D', '2026-06-20', 26780, 2678, 0, 0, 26780, 2678);
  insert into invoice_line select 1, id, 1, 'Fees', '194J', 10, total, 0 from invoice;
  insert into receipt (customer_id, reference, received_on, year, quarter)
    values (1, 'R', '2026-05-20', '2026-27', 1);
  insert into payment (customer_id, receipt_id, invoice_id, cash, withheld)
    select 1, 1, id, cash, withheld from invoice where cash > 0 order by id;
  insert into statement (customer_id, year, quarter) values (1, '2026-27', 1);
  insert into statement_line values (1, 1, 1, 11999, array[]::text[], array[]::text[]);
  insert into support (customer_id, statement_id, line, payment_id, amount, basis)
    values (1, 1, 1, 1, 5000, 'exact');
  end $$
  """

test "a line that an earlier build left waiting supports its quarter from the start" {
  with_books_saved_before(:rematch_waiting_lines, [waited_too_soon], () => {
    acme = Customer { id: 1, accountant: hire("asha", "accountant").client }
    expect acme.unsupported() == ["R 1 unreported"]
  })
}

test "a customer that an earlier build saved deducts on booking" {
  with_books_saved_before(:add_deducts_on, [lump_that_was_missed], () => {
    acme = Customer { id: 1, accountant: hire("asha", "accountant").client }
    expect acme.get("").text_at("deducts_on") == "booking"
    expect acme.deducted_on()[0] == "R 2026-04-05"
  })
}

// An advance of March has 10,000 of tax, which A of March and B of April share equally. A line of
// 7,000 for B supports that much of the advance.
const supported_as_a_whole: Sql = """
  do $$ begin
  insert into customer (name, tan) values ('Acme', 'MUMA12345B');
  insert into invoice (customer_id, number, issued_on, total, tax, cash, withheld, open, tax_to_come)
    values (1, 'A', '2026-03-20', 50000, 5000, 45000, 5000, 0, 0),
      (1, 'B', '2026-04-20', 50000, 5000, 45000, 5000, 0, 0);
  insert into invoice_line select 1, id, 1, 'Fees', '194J', 10, total, 0 from invoice;
  insert into receipt (customer_id, reference, received_on, year, quarter)
    values (1, 'ADV', '2026-03-10', '2025-26', 4);
  insert into payment (customer_id, receipt_id, cash, withheld) values (1, 1, 90000, 10000);
  insert into advance_use (customer_id, invoice_id, advance_id, cash, withheld)
    select 1, id, 1, 45000, 5000 from invoice order by id;
  insert into statement (customer_id, year, quarter) values (1, '2026-27', 1);
  insert into statement_line values (1, 1, 1, 7000, array['B'], array[]::text[]);
  insert into support (customer_id, statement_id, line, payment_id, amount, basis)
    values (1, 1, 1, 1, 7000, 'named');
  end $$
  """

test "a line that an earlier build let reach all of an advance keeps to its part from the start" {
  with_books_saved_before(:add_support_use, [supported_as_a_whole], () => {
    acme = Customer { id: 1, accountant: hire("asha", "accountant").client }
    expect acme.rows() == ["5000 0 0 5000 0 0", "5000 5000 0 0 7000 2000"]
  })
}

// ## New rules of splitting and settling

// Each invoice is for 500 and 90 of GST, and each advance withheld 100 of 1,000. Advance 1 left
// invoice 1 expecting the 9 that it wasted on invoice 2. Invoices 3 and 4 each have a credit note
// for 100, which came before the one's advance and after the other's.
const split_by_earlier_rules: Sql = """
  do $$ begin
  insert into customer (name, tan) values ('Acme', 'MUMA12345B');
  insert into invoice
      (customer_id, number, issued_on, total, tax, cash, withheld, credits, open, tax_to_come)
    values (1, '1', '2026-04-05', 590, 50, 369, 41, 0, 180, 9),
      (1, '2', '2026-04-05', 590, 50, 531, 59, 0, 0, 0),
      (1, '3', '2026-04-05', 590, 50, 410, 40, 100, 40, 0),
      (1, '4', '2026-04-05', 590, 50, 405, 45, 100, 40, 0);
  insert into invoice_line select 1, id, 1, 'Fees', '194J', 10, 500, 90 from invoice;
  insert into credit_note (customer_id, invoice_id, line, number, issued_on, amount, gst)
    select 1, id, 1, id, '2026-04-05', 100, 0 from invoice where id > 2;
  insert into receipt (customer_id, reference, received_on, year, quarter)
    select 1, n, '2026-04-01', '2026-27', 1 from generate_series(1, 3) n;
  insert into payment (customer_id, receipt_id, cash, withheld)
    select 1, id, 900, 100 from receipt order by id;
  insert into advance_use (customer_id, invoice_id, advance_id, cash, withheld)
    select 1, id, greatest(id - 1, 1), cash, withheld from invoice order by id;
  end $$
  """

test "tax that an earlier build wasted is passed on at the start, and other splits stay" {
  with_books_saved_before(:add_last_credit_note, [split_by_earlier_rules], () => {
    acme = Customer { id: 1, accountant: hire("asha", "accountant").client }
    expect [1, 2, 3, 4].map(id => acme.balance(id))
      == ["360 50 0 180", "540 50 0 0", "410 40 100 40", "405 45 100 40"]
    expect amounts(acme.get("/invoices/1"), ["tax_to_come"]) == "0"
  })
}

// Each invoice is for 1,00,000 and 18,000 of GST, and has a credit note for a tenth. The first
// customer took theirs before it was issued, and was given 1,000 too much tax. The second ignored
// theirs, and was given none.
const settled_by_dates: Sql = """
  do $$ begin
  insert into customer (name, tan) values ('Acme', 'MUMA12345B'), ('Bharat', 'DELB54321C');
  insert into invoice
      (customer_id, number, issued_on, total, tax, cash, withheld, credits, open, tax_to_come)
    values (1, 'A', '2026-04-05', 118000, 10000, 97200, 10000, 11800, -1000, 0),
      (2, 'A', '2026-04-05', 118000, 10000, 108000, 0, 11800, -1800, 0);
  insert into invoice_line select id, id, 1, 'Fees', '194J', 10, 100000, 18000 from invoice;
  insert into credit_note (customer_id, invoice_id, line, number, issued_on, amount, gst)
    values (1, 1, 1, 'C', '2026-05-20', 10000, 1800), (2, 2, 1, 'C', '2026-04-20', 10000, 1800);
  insert into receipt (customer_id, reference, received_on, year, quarter)
    select id, 'R', '2026-05-05', '2026-27', 1 from customer order by id;
  insert into payment (customer_id, receipt_id, invoice_id, cash, withheld)
    select id, id, id, cash, withheld from invoice order by id;
  insert into statement (customer_id, year, quarter) values (1, '2026-27', 1);
  insert into statement_line values (1, 1, 1, 9500, array['A'], array[]::text[]);
  insert into support (customer_id, statement_id, line, payment_id, amount, basis)
    values (1, 1, 1, 1, 9500, 'named');
  end $$
  """

test "tax that an earlier build invented or erased is put right at the start" {
  with_books_saved_before(:settle_credited_invoices, [settled_by_dates], () => {
    accountant = hire("asha", "accountant").client
    (acme, bharat) = (Customer { id: 1, accountant }, Customer { id: 2, accountant })
    expect acme.balance(1) == "97200 9000 11800 0" and acme.supports(1) == ["R for A: 9000 named"]
    expect bharat.balance(2) == "108000 10000 11800 -11800"
    expect bharat.unsupported() == ["R 10000 no_statement"]
    expect test_db.rows("select * from to_settle").is_empty()
  })
}

// ## Books that can't be brought up to date

test "an invoice that can't be settled at the start is settled by its customer's next change" {
  inserts: List<Sql> = [
    settled_by_dates,
    "alter table payment add constraint trouble check (withheld <> 9000)",
  ]
  with_books_saved_before(:settle_credited_invoices, inserts, () => {
    acme = Customer { id: 1, accountant: open_office() }
    expect acme.balance(1) == "97200 10000 11800 -1000"

    execute("alter table payment drop constraint trouble")
    _ = acme.bill("B", "2026-06-01")
    expect acme.balance(1) == "97200 9000 11800 0"
  })
}

// Three customers each withheld 1,000 and reported it by name, but the support is missing.
const three_to_rematch: Sql = """
  do $$ begin
  insert into customer (name, tan) select 'Acme', 'MUMA1234' || n || 'B' from generate_series(1, 3) n;
  insert into invoice (customer_id, number, issued_on, total, tax, cash, withheld, open, tax_to_come)
    select id, 'A', '2026-04-05', 10000, 1000, 9000, 1000, 0, 0 from customer order by id;
  insert into invoice_line select customer_id, id, 1, 'Fees', '194J', 10, 10000, 0 from invoice;
  insert into receipt (customer_id, reference, received_on, year, quarter)
    select id, 'R', '2026-05-05', '2026-27', 1 from customer order by id;
  insert into payment (customer_id, receipt_id, invoice_id, cash, withheld)
    select id, id, id, 9000, 1000 from customer order by id;
  insert into statement (customer_id, year, quarter) select id, '2026-27', 1 from customer order by id;
  insert into statement_line select id, id, 1, 1000, array['A'], array[]::text[] from customer;
  insert into to_rematch select id from customer;
  end $$
  """

// Each trouble is the second customer's alone.
type Trouble = refused_write | refused_commit | unreadable_year | oversized_amount

table Trouble.cause(self) -> Sql {
  :refused_write    => "alter table support add constraint trouble check (customer_id <> 2)"
  :refused_commit   => """
    alter table support add constraint trouble foreign key (customer_id) references trouble
      deferrable initially deferred
    """
  :unreadable_year  => "update statement set year = 'last year' where customer_id = 2"
  :oversized_amount => "update statement_line set tax = 200000000000 where customer_id = 2"
}

fn end_trouble() {
  execute("alter table support drop constraint if exists trouble")
  execute("update statement set year = '2026-27'")
  execute("update statement_line set tax = 1000")
}

fn start_serving() {
  start([])
  expect becomes_true(10s, () => anonymous().get("/healthz").end is :status(200))
}

fn still_listed() -> List<Text?> {
  test_db.rows("select customer_id from to_rematch").map(row => row[0])
}

test "a customer whose matching fails at the start stays listed, and holds up nobody else" {
  trouble = each(Trouble.all)
  inserts: List<Sql> = [
    three_to_rematch,
    "create table trouble (id bigint primary key)",
    "insert into trouble values (1), (3)",
    trouble.cause(),
  ]
  with_stopped_server(inserts, () => {
    since = checkpoint()
    start_serving()
    asha = hire("asha", "accountant").client
    chased = asha.get("/unsupported")
    expect chased.int_at("items.size") == 1 and chased.int_at("items.0.customer_id") == 2
    expect still_listed() == ["2"]
    expect since.was_logged("couldn't match customer 2's books again")

    end_trouble()
    kill()
    start_serving()
    expect asha.get("/unsupported").int_at("items.size") == 0 and still_listed().is_empty()
  })
}
