// The tables. To change one, add a step at the end, and never edit a step that has run.
import server/db
import server/db_rules

pub type Migrations {}

pub Migrations is db.Schema {
  steps = [
    db.app_id("1bd91ed516222d6e"),
    db.step(
      "create_account",
      """
        create table account (
          id bigserial primary key,
          name text not null unique,
          role text not null check (role in ('manager', 'controller', 'accountant')),
          token_hash bytea unique)
        """,
    ),
    db.step(
      "create_customer",
      """
        create table customer (
          id bigserial primary key,
          name text not null,
          tan text not null unique,
          manager_id bigint references account);
        create index on customer (manager_id, id)
        """,
    ),
    db.step(
      "create_rate",
      """
        create table rate (
          id bigserial primary key,
          section text not null,
          percent numeric(7, 4) not null check (percent between 0 and 100),
          starts_on date not null,
          ends_on date check (ends_on >= starts_on),
          customer_id bigint references customer);
        create unique index on rate (coalesce(customer_id, 0), section, starts_on);
        create index on rate (customer_id)
        """,
    ),
    // Each key between a customer's tables has customer_id, so no row can refer to another's.
    db.step(
      "create_invoice",
      """
        create table invoice (
          id bigserial primary key,
          customer_id bigint not null references customer,
          number text not null,
          issued_on date not null,
          total numeric(14, 2) not null,
          tax numeric(14, 2) not null,
          cash numeric(14, 2) not null default 0 check (cash >= 0),
          withheld numeric(14, 2) not null default 0 check (withheld >= 0),
          credits numeric(14, 2) not null default 0 check (credits between 0 and total),
          open numeric(14, 2) not null,
          tax_to_come numeric(14, 2) not null check (tax_to_come >= 0),
          constraint invoice_adds_up check (cash + withheld + credits + open = total),
          unique (customer_id, number),
          unique (customer_id, id));
        create table invoice_line (
          customer_id bigint not null,
          invoice_id bigint not null,
          line int not null,
          description text not null,
          section text,
          percent numeric(7, 4) not null,
          amount numeric(14, 2) not null,
          gst numeric(14, 2) not null,
          primary key (customer_id, invoice_id, line),
          foreign key (customer_id, invoice_id) references invoice (customer_id, id)
            on delete cascade)
        """,
    ),
    // A payment is the part of a receipt that goes to one invoice.
    db.step(
      "create_receipt",
      """
        create table receipt (
          id bigserial primary key,
          customer_id bigint not null references customer,
          reference text not null,
          received_on date not null,
          year text not null,
          quarter int not null,
          unique (customer_id, reference),
          unique (customer_id, id));
        create table payment (
          id bigserial primary key,
          customer_id bigint not null,
          receipt_id bigint not null,
          invoice_id bigint not null,
          cash numeric(14, 2) not null check (cash >= 0),
          stated numeric(14, 2),
          withheld numeric(14, 2) not null default 0 check (withheld >= 0),
          foreign key (customer_id, receipt_id) references receipt (customer_id, id)
            on delete cascade,
          foreign key (customer_id, invoice_id) references invoice (customer_id, id),
          unique (receipt_id, invoice_id),
          unique (customer_id, id));
        create index on payment (invoice_id)
        """,
    ),
    db.step(
      "create_credit_note",
      """
        create table credit_note (
          id bigserial primary key,
          customer_id bigint not null,
          invoice_id bigint not null,
          line int not null,
          number text not null,
          issued_on date not null,
          amount numeric(14, 2) not null check (amount >= 0),
          gst numeric(14, 2) not null check (gst >= 0),
          foreign key (customer_id, invoice_id, line) references invoice_line,
          unique (customer_id, number));
        create index on credit_note (customer_id, invoice_id, line)
        """,
    ),
    // A payment with no invoice is an advance. A receipt has at most one.
    db.step(
      "allow_advances",
      """
        alter table payment alter column invoice_id drop not null;
        create unique index one_advance on payment (receipt_id) where invoice_id is null
        """,
    ),
    db.step(
      "create_advance_use",
      """
        create table advance_use (
          id bigserial primary key,
          customer_id bigint not null,
          invoice_id bigint not null,
          advance_id bigint not null,
          cash numeric(14, 2) not null check (cash >= 0),
          withheld numeric(14, 2) not null check (withheld >= 0),
          foreign key (customer_id, invoice_id) references invoice (customer_id, id),
          foreign key (customer_id, advance_id) references payment (customer_id, id),
          unique (invoice_id, advance_id));
        create index on advance_use (advance_id);
        create index on advance_use (customer_id)
        """,
    ),
    db.step(
      "create_statement",
      """
        create table statement (
          id bigserial primary key,
          customer_id bigint not null references customer,
          year text not null,
          quarter int not null check (quarter between 1 and 4),
          constraint one_for_each_quarter unique (customer_id, year, quarter),
          unique (customer_id, id));
        create table statement_line (
          customer_id bigint not null,
          statement_id bigint not null,
          line int not null,
          tax numeric(14, 2) not null check (tax >= 0),
          invoices text[] not null,
          advances text[] not null,
          primary key (customer_id, statement_id, line),
          foreign key (customer_id, statement_id) references statement (customer_id, id))
        """,
    ),
    db.step(
      "create_support",
      """
        create table support (
          id bigserial primary key,
          customer_id bigint not null,
          statement_id bigint not null,
          line int not null,
          payment_id bigint not null,
          amount numeric(14, 2) not null check (amount > 0),
          basis text not null,
          foreign key (customer_id, statement_id, line) references statement_line,
          foreign key (customer_id, payment_id) references payment (customer_id, id)
            on delete cascade,
          unique (customer_id, statement_id, line, payment_id));
        create index on support (payment_id)
        """,
    ),
    db.step(
      "allow_revisions",
      """
        alter table statement
          drop constraint one_for_each_quarter,
          add column revision int not null default 0,
          add column is_current boolean not null default true,
          add unique (customer_id, year, quarter, revision);
        create unique index one_for_each_quarter on statement (customer_id, year, quarter)
          where is_current
        """,
    ),

    // No request should be able to break these. They stop a bug from being saved.
    db_rules.always(
      "invoice_agrees_with_documents",
      "invoice",
      """
        total = (select sum(amount + gst) from invoice_line
          where customer_id = invoice.customer_id and invoice_id = invoice.id)
        and cash = (select coalesce(sum(cash), 0) from payment where invoice_id = invoice.id)
          + (select coalesce(sum(cash), 0) from advance_use where invoice_id = invoice.id)
        and withheld = (select coalesce(sum(withheld), 0) from payment where invoice_id = invoice.id)
          + (select coalesce(sum(withheld), 0) from advance_use where invoice_id = invoice.id)
        and credits = (select coalesce(sum(amount + gst), 0) from credit_note
          where customer_id = invoice.customer_id and invoice_id = invoice.id)
        """,
    ),
    db_rules.always(
      "advance_is_used_once",
      "payment",
      """
        cash >= (select coalesce(sum(cash), 0) from advance_use where advance_id = payment.id)
        and withheld
          >= (select coalesce(sum(withheld), 0) from advance_use where advance_id = payment.id)
        """,
    ),
    db_rules.always(
      "deduction_is_supported_once",
      "payment",
      """
        withheld >= (select coalesce(sum(amount), 0) from support where payment_id = payment.id)
        """,
    ),
    db_rules.always(
      "line_counts_once",
      "statement_line",
      """
        tax >= (select coalesce(sum(amount), 0) from support
          where customer_id = statement_line.customer_id
            and statement_id = statement_line.statement_id and line = statement_line.line)
        """,
    ),
    db_rules.always(
      "replaced_statement_supports_nothing",
      "statement",
      """
        is_current or not exists (select from support
          where customer_id = statement.customer_id and statement_id = statement.id)
        """,
    ),

    // When the rules of matching or splitting change, list the customers who may be out of date.
    db.step(
      "rematch_named_lines",
      """
        create table to_rematch (customer_id bigint primary key references customer);
        insert into to_rematch select distinct customer_id from statement_line
          where cardinality(invoices) + cardinality(advances) > 0
        """,
    ).ignorable(),
    db.step(
      "rematch_large_lumps",
      "insert into to_rematch select distinct customer_id from statement_line on conflict do nothing",
    ).ignorable(),

    // A use records the last credit note that its invoice had. For older uses that isn't known, so
    // it's the last one that leaves room for the tax that the invoice's advances hold.
    db.step(
      "add_last_credit_note",
      """
        alter table advance_use add column last_credit_note bigint not null default 0;
        update advance_use set last_credit_note = coalesce((
          select max(note.id) from credit_note note
          where note.customer_id = advance_use.customer_id and note.invoice_id = advance_use.invoice_id
            and (select sum(withheld) from advance_use part where part.invoice_id = note.invoice_id)
              <= (select round(sum(percent * (amount - coalesce((
                    select sum(earlier.amount) from credit_note earlier
                    where earlier.customer_id = note.customer_id and earlier.invoice_id = note.invoice_id
                      and earlier.line = invoice_line.line and earlier.id <= note.id), 0))) / 100)
                  from invoice_line
                  where customer_id = note.customer_id and invoice_id = note.invoice_id)), 0)
        """,
    ).ignorable(),
    db.step(
      "rematch_advances",
      "insert into to_rematch select distinct customer_id from advance_use on conflict do nothing",
    ).ignorable(),
    db.step(
      "rematch_waiting_lines",
      """
        insert into to_rematch select distinct customer_id from statement_line
          where cardinality(invoices) + cardinality(advances) = 0
          on conflict do nothing
        """,
    ).ignorable(),

    // When the rules of settling change, list the invoices too.
    db.step(
      "settle_credited_invoices",
      """
        create table to_settle (
          customer_id bigint not null,
          invoice_id bigint not null,
          primary key (customer_id, invoice_id),
          foreign key (customer_id, invoice_id) references invoice (customer_id, id)
            on delete cascade);
        insert into to_settle select distinct customer_id, invoice_id from credit_note;
        insert into to_rematch select distinct customer_id from to_settle on conflict do nothing
        """,
    ).ignorable(),
    db.step(
      "add_deducts_on",
      """
        alter table customer add column deducts_on text not null default 'booking'
          check (deducts_on in ('booking', 'payment'))
        """,
    ).ignorable(),

    // An older build would match dated lines by their amounts alone, so this isn't ignorable.
    db.step("add_line_dated", "alter table statement_line add column dated date"),

    // A line that reaches an advance by an invoice's name has a support for that invoice's part.
    db.step(
      "add_support_use",
      """
        alter table advance_use add unique (customer_id, advance_id, id);
        alter table support
          add column use_id bigint,
          add foreign key (customer_id, payment_id, use_id)
            references advance_use (customer_id, advance_id, id) on delete cascade,
          drop constraint support_customer_id_statement_id_line_payment_id_key;
        create unique index on support
          (customer_id, statement_id, line, payment_id, coalesce(use_id, 0));
        create index on support (use_id)
        """,
    ),
    db_rules.always(
      "part_is_supported_once",
      "advance_use",
      "withheld >= (select coalesce(sum(amount), 0) from support where use_id = advance_use.id)",
    ),
    db.step(
      "rematch_first_choices",
      "insert into to_rematch select distinct customer_id from statement_line on conflict do nothing",
    ).ignorable(),
  ]
}
