// The tables. To change one, add a step at the end, and never edit a step that has run.
import server/db

pub type Migrations {}

pub Migrations is db.Schema {
  steps = [
    db.app_id("1bd91ed516222d6e"),
    db.step(
      "create_account",
      """
        create table account (
          id bigserial primary key,
          name text not null unique,
          role text not null check (role in ('manager', 'controller', 'accountant')),
          token_hash bytea unique)
        """,
    ),
    db.step(
      "create_customer",
      """
        create table customer (
          id bigserial primary key,
          name text not null,
          tan text not null unique,
          manager_id bigint references account);
        create index on customer (manager_id, id)
        """,
    ),
    db.step(
      "create_rate",
      """
        create table rate (
          id bigserial primary key,
          section text not null,
          percent numeric(7, 4) not null check (percent between 0 and 100),
          starts_on date not null,
          ends_on date check (ends_on >= starts_on),
          customer_id bigint references customer);
        create unique index on rate (coalesce(customer_id, 0), section, starts_on);
        create index on rate (customer_id)
        """,
    ),
  ]
}
