// The accountants' own table of rates. No rate is built in.
import error
import format
import json { Json }
import sql { Row }
import time { Date }
import server/db { Page, Tx }
import server/http { Created }
import server/owned
import server/verbs { Verbs }
import ./access { Accountant, Books, Finance }
import ./values { Code, Day, Percent }

pub fn add_routes(edit router: http.Router<Text>) {
  router.change("POST /rates", add_rate)
  router.query("GET /rates", list_rates)
  router.change("DELETE /rates/:id", remove_rate)
}

// A rate with a `customer_id` is that customer's alone, as under a lower deduction certificate.
data Terms is Json, Row {
  section: Code,
  percent: Percent,
  starts_on: Day,
  ends_on: Day? = none,
  customer_id: Int? = none,
}

data Entry is Json, Row { id: Int, terms: format.Flat<Terms> }

fn Terms.covers(self, section: Str, day: Date) -> Bool {
  @section == section and @starts_on <= day and day <= (@ends_on else day)
}

// Of the rates that cover the day, the customer's own come first, and then the latest to start.
fn in_force(rates: [Terms], section: Str, day: Date) -> Percent? {
  claim (result is none) == every rate in rates { not applies(rate, section, day) }
  claim if result is some(percent) {
    any rate in rates {
      rate.percent == percent and applies(rate, section, day) and every other in rates {
        not applies(other, section, day) or not outranks(other, rate)
      }
    }
  }

  covering = rates.filter(rate => rate.covers(section, day))
  covering.max_by(rate => (rate.customer_id is not none, rate.starts_on))?.percent
}

spec fn applies(rate: Terms, section: Str, day: Date) -> Bool {
  rate.section == section
    and not day < rate.starts_on
    and not (rate.ends_on is some(end) and end < day)
}

spec fn outranks(rate: Terms, other: Terms) -> Bool {
  (is_own, is_other_own) = (rate.customer_id is not none, other.customer_id is not none)
  if is_own == is_other_own { rate.starts_on > other.starts_on } else { is_own }
}

// The general rates and one customer's own.
pub type RateTable { rates: List<Terms> }

pub fn load(edit tx: Tx, books: Books) -> RateTable {
  RateTable { rates: tx.all<Terms>("select * from {books.rates()}") }
}

// A section with no rate is refused, since taking it for 0% would turn its tax into underpayment.
pub fn RateTable.percent(self, section: Str?, day: Date) -> Percent {
  claim fails == (section is some(name) and in_force(@rates, name, day) is none)
  claim if succeeds {
    if section is some(name) { in_force(@rates, name, day) == some(result) } else { result == 0 }
  }

  named = section else return 0
  in_force(@rates, named, day)
    else fail error.conflict("A section has no rate on that date.", code: "no_rate")
}

fn add_rate(accountant: Accountant, edit tx: Tx, new: Terms) -> Created<Entry> {
  if new.ends_on is some(end) and end < new.starts_on {
    fail error.bad_request("A rate can't end before it starts.")
  }

  if new.customer_id is some(customer_id) {
    known = tx.one<Int>("select id from {accountant.customers()} where id = {customer_id}")
    error.check(known is not none, "No customer has that id.", code: "unknown_customer")
  }

  added = tx.execute_one<Entry>("""
    insert into {accountant.rates()} (section, percent, starts_on, ends_on, customer_id)
    values ({new.section}, {new.percent}, {new.starts_on}, {new.ends_on}, {new.customer_id})
    on conflict do nothing returning *
    """)
    else fail error.conflict("That section already has a rate from that day.", code: "duplicate")

  Created(added)
}

fn list_rates(finance: Finance, edit tx: Tx, paging: owned.Wanted<100>) -> Page<Entry> {
  tx.page<Entry>(finance.rates(), "id", paging.page())
}

fn remove_rate(accountant: Accountant, edit tx: Tx, id: Int) {
  tx.must_change("delete from {accountant.rates()} where id = {id}")
}
