// Matches the tax that customers withhold from their payments to the statements that report it.
// NOTES.md lists the rules that must always hold.
import cores
import keys
import settings
import system
import server/config
import server/db { Db }
import server/http
import ./access
import ./accounts
import ./advances
import ./credit_notes
import ./customers
import ./database
import ./deductions
import ./invoices
import ./ledger
import ./rates
import ./receipts
import ./statements
import ./years

// Nothing is written but by an accountant, by a route for accounts, or by the matching at the
// start.
claim before Db.write inside db.change, ledger.rematch_listed {
  access.Keeper.admit returned _
    or access.Accountant.admit returned _
    or access.accounts called
    or access.customers_to_rematch returned _
}

fn add_routes(edit router: http.Router<Text>) {
  // Each document has a unique number or reference, so one that's sent twice is refused for good.
  router.ignore_idempotency_keys()

  accounts.add_routes(edit router)
  customers.add_routes(edit router)
  rates.add_routes(edit router)
  deductions.add_routes(edit router)
  years.add_routes(edit router)

  // A change matches all of the customer's books again, and that takes a fifth of a second for each
  // statement of 2,000 lines that fit nothing.
  router.with(http.Options { cpu: 10s }, books => {
    customers.add_change_route(edit books)
    invoices.add_routes(edit books)
    credit_notes.add_routes(edit books)
    receipts.add_routes(edit books)
    advances.add_routes(edit books)
    statements.add_routes(edit books)
  })

  router.health("/healthz", () => true)
}

// HOSTS lists the names that the server answers to, and DATABASE_URL names the database.
fn main() {
  system.private_file_modes()
  host = settings.host("HOST") else "127.0.0.1"
  port = settings.port("PORT") else 8080
  admin_token = Keys.get("ADMIN_TOKEN") else fail config.invalid("ADMIN_TOKEN", "it isn't set")
  if not keys.has_min_size(admin_token, 16) {
    fail config.invalid("ADMIN_TOKEN", "it's under 16 bytes, so it could be guessed")
  }

  http_config = http.Config { max_body: 1 << 20, staff_role: access.admin_rank }

  // Check the settings first, since a migration can't be undone.
  http_config.validate(host)

  var opened = db.open_from_settings(db.all_read_committed())
  opened.migrate<database.Migrations>()
  with Db = opened { ledger.rematch_listed() }

  cores.each(config.core_count(port), _ => {
    with Db = opened {
      http.serve(
        host,
        port,
        http_config,
        request => access.sign_in(request, admin_token),
        http.json_errors,
        add_routes,
      )
    }
  })
}
