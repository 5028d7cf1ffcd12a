// Carries license duties through a product's components, and says which outgoing licenses the
// startup's policy allows. Any number of copies can share the database. NOTES.md lists the rules
// that must always hold, and README.md says what checks each of them.

import cores
import error
import keys
import settings
import system
import server/config
import server/db { Db, Tx }
import server/http
import ./access { Role }
import ./accounts
import ./approvals
import ./clashes
import ./clearance
import ./components
import ./database
import ./duties
import ./imports
import ./inventories { Inventory }
import ./licenses
import ./names
import ./parts
import ./policy
import ./products
import ./releases
import ./reports

// Whichever route saves an approval, it has cleared that very product under that very license, as
// the same transaction read them.
claim before approvals.save(_, _, id, outgoing, cleared) inside db.change {
  any policy.find_outgoing(_, _) returned license {
    license.name == outgoing and any products.load(_, loaded) returned product {
      loaded == id and clearance.clear(product.under(license.accepts)) == cleared
    }
  }
}

claim never uses access.edit_approvals except [approvals.save, approvals.withdraw]

// The uses that are saved with an approval are those of the product that it cleared.
claim before approvals.save_uses(_, _, id, outgoing, cleared, inventory) inside db.change {
  any policy.find_outgoing(_, _) returned license {
    license.name == outgoing and any products.load(_, loaded) returned product {
      loaded == id
        and clearance.clear(product.under(license.accepts)) == cleared
        and identical(inventory, Inventory(product.under(license.accepts)))
    }
  }
}

claim never uses access.edit_approved_uses except [approvals.save_uses]

// A release is only saved as `releases.decide` drafted it, whose own claim says what a draft holds.
claim before releases.save(_, _, id, _, draft) inside releases.make_release {
  any releases.decide(_, _, _, _) returned decision { identical(decision, :approved(id, draft)) }
}

claim never uses access.edit_releases except [releases.save]

fn add_routes(edit router: http.Router<Text>) {
  // Each write names what it sets, so sending it twice does no harm.
  router.ignore_idempotency_keys()

  accounts.add_routes(edit router)
  duties.add_routes(edit router)
  licenses.add_routes(edit router)
  policy.add_routes(edit router)
  components.add_routes(edit router)
  parts.add_routes(edit router)

  // These hold a whole product in memory.
  router.with(http.Options { cpu: 5s, memory: 512 << 20 }, group => {
    imports.add_routes(edit group)
    reports.add_routes(edit group)
    approvals.add_routes(edit group)
    releases.add_routes(edit group)
  })

  router.health("/healthz", () => true)
}

fn reply_to_failure(request: http.Request, failure: error.Error) -> http.Response {
  clashes.reply_to(failure) else http.json_errors(request, names.suggest_hex(failure))
}

// HOSTS lists the names that the server answers to, and DATABASE_URL names the database.
fn main() {
  system.private_file_modes()  // so that this machine's other users can't read what it saves
  host = settings.host("HOST") else "127.0.0.1"
  port = settings.port("PORT") else 8080
  admin_token = Keys.get("ADMIN_TOKEN") else fail config.invalid("ADMIN_TOKEN", "it isn't set")
  if not keys.has_min_size(admin_token, 16) {
    fail config.invalid("ADMIN_TOKEN", "it's under 16 bytes, so it could be guessed")
  }

  http_config = http.Config { max_body: 1_000_000, staff_role: Int(Role.admin) }

  // Check the settings first, since a migration can't be undone.
  http_config.validate(host)

  // Transactions behave as if they ran one at a time, across all copies of the server, though not
  // always in the order that they're answered. Only `releases.save` relies on a lock instead.
  var opened = db.open_from_settings(db.all_serializable())

  // Judging a large product takes seconds between two statements, and several may share a core.
  opened.idle_transaction_timeout = 30s
  opened.migrate<database.Migrations>()

  // Up to four cores serve requests. They share what's created above, and the database's
  // connections. Each has its own copy of anything that's created inside this call
  // (`stet doc SERVICE.cores`).
  cores.each(config.core_count(port), _ => {
    with Db = opened {
      http.serve(
        host,
        port,
        http_config,
        request => access.sign_in(request, admin_token),
        reply_to_failure,
        add_routes,
      )
    }
  })
}
