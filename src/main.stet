// A used-tire dealer's stock, which staff and partner shops search for matched sets. NOTES.md lists
// the rules that must always hold. Any number of copies can share the database.

import cores
import settings
import system
import tasks
import server/config
import server/db { Db }
import server/http
import server/members
import server/session
import server/session_sql
import server/tables
import ./access { Role }
import ./database
import ./holds
import ./partners
import ./proposals
import ./search
import ./staff
import ./stock
import ./visible

// A statement gets its rows from one of these. Each takes the dealer or staff, apart from
// `appointment`, `held_tires`, `named_holds`, `visible_tires` and `with_held`, which adds a column.
claim never uses tables.Shared.rows except [
  access.all_tires,
  access.appointment,
  access.held_tires,
  access.markable_tires,
  access.named_holds,
  access.partners,
  access.unmarked_tires,
  access.visible_tires,
  access.with_held,
]

// The library's other way to a table's rows is only used to name its column of ids.
claim never uses tables.Shared.whole except [access.Tires.column, access.Partners.column]

// Holds have a line of another kind. Only `holds` gives live ones, and only those of the caller.
claim never uses tables.Unowned.whole except [
  access.Holds.column,
  access.expired_holds,
  access.holds,
  access.with_held,
]

// So a partner's tires come from one of these two, which claim that each of them is marked.
claim never uses access.visible_tires except [visible.find_each, visible.find_page]

fn add_routes(edit router: http.Router<Text>, opened: db.Database) {
  from opened

  // These are how a start appoints the dealer, and no route may use them.
  claim never uses access.appointment
  claim never uses members.allowed_by_app

  // Only staff may call a route that writes, unless it's about the caller's own login or holds.
  claim before http.Router.adds(_, route, _) {
    not route.writes
      or route.entry is :staff
      or route.text == "POST /login"
      or route.text == "POST /logout"
      or route.text == "POST /password"
      or route.text == "POST /holds"
      or route.text == "DELETE /holds/:id"
  }

  staff.add_routes(edit router)
  partners.add_routes(edit router)
  stock.add_routes(edit router)
  search.add_routes(edit router)
  proposals.add_routes(edit router)
  holds.add_routes(edit router)
  router.health("/healthz", () => is_answering(opened))
}

// This makes a connection of its own, since the requests' may be busy, or dead since an outage.
fn is_answering(opened: db.Database) -> Bool {
  with db.Pool = db.new_pool(), Db = opened {
    _ = tasks.limit_waits(2s, () => db.one<Int>("select 1")) catch _ { return false }
  }

  true
}

// HOSTS lists the names that the server answers to, and DATABASE_URL names the database.
fn main() {
  system.private_file_modes()  // so that this machine's other users can't read what it saves
  host = settings.host("HOST") else "127.0.0.1"
  port = settings.port("PORT") else 8080
  http_config = http.Config { max_body: 65_536, staff_role: Role.counter.rank }

  // Check the settings first, since a migration can't be undone.
  http_config.validate(host)

  // Transactions behave as if they ran one at a time, across all copies of the server. So what a
  // handler has checked is still true when it commits.
  var opened = db.open_from_settings(db.all_serializable(), plain: db.plain_of<database.Migrations>)
  opened.migrate<database.Migrations>()

  with Db = opened, session.Sessions = session_sql.in_db() { staff.appoint_dealer() }

  cores.each(config.core_count(port), _ => {
    with Db = opened, session.Sessions = session_sql.in_db() {
      http.serve(host, port, http_config, access.sign_in, http.json_errors, router => {
        add_routes(edit router, opened)
      })
    }
  })
}
