// Checks meal kit weeks in which one dinner's leftovers feed later dinners, and repairs them. Any
// number of copies can share the database. NOTES.md lists the rules that must always hold.

import cores
import keys
import settings
import system
import server/config
import server/db { Db }
import server/http
import server/owned
import server/tables
import ./access { Role }
import ./accounts
import ./database
import ./foods
import ./kitchen/supplies { is_valid }
import ./menu_rows
import ./menus
import ./weeks

// No route publishes a menu unless it's valid, as loaded in the same transaction.
claim before menus.set_status(_, _, found, status) inside db.change {
  if status is :published {
    last menu_rows.load(_, menu_id) returned menu and menu_id == found.id.value and is_valid(menu)
  } else {
    status is :withdrawn and found.status is not :draft
  }
}

claim never uses access.editable_menus except [menus.lock_menu, menus.set_status]

claim never uses access.editable except [
  access.editable_menus,
  access.editable_drafts,
  access.editable_dinners,
  access.editable_portions,
  access.editable_draws,
  access.editable_foods,
]

// Only the health check is open to someone who hasn't signed in.
claim before http.Router.adds(_, route, _) {
  route.entry is :credential | :staff or route.text == "GET /healthz"
}

// It takes my token to see or change my week, since no other code gets at that table. An admin can
// make a new token for me, though, and use it.
claim never uses tables.OfMember.writable except [access.own_weeks]
claim never uses tables.OfMember.readable
claim never uses tables.OfMember.readable_of_members
claim never uses tables.OfMember.as_parents
claim never uses owned.Whole.due_when
claim never uses owned.Whole.for_staff except [access.accounts]
claim never uses owned.Whole.find_by_token except [access.sign_in]

// Only planners change menus and limits: it takes a Planner to get rows that can be written.
claim never uses tables.Shared.rows except [access.readable, access.editable]

fn add_routes(edit router: http.Router<Text>) {
  accounts.add_routes(edit router)
  foods.add_routes(edit router)
  menus.add_routes(edit router)
  weeks.add_routes(edit router)
  router.health("/healthz", () => true)
}

// HOSTS lists the names that the server answers to, and DATABASE_URL names the database.
fn main() {
  system.private_file_modes()  // so that this machine's other users can't read what it saves
  host = settings.host("HOST") else "127.0.0.1"
  port = settings.port("PORT") else 8080
  admin_token = Keys.get("ADMIN_TOKEN") else fail config.invalid("ADMIN_TOKEN", "it isn't set")
  if not keys.has_min_size(admin_token, 16) {
    fail config.invalid("ADMIN_TOKEN", "it's under 16 bytes, so it could be guessed")
  }

  http_config = http.Config { max_body: 65_536, staff_role: Int(Role.admin) }

  // Check the settings first, since a migration can't be undone.
  http_config.validate(host)

  // Transactions behave as if they ran one at a time, across all copies of the server. So what a
  // handler has checked is still true when it commits.
  var opened = db.open_from_settings(db.all_serializable())
  opened.migrate<database.Migrations>()

  // Up to four cores serve requests. They share what's created above, and the database's
  // connections. Each has its own copy of anything that's created inside this call.
  cores.each(config.core_count(port), _ => {
    with Db = opened {
      http.serve(
        host,
        port,
        http_config,
        request => access.sign_in(request, admin_token),
        http.json_errors,
        add_routes,
      )
    }
  })
}
