// Who is calling, and which rows they may reach. A statement takes each table from one of these
// functions, and the library adds the owner's condition, so a handler can't forget it.

import json { Json }
import keys
import sql { Row }
import server/auth
import server/http { SignedIn, Staff }
import server/row_ids
import server/tables
import server/verbs { HasRole }

// ## Callers

// In order of rank, since the library knows a role by its number.
pub type Role = subscriber | planner | admin
pub Role is Json
pub Role is Row

// A handler's first parameter is one of these. Each also lets in the roles above it.
pub type Subscriber = SignedIn<Text>
pub type Planner = HasRole<Text, planner_rank>
pub type Admin = Staff<Text>

const planner_rank = 1
expect planner_rank == Int(Role.planner)

// The first migration adds this account.
const admin_id: Str = "1"

data TokenOwner is Row { id: Int, role: Role }

// The first admin's token is a setting. Every other is stored, as its hash.
pub fn sign_in(request: http.SignInRequest, admin_token: keys.Key) -> auth.SignIn<Text> {
  proof = auth.verify_key("ADMIN_TOKEN", request.bearer(), admin_token) catch e {
    return auth.key_unavailable(e)
  }

  if proof is not none {
    return auth.by_proof_lookup(proof, _ => :found(copy admin_id, Int(Role.admin)))
  }

  auth.by_hash(request.bearer(), hash => {
    owner = Accounts.whole().find_by_token<TokenOwner>("token_hash", hash) else return :unknown
    :found("{owner.id}", Int(owner.role))
  })
}

// ## Accounts

pub type Accounts {}

Accounts is tables.OfMember {
  name = "account"
  member_column = "id"
}

pub fn accounts(admin: Admin) -> sql.Writable<Accounts, sql.Everyone> {
  Accounts.whole().for_staff(admin)
}

// ## Foods

pub type Foods {}
Foods is tables.Shared { name = "food" }

pub fn foods() -> sql.Rows<Foods> { Foods.rows().read_only() }
pub fn editable_foods(_: Planner) -> sql.Writable<Foods, sql.Everyone> { Foods.rows() }

// ## Menus
// All planners share them.

pub type Menus {}
Menus is tables.Shared { name = "menu" }

pub Menus is row_ids.Table {
  Key = Int
  fn column() -> row_ids.Column { Menus.whole().ids_in("id") }
}

pub fn visible_menus(caller: Subscriber) -> sql.Rows<Menus> {
  if caller.role >= planner_rank { Menus.rows().read_only() } else { published_menus() }
}

pub fn published_menus() -> sql.Rows<Menus> {
  Menus.rows().where("status = 'published'").read_only()
}

pub fn editable_menus(_: Planner) -> sql.Writable<Menus, sql.Everyone> { Menus.rows() }

// A statement can't publish a menu through these.
pub fn editable_drafts(_: Planner) -> sql.Writable<Menus, sql.Everyone> {
  Menus.rows().restrict_to("status = 'draft'")
}

// A menu's parts. Only read those of a menu that was found above, or that one of the caller's weeks
// follows.

pub type Dinners {}
Dinners is tables.Shared { name = "dinner" }

pub type Portions {}
Portions is tables.Shared { name = "portion" }

pub type Draws {}
Draws is tables.Shared { name = "draw" }

pub fn dinners() -> sql.Rows<Dinners> { Dinners.rows().read_only() }
pub fn portions() -> sql.Rows<Portions> { Portions.rows().read_only() }
pub fn draws() -> sql.Rows<Draws> { Draws.rows().read_only() }

pub fn editable_dinners(_: Planner) -> sql.Writable<Dinners, sql.Everyone> { Dinners.rows() }
pub fn editable_portions(_: Planner) -> sql.Writable<Portions, sql.Everyone> { Portions.rows() }
pub fn editable_draws(_: Planner) -> sql.Writable<Draws, sql.Everyone> { Draws.rows() }

// ## Weeks

pub type Weeks {}

Weeks is tables.OfMember {
  name = "week"
  member_column = "subscriber_id"
}

pub Weeks is row_ids.Table {
  Key = Int
  fn column() -> row_ids.Column { Weeks.whole().ids_in("id") }
}

pub fn own_weeks(caller: Subscriber) -> sql.Writable<Weeks> { Weeks.writable(caller.owner()) }
