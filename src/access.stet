// Who is calling, and which rows they may reach. A statement takes each table from one of these
// functions, and the library adds the owner's condition, so a handler can't forget it.

import json { Json }
import keys
import sql { Row }
import server/auth
import server/http { SignedIn, Staff }
import server/rate
import server/row_ids
import server/tables
import server/verbs { HasRole }

// ## Callers

// In order of rank, since the library knows a role by its number.
pub type Role = subscriber | planner | admin
pub Role is Json
pub Role is Row

// A handler's first parameter is one of these. Each also lets in the roles above it.
pub check Subscriber { account: SignedIn<Text> }
pub type Planner = HasRole<Text, planner_rank>
pub type Admin = Staff<Text>

const planner_rank = 1
expect planner_rank == Int(Role.planner)

// A change's reply may be kept for a day, in case it's retried. The burst is enough to begin every
// week that a subscriber may have, and to change each.
const changes = rate.Rate { name: "changes", n: 1, per: 1m, burst: 2_000 }

pub Subscriber is verbs.Caller<Text> {
  checks = []
  never_refuses = true

  fn enter(by: SignedIn<Text>, request: http.Request) {
    if request.may_write() { rate.enforce(changes, by.id) }
  }

  fn admit(take by: SignedIn<Text>, _given: (), edit _tx: verbs.NoDatabase) -> Subscriber {
    Subscriber { account: by }
  }
}

// The first migration adds this account.
const admin_id: Str = "1"

data TokenOwner is Row { id: Int, role: Role }

// The first admin's token is a setting. Every other is stored, as its hash.
pub fn sign_in(request: http.SignInRequest, admin_token: keys.Key) -> auth.SignIn<Text> {
  proof = auth.verify_key("ADMIN_TOKEN", request.bearer(), admin_token) catch e {
    return auth.key_unavailable(e)
  }

  if proof is not none {
    return auth.by_proof_lookup(proof, _ => :found(copy admin_id, Int(Role.admin)))
  }

  auth.by_hash(request.bearer(), hash => {
    owner = Accounts.whole().find_by_token<TokenOwner>("token_hash", hash) else return :unknown
    :found("{owner.id}", Int(owner.role))
  })
}

// ## Accounts

pub type Accounts {}

Accounts is tables.OfMember {
  name = "account"
  member_column = "id"
}

pub fn accounts(admin: Admin) -> sql.Writable<Accounts, sql.Everyone> {
  Accounts.whole().for_staff(admin)
}

// ## Tables that planners keep

fn readable<T: tables.Shared>() -> sql.Rows<T> { T.rows().read_only() }
fn editable<T: tables.Shared>(_: Planner) -> sql.Writable<T, sql.Everyone> { T.rows() }

// ## Foods

pub type Foods {}
Foods is tables.Shared { name = "food" }

pub fn foods() -> sql.Rows<Foods> { readable<Foods>() }

pub fn editable_foods(planner: Planner) -> sql.Writable<Foods, sql.Everyone> {
  editable<Foods>(planner)
}

// ## Menus
// All planners share them.

pub type Menus {}
Menus is tables.Shared { name = "menu" }

pub Menus is row_ids.Table {
  Key = Int
  fn column() -> row_ids.Column { Menus.whole().ids_in("id") }
}

pub fn visible_menus(caller: Subscriber) -> sql.Rows<Menus> {
  if caller.account.role >= planner_rank { readable<Menus>() } else { published_menus() }
}

pub fn published_menus() -> sql.Rows<Menus> { readable<Menus>().where("status = 'published'") }

pub fn editable_menus(planner: Planner) -> sql.Writable<Menus, sql.Everyone> {
  editable<Menus>(planner)
}

// A statement can't publish a menu through these.
pub fn editable_drafts(planner: Planner) -> sql.Writable<Menus, sql.Everyone> {
  editable<Menus>(planner).restrict_to("status = 'draft'")
}

// A menu's parts. Only read those of a menu that was found above, or that one of the caller's weeks
// follows.

pub type Dinners {}
Dinners is tables.Shared { name = "dinner" }

pub type Portions {}
Portions is tables.Shared { name = "portion" }

pub type Draws {}
Draws is tables.Shared { name = "draw" }

pub fn dinners() -> sql.Rows<Dinners> { readable<Dinners>() }
pub fn portions() -> sql.Rows<Portions> { readable<Portions>() }
pub fn draws() -> sql.Rows<Draws> { readable<Draws>() }

pub fn editable_dinners(planner: Planner) -> sql.Writable<Dinners, sql.Everyone> {
  editable<Dinners>(planner)
}

pub fn editable_portions(planner: Planner) -> sql.Writable<Portions, sql.Everyone> {
  editable<Portions>(planner)
}

pub fn editable_draws(planner: Planner) -> sql.Writable<Draws, sql.Everyone> {
  editable<Draws>(planner)
}

// ## Weeks

pub type Weeks {}

Weeks is tables.OfMember {
  name = "week"
  member_column = "subscriber_id"
}

pub Weeks is row_ids.Table {
  Key = Int
  fn column() -> row_ids.Column { Weeks.whole().ids_in("id") }
}

pub fn own_weeks(caller: Subscriber) -> sql.Writable<Weeks> {
  claim before tables.OfMember.writable(member, _) { member.id == caller.account.owner().id }

  Weeks.writable(caller.account.owner())
}
