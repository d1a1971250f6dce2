// The routes for menus. A planner works on a draft until its check passes, and then publishes it.
import error
import json { Json }
import sql { Row }
import server/db { Db, Page, Tx }
import server/http { Created }
import server/owned
import server/row
import server/row_ids { Id }
import server/verbs { Verbs }
import ./access { Menus, Planner, Subscriber }
import ./foods
import ./kitchen/chains { as_planned }
import ./kitchen/menu { Menu }
import ./kitchen/supplies { is_valid }
import ./menu_form { DinnerForm, MenuForm, dinner_forms }
import ./menu_rows
import ./replies { LostIngredient, Meal, Shortage }

// Enough for the largest menu, even if each character of each name is escaped.
const max_menu_bytes = 1 << 20

pub fn add_routes(edit router: http.Router<Text>) {
  router.query("GET /menus", list_menus)
  router.query("GET /menus/:id", show_menu)
  router.change("DELETE /menus/:id", delete_draft)
  router.query("GET /menus/:id/check", check_menu)
  router.change("POST /menus/:id/publish", publish)
  router.change("POST /menus/:id/withdraw", withdraw)
  router.with(http.Options { max_body: max_menu_bytes }, group => {
    group.change("POST /menus", add_draft)
    group.change("PUT /menus/:id", replace_draft)
  })
}

type Status = draft | published | withdrawn
Status is Row

data Heading is Json, Row { id: Id<Menus>, name: Text, status: Status }

data MenuView is Json { id: Id<Menus>, name: Text, status: Status, dinners: List<DinnerForm> }
MenuView is row_ids.Searchable { skip dinners }

data Listing is Json { id: Id<Menus>, name: Text, status: Status, valid: Bool }

fn list_menus(caller: Subscriber, edit tx: Tx, paging: owned.Wanted<100>) -> Page<Listing> {
  page = tx.page<Heading>(access.visible_menus(caller), "id", paging.page())
  menus = menu_rows.load_all(edit tx, page.items.map(heading => heading.id.value))
  Page {
    items: List.filled_by(menus.size, at => listing(page.items[at], menus[at])),
    next: page.next,
  }
}

fn listing(heading: Heading, menu: Menu) -> Listing {
  claim result.valid == check_of(menu).valid

  Listing { id: heading.id, name: heading.name, status: heading.status, valid: is_valid(menu) }
}

fn show_menu(caller: Subscriber, edit tx: Tx, id: Id<Menus>) -> MenuView {
  found = error.found(tx.find<Heading>(access.visible_menus(caller), id))
  dinners = dinner_forms(menu_rows.load(edit tx, id.value))
  MenuView { id, name: found.name, status: found.status, dinners }
}

fn add_draft(planner: Planner, edit tx: Tx, form: MenuForm) -> Created<MenuView> {
  added = row.required(
    tx.execute_one<Heading>(
      "insert into {access.editable_drafts(planner)} (name) values ({form.name}) returning *"
    )
  )
  Created(save_dinners(edit tx, planner, added.id, form))
}

fn replace_draft(planner: Planner, edit tx: Tx, id: Id<Menus>, form: MenuForm) -> MenuView {
  require_draft(edit tx, planner, id)
  tx.must_change("update {access.editable_drafts(planner)} set name = {form.name} where id = {id}")
  save_dinners(edit tx, planner, id, form)
}

fn delete_draft(planner: Planner, edit tx: Tx, id: Id<Menus>) {
  require_draft(edit tx, planner, id)
  tx.must_change("delete from {access.editable_drafts(planner)} where id = {id}")
}

fn lock_menu(edit tx: Tx, planner: Planner, id: Id<Menus>) -> Heading {
  claim never uses Db.write

  error.found(tx.find_for_update<Heading>(access.editable_menus(planner), id))
}

// Weeks refer to a menu's parts, so those never change once it has been published.
fn require_draft(edit tx: Tx, planner: Planner, id: Id<Menus>) {
  found = lock_menu(edit tx, planner, id)
  if found.status is not :draft {
    fail error.conflict("A menu can't change once it has been published.", code: "not_a_draft")
  }
}

fn save_dinners(edit tx: Tx, planner: Planner, id: Id<Menus>, form: MenuForm) -> MenuView {
  menu = form.resolve(foods.limits_of(edit tx, form.foods()))
  menu_rows.save(edit tx, planner, id.value, menu)
  MenuView { id, name: form.name, status: :draft, dinners: form.dinners }
}

data Check is Json {
  valid: Bool,
  shortages: List<Shortage>,
  losses: List<LostIngredient>,
  meals: List<Meal>,
}

fn check_menu(caller: Subscriber, edit tx: Tx, id: Id<Menus>) -> Check {
  _ = error.found(tx.find<Heading>(access.visible_menus(caller), id))
  check_of(menu_rows.load(edit tx, id.value))
}

fn check_of(menu: Menu) -> Check {
  claim result.valid == is_valid(menu)
  claim result.losses == replies.losses(menu, as_planned(menu))
  claim result.meals == replies.meals(menu, as_planned(menu))

  // A planner is never told that a menu is invalid without a reason, or valid in spite of one.
  claim result.valid == (result.shortages.is_empty() and result.losses.is_empty())

  plan = as_planned(menu)
  Check {
    valid: is_valid(menu),
    shortages: replies.shortages(menu),
    losses: replies.losses(menu, plan),
    meals: replies.meals(menu, plan),
  }
}

fn publish(planner: Planner, edit tx: Tx, id: Id<Menus>) -> Heading {
  found = lock_menu(edit tx, planner, id)
  if not is_valid(menu_rows.load(edit tx, found.id.value)) {
    fail error.conflict("The menu doesn't pass its check.", code: "invalid_menu")
  }

  set_status(edit tx, planner, found, :published)
}

// No new week can begin from a withdrawn menu, but those that have begun carry on.
fn withdraw(planner: Planner, edit tx: Tx, id: Id<Menus>) -> Heading {
  found = lock_menu(edit tx, planner, id)
  if found.status is :draft {
    fail error.conflict("The menu is still a draft.", code: "not_published")
  }

  set_status(edit tx, planner, found, :withdrawn)
}

fn set_status(edit tx: Tx, planner: Planner, before: Heading, status: Status) -> Heading {
  after = Heading { ..copy before, status }
  tx.save(access.editable_menus(planner), before, after)
  after
}
