// The routes for a subscriber's weeks.
import error
import json { Json }
import sql { Row }
import time { Date }
import server/db { Page, Tx }
import server/http { Created }
import server/owned
import server/row
import server/row_ids { Id }
import server/verbs { Verbs }
import ./access { Subscriber, Weeks }
import ./calendar { Monday }
import ./kitchen/chains { Plan }
import ./kitchen/fridge { Report, ReportRefusal }
import ./kitchen/menu { Night, week_end }
import ./kitchen/purchase_nights { are_kept_nights }
import ./kitchen/stock { ReportedGrams, Stocks, have_holds_lifted }
import ./kitchen/week { MoveRefusal, Week }
import ./menu_form { find_portion }
import ./menu_rows
import ./offers { Offers }
import ./purchases { Purchase, purchases }
import ./refusals
import ./replies { FridgeLine, LostIngredient, Meal }

// About twenty years of them.
const max_weeks_per_subscriber = 1_000

pub fn add_routes(edit router: http.Router<Text>) {
  router.read("GET /weeks", list_weeks)
  router.change("POST /weeks", begin_week)
  router.query("GET /weeks/:id", show_week)
  router.change("DELETE /weeks/:id", delete_week)
  router.change("POST /weeks/:id/skip", skip_night)
  router.change("POST /weeks/:id/move", move_dinner)
  router.change("POST /weeks/:id/accept", accept_offer)
  router.with_errors(
    refusals.respond,
    group => group.change("POST /weeks/:id/fridge", report_leftover),
  )
}

// ## Rows

data WeekRow is Row {
  id: Id<Weeks>,
  menu_id: Int,
  starts_on: Date,
  time_zone: Text,
  nights: List<Night?>,
  bought: List<Size>,
  bought_for: List<Night>,
  skipped: Set<Night>,
  pinned: Set<Size>,
  stock: json.AsText<Stocks>,
}

spec fn WeekRow.matches(self, plan: Plan, skipped: Set<Night>, pinned: Set<Size>) -> Bool {
  @nights == plan.nights
    and (every at in @bought { plan.bought.has(at) })
    and (every at, night in plan.bought {
      any line, draw in @bought { draw == at and @bought_for.get(line) == some(night) }
    })
    and @skipped == skipped
    and @pinned == pinned
    and @stock.value == plan.stock
}

fn WeekRow.load(self, edit tx: Tx) -> Week {
  // The days since it was saved may have given a purchase an earlier night.
  claim if succeeds {
    any saved: Plan {
      @matches(saved, result.skipped, result.pinned)
        and result.plan.nights == saved.nights
        and have_holds_lifted(saved.stock, result.next_night, result.plan.stock)
        and are_kept_nights(result.menu, saved, result.today, result.plan.bought)
    }
  }

  today = calendar.days_since(@starts_on, @time_zone, Clock.now())
    else panic("the time zone was known when the week began")
  pairs = List.filled_by(@bought.size, line => (@bought[line], @bought_for[line]))
  plan = Plan { nights: @nights, bought: Map.of_pairs(pairs), stock: @stock.value }
  Week.resume(menu_rows.load(edit tx, @menu_id), plan, @skipped, @pinned, today)
}

// A counter would tell each subscriber how many weeks the others begin. JavaScript rounds a number
// that's any larger than these.
fn new_id() -> Int { Random.below(1 << 53) }

// Someone else's week gets 404, as if it didn't exist.
fn update(
  caller: Subscriber,
  edit tx: Tx,
  id: Id<Weeks>,
  change: pure fn(edit Week) fails error.Error,
) -> WeekView {
  // The week that's shown is the one that was saved.
  claim before view(stored, shown) {
    stored.matches(shown.plan, shown.skipped, shown.pinned)
      and db.Tx.save<Weeks, sql.OneOwner, WeekRow>(after: stored) called
  }

  before = error.found(tx.find_for_update<WeekRow>(access.own_weeks(caller), id))
  var week = before.load(edit tx)
  change(edit week)
  after = WeekRow {
    ..copy before,
    nights: week.plan.nights,
    bought: week.plan.bought.keys(),
    bought_for: week.plan.bought.values(),
    skipped: week.skipped,
    pinned: week.pinned,
    stock: json.AsText(week.plan.stock),
  }

  tx.save(access.own_weeks(caller), before, after)
  view(after, week)
}

// ## Replies

data WeekView is Json {
  id: Id<Weeks>,
  menu_id: Int,
  starts_on: Date,
  time_zone: Text,
  skipped: List<Night>,
  not_cooked: List<Text>,
  meals: List<Meal>,
  fridge: List<FridgeLine>,
  purchases: List<Purchase>,
  losses: List<LostIngredient>,
  offers: Offers,
}

WeekView is row_ids.Searchable { skip not_cooked, meals, fridge, purchases, losses, offers }

fn view(stored: WeekRow, week: Week) -> WeekView {
  claim result.meals == replies.meals(week.menu, week.plan)
  claim result.fridge == replies.fridge_lines(week, stored.starts_on)
  claim result.purchases == purchases(week)
  claim result.losses == replies.losses(week.menu, week.plan)
  claim result.offers == offers.for_week(week)

  var not_cooked = List<Text>()
  for at, dinner in week.menu.dinners {
    if week.plan.night_of(at) is none { not_cooked.push(dinner.name) }
  }

  WeekView {
    id: stored.id,
    menu_id: stored.menu_id,
    starts_on: stored.starts_on,
    time_zone: stored.time_zone,
    skipped: Night.all.filter(night => week.skipped.has(night)),
    not_cooked,
    meals: replies.meals(week.menu, week.plan),
    fridge: replies.fridge_lines(week, stored.starts_on),
    purchases: purchases(week),
    losses: replies.losses(week.menu, week.plan),
    offers: offers.for_week(week),
  }
}

// ## Handlers

data Heading is Json, Row { id: Int, menu_id: Int, starts_on: Date, time_zone: Text }

fn list_weeks(caller: Subscriber, paging: owned.Wanted<100>) -> Page<Heading> {
  db.page<Heading>(access.own_weeks(caller), "starts_on desc", paging.page())
}

data NewWeek is Json { menu_id: Int, starts_on: Monday, time_zone: Text = "UTC" }

fn begin_week(caller: Subscriber, edit tx: Tx, new: NewWeek) -> Created<WeekView> {
  days = calendar.days_since(new.starts_on, new.time_zone, Clock.now())
  today = error.check_field("time_zone", days, "must be a zone such as Europe/Paris")
  if today >= week_end { fail error.conflict("That week is over.", code: "week_over") }

  weeks = access.own_weeks(caller)
  if row.required(tx.one<Int>("select count(*) from {weeks}")) >= max_weeks_per_subscriber {
    fail error.conflict("Delete an old week first.", code: "too_many_weeks")
  }

  menu_id =
    error.found(tx.one<Int>("select id from {access.published_menus()} where id = {new.menu_id}"))
  week = Week.begin(menu_rows.load(edit tx, menu_id), today)
  stored = tx.execute_one<WeekRow>("""
    insert into {weeks} (id, menu_id, starts_on, time_zone, nights)
    values ({new_id()}, {menu_id}, {new.starts_on}, {new.time_zone}, {week.plan.nights}::text[])
    on conflict (subscriber_id, starts_on) do nothing returning *
    """)
    else fail error.conflict("You already have a menu for that week.", code: "week_taken")
  Created(view(stored, week))
}

fn show_week(caller: Subscriber, edit tx: Tx, id: Id<Weeks>) -> WeekView {
  stored = error.found(tx.find<WeekRow>(access.own_weeks(caller), id))
  view(stored, stored.load(edit tx))
}

fn delete_week(caller: Subscriber, edit tx: Tx, id: Id<Weeks>) {
  tx.must_change("delete from {access.own_weeks(caller)} where id = {id}")
}

data Skip is Json { night: Night }

fn skip_night(caller: Subscriber, edit tx: Tx, id: Id<Weeks>, skip: Skip) -> WeekView {
  update(caller, edit tx, id, week => week.skip(skip.night))
}

data Move is Json { dinner: Text, to: Night }

fn move_dinner(caller: Subscriber, edit tx: Tx, id: Id<Weeks>, move: Move) -> WeekView {
  update(caller, edit tx, id, week => {
    dinner = find_dinner(week, move.dinner)
    week.move(dinner, move.to) catch refusal {
      fail error.conflict(explain(refusal), code: "{refusal}")
    }
  })
}

fn find_dinner(week: Week, name: Str) -> Size {
  found = week.menu.dinners.find_where(dinner => dinner.name == name)
  error.check_field("dinner", found, "the menu has no dinner of that name")
}

fn explain(refusal: MoveRefusal) -> error.Sentence {
  match refusal {
    :night_passed => "That night has passed."
    :already_cooked =>
      "That dinner's night has passed. If you didn't cook it, skip that night first."
    :night_taken => "That night has a dinner, and this one has no night to give it."
  }
}

data Acceptance is Json { offer: Text }

fn accept_offer(caller: Subscriber, edit tx: Tx, id: Id<Weeks>, chosen: Acceptance) -> WeekView {
  update(caller, edit tx, id, week => {
    offers.accept(edit week, chosen.offer) catch _ {
      fail error.conflict("That isn't on offer now. Look at the week again.", code: "stale_offer")
    }
  })
}

data ReportForm { dinner: Text, food: Text, set_aside: ReportedGrams?, removed: ReportedGrams? }
ReportForm is Json { null_is_none = false }

fn report_leftover(caller: Subscriber, edit tx: Tx, id: Id<Weeks>, form: ReportForm) -> WeekView {
  update(caller, edit tx, id, week => {
    found = find_portion(week.menu.portions, find_dinner(week, form.dinner), form.food)
    portion = error.check_field("food", found, "that dinner doesn't set this food aside")
    if form.set_aside is none and form.removed is none {
      fail error.bad_request("A report needs set_aside, removed or both.")
    }

    figures = Report { set_aside: form.set_aside, removed: form.removed }
    fridge.record(edit week, portion, figures) catch refusal { fail report_conflict(refusal) }
  })
}

fn report_conflict(refusal: ReportRefusal) -> error.Error {
  match refusal {
    :not_in_fridge => error.conflict("That isn't in the fridge now.", code: "not_in_fridge")
    :overdrawn(grams) => overdrawn(grams)
  }
}

fn overdrawn(grams: Int) -> error.Error {
  logged =
    error.conflict("That's less than the dinners that have passed have used.", code: "overdrawn")
  shown = "That's {grams} g less than has been used. Raise set_aside or lower removed by {grams} g."
  refusals.with_extra_field(logged, shown, "grams_over", grams)
}
