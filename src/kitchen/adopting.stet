// Why a week that adopts an offer's plan gets what the offer showed. Adopting ends with `catch_up`,
// which may settle a purchase's night, but mustn't find that a passed night has opened again.
import ./chains { Plan }
import ./passed_nights { changes_no_passed_night, passed_shares_stand }
import ./purchase_nights { are_kept_nights, settling_changes_no_meal }
import ./reorder { is_in_order, may_offer }
import ./shares { shortfall }
import ./stock { holds_end_by }
import ./supplies { is_lost }
import ./top_ups { is_topped_up }
import ./week { Week, has_report_on }

// Whether adopting `plan` would leave tonight closed if it's closed now, and have no hold to lift.
// This is about which nights count as passed, and not about what's cooked on them.
pub spec fn reopens_no_night(week: Week, plan: Plan) -> Bool {
  (if has_report_on(week.menu, week.plan, week.today) {
    has_report_on(week.menu, plan, week.today)
  }) and holds_end_by(plan.stock, week.next_night)
}

pub proof fn a_list_reopens_no_night(week: Week, plan: Plan) {
  require plan.nights == week.plan.nights,
    is_topped_up(week, plan, week.menu.draws.size, plan.stock)
  claim reopens_no_night(week, plan)
}

pub proof fn an_order_reopens_no_night(week: Week, plan: Plan) {
  require may_offer(week, plan)
  claim reopens_no_night(week, plan)
}

// Whether `after` is the order, but for the purchases of a dinner that it brings forward to
// tonight.
pub spec fn is_adopted(week: Week, order: Plan, after: Plan) -> Bool {
  opaque

  after.nights == order.nights
    and after.stock == order.stock
    and are_kept_nights(week.menu, order, week.today, after.bought)
}

pub proof fn an_order_is_as_offered(week: Week, order: Plan, after: Week) {
  spec menu = week.menu

  require may_offer(week, order), is_adopted(week, order, after.plan)
  require after.menu == menu, after.today == week.today

  claim after.is_mended_by(after.plan) and is_in_order(menu, after.plan)
  claim changes_no_passed_night(week, after.plan)

  prove after.next_night >= week.next_night
  prove every at in 0..menu.draws.size {
    is_lost(menu, order, at) == is_lost(menu, after.plan, at)
      and shortfall(menu, order, at) == shortfall(menu, after.plan, at)
  } by {
    settling_changes_no_meal(menu, order, after.plan, week.today, at)
  }

  prove every at, draw in menu.draws {
    if week.plan.night_of(draw.dinner) is some(night) and week.has_passed(night) {
      shortfall(menu, order, at) == shortfall(menu, week.plan, at)
    }
  } by {
    passed_shares_stand(week, order, at)
  }
}
