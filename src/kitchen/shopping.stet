// Mends a week by buying fresh food in place of the leftovers that are lost.
import ./chains { Plan }
import ./week { Week }

// Returns the week's plan with some more draws bought. It buys for the soonest loss and then looks
// again, since that often mends the rest of the chain.
pub fn with_shopping(week: Week) -> Plan {
  claim week.is_mended_by(result)
  claim result.nights == week.plan.nights and result.bought.has_all(week.plan.bought)
  claim if week.is_mended_by(week.plan) { result == week.plan }

  // Nothing is bought for a dinner that's skipped, or whose night has passed.
  claim every at, draw in week.menu.draws {
    if result.bought.has(at) and not week.plan.bought.has(at) {
      result.night_of(draw.dinner) is some(night) and Int(night) >= week.today
    }
  }

  var plan = week.plan
  while week.next_loss(plan) is some(at) { plan.bought.add(at) }
  plan
}
