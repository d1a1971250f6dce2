// Shows a subscriber the new order that's on offer.
import ./kitchen/chains { Plan }
import ./kitchen/menu { Night }
import ./kitchen/week { Week }
import ./offer_ids { offer_id }

// `drops` has the dinners that are being cooked now, and would give way to others.
pub data OrderOffer { id: Text, nights: List<Sitting>, drops: List<Text> }
pub data Sitting { night: Night, dinner: Text }

// Whether it tells all that `plan` would change, and nothing that isn't so.
pub spec fn OrderOffer.shows(self, week: Week, plan: Plan) -> Bool {
  opaque

  dinners = week.menu.dinners
  plan.bought == week.plan.bought
    and plan.stock == week.plan.stock
    and (every at, dinner in dinners {
      if plan.night_of(at) is some(night) {
        any sitting in @nights { sitting.night == night and sitting.dinner == dinner.name }
      } else {
        week.plan.night_of(at) is none or @drops.has(dinner.name)
      }
    })
    and (every sitting in @nights {
      any at, dinner in dinners {
        sitting.dinner == dinner.name and plan.night_of(at) == some(sitting.night)
      }
    })
    and (every name in @drops {
      any at, dinner in dinners {
        name == dinner.name and week.plan.night_of(at) is not none and plan.night_of(at) is none
      }
    })
    and (every line in 1..@nights.size { Int(@nights[line - 1].night) < Int(@nights[line].night) })
}

pub fn order_offer(week: Week, plan: Plan) -> OrderOffer {
  proved require plan.is_for(week.menu),
    plan.bought == week.plan.bought,
    plan.stock == week.plan.stock
  claim result.id == offer_id(week, plan) and result.shows(week, plan)

  dinners = week.menu.dinners
  var drops = List<Text>()
  sittings = week.plan.sittings()
  for done, (_, dinner) in sittings {
    invariant every line in 0..done {
      plan.night_of(sittings[line].1) is not none or drops.has(dinners[sittings[line].1].name)
    }

    if plan.night_of(dinner) is none { drops.push(dinners[dinner].name) }
  }

  nights = plan.sittings().map(((night, dinner)) => Sitting { night, dinner: dinners[dinner].name })
  OrderOffer { id: offer_id(week, plan), nights, drops }
}
