import ./kitchen/menu { Night }
import ./kitchen/purchase_nights { PurchaseNights }
import ./kitchen/samples { roast_week }
import ./kitchen/stock { Stock }
import ./offers { for_week }

// The claims are about one week at one moment. That an id which was shown earlier can't come to
// mean something else rests on this.
test "an id stands for one plan before, and one after" {
  purchases: List<PurchaseNights> = [
    Map(),
    Map.of_pairs([(0, :monday)]),
    Map.of_pairs([(0, :tuesday)]),
    Map.of_pairs([(1, :thursday)]),
    Map.of_pairs([(0, :tuesday), (1, :thursday)]),
  ]

  var plans = List<Plan>()
  for roast_night in [some(Night.monday), some(Night.wednesday), none] {
    for risotto_night in [some(Night.thursday), some(Night.friday), none] {
      for bought in purchases {
        plans.push(Plan { nights: [roast_night, :tuesday, risotto_night], bought })
      }
    }
  }

  for stock in [
    Stock { set_aside: 350 },
    Stock { set_aside: 350, topped_up: 20 },
    Stock { set_aside: 350, removed: 20 },
    Stock { set_aside: 370, removed: 20 },
  ] {
    for portion in 0..2 {
      plans.push(Plan { ..copy plans[0], stock: Map.of_pairs([(portion, stock)]) })
    }
  }

  var ids = Set<Text>()
  for before in plans {
    week = Week.resume(roast_week(), before, Set(), Set(), today: 0)
    for after in plans { ids.add(offer_id(week, after)) }
  }

  expect ids.size == plans.size * plans.size
}

test "a week with no reports has the ids that it had before there were any" {
  var week = Week.begin(roast_week(), today: 0)
  week.skip(:monday)
  offered = for_week(week)
  expect offered.order?.id == "bd4532cd3164cb27" and offered.shopping?.id == "8e3882746c7c8b4e"
}
