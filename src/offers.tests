import ./kitchen/chains { Purchases }
import ./kitchen/samples { roast_week }

// The claims are about one week at one moment. That an id which was shown earlier can't come to
// mean something else rests on this.
test "an id stands for one plan before, and one after" {
  purchases: List<Purchases> = [
    Map(),
    Map.of_pairs([(0, :monday)]),
    Map.of_pairs([(0, :tuesday)]),
    Map.of_pairs([(1, :thursday)]),
    Map.of_pairs([(0, :tuesday), (1, :thursday)]),
  ]

  var plans = List<Plan>()
  for roast_night in [some(Night.monday), some(Night.wednesday), none] {
    for risotto_night in [some(Night.thursday), some(Night.friday), none] {
      for bought in purchases {
        plans.push(Plan { nights: [roast_night, :tuesday, risotto_night], bought })
      }
    }
  }

  var ids = Set<Text>()
  for before in plans {
    week = Week.resume(roast_week(), before, Set(), Set(), today: 0)
    for after in plans { ids.add(offer_id(week, after)) }
  }

  expect ids.size == plans.size * plans.size
}
