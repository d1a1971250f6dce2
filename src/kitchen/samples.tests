// Menus for the tests of this folder.
import ./chains { Plan }
import ./menu { Dinner, Draw, Limits, Menu, Portion }
import ./stock { ReportedGrams, Stock }

// The positions of `roast_week`'s dinners.
pub const roast = 0
pub const soup = 1
pub const risotto = 2
pub const tacos = 3  // Only `taco_week` has them.

// Monday's roast becomes Tuesday's broth, which becomes Thursday's risotto. The default limits are
// just enough for that.
pub fn roast_week(chicken: Limits = Limits { keep_days: 3, max_reheats: 2 }) -> Menu {
  broth = Limits { keep_days: 4, max_reheats: 2 }
  Menu {
    dinners: [
      Dinner { name: "Roast", night: :monday },
      Dinner { name: "Soup", night: :tuesday },
      Dinner { name: "Risotto", night: :thursday },
    ],
    portions: [
      Portion {
        dinner: roast,
        food: "chicken",
        limits: chicken,
        grams: 500,
        is_cooked_apart: false,
      },
      Portion { dinner: soup, food: "broth", limits: broth, grams: 900, is_cooked_apart: false },
    ],
    draws: [
      Draw { dinner: soup, portion: 0, grams: 400, is_reheated: true },
      Draw { dinner: risotto, portion: 1, grams: 750, is_reheated: true },
    ],
  }
}

// The roast week with 700 g of chicken, of which Wednesday's tacos take 300 g. They're the last
// dinner and the last draw.
pub fn taco_week(chicken: Limits = Limits { keep_days: 3, max_reheats: 2 }) -> Menu {
  roast_menu = roast_week(chicken)
  var portions = copy roast_menu.portions
  portions[0].grams = 700
  Menu {
    dinners: roast_menu.dinners + [Dinner { name: "Tacos", night: :wednesday }],
    portions,
    draws: roast_menu.draws + [Draw { dinner: tacos, portion: 0, grams: 300, is_reheated: true }],
  }
}

// The plan with a report on the roast's chicken.
pub fn with_chicken(take plan: Plan, set_aside: ReportedGrams) -> Plan {
  plan.stock[0] = Stock { set_aside }
  plan
}
