// Menus for the tests of this folder.
import ./menu { Dinner, Draw, Limits, Menu, Portion }

// The positions of `roast_week`'s dinners.
pub const roast = 0
pub const soup = 1
pub const risotto = 2

// Monday's roast becomes Tuesday's broth, which becomes Thursday's risotto. The default limits are
// just enough for that.
pub fn roast_week(chicken: Limits = Limits { keep_days: 3, max_reheats: 2 }) -> Menu {
  broth = Limits { keep_days: 4, max_reheats: 2 }
  Menu {
    dinners: [
      Dinner { name: "Roast", night: :monday },
      Dinner { name: "Soup", night: :tuesday },
      Dinner { name: "Risotto", night: :thursday },
    ],
    portions: [
      Portion {
        dinner: roast,
        food: "chicken",
        limits: chicken,
        grams: 500,
        is_cooked_apart: false,
      },
      Portion { dinner: soup, food: "broth", limits: broth, grams: 900, is_cooked_apart: false },
    ],
    draws: [
      Draw { dinner: soup, portion: 0, grams: 400, is_reheated: true },
      Draw { dinner: risotto, portion: 1, grams: 750, is_reheated: true },
    ],
  }
}
