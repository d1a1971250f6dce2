// Gives each offer the id by which it's accepted.
import codec
import json { Json }
import sha256
import ./kitchen/chains { Plan }
import ./kitchen/menu { Menu }
import ./kitchen/purchase_nights { nights_aged_from }
import ./kitchen/week { Week }

// Offers aren't stored. An id stands for the plan before and after, so it stops matching if the
// week, the limits or the date have changed what would be offered.
pub fn offer_id(week: Week, plan: Plan) -> Text {
  codec.hex(sha256.sha256(spelled_out(week.menu, week.plan) + spelled_out(week.menu, plan))[..8])
}

// A line as the subscriber sees it. What it had on passed nights only matters to an offer through
// the plan that the offer leads to.
data Figures is Json { set_aside: Int, topped_up: Int, removed: Int }

// A week with no reports has the ids that it had before there were any. Each purchase is spelled
// with the night that it ages from, so that an id doesn't change just because that day comes.
fn spelled_out(menu: Menu, plan: Plan) -> Text {
  figures = plan.stock.map((at, stock) => {
    (at, Figures { set_aside: stock.set_aside, topped_up: stock.topped_up, removed: stock.removed })
  })

  stock = if figures.is_empty() { "" } else { json.encode(figures) }
  json.encode(plan.nights) + json.encode(nights_aged_from(menu, plan)) + stock
}
