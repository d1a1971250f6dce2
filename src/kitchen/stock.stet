// A portion's grams as the subscriber has reported them, and how a dinner whose night has passed is
// kept from the grams that come later.
//
// A report that adds grams puts a hold on each night that has passed, at the grams that there were
// by then. A hold is lifted if its night no longer counts as passed.
import json { Json }
import ./menu { week_end }

pub type ReportedGrams = Int where 0 <= it <= 1_000_000

// What the subscriber has reported of a portion, and bought to top it up. `had` has the holds,
// which are the grams that there were by each night from Monday. Later nights have none.
pub data Stock is Json {
  set_aside: ReportedGrams,
  topped_up: Size = 0,
  removed: ReportedGrams = 0,
  had: List<Size> = [],
} where removed <= set_aside + topped_up

// The portions that have a report. The others go by the planner's figures, of which a published
// menu has enough, and so aren't rationed.
pub type Stocks = Map<Size, Stock>

// What there is for the menu's dinners.
pub fn Stock.grams(self) -> Int { @set_aside + @topped_up - @removed }

// How much of that there is for the dinners up to a night, which counts from 0 for Monday.
pub fn Stock.grams_by(self, night: Int) -> Int {
  claim 0 <= result <= @grams()

  if @had.get(night) is some(then) { min(then, @grams()) } else { @grams() }
}

// ## Adding grams

// The stock once a report has given it these figures. `earlier` is none for a portion's first.
pub fn after_report(
  earlier: Stock?,
  set_aside: ReportedGrams,
  removed: ReportedGrams,
  next_night: Int,
) -> Stock {
  // Until its first report, a portion gave each dinner all that it asked for. So there's no dinner
  // to hold, since none could take any more.
  was = earlier else return Stock { set_aside, removed }

  var now = Stock { ..copy was, set_aside, removed }
  if now.grams() > was.grams() {
    now.had = List.filled_by(min(next_night, week_end), night => was.grams_by(night))
  }

  now
}

// A top-up needs no new hold, since it's for a coming dinner that gets some of the portion. If a
// passed dinner is short while there's some left for a later one, then it's already held.
// `a_top_up_changes_no_earlier_turn` proves that.
pub fn Stock.top_up(edit self, grams: Int) { @topped_up += grams }

// ## Lifting holds

// Whether there's no hold on that night or a later one, so their dinners may have all that there
// is.
pub spec fn holds_end_by(stocks: Stocks, night: Int) -> Bool {
  every _, stock in stocks { stock.had.size <= max(night, 0) }
}

// Whether `after` is `before`, without its holds on that night and on later ones.
pub spec fn has_holds_lifted(before: Stock?, night: Int, after: Stock?) -> Bool {
  was = before else return after is none
  after is some(now)
    and now.set_aside == was.set_aside
    and now.topped_up == was.topped_up
    and now.removed == was.removed
    and now.had == was.had[..min(max(night, 0), was.had.size)]
}

pub spec fn have_holds_lifted(before: Stocks, night: Int, after: Stocks) -> Bool {
  every at: Size { has_holds_lifted(before.get(at), night, after.get(at)) }
}

// Lifts the holds on that night and on later ones.
pub fn lift_holds(edit stocks: Stocks, night: Int) {
  claim have_holds_lifted(old stocks, night, stocks) and holds_end_by(stocks, night)
  claim if holds_end_by(old stocks, night) { identical(stocks, old stocks) }

  for _, edit stock in stocks { stock.had.truncate(max(night, 0)) }
}
