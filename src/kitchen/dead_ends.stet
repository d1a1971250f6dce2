// Remembers why orders failed, so that a search needn't follow every chain of every order. Whether
// a dinner gets its ingredients depends only on the nights of its lineage: itself, the dinners that
// it draws on, and theirs in turn. So one failure rules out every order that has those nights.
import ./menu { Menu, Night }

pub type DeadEnds { lineages: List<List<Size>>, failed: Set<(Size, List<Night?>)> = Set() }

pub fn DeadEnds.new(menu: Menu, bought: Set<Size>) -> DeadEnds {
  DeadEnds { lineages: List.filled_by(menu.dinners.size, dinner => lineage(menu, bought, dinner)) }
}

fn lineage(menu: Menu, bought: Set<Size>, dinner: Size) -> List<Size> {
  var found: List<Size> = [dinner], next = 0
  while next < found.size {
    for at in menu.draws_of(found[next]) {
      if not bought.has(at) { found.push_unique(menu.source_of(menu.draws[at])) }
    }

    next += 1
  }

  found
}

// Records that `dinner` loses an ingredient in this order.
pub fn DeadEnds.add(edit self, dinner: Size, nights: [Night?]) { @failed.add(@key(dinner, nights)) }

pub fn DeadEnds.rule_out(self, nights: [Night?]) -> Bool {
  any dinner in 0..@lineages.size { @failed.has(@key(dinner, nights)) }
}

fn DeadEnds.key(self, dinner: Size, nights: [Night?]) -> (Size, List<Night?>) {
  (dinner, @lineages[dinner].map(member => nights[member]))
}
