// Saves a menu's dinners, portions and draws, and loads them again.
import sql { Row }
import server/db { Tx }
import ./access { Planner }
import ./kitchen/menu { Dinner, Draw, Menu, Portion }

data Part<T> { menu_id: Int, part: T }
Part<T: Row> is Row

pub fn load(edit tx: Tx, menu_id: Int) -> Menu {
  var menus = load_all(edit tx, [menu_id])
  menus.remove(0)
}

// Returns a menu for each id, in order. Each portion comes with its food's limits as they are now.
pub fn load_all(edit tx: Tx, ids: [Int]) -> List<Menu> {
  dinners = tx.all<Part<Dinner>>(
    "select * from {access.dinners()} where menu_id in ({ids}) order by position"
  )
  portions = tx.all<Part<Portion>>("""
    select portion.*, food.keep_days, food.max_reheats
    from {access.portions()} join {access.foods()} on food.name = portion.food
    where menu_id in ({ids}) order by position
    """)
  draws =
    tx.all<Part<Draw>>("select * from {access.draws()} where menu_id in ({ids}) order by position")

  // allow(slow-guard): the positions come from the database, and are checked once for each load.
  ids.map(id => Menu {
    dinners: parts_of(id, dinners),
    portions: parts_of(id, portions),
    draws: parts_of(id, draws),
  })
}

fn parts_of<T: Copy>(menu_id: Int, rows: [Part<T>]) -> List<T> {
  rows.filter(row => row.menu_id == menu_id).map(row => row.part)
}

pub fn save(edit tx: Tx, planner: Planner, menu_id: Int, menu: Menu) {
  // The portions and the draws go with their dinners.
  tx.execute("delete from {access.editable_dinners(planner)} where menu_id = {menu_id}")

  for at, dinner in menu.dinners {
    tx.execute("""
      insert into {access.editable_dinners(planner)} (menu_id, position, name, night)
      values ({menu_id}, {at}, {dinner.name}, {dinner.night})
      """)
  }

  for at, portion in menu.portions {
    tx.execute("""
      insert into {access.editable_portions(planner)}
        (menu_id, position, dinner, food, grams, is_cooked_apart)
      values ({menu_id}, {at}, {portion.dinner}, {portion.food}, {portion.grams},
        {portion.is_cooked_apart})
      """)
  }

  for at, draw in menu.draws {
    tx.execute("""
      insert into {access.editable_draws(planner)}
        (menu_id, position, dinner, portion, grams, is_reheated)
      values ({menu_id}, {at}, {draw.dinner}, {draw.portion}, {draw.grams}, {draw.is_reheated})
      """)
  }
}
