// Saves a menu's dinners, portions and draws, and loads them again.
import server/db { Tx }
import ./access { Planner }
import ./kitchen/menu { Dinner, Draw, Menu, Portion }

// Each portion comes with its food's limits as they are now.
pub fn load(edit tx: Tx, menu_id: Int) -> Menu {
  dinners =
    tx.all<Dinner>("select * from {access.dinners()} where menu_id = {menu_id} order by position")
  portions = tx.all<Portion>("""
    select portion.*, food.keep_days, food.max_reheats
    from {access.portions()} join {access.foods()} on food.name = portion.food
    where menu_id = {menu_id} order by position
    """)
  draws = tx.all<Draw>("select * from {access.draws()} where menu_id = {menu_id} order by position")

  // allow(slow-guard): the positions come from the database, and are checked once for each load.
  Menu { dinners, portions, draws }
}

pub fn save(edit tx: Tx, planner: Planner, menu_id: Int, menu: Menu) {
  // The portions and the draws go with their dinners.
  tx.execute("delete from {access.editable_dinners(planner)} where menu_id = {menu_id}")

  for at, dinner in menu.dinners {
    tx.execute("""
      insert into {access.editable_dinners(planner)} (menu_id, position, name, night)
      values ({menu_id}, {at}, {dinner.name}, {dinner.night})
      """)
  }

  for at, portion in menu.portions {
    tx.execute("""
      insert into {access.editable_portions(planner)}
        (menu_id, position, dinner, food, grams, is_cooked_apart)
      values ({menu_id}, {at}, {portion.dinner}, {portion.food}, {portion.grams},
        {portion.is_cooked_apart})
      """)
  }

  for at, draw in menu.draws {
    tx.execute("""
      insert into {access.editable_draws(planner)}
        (menu_id, position, dinner, portion, grams, is_reheated)
      values ({menu_id}, {at}, {draw.dinner}, {draw.portion}, {draw.grams}, {draw.is_reheated})
      """)
  }
}
