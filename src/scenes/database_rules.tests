// The rules that the database checks by itself, whatever a route sends it.
import keys
import sql
import server/scenarios
import ../main { with_server }
import ./requests { add_draft, admin, publish, test_keys }
import ./setups { rule_broken_by, subscribe, with_chicken_in_the_risotto }

with scenarios
with Keys, KeyChecks = test_keys()

test "the database refuses each way around a published menu's grams" {
  with_server(() => {
    // Menu 1 has a week, menu 2 is withdrawn, and menu 3 is a draft that's a gram short.
    (ann, week) = subscribe()
    _ = admin().post("/menus/{publish(admin())}/withdraw", "")
    _ = add_draft(admin(), with_chicken_in_the_risotto(101))
    before = ann.get(week).body

    attempts: List<(Sql, Text)> = [
      ("update menu set status = 'published' where id = 3", "published_portion_is_enough"),
      ("update menu set status = 'withdrawn' where id = 3", "published_portion_is_enough"),
      ("update week set menu_id = 3", "week_keeps_its_menu"),
      (
        "insert into week values (9, 1, 3, '2027-03-01', 'UTC', array['monday'])",
        "week_is_not_of_a_draft",
      ),
      ("update menu set status = 'draft' where id = 1", "published_menu_is_final"),
      ("update menu set name = 'Other' where id = 2", "published_menu_is_final"),
      ("delete from menu where id = 2", "only_a_draft_is_deleted"),
      ("insert into dinner values (1, 3, 'Pie', 'sunday')", "dinner_is_added_to_a_draft"),
      ("update dinner set night = 'sunday' where position = 0", "dinner_is_never_updated"),
      ("delete from dinner where menu_id = 1", "dinner_is_deleted_from_a_draft"),
      ("insert into portion values (1, 2, 2, 'broth', 1, false)", "portion_is_added_to_a_draft"),
      ("update portion set grams = grams - 1 where menu_id = 1", "portion_is_never_updated"),
      ("delete from portion where menu_id = 2", "portion_is_deleted_from_a_draft"),
      ("insert into draw values (2, 2, 2, 0, 1, false)", "draw_is_added_to_a_draft"),
      ("update draw set grams = grams + 1 where menu_id = 1", "draw_is_never_updated"),
      ("delete from draw where menu_id = 1", "draw_is_deleted_from_a_draft"),
    ]

    for (statement, rule) in attempts { expect rule_broken_by(statement) == rule }
    expect ann.get(week).body == before
  })
}

test "the database refuses a purchase that has no night" {
  with_server(() => {
    _ = subscribe()
    expect rule_broken_by("update week set bought = array[0]") == "purchase_has_its_night"
  })
}
