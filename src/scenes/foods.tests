// Foods' limits, and the names that are refused.
import json
import keys
import random
import sql
import tasks
import server/scenarios { Reply }
import ../main { with_old_rows, with_rows, with_server }
import ./readers { listed }
import ./requests { add_account, add_planner, admin, roast_week_json, set_limits, test_keys }

with scenarios
with Keys, KeyChecks = test_keys()

test "planners set a food's limits, and subscribers only read them" {
  with_server(() => {
    (pat, ann) = (add_account("pat", :planner), add_account("ann", :subscriber))
    expect set_limits(pat, "rice", 2, 1).status() == 204
    expect set_limits(pat, "rice", 1, 0).status() == 204
    expect set_limits(pat, "rice", -1, 0).status() == 400
    expect set_limits(ann, "rice", 9, 9).status() == 403
    expect ann.get("/foods").json_at("items") == `[{"name":"rice","keep_days":1,"max_reheats":0}]`
  })
}

// What a paste from a page or a spreadsheet may bring along unseen.
const strays: List<Text> = ["\u{a0}", "\u{3000}", "\u{200b}", "\u{feff}", "\u{9b}", "\u{202e}"]

test "a new name with a stray space or a control character is refused" {
  with_server(() => {
    pat = add_planner()
    for name in strays.flat_map(stray => ["chicken{stray}", "{stray}chicken"]) {
      refusals = [
        set_limits(pat, name, 1, 0),
        admin().post("/accounts", json.object().text("name", name).text("role", "admin").finish()),
        pat.post("/menus", roast_week_json.replace("Roast week", name)),
        pat.post("/menus", roast_week_json.replace("Risotto", name)),
      ]

      expect refusals.map(reply => reply.status()) == [400, 400, 400, 400]
      expect refusals.map(reply => reply.text_at("field"))
        == ["name", "name", "name", "dinners[2].name"]
    }
  })
}

test "a saved name with a stray space is still shown, and its food's limits can be tightened" {
  saved: Sql = """
    insert into food values ('rice' || chr(160), 2, 1);
    insert into menu (name) values ('Rice week' || chr(160));
    insert into dinner values (1, 0, 'Pilaf' || chr(160), 'monday');
    insert into portion values (1, 0, 0, 'rice' || chr(160), 500, false)
    """
  with_rows(saved, () => {
    expect admin().get("/menus/1").text_at("dinners.0.sets_aside.0.food") == "rice\u{a0}"
    expect set_limits(admin(), "rice\u{a0}", 1, 0).status() == 204
    expect listed(admin().get("/foods"), "items", ["name", "keep_days"]) == "rice\u{a0} 1"
  })
}

// The food that a name was refused for being too like, or none if its limits were set.
fn twin_in(reply: Reply) -> Text? {
  if reply.status() == 204 { return none }
  expect reply.status() == 409 and reply.text_at("code") == "similar_food"
  reply.text_at("existing")
}

test "a food's twin in another case or encoding is refused, and accents still count" {
  with_server(() => {
    pat = add_planner()
    before = pat.get("/foods").body
    refusal = set_limits(pat, "Chicken", 1, 0)
    expect twin_in(refusal) == "chicken"
    expect refusal.text_at("error") == `That food is already listed, as "chicken".`
    expect pat.get("/foods").body == before

    expect twin_in(set_limits(pat, "cr\u{e8}me", 1, 0)) is none
    expect twin_in(set_limits(pat, "cre\u{300}me", 1, 0)) == "cr\u{e8}me"
    expect twin_in(set_limits(pat, "CR\u{c8}ME", 1, 0)) == "cr\u{e8}me"
    expect twin_in(set_limits(pat, "creme", 1, 0)) is none
  })
}

test "twins that were saved earlier each keep their own limits, and get no third" {
  saved: Sql = "insert into food values ('rice', 2, 1), ('Rice', 2, 1), ('tofu' || chr(160), 2, 1)"
  with_old_rows(saved, () => {
    expect twin_in(set_limits(admin(), "rice", 1, 0)) is none
    expect twin_in(set_limits(admin(), "Rice", 0, 0)) is none
    expect twin_in(set_limits(admin(), "RICE", 9, 9)) == "Rice"

    // A stray space is another kind of difference, so the tidy name is still free.
    expect twin_in(set_limits(admin(), "tofu", 3, 0)) is none
    expect listed(admin().get("/foods"), "items", ["name", "keep_days"])
      == "Rice 0, rice 1, tofu 3, tofu\u{a0} 2"
  })
}

// Each list has ways to write one letter, which differ only in case or encoding.
const letters: List<List<Text>> = [
  ["e", "E"],
  ["\u{e8}", "\u{c8}", "e\u{300}", "E\u{300}"],
  ["\u{1ec7}", "\u{1ec6}", "\u{ea}\u{323}", "e\u{323}\u{302}", "E\u{302}\u{323}"],
  ["\u{e5}", "\u{c5}", "\u{212b}", "a\u{30a}"],
  ["ß", "ẞ", "SS"],
  ["σ", "ς", "Σ"],
  ["\u{439}", "\u{419}", "\u{438}\u{306}"],
  ["\u{304c}", "\u{304b}\u{3099}"],
]

test "each word is one food with no twin, however planners who add it at once spell it" {
  set_time_limit(120s)
  var rng = random.new(5)
  with_server(() => {
    planners = ["pat", "quinn", "ros"].map(name => add_account(name, :planner))
    var spellings = Map<List<Int>, Text>()
    for _ in 0..60 {
      word = List.filled_by(2, _ => rng.below(letters.size))
      names = planners.map(_ => word.map(at => letters[at][rng.below(letters[at].size)]).join(""))
      twins = tasks.map_index(3, i => twin_in(set_limits(planners[i], names[i], 1, 1)))
      first = spellings.get_or_insert(word, twins[0] else names[0])
      expect twins == names.map(name => if name == first { none } else { some(first) })
    }

    expect listed(admin().get("/foods"), "items", ["name"])
      == spellings.values().sorted().join(", ")
  })
}
