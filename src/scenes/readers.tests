// Reads parts of a reply as short texts, for scenes to compare.
import server/scenarios { Reply }

// Some fields of each item in one of a reply's lists, as in "monday Roast, tuesday Soup".
pub fn listed(reply: Reply, list: Str, fields: [Str]) -> Text {
  List
    .filled_by(reply.int_at("{list}.size"), at => {
      fields.map(field => reply.text_at("{list}.{at}.{field}")).join(" ")
    })
    .join(", ")
}

pub fn meals(reply: Reply) -> Text { listed(reply, "meals", ["night", "dinner"]) }
pub fn losses(reply: Reply) -> Text { listed(reply, "losses", ["dinner", "food", "reason"]) }

pub fn shortfalls(reply: Reply) -> Text {
  listed(reply, "losses", ["dinner", "reason", "grams_short"])
}

pub fn chicken_status(reply: Reply) -> Text { reply.text_at("meals.0.takes.0.status") }

// Each line's food, and then those six figures, as in "chicken 500/0/0/0/400/100".
pub fn in_fridge(reply: Reply) -> Text {
  grams = ["set_aside", "topped_up", "removed", "used", "reserved", "spare"]
  List
    .filled_by(reply.int_at("fridge.size"), at => {
      figures = grams.map(field => reply.text_at("fridge.{at}.{field}")).join("/")
      "{reply.text_at("fridge.{at}.food")} {figures}"
    })
    .join(", ")
}

pub fn keeping(reply: Reply) -> Text {
  listed(reply, "fridge", ["dinner", "use_by", "reheats_left"])
}

const grocery_fields: List<Text> = ["grams", "food", "night", "dinner", "top_up"]

pub fn items(reply: Reply) -> Text { listed(reply, "offers.shopping.items", grocery_fields) }

pub fn purchases(reply: Reply) -> Text { listed(reply, "purchases", grocery_fields) }

pub fn totals(reply: Reply) -> Text {
  listed(reply, "offers.shopping.totals", ["grams", "food", "night"])
}

pub const no_offers: Str = `{"order":null,"shopping":null}`
