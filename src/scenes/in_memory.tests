// The claims stop at SQL, JSON and the clock. This takes the same steps with and without those.
import json
import keys
import random
import server/scenarios { Reply }
import ../kitchen/fridge { Report, record }
import ../kitchen/menu { Night }
import ../kitchen/model
import ../kitchen/week { Week }
import ../main { with_server }
import ../offers
import ../purchases { purchases }
import ../replies
import ./requests { add_account, begin_week, first_monday, move, report_on, skip, test_keys }
import ./setups { pass_time, publish_random_menu }

with scenarios
with Keys, KeyChecks = test_keys()

fn expect_shown(reply: Reply, week: Week) {
  expect reply.json_at("skipped") == json.encode(Night.all.filter(night => week.skipped.has(night)))
  expect reply.json_at("meals") == json.encode(replies.meals(week.menu, week.plan))
  expect reply.json_at("fridge") == json.encode(replies.fridge_lines(week, first_monday))
  expect reply.json_at("purchases") == json.encode(purchases(week))
  expect reply.json_at("losses") == json.encode(replies.losses(week.menu, week.plan))
  expect reply.json_at("offers") == json.encode(offers.for_week(week))
}

// Those in the fridge that a coming dinner takes from, since a report there can leave it short.
fn portions_to_report(week: Week) -> List<Size> {
  model.fridge(week).filter(tub => tub.reserved > 0).map(tub => tub.portion)
}

type Step = skip | move | accept | next_day | report

const usual_steps: List<Step> = [:skip, :skip, :move, :move, :move, :accept, :accept, :next_day]

const fridge_steps: List<Step> =
  usual_steps + [:report, :report, :report, :report, :accept, :accept]

test "a saved week goes just as one in memory does" {
  set_time_limit(5m)
  steps = each(usual_steps, fridge_steps)
  var rng = random.new(4), accepted = 0, topped_up = 0
  for _ in 0..12 {
    with_server(() => {
      (menu_id, menu) = publish_random_menu(edit rng)
      ann = add_account("ann", :subscriber)

      // It's still Sunday in Honolulu.
      path = "/weeks/{begin_week(ann, menu_id, time_zone: "Pacific/Honolulu").int_at("id")}"
      var week = Week.begin(menu, today: -1), offered: List<Text> = ["never offered"]
      for _ in 0..25 {
        night = Night.all[rng.below(7)]
        match steps[rng.below(steps.size)] {
          :skip => {
            week.skip(night)
            expect_shown(skip(ann, path, night.name), week)
          }
          :move => {
            dinner = rng.below(menu.dinners.size)
            reply = move(ann, path, menu.dinners[dinner].name, night.name)
            {
              week.move(dinner, night)
              expect_shown(reply, week)
            } catch refusal {
              expect reply.text_at("code") == refusal.name
            }
          }
          :accept => {
            recent = offered.last_items(3)
            id = recent[rng.below(recent.size)]
            reply = ann.post("{path}/accept", json.object().text("offer", id).finish())
            {
              offers.accept(edit week, id)
              expect_shown(reply, week)
              expect model.feeds_everyone(week, week.plan)
              accepted += 1
              if week.plan.stock.any((_, stock) => stock.topped_up > 0) { topped_up += 1 }
            } catch _ {
              expect reply.text_at("code") == "stale_offer"
            }
          }
          :report => {
            at = rng.choice(portions_to_report(week)) else rng.below(menu.portions.size)
            (dinner, food) = (menu.dinners[menu.portions[at].dinner].name, menu.portions[at].food)
            (set_aside, removed) = (rng.below(6), rng.below(2))
            reply = report_on(
              ann,
              path,
              dinner,
              food,
              "\"set_aside\": {set_aside}, \"removed\": {removed}",
            )
            {
              record(edit week, at, Report { set_aside, removed })
              expect_shown(reply, week)
            } catch refusal {
              expect reply.text_at("code")
                == if refusal is :overdrawn(_) { "overdrawn" } else { "not_in_fridge" }
            }
          }
          :next_day => {
            pass_time(24h)
            week = Week.resume(menu, week.plan, week.skipped, week.pinned, week.today + 1)
          }
        }

        shown = ann.get(path)
        expect_shown(shown, week)
        for kind in ["order", "shopping"] {
          if shown.json_at("offers.{kind}") != "null" {
            offered.push(shown.text_at("offers.{kind}.id"))
          }
        }
      }
    })
  }

  expect accepted >= 12  // The weeks are ones that need mending.
  expect (topped_up > 0) == steps.has(:report)
}
