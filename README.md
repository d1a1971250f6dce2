# Cook Once Menu Chains

An HTTP service on Postgres that checks meal kit weeks in which one dinner's leftovers feed later dinners, and repairs the week when a night is skipped.

Monday's roast becomes Tuesday's broth, which becomes Thursday's risotto. Planners record that as a *menu*, with the company's limits for each *food*. A subscriber cooks a published menu as a *week*. When they skip or move a night, they see which meals lose an ingredient, and are offered a short shopping list, and a new order if there is one. They can also report what's really in their *fridge*, and the week goes by that. Its *purchases* say what to buy, and when, for the lists that they've accepted.

## Running it
Postgres 14 or later has to be installed.

    stet build
    export ADMIN_TOKEN=$(openssl rand -hex 16)
    kit/bin/with-database tmp/main &

That serves http://127.0.0.1:8080 from a development database. In production, set `DATABASE_URL` and run the program by itself. `HOST` and `PORT` say where it listens.

## An example
The admin may do all that a planner or a subscriber may, so this needs just one token.

    call() { curl -s -X "$1" "127.0.0.1:8080$2" -H "Authorization: Bearer $ADMIN_TOKEN" ${3:+--json "$3"}; echo; }

    call PUT /foods '{"name": "chicken", "keep_days": 3, "max_reheats": 2}'
    call PUT /foods '{"name": "broth", "keep_days": 4, "max_reheats": 2}'
    call POST /menus @examples/roast-week.json
    call GET /menus/1/check
    call POST /menus/1/publish
    week=$(call POST /weeks '{"menu_id": 1, "starts_on": "2035-01-01", "time_zone": "Europe/Paris"}' |
      sed 's/{"id":\([0-9]*\).*/\1/')
    call POST /weeks/$week/skip '{"night": "monday"}'

The last reply ends with this:

    "losses": [
      {"night": "tuesday", "dinner": "Soup", "food": "chicken", "from": "Roast", "grams": 400,
       "reason": "source_not_cooked", "detail": "Roast isn't being cooked."},
      {"night": "thursday", "dinner": "Risotto", "food": "broth", "from": "Soup", "grams": 750,
       "reason": "source_lacks_ingredient", "detail": "Soup has lost an ingredient."}],
    "offers": {
      "order": {"id": "bd4532cd3164cb27", "nights": [
        {"night": "tuesday", "dinner": "Roast"},
        {"night": "wednesday", "dinner": "Soup"},
        {"night": "thursday", "dinner": "Risotto"}], "drops": []},
      "shopping": {"id": "8e3882746c7c8b4e", "items": [
        {"food": "chicken", "grams": 400, "night": "tuesday", "dinner": "Soup", "top_up": false}],
        "totals": [{"food": "chicken", "grams": 400, "night": "tuesday"}]}}

Accept either offer by its id:

    call POST /weeks/$week/accept '{"offer": "bd4532cd3164cb27"}'

## The API
| Route | Who | What it does |
|-|-|-|
| `POST /accounts` | admin | Adds `{name, role}`. The role is `subscriber`, `planner` or `admin` |
| `POST /accounts/:id/token` | admin | Returns a new bearer token, and ends the last one |
| `GET /foods` | any account | Lists the limits |
| `PUT /foods` | planner | Sets `{name, keep_days, max_reheats}`. A new name that differs from a food's only in case or encoding gets 409 `similar_food`, with that food's spelling in `existing` |
| `GET /menus`, `GET /menus/:id` | any account | Subscribers see only those that are published. Each item of the list has the `valid` that its check would give |
| `POST /menus`, `PUT /menus/:id`, `DELETE /menus/:id` | planner | Adds, replaces or deletes a draft, which needn't be valid yet |
| `GET /menus/:id/check` | any account | Returns `valid`, `shortages` of grams, `losses` and `meals` |
| `POST /menus/:id/publish`, `POST /menus/:id/withdraw` | planner | Opens a valid menu to new weeks, or closes it |
| `GET /weeks`, `GET /weeks/:id`, `DELETE /weeks/:id` | its owner | A week has its `meals`, `fridge`, `purchases`, `losses` and `offers` |
| `POST /weeks` | any account | Begins `{menu_id, starts_on, time_zone}`. The date is a Monday, and the zone defaults to UTC |
| `POST /weeks/:id/skip` | its owner | Skips `{night}` |
| `POST /weeks/:id/move` | its owner | Moves `{dinner, to}`. This also brings back a dinner that was skipped |
| `POST /weeks/:id/accept` | its owner | Applies `{offer}`, or returns 409 `stale_offer` if that's no longer on offer |
| `POST /weeks/:id/fridge` | its owner | Reports `{dinner, food, set_aside, removed}`, with one figure or both |
| `GET /healthz` | anyone | Says that the server is up |

A menu has up to seven dinners, one to a night, as in [examples/roast-week.json](examples/roast-week.json). Each has up to 20 lines in each of two lists:
- `sets_aside` has `{food, grams}`. That food is taken to have in it everything that the dinner takes. Add `"cooked_apart": true` if it doesn't, as with a pot of plain rice.
- `takes` has `{food, from, grams}`, where `from` names a dinner. That counts as a reheating, unless you add `"reheated": false`.

In `meals`, an ingredient's `status` is `leftover`, `bought` or `lost`. A leftover's `history` has `age_days`, `reheats`, `days_left` and `reheats_left`, each for the worst food in it. A loss's `reason` is `source_not_cooked`, `source_not_earlier`, `source_lacks_ingredient`, `too_old`, `reheated_too_often` or `not_enough`. The last has `grams_short`, and is only given if no other applies. Bought food ages from its total's `night` on the list that was accepted, or from its dinner's night while that's earlier, and can be lost as `too_old`. Once the dinner is on such a night and that day has come, the purchase keeps that night for good.

A week's `fridge` has a line for each food that's set aside by a dinner that's cooked tonight or earlier, unless the dish lacks an ingredient. Lines go by night, and then in the menu's order. Each has its `dinner` and `food`, and:
- `set_aside`, `topped_up` and `removed`, in grams. They start as the planner's figure, 0 and 0.
- `used` by dinners whose nights have passed, `reserved` for coming dinners, and `spare`.
- `use_by`, the last date on which it may be eaten, and `reheats_left`, before anyone reheats it. Each is for the worst food in it.

In a report, `set_aside` is what was really put by, and `removed` is the total that was eaten or binned outside the menu's dinners. Each replaces the last figure. A report gets 409 `not_in_fridge` if there's no such line now, and 409 `overdrawn` if it would leave less than the line's `used`. That refusal has `grams_over`, which is how far below `used` the report falls. Raise `set_aside` or lower `removed` by that much.

Grams that a report or a top-up adds never go to a dinner whose night had passed by then. They go to later dinners, or are `spare`. Skipping a passed night frees its dinner's share, and a later passed dinner may get what there was by its own night. A correction looks the same as a find, so no report can give a passed dinner more. If one ate more than the week says, count the difference as `removed`.

The soonest dinner gets its share of a leftover first. If a take is `not_enough` and gets some, its shopping item has `"top_up": true`, and just the missing grams, which join the leftover. Any other take that's lost is bought whole. Menus and their checks go by the planner's figures alone.

A shopping list's `items` each show their own dinner's night. Its `totals` say what to buy, and accepting the list buys those. A total is `{food, grams, night}`: the sum of a food's items, top-ups included, on the soonest of their nights. Totals go in the order of their first items. A food has more than one only if an item wouldn't keep from that night, for its own dinner or for one that takes a dish made from it. That item goes in a later total.

A week's `purchases` say what its coming dinners get from accepted lists. Look at them after each report, move or order, since those can bring the shopping forward. An entry is `{food, grams, night, dinner, top_up}`, and entries go by their dinners' nights, and then in the menu's order.
- A take that's `bought` has an entry with all of its grams. Its `night` is the one that it ages from, even if that has passed.
- A take that's a `leftover`, or is lost as `not_enough`, has a top-up entry if some of its share is topped up. A line's own grams, which are `set_aside` − `removed` or else none, are shared out first. The entry has just the topped-up grams, and its dinner's night.

The service can't tell whether a top-up was really bought. So after a find, `purchases` may show a top-up that's already been bought.

An order has to put each dinner after those that it draws on, even on nights that have passed. That can leave a week with no order: once a dinner's night has passed without its source, only a shopping list is offered, even for another chain, until the subscriber skips that night too.

Lists take `limit` and `after`, and return `items` and `next`. An error has `error`, and may have a `code` or a `field`. Send an `idempotency-key` header to make a write safe to retry. An account may send 2,000 writes to its weeks at once, and earns back one a minute. Past that it gets 429, with a `retry-after`, and can still read. NOTES.md has the finer rules.

## What's proved, and what's tested
The proofs start from a week or a menu in memory, and end at the meals, fridge, purchases, losses and offers in its reply. They cover the calls that return. The numbers here are those of the rules in NOTES.md. A dinner is *short* if any of its ingredients is lost, for any reason.

They take people at their word. A planner says what's `cooked_apart` and `reheated`. Bought food is taken to be fresh on the night that `purchases` shows. The service isn't told when it was really bought, so food that's bought sooner can be older than the week says.

- **Age and reheatings are never reset (1).** It's proved that each number in a leftover's `history` is that of the worst food anywhere up its chains. It's also proved that cooking a lost leftover into a new dish never makes it usable, unless all that it lacked was some of its grams.
- **A menu has enough (2).** It's proved that a menu is `valid` exactly when nothing is lost or overdrawn, and that the check of any other lists a loss or a shortage. No portion of a valid menu runs out, whichever of its meals are cooked. The list of menus is proved to work out `valid` in the same way, though pairing each item with its menu is only tested.
- **Only a valid menu is published (2).** It's checked each time, and it's proved that no route gets around the check. That trusts the SQL condition in `access.editable_drafts` to keep a draft a draft. Postgres checks the rest at run time: it refuses a published menu that overdraws, a change to a menu that has been published, and a week of a draft. A limit that's tightened later can still make a published menu invalid.
- **The fridge (2).** It's proved that `fridge` has just the lines that it should, in order, and that each take gets what it asks for or all that remains of what there was by its night, soonest first. On each line, `used` and `reserved` are the sums of those shares, and `use_by` and `reheats_left` are those of the worst food in it. It's proved that `set_aside` + `topped_up` = `removed` + `used` + `reserved` + `spare`, and that none is negative if the menu has enough, as every published one does.
- **A report (10)** is proved to be refused just when there's no such line or it would be overdrawn, and then to change nothing. The `grams_over` that it works out is proved to be exact. Otherwise it replaces only the figures that it gives, and its dinner's night counts as passed. It's proved that a dinner whose night has passed keeps just the grams that it got, and loses just the same ingredients. Neither a report nor a top-up changes a food's age or reheatings. That later skips never hand such a dinner grams that came after its night is only tested, as are the 400s and the refusals' JSON.
- **An offered order (3)** puts each dinner after every dinner that it draws on, except for food that was bought whole, and leaves no coming dinner short. It keeps to the subscriber's skips and moves and the nights that have passed, and cooks no fewer dinners. Those rules are checked on every call, and it's proved that no order is offered without passing. It's also proved that if a coming dinner is short and any order would pass, one is offered. That one drops the fewest dinners, then changes the fewest, and then moves them by the fewest days. Its `nights` and `drops` are proved to show it truly.
- **The right meals are flagged (4).** It's proved that `losses` has each ingredient that's lost and no other, with a true `reason` and `grams_short`. An ingredient is lost exactly when a dinner up its chains isn't cooked in time or gets none of a take, a food in it is past its limits, or it gets too few grams. It's proved that `meals` has each dinner that's cooked, with the right `status` for all that it takes. The wording of a `detail`, and the lists `skipped`, `not_cooked` and `shortages`, are only tested.
- **A shopping list** is proved to be offered exactly when a coming dinner is short, to leave no coming dinner short, and to move none. Its `items` are proved to be just what it would buy or top up, each with its dinner's night. Nothing is bought whole unless its dinner would otherwise get none that's fit to eat, and a top-up is just the missing grams.
- **A list's totals (11, 12)** are proved to add up to just the grams of each food's items. It's proved that accepting the list buys just the grams that they show of each food on each night. A top-up counts on its food's soonest night. Nothing is bought for a night that has passed, or after its dinner's.
- **One trip for each food.** It's proved that each food has one total, on the soonest of its nights, if buying the whole list that way would leave no coming dinner short. If any food needs a second trip, how that list's items are divided is only tested, for its other foods too. So is the order of the totals.
- **Accepting an offer (5, 6)** is proved to leave no coming dinner short, to use no skipped night, and to keep each dinner where the subscriber moved it. Each night that has passed keeps its dinner, its purchases and its grams. It's proved to succeed for just the ids that are on offer at that moment, and to do what that offer shows. That an old id can't come to stand for a different offer in the same week rests on a 64-bit hash, and is only tested. Another week's offer may have the same id.
- **A skip or a move** is proved to change only the night or the dinner that it names, and any dinner that a move trades places with. It keeps every purchase, and every other skip and move. It changes a purchase's night only by moving its dinner to an earlier one whose day has come. A skip forgets the reports and top-ups of just what its dinner set aside, and a move forgets none. No skip, move or offer puts two dinners on one night, or one on a skipped night.
- **Who may see and change what (7).** It's proved that every route but `/healthz` needs a caller who is signed in. The compiler checks that all code reaches weeks through one function, which is proved to ask for the caller's own, and that it takes a planner or an admin to write a menu or a limit. That trusts the server library to test the role and to narrow the SQL. It doesn't keep out an admin, who can make a token for any account and use it. Three things are only tested: finding a token's account, hiding unpublished menus from subscribers, and that no count, id or refusal tells others that a week exists.
- **Bought food never keeps longer (8).** It's proved that food that's bought whole is shown as lost if it would be served more than its `keep_days` after the night that it was bought for, alone or in another dish. No skip, move or order makes that night later, and a shopping list only changes it by buying again what's lost. It's proved that once a dinner's day has come, its food is dated no later than that day, whether the dinner has just been put there or the day came while the week was saved. A top-up is as old as the leftover that it joins. Giving nights to purchases that were saved without one is only tested.
- **Purchases (13).** It's proved that for each take of a coming dinner that isn't lost, its entry and what's left of the line's own grams come to just what it asks for, and the entry's night is no later than the dinner's. That takes it that the top-ups which passed dinners used were bought. It's also proved that just the takes that should have an entry do, in order, each with the right grams and night.
- **No new food differs from another only in case or encoding (9).** That's only tested, including with planners who add them at once.

These are only tested:
- SQL, JSON, today's date, and the limit on writes.
- Matching the names in a request to a menu's dinners and foods, and passing the rest of the request to the proved code.
- Requests that race or are retried, the absence of panics, and the time that the largest menu takes.

One test takes the same random steps on a server and on a week in memory, and another sends generated requests to every route. Two more live through random weeks, with their own record of when each purchase was needed and each gram was added.
