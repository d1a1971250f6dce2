# Cook Once Menu Chains

This is an HTTP service for a meal kit company whose dinners are made from each other's leftovers. It checks that such a week works, and repairs the week when a night is skipped. It keeps its data in Postgres.

Monday's roast becomes Tuesday's broth, which becomes Thursday's risotto. A planner records that as a *menu*, along with how long each *food* keeps and how often it may be reheated. A subscriber cooks a published menu as a *week*. When they skip or move a night, they see which meals lose an ingredient. They're offered a short shopping list, and a new order for their dinners if there is one. They can also report what's really in their *fridge*, and the week then goes by that.

## Running it
Postgres 14 or later has to be installed.

    stet build
    export ADMIN_TOKEN=$(openssl rand -hex 16)
    kit/bin/with-database tmp/main &
    until curl -sf 127.0.0.1:8080/healthz; do sleep 1; done

That serves http://127.0.0.1:8080 from a development database. In production, set `DATABASE_URL` and run the program by itself. `HOST` and `PORT` say where it listens.

## An example
This publishes the roast week on a new database, begins it, and skips its Monday. The admin may do all that a planner or a subscriber may, so it needs just one token.

    call() { curl -s -X "$1" "127.0.0.1:8080$2" -H "Authorization: Bearer $ADMIN_TOKEN" ${3:+--json "$3"}; echo; }

    call PUT /foods '{"name": "chicken", "keep_days": 3, "max_reheats": 2}'
    call PUT /foods '{"name": "broth", "keep_days": 4, "max_reheats": 2}'
    call POST /menus @examples/roast-week.json
    call GET /menus/1/check
    call POST /menus/1/publish
    week=$(call POST /weeks '{"menu_id": 1, "starts_on": "2035-01-01", "time_zone": "Europe/Paris"}' |
      sed 's/{"id":\([0-9]*\).*/\1/')
    call POST /weeks/$week/skip '{"night": "monday"}'

The last reply ends with this, which is laid out here for reading. Without the roast, the soup has no chicken, and so the risotto has no broth.

    "losses": [
      {"night": "tuesday", "dinner": "Soup", "food": "chicken", "from": "Roast", "grams": 400,
       "reason": "source_not_cooked", "detail": "Roast isn't being cooked."},
      {"night": "thursday", "dinner": "Risotto", "food": "broth", "from": "Soup", "grams": 750,
       "reason": "source_lacks_ingredient", "detail": "Soup has lost an ingredient."}],
    "offers": {
      "order": {"id": "bd4532cd3164cb27", "nights": [
        {"night": "tuesday", "dinner": "Roast"},
        {"night": "wednesday", "dinner": "Soup"},
        {"night": "thursday", "dinner": "Risotto"}], "drops": []},
      "shopping": {"id": "8e3882746c7c8b4e", "items": [
        {"food": "chicken", "grams": 400, "night": "tuesday", "dinner": "Soup", "top_up": false}],
        "totals": [{"food": "chicken", "grams": 400, "night": "tuesday"}]}}

Accept either offer by its id, and the week has no losses:

    call POST /weeks/$week/accept '{"offer": "bd4532cd3164cb27"}'

## The API
| Route | Who | What it does |
|-|-|-|
| `POST /accounts` | admin | Adds `{name, role}`. The role is `subscriber`, `planner` or `admin` |
| `POST /accounts/:id/token` | admin | Returns a new bearer token for any account, and ends its last one |
| `GET /foods` | any account | Lists the limits |
| `PUT /foods` | planner | Sets a food's limits, as `{name, keep_days, max_reheats}` |
| `GET /menus`, `GET /menus/:id` | any account | Subscribers see only those that are published. Each item of the list has the `valid` that its check would give |
| `POST /menus`, `PUT /menus/:id`, `DELETE /menus/:id` | planner | Adds, replaces or deletes a draft, which needn't be valid yet |
| `GET /menus/:id/check` | any account | Returns `valid`, `shortages` of grams, `losses` and `meals` |
| `POST /menus/:id/publish`, `POST /menus/:id/withdraw` | planner | Opens a valid menu to new weeks, or closes it |
| `GET /weeks`, `GET /weeks/:id`, `DELETE /weeks/:id` | its owner | A week has its `meals`, `fridge`, `purchases`, `losses` and `offers` |
| `POST /weeks` | any account | Begins `{menu_id, starts_on, time_zone}`. The date is a Monday, and the zone defaults to UTC |
| `POST /weeks/:id/skip` | its owner | Skips `{night}` |
| `POST /weeks/:id/move` | its owner | Moves `{dinner, to}`. This also brings back a dinner that was skipped |
| `POST /weeks/:id/accept` | its owner | Accepts `{offer}` by its id |
| `POST /weeks/:id/fridge` | its owner | Reports `{dinner, food, set_aside, removed}`, with one figure or both |
| `GET /healthz` | anyone | Says that the server is up |

NOTES.md has the finer rules, beyond those below.

### Requests and errors
A list takes `limit` and `after`, and returns `items`. Each page but the last also has `next`, which is the `after` for the page that follows.

An error has `error`, and may have a `code` or a `field`. Send an `idempotency-key` header to make a write safe to retry. An account may send 2,000 writes to its weeks at once, and earns back one a minute. Past that it gets 429, with a `retry-after`, and can still read.

### Foods and menus
A new food whose name differs from another's only in case or encoding gets 409 `similar_food`, with the other's spelling in `existing`.

A menu has up to seven dinners, one to a night, as in [examples/roast-week.json](examples/roast-week.json). Each has up to 20 lines in each of two lists:
- `sets_aside` has `{food, grams}`. That food is taken to have in it everything that the dinner takes. Add `"cooked_apart": true` if it doesn't, as with a pot of plain rice.
- `takes` has `{food, from, grams}`, where `from` names a dinner. Each take counts as a reheating, unless you add `"reheated": false`.

Menus and their checks go by the planner's figures alone.

### Meals and losses
In `meals`, each take's `status` is `leftover`, `bought` or `lost`. A leftover's `history` has `age_days`, `reheats`, `days_left` and `reheats_left`, each for the worst food in it.

A loss's `reason` is `source_not_cooked`, `source_not_earlier`, `source_lacks_ingredient`, `too_old`, `reheated_too_often` or `not_enough`. The last has `grams_short`, and is only given if no other applies.

### Offers
A week has offers while a coming dinner has a loss. Accepting one that's no longer on offer gets 409 `stale_offer`.

Of the orders that work, the one that's offered drops the fewest dinners, then changes the fewest, and then moves them by the fewest days. An order has to put each dinner after those that it draws on, even on nights that have passed. So once a dinner's night has passed without its source, only a shopping list is offered, even for another chain, until the subscriber skips that night too.

### Shopping lists
A list's `items` say what each dinner needs, and show that dinner's night. If a take is `not_enough` and gets some, its item has `"top_up": true` and just the missing grams, which join the leftover. Any other take that's lost is bought whole.

The list's `totals` say what to buy and when, and accepting the list buys those. A total is `{food, grams, night}`. It's the sum of a food's items, top-ups included, on the soonest of their nights. Totals go in the order of their first items. A food has more than one only if an item wouldn't keep from that night, for its own dinner or for one that takes a dish made from it. That item goes in a later total.

### Purchases
Bought food ages from its total's `night` on the list that was accepted, or from its dinner's night while that's earlier. Once the dinner is on such a night and that day has come, the purchase keeps that night for good. Bought food can be lost as `too_old`.

A week's `purchases` say what its coming dinners get from accepted lists. Look at them after each report, move or order, since those can bring the shopping forward. An entry is `{food, grams, night, dinner, top_up}`, and entries go by their dinners' nights, and then in the menu's order.
- A take that's `bought` has an entry with all of its grams. Its `night` is the one that it ages from, even if that has passed.
- A take that's a `leftover`, or is lost as `not_enough`, has a top-up entry if some of its share is topped up. The entry has just the topped-up grams, and its dinner's night.

The service can't tell whether a top-up was really bought, so it shares out a fridge line's own grams first. Those are `set_aside` − `removed`, or else none. So after a find, `purchases` may show a top-up that's already been bought.

### The fridge
A week's `fridge` has a line for each food that's set aside by a dinner that's cooked tonight or earlier, unless the dish lacks an ingredient. Lines go by night, and then in the menu's order. Each has its `dinner` and `food`, and these figures:
- `set_aside`, `topped_up` and `removed` are in grams. They start as the planner's figure, 0 and 0.
- `used` is for dinners whose nights have passed, `reserved` is for coming dinners, and the rest is `spare`. The soonest dinner gets its share first.
- `use_by` is the last date on which it may be eaten, and `reheats_left` is counted before anyone reheats it. Each is for the worst food in it.

### Reports and finds
In a report, `set_aside` is what was really put by, and `removed` is the total that was eaten or binned outside the menu's dinners. Each replaces the last figure.

A report gets 409 `not_in_fridge` if there's no such line now, and 409 `overdrawn` if it would leave less than the line's `used`. That refusal has `grams_over`, which is how far below `used` the report falls. Raise `set_aside` or lower `removed` by that much.

A *find* is a report that adds grams to a line. Grams from a find or a top-up never go to a dinner whose night had passed by then. They go to later dinners, or are `spare`. Skipping a passed night frees its dinner's share, and a later passed dinner may get what there was by its own night. A correction looks the same as a find, so no report can give a passed dinner more. If one ate more than the week says, count the difference as `removed`.

## What's proved
The proofs start from a menu or a week in memory, and end at the meals, fridge, purchases, losses and offers in its reply. They cover the calls that return. The numbers are those of the rules in NOTES.md.

- **Age and reheatings are never reset (1).** A leftover is shown as old and as often reheated as the worst food up its chains. No report or top-up changes a food's age or reheatings.
- **A menu is `valid` (2)** exactly when no take is lost and no more is taken than is set aside. No route publishes a menu without that check.
- **The fridge adds up (2).** Each take gets what it asks for, or all that remains of what there was by its night, soonest first. A published menu's dinners never get more than there is.
- **The right meals are flagged (4).** `losses` has each take that's lost and no other, with a true `reason` and `grams_short`.
- **A skip or a move** takes off or moves only the dinner that it's about, and any that trades places with it. It forgets no purchase, and no night gets two dinners.
- **An offered order (3)** puts each dinner after those that it draws on, except for food that was bought whole. That's checked on every call. If a coming dinner has a loss and any order would pass, the best one is offered.
- **A shopping list (11)** is offered exactly when a coming dinner has a loss. It buys nothing whole that it needn't, and tops up just the missing grams. Its totals add up to its items, and each food has just one if buying the whole list that way would leave no coming dinner with a loss.
- **Accepting an offer (5, 6, 11)** succeeds for just the ids that are on offer, does what that offer shows, and leaves no coming dinner with a loss. It keeps the subscriber's skips and moves, and changes no night that has passed.
- **Bought food never keeps longer (8).** It's shown as lost once it's past its `keep_days`, alone or in another dish. No skip, move or order makes the night that it was bought for later, and that's no later than its dinner's once that day has come.
- **Buying a week's `purchases` (12)** gives each coming dinner with no loss all of its grams in time.
- **A report (10)** is refused just when there's no such line or it would be overdrawn, and `grams_over` is exact. A dinner whose night has passed keeps just the grams and the losses that it had.
- **A week is its owner's (7).** Every route but `/healthz` needs a token, and only reaches the caller's own weeks. It takes a planner or an admin to change a menu or a limit.

## What's taken on trust
- The proofs take people at their word. A planner says what's `cooked_apart` and `reheated`. Bought food is taken to be fresh on the night that `purchases` shows, so food that's bought sooner can be older than the week says. The top-ups that passed dinners used are taken to have been bought.
- They trust the server library to test a caller's role, and to narrow the SQL to the caller's weeks or to drafts. They don't keep out an admin, who can make a token for any account.
- Postgres checks at run time that a published menu has enough and never changes, and that no week follows a draft.

## What's only tested
- **Requests and storage.** Tests cover the SQL, the JSON, the 400s, today's date and the limit on writes. They also cover matching a request's names to a menu and passing the rest to the proved code, pairing each listed menu with its `valid`, and giving nights to purchases that were saved without one.
- **Accounts.** Tests cover finding a token's account and hiding unpublished menus from subscribers. They also check that no count, id or refusal tells others that a week exists.
- **Foods' names (9).** Tests check that no new food differs from another only in case or encoding, even if planners add them at once.
- **Finds (10).** Tests check that later skips never hand a passed dinner grams that came after its night.
- **Totals.** Tests cover their order, and how all of a list's items are divided if any food needs a second trip.
- **Offers' ids.** That an old id can't come to stand for a different offer in the same week rests on a 64-bit hash. Another week's offer may have the same id.
- **The rest of a reply.** Tests cover the wording of a `detail`, and the lists `skipped`, `not_cooked` and `shortages`.
- **Running.** Tests cover requests that race or are retried, the absence of panics, and the time that the largest menu takes.

`stet prove` checks the proofs, and `stet test --scripts` runs the tests. Some of those compare random weeks with a slow, plain model, and one sends generated requests to every route.
