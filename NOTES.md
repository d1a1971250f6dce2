# Notes

## Rules that must always hold
1. Cooking a leftover into a new dish never resets its age or its count of reheatings.
2. Later meals never use more grams than earlier ones set aside, apart from what's bought. My dinners never get more of a leftover than I really have: on every line of the fridge, `set_aside` + `topped_up` = `removed` + `used` + `reserved` + `spare`, and none is negative.
3. An offered order always puts each dinner after every dinner it draws on.
4. When I skip or move a night, I'm shown every meal that loses an ingredient, and no other.
5. If I accept an offer, every dinner still to come has all that it needs, to the gram and within its limits, bought food included.
6. An offer never has me cook on a night that I skipped, undoes my move, or changes a night that has passed.
7. Nobody sees or changes my week without my account's token, and only planners change menus and limits.
8. Moving a dinner, skipping it or accepting an order never makes the food that I bought keep longer, alone or in another dish. It keeps no longer than it would from the night that it was bought for. Once a dinner's day has come, nothing makes the food that I bought for it younger, short of buying it again.
9. No new food differs from another only in case or encoding.
10. No report or top-up makes a leftover younger or less reheated, or changes what a dinner got once its night has passed.
11. For each food, a shopping list's totals add up to just the grams of its items.
12. Accepting a list buys what its totals showed, for the nights that they showed, and nothing else.
13. If I buy what `purchases` shows, on the nights that it shows, each coming dinner with no loss has all of its grams in time.

## Other rules
- `ADMIN_TOKEN` always signs in as account 1. A token that's made for that account works beside it, and doesn't end it.
- An admin may make a token for any account, and so act as its owner.
- Age is counted in whole days. Food that's cooked on Monday and keeps for 3 days may be eaten on Thursday.
- Each food in a dish is held to its own limits, from its own first cooking. So broth that keeps for 2 days may be served with an `age_days` of 3, if the chicken in it keeps that long. Reheatings go the same way.
- A dinner may take a food and set the same food aside as `cooked_apart`, as with a fresh pot of rice.
- Changed limits reach weeks that have begun, at once.
- A chain stays within its week, from Monday to Sunday.
- Names have 1 to 100 characters and are compared exactly. A new one can't have a control character, a mark of direction, or any kind of space at either end.
- A new food that differs from another only in case, or in how an accented letter is encoded, gets 409 `similar_food`. Accents themselves count. Case goes by Unicode's default rules, so "ß" matches "SS", and the Turkish "ı" doesn't match "I".
- An exact name always sets that food's limits, even among twins that were saved earlier. Menus name foods exactly.
- Grams are whole, from 1 to 1,000,000 in a menu and from 0 in a report, and a limit is from 0 to 1,000.
- A menu can only set aside a food that has limits, and can only take what the named dinner sets aside.
- A menu can't be changed or deleted once it has been published. A withdrawn one may be published again, and its weeks carry on.
- Each menu in the list has a `valid`, for every caller, which is what its check would say at that moment. A published menu that has become invalid can still be begun, since its box may have shipped, and its week shows the losses and offers.
- A subscriber has one week for each Monday, and 1,000 in all. A week that's over can't be begun. Its id is a random number, so that it doesn't count other people's weeks.
- The limit on an account's writes counts those that are refused or retried too. Each copy of the server keeps its own count, and a restart clears it.
- A night passes at midnight in the week's time zone. Tonight also counts as passed while its dinner has a report, even one that repeats the planner's figure or whose line has gone. A passed night's dinner counts as cooked, unless the subscriber skips that night, which they may do afterward. Nothing can be moved to or from a night that has passed.
- A move to a night that has a dinner swaps the two. A skipped dinner can only come back to an empty night. A move to a skipped night opens it again.
- An offered order keeps each dinner that the subscriber moved, until they skip it or swap another into its place. It may bring back a skipped dinner, and may use any other coming night that isn't skipped, including one that a move left empty.
- Of the orders that work, the one offered drops the fewest dinners, then changes the fewest, and then moves them by the fewest days. It only drops a dinner to bring back another.
- Rule 3 covers nights that have passed.
- A shopping list buys only what's lost, soonest first, and needn't be the shortest. It counts the shares that its own earlier items free, so a top-up may be less than the loss's `grams_short`, and a take that gets none now may only need a top-up.
- A food may take a second trip, since rule 5 comes first. Each item joins the soonest total of its food from whose night it would keep, for its own dinner and for each coming dinner that takes a dish made from it. If there's none, it begins a new total on its own night. A top-up always goes in its food's first total.
- Bought food counts as first cooked on its total's `night` on the accepted list, or on its dinner's night while that's earlier. Once the dinner is on such a night and that day has come, the purchase keeps that night for good, even if the dinner is moved on the same day. Its own dinner doesn't count as a reheating. Past its food's `keep_days` it's lost as `too_old`, and a list buys it again, in place of the old purchase. A purchase that's still good is in no total, and keeps its night.
- Skipping a dinner and bringing it back keeps its purchases and their nights.
- A week that was saved by an earlier build only knows where its dinners are now, so a purchase doesn't keep an earlier night that its dinner had already left.
- A purchase that was saved without a night counts as bought for the one that its dinner was saved on, or for the planner's if the dinner wasn't being cooked.
- A purchase stands, even if its source comes back. Its dinner no longer draws on the source for it, so an order may then have the soup before the roast.
- A loss on a night that has passed is still shown, but nothing is bought for it.
- A leftover is shared among the takes that are on later nights than its source and weren't bought whole, even those past their limits. They go soonest first, then in the menu's order, and each gets what it asks for or all that remains of what there was by its night.
- A dinner that gets some of a take still makes its dishes. One that gets none lacks the ingredient, even if the take is shown as lost for an older reason, such as `too_old`.
- A top-up joins its leftover, with that leftover's age and reheatings, and is shared like the rest. Its take still draws on its source.
- Skipping a dinner's night forgets the reports and top-ups of what it set aside. A dish that loses its line because it lacks an ingredient keeps them, in case the line comes back.
- A report adds only what it raises `set_aside` − `removed` by. Once tonight counts as passed, its dinner gets none of that. If a skip opens tonight again, its next dinner may get all that there is.
- A week that was saved before finds were dated has all of its grams from the start.
- A figure that's null in a report gets 400. A line's first report, or one that changes a figure, makes the week's offers stale.
- A line's `reheats_left` is negative if a food in it has already been reheated too often.
