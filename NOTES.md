# Notes

## Rules that must always hold
1. Cooking a leftover into a new dish never resets its age or its count of reheatings.
2. Later meals never use more grams than earlier ones set aside, apart from what's bought. My dinners never get more of a leftover than I really have: on every line of the fridge, `set_aside` + `topped_up` = `removed` + `used` + `reserved` + `spare`, and none is negative.
3. An offered order always puts each dinner after every dinner it draws on.
4. When I skip or move a night, I'm shown every meal that loses an ingredient, and no other.
5. If I accept an offer, every dinner still to come has all that it needs, to the gram and within its limits, bought food included.
6. An offer never has me cook on a night that I skipped, undoes my move, or changes a night that has passed.
7. Nobody sees or changes my week without my account's token, and only planners change menus and limits.
8. Moving a dinner, skipping it or accepting an order never makes the food that I bought keep longer, alone or in another dish. It keeps no longer than it would from the night that it was bought for. Once a dinner's day has come, nothing makes the food that I bought for it younger, short of buying it again.
9. No new food differs from another only in case or encoding.
10. No report or top-up makes a leftover younger or less reheated, or changes what a dinner got once its night has passed.
11. For each food, a shopping list's totals add up to just the grams of its items. Accepting the list buys what they showed, for the nights that they showed, and nothing else.
12. If I buy what `purchases` shows, on the nights that it shows, each coming dinner with no loss has all of its grams in time.

## Other rules
These add to SPEC.md and README.md.

### Accounts and names
- `ADMIN_TOKEN` always signs in as account 1. A token that's made for that account works beside it, and doesn't end it.
- The limit on an account's writes counts those that are refused or retried too. Each copy of the server keeps its own count, and a restart clears it.
- Names have 1 to 100 characters and are compared exactly. A new one can't have a control character, a mark of direction, or any kind of space at either end.
- For `similar_food`, accents count, and case goes by Unicode's default rules. So "ß" matches "SS", and the Turkish "ı" doesn't match "I". An exact name always sets that food's limits, even among twins that were saved earlier.

### Limits and menus
- Grams are whole, from 1 to 1,000,000 in a menu and from 0 in a report, where a null gets 400. A limit is from 0 to 1,000.
- Age is counted in whole days, so food that's cooked on Monday and keeps for 3 days may be eaten on Thursday. A chain stays within its week, from Monday to Sunday.
- Each food in a dish is held to its own limits, from its own first cooking. So broth that keeps for 2 days may be served with an `age_days` of 3, if the chicken in it keeps that long. Reheatings go the same way, and a fridge line's `reheats_left` is negative if a food in it is past its limit.
- A menu can only set aside a food that has limits, and can only take what the named dinner sets aside. A dinner may take a food and set the same food aside as `cooked_apart`.
- A menu can't be changed or deleted once it has been published. A withdrawn one may be published again if it's valid, and its weeks carry on either way.
- Changed limits reach menus and weeks at once. A published menu that has become invalid can still be begun, since its box may have shipped, and its week shows the losses and offers.

### Weeks
- A subscriber has one week for each Monday, and 1,000 in all. A week that's over can't be begun. Its id is a random number, so that it doesn't count other people's weeks.
- A night passes at midnight in the week's time zone. Tonight also counts as passed while its dinner has a report, even one that repeats the planner's figure or whose line has gone.
- A passed night's dinner counts as cooked, unless the subscriber skips that night, which they may do afterward. Nothing can be moved to or from such a night. Its losses are still shown, but nothing is bought for them.
- A move to a night that has a dinner swaps the two. A skipped dinner can only come back to an empty night. A move to a skipped night opens it again.
- An offered order keeps each dinner that the subscriber moved, until they skip it or swap another into its place. It may use any other coming night that isn't skipped. It may bring back a skipped dinner, and only drops a dinner to bring back another.

### Shopping
- A shopping list buys only what's lost, soonest first, and needn't be the shortest. It counts the shares that its own earlier items free, so a top-up may be less than the loss's `grams_short`, and a take that gets none now may only need a top-up.
- Each item joins the soonest total of its food from whose night it would keep. If there's none, it begins a new total on its own night. A top-up always goes in its food's first total.
- Bought food counts as freshly cooked, and its own dinner doesn't count as a reheating. A list buys it again only once it's `too_old`, in place of the old purchase.
- A purchase stands, with its night, even if its dinner is skipped and brought back, or its source comes back. Its dinner no longer draws on the source for it, so an order may then have the soup before the roast.

### The fridge
- A leftover is shared among the takes that are on later nights than its source and weren't bought whole, even those past their limits. One dinner's takes go in the menu's order. A take that's topped up still draws on its source.
- A dinner that gets some of a take still makes its dishes. One that gets none lacks the ingredient, even if the take is shown as lost for another reason, such as `too_old`.
- Skipping a dinner's night forgets the reports and top-ups of what it set aside, and a move forgets none. A dish that loses its line because it lacks an ingredient keeps them, in case the line comes back.
- A find adds only what it raises `set_aside` − `removed` by. If a skip opens tonight again, tonight's next dinner may get all that there is.
- A line's first report, or one that changes a figure, makes the week's offers stale.

### Weeks that earlier builds saved
- A purchase that was saved without a night counts as bought for the one that its dinner was saved on, or for the planner's if the dinner wasn't being cooked. No purchase gets back an earlier night that its dinner had already left.
- A line that was saved before finds were dated has all of its grams from the start.
