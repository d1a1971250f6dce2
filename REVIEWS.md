# Reviews
The owner has answered these. Cases 2, 3 and 11 to 14 were mended after the second review, and the other choices stay as they are.

## 2027-01-08, at c461d04
**No bug found.**

### What I tried
All of it went through the running server, on Postgres.
- 36,000 random skips, moves, reports, changes of limits and acceptances, on 1,200 random menus. The meals, fridge, losses, items and totals all matched a separate model of the rules. The weeks were in the future, or on their Friday or Saturday. I couldn't set the clock, so no week crossed a midnight.
- Odd names, time zones, dates, JSON and page cursors, and README.md's example.
- No token, a bad one, another subscriber, a planner and the admin, on each route of someone's week.
- Repeats with and without an `idempotency-key`. Up to 48 callers at once, who skipped, accepted, began weeks and added twin foods. The limits of 1,000 weeks and 2,000 writes.
- `kill -9` under load, and a restart. Every acceptance that had been answered was still there.
- A menu of seven dinners and 140 portions, which no order mends. Each reply took under 50 ms.

### For the owner to decide
The program follows README.md and NOTES.md in each of these, but a user could be hurt. I saw each one, and the worst come first. Chicken and rice keep for 3 days, and broth for 4. Unless it says otherwise, Monday's Roast sets aside 700 g of chicken. Tuesday's Soup takes 400 g, and sets aside 900 g of broth. Wednesday's Tacos take 300 g of chicken, and Thursday's Risotto takes 750 g of broth.

1. **Shopping early isn't noticed.** With just Roast on Wednesday, Soup on Thursday and Tacos on Friday, skip Wednesday and accept the total of 700 g for Thursday. Move Soup to Monday, and Tacos to Sunday. Nothing is lost. But someone who still makes one trip must now go by Monday, and serves 6-day-old chicken on Sunday. Should a move bring the whole total's night forward?
2. **An accepted list can't be seen again.** Skip Monday, and accept. Both takes say `bought`, and no reply gives the total or its night any more, though the chicken ages from that night. So nothing warns of case 1. Should a week show its purchases?
3. **Chicken that turns up goes to a dinner that has passed.** Roast is on Thursday, Soup on Friday, Tacos on Saturday and Risotto on Sunday. Report 0 g of chicken, and let Soup's night pass without any (I closed it by a report on rice that it cooks apart). Then find 300 g, and report that. It all counts as `used` by Soup, and Tacos are still told to buy 300 g. The fridge also gains 900 g of broth that wasn't made, and Risotto's broth leaves the losses and the list. Should a dinner that has passed keep just what it had?
4. **A published menu that has become invalid can be begun.** Set chicken's `keep_days` to 0, and begin the week. All three takes are `too_old` from the start, and the subscriber is told to buy them all.
5. **Skipping a night that has passed can't be undone.** With the nights of case 3, on Friday, report 350 g of chicken, accept the list, report on the broth, and then skip Thursday by mistake. The chicken's report and its 50 g top-up are forgotten, the broth leaves the fridge, and moving Roast back gets `night_passed`.
6. **A dinner that was cooked with the subscriber's own food can't be recorded.** With just Roast on Wednesday, Soup on Thursday and Risotto on Saturday, skip Wednesday on Friday. A report on the broth that was made anyway gets `not_in_fridge`, and the list buys broth.
7. **A food can have two totals,** though the ticket asks for one trip. Move Tacos to Saturday, and skip Monday: chicken is 400 g on Tuesday, and 300 g on Saturday. This is the open question in NOTES.md. One trip would have the Tacos' chicken a day past its limit.
8. **One missed dinner stops orders for every chain.** The menu has just Roast, Soup, and a Pilaf on Friday that sets aside rice for Saturday's dinner. On Friday, skip Monday and Friday. No order is offered until Tuesday's Soup is skipped too, and the reply doesn't say so.
9. **Foods that look the same can have different limits.** "olive oil" is accepted both with a plain space and with a no-break space. So is "chicken" with a soft hyphen or a zero-width space in it. Rule 9 only covers case and encoding.
10. **A purchase stands when its source comes back.** Skip Monday, accept the list, and move Roast back to Monday. Both takes stay `bought`, and no dinner takes the Roast's 700 g, even if the subscriber hasn't been to the shop yet.

## 2027-01-08, a second review, at 3f156fb
**No bug found.** Case 11 comes closest, since two of the owner's rules disagree there.

### What I tried
I looked where the first review didn't. All of it went through the server, on Postgres.
- **Midnight.** Four weeks crossed a real one in Shanghai, with offers open. The offers that it changed went stale, and an order that it left alone was still accepted. On a test's clock, a night passed at midnight in six zones, five of them as their clocks changed, and the weeks still opened 400 days later. Each of 598 zones gave the right day.
- **Upgrades.** The builds at 11e9d50, e5d5dd7, abcab0f and 37b913c each saved 300 random weeks. Two copies of this build then started at once on each database. Every week kept its nights, skips, purchases and fridge, and none got a 5xx while old and new builds took turns at it.
- **Two copies of the server.** Planners raced to replace, publish and delete 300 drafts as weeks were begun from them. 100 subscribers wrote at once, 8 planners saved the largest menus at once, and one account's token was replaced 32 times, 16 at once.
- **A failing database.** I cut its connections 539 times, some as it committed, and retried each write under its `idempotency-key`. No menu, week, report or top-up was lost or doubled.
- **Names that look like SQL or JSON,** such as `NULL`, `a,b` and `{x}`, from a food through to an accepted total, and paged one at a time. Misspelled fields are refused.
- **The slowest weeks that I could build,** and 17,000 random steps on menus of 140 portions. The worst reply took 55 ms.

### For the owner to decide
These are new, and go on from the ten above. The program follows NOTES.md in each, I saw each one, and the worst come first. Limits and grams are as above, and each menu has just the dinners that are named.

11. **A top-up feeds a dinner before the night to buy it.** Roast is on Thursday, Soup on Saturday and Tacos on Sunday. On Friday, report `set_aside` 500, and accept the total of 200 g for Sunday. Then report `removed` 200. Only Tacos are shown as short, and the list says 200 g for Sunday again. Accept it, and nothing is lost. But someone who shops when the totals say has 300 g on Saturday, and Soup needs 400. The tickets say that a top-up is shared like the rest once it's accepted, but also that `night` is when to buy it, and that an accepted offer leaves no dinner short (rule 5). Should a top-up only count from its total's night?
12. **Bought food gets younger when a night that has passed is skipped.** Roast is on Monday and Tacos on Thursday. On Monday, skip Monday, accept the total of 300 g for Thursday, and move Tacos to Monday, so the chicken is needed that day. On Tuesday, skip Monday again, and move Tacos to Sunday. Their chicken is `bought` and nothing is lost, though it would be 6 days old. Unlike case 1, this takes just one item. Should a purchase keep the earlier night once that has passed?
13. **An order can put a dinner before its shopping, and doesn't say so.** Roast is on Monday and Tacos on Thursday, and Tuesday's Pilaf sets aside broth for Wednesday's Stew. Skip Monday, and accept the chicken for Thursday. Skip Friday, Saturday and Sunday, and move Pilaf to Wednesday. The order puts Tacos on Tuesday, and accepting it shows no loss and no list. Should an order say what has to be bought sooner?
14. **A true report is refused once a dinner has passed.** Roast is on Wednesday, Soup on Thursday and Tacos on Saturday. On Friday, report that Roast set aside 350 g. That gets `overdrawn`, as the fridge's ticket asks, so Tacos keep 300 g that don't exist. The subscriber has to report 400 g to be told to buy any. Should the refusal give that figure?
15. **A gram of chicken makes all of the broth.** With the nights of case 3, on Friday, report `set_aside` 1. Soup is short, but the fridge has its 900 g of broth, and Risotto loses nothing. With 0 g there's no broth. Should a dish warn that its dinner was short?
16. **One wrong `cooked_apart` resets an age.** Monday's Roast feeds Thursday's Pie, which sets aside chicken as `cooked_apart` for Sunday's Tacos. The menu is valid, and says 3 days, where the Roast's chicken would be 6. The owner has allowed this for a fresh pot of rice. Should the check point it out when a dinner takes the same food?
