# Reviews

## 2027-01-08, at c461d04
**No bug found.**

### What I tried
All of it went through the running server, on Postgres.
- 36,000 random skips, moves, reports, changes of limits and acceptances, on 1,200 random menus. The meals, fridge, losses, items and totals all matched a separate model of the rules. The weeks were in the future, or on their Friday or Saturday. I couldn't set the clock, so no week crossed a midnight.
- Odd names, time zones, dates, JSON and page cursors, and README.md's example.
- No token, a bad one, another subscriber, a planner and the admin, on each route of someone's week.
- Repeats with and without an `idempotency-key`. Up to 48 callers at once, who skipped, accepted, began weeks and added twin foods. The limits of 1,000 weeks and 2,000 writes.
- `kill -9` under load, and a restart. Every acceptance that had been answered was still there.
- A menu of seven dinners and 140 portions, which no order mends. Each reply took under 50 ms.

### For the owner to decide
The program follows README.md and NOTES.md in each of these, but a user could be hurt. I saw each one, and the worst come first. Chicken and rice keep for 3 days, and broth for 4. Unless it says otherwise, Monday's Roast sets aside 700 g of chicken. Tuesday's Soup takes 400 g, and sets aside 900 g of broth. Wednesday's Tacos take 300 g of chicken, and Thursday's Risotto takes 750 g of broth.

1. **Shopping early isn't noticed.** With just Roast on Wednesday, Soup on Thursday and Tacos on Friday, skip Wednesday and accept the total of 700 g for Thursday. Move Soup to Monday, and Tacos to Sunday. Nothing is lost. But someone who still makes one trip must now go by Monday, and serves 6-day-old chicken on Sunday. Should a move bring the whole total's night forward?
2. **An accepted list can't be seen again.** Skip Monday, and accept. Both takes say `bought`, and no reply gives the total or its night any more, though the chicken ages from that night. So nothing warns of case 1. Should a week show its purchases?
3. **Chicken that turns up goes to a dinner that has passed.** Roast is on Thursday, Soup on Friday, Tacos on Saturday and Risotto on Sunday. Report 0 g of chicken, and let Soup's night pass without any (I closed it by a report on rice that it cooks apart). Then find 300 g, and report that. It all counts as `used` by Soup, and Tacos are still told to buy 300 g. The fridge also gains 900 g of broth that wasn't made, and Risotto's broth leaves the losses and the list. Should a dinner that has passed keep just what it had?
4. **A published menu that has become invalid can be begun.** Set chicken's `keep_days` to 0, and begin the week. All three takes are `too_old` from the start, and the subscriber is told to buy them all.
5. **Skipping a night that has passed can't be undone.** With the nights of case 3, on Friday, report 350 g of chicken, accept the list, report on the broth, and then skip Thursday by mistake. The chicken's report and its 50 g top-up are forgotten, the broth leaves the fridge, and moving Roast back gets `night_passed`.
6. **A dinner that was cooked with the subscriber's own food can't be recorded.** With just Roast on Wednesday, Soup on Thursday and Risotto on Saturday, skip Wednesday on Friday. A report on the broth that was made anyway gets `not_in_fridge`, and the list buys broth.
7. **A food can have two totals,** though the ticket asks for one trip. Move Tacos to Saturday, and skip Monday: chicken is 400 g on Tuesday, and 300 g on Saturday. This is the open question in NOTES.md. One trip would have the Tacos' chicken a day past its limit.
8. **One missed dinner stops orders for every chain.** The menu has just Roast, Soup, and a Pilaf on Friday that sets aside rice for Saturday's dinner. On Friday, skip Monday and Friday. No order is offered until Tuesday's Soup is skipped too, and the reply doesn't say so.
9. **Foods that look the same can have different limits.** "olive oil" is accepted both with a plain space and with a no-break space. So is "chicken" with a soft hyphen or a zero-width space in it. Rule 9 only covers case and encoding.
10. **A purchase stands when its source comes back.** Skip Monday, accept the list, and move Roast back to Monday. Both takes stay `bought`, and no dinner takes the Roast's 700 g, even if the subscriber hasn't been to the shop yet.
