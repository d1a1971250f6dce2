# Notes

## Open questions
- **Whose limits bind a dish that's made from leftovers?** Each food in it is held to its own limits, counted from when that food was first cooked. So Tuesday's broth is refused once Monday's chicken is past the chicken's limits, or the broth is past the broth's. The chicken's age isn't measured against the broth's limit, so broth that keeps for 2 days is served on Thursday with an `age_days` of 3. The stricter reading would refuse that, and likewise for reheatings.
- **Does a skipped night lose its dinner?** The dinner comes off the week, but an offered order may cook it on another night. If the week has no night to spare, that takes another dinner's place.
- **Do changed limits reach weeks that have begun?** Yes, at once, since a limit is usually tightened for safety.
- **Should a menu that tighter limits make invalid stay on offer?** It does, and its check and its weeks show the losses, but no planner is told. It could be closed to new weeks instead.
- **Does bought food age?** No. It counts as cooked fresh on its dinner's night, even if a move or an offered order puts that off from Tuesday to Saturday. It could age from the night that it was bought for.
- **Can a purchase be undone?** No. Its dinner no longer draws on the source for it, even if the source comes back, so an order may then have the soup before the roast. The source's return could cancel the purchase.
- **May a dinner take chicken, and set chicken aside as `cooked_apart`?** Yes, as a fresh batch, so a planner's slip there would reset its age. That could be refused.
- **Is a night that a move left empty free?** Yes, so an order may put another dinner on it. A subscriber who's out that night has to skip it too. A move could do that for them.
- **Does rule 3 cover nights that have passed?** Yes. Once a dinner's night has passed without a dinner that it draws on, only shopping lists are offered, even for another chain, until the subscriber skips that night too. The rule could cover just the coming dinners.
- **Should a shopping list be the shortest?** It buys only what's lost, soonest first. So it may have broth for two dinners, where replacing the soup's chicken, which is still good, would be one item.
- **Are "Rice" and "rice" one food?** No, and nor are two ways to encode "crème". So limits that are set under another spelling add a food, and leave the first one's as they were. Such a near match could be refused.
- **May an admin act as a subscriber?** They can, by making a token for that account, which ends the subscriber's own. To stop it, tokens would have to reach subscribers some other way.

## Rules that must always hold
1. Cooking a leftover into a new dish never resets its age or its count of reheatings.
2. Later meals never use more grams than earlier ones set aside.
3. An offered order always puts each dinner after every dinner it draws on.
4. When I skip or move a night, I'm shown every meal that loses an ingredient, and no other.
5. If I accept an offer, every dinner still to come has all that it needs.
6. An offer never has me cook on a night that I skipped, undoes my move, or changes a night that has passed.
7. Nobody sees or changes my week without my account's token, and only planners change menus and limits.

## Other rules
- `ADMIN_TOKEN` always signs in as account 1. A token that's made for that account works beside it, and doesn't end it.
- Age is counted in whole days. Food that's cooked on Monday and keeps for 3 days may be eaten on Thursday.
- A chain stays within its week, from Monday to Sunday.
- Names have 1 to 100 characters and are compared exactly. A new one can't have a control character, a mark of direction, or any kind of space at either end.
- Grams are whole, from 1 to 1,000,000, and a limit is from 0 to 1,000.
- A menu can only set aside a food that has limits, and can only take what the named dinner sets aside.
- A menu can't be changed or deleted once it has been published. A withdrawn one may be published again, and its weeks carry on.
- A subscriber has one week for each Monday, and 1,000 in all. A week that's over can't be begun. Its id is a random number, so that it doesn't count other people's weeks.
- The limit on an account's writes counts those that are refused or retried too. Each copy of the server keeps its own count, and a restart clears it.
- A night passes at midnight in the week's time zone. Its dinner counts as cooked, unless the subscriber skips that night, which they may do afterward. Nothing can be moved to or from a night that has passed.
- A move to a night that has a dinner swaps the two. A skipped dinner can only come back to an empty night. A move to a skipped night opens it again.
- An offered order keeps each dinner that the subscriber moved, until they skip it or swap another into its place. It may use any other coming night that isn't skipped.
- Of the orders that work, the one offered drops the fewest dinners, then changes the fewest, and then moves them by the fewest days. It only drops a dinner to bring back another.
- A loss on a night that has passed is still shown, but nothing is bought for it.
