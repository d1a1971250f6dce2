# Notes

## Open questions
- **Whose limits bind a dish that's made from leftovers?** Each food in it is held to its own limits, counted from when that food was first cooked. So Tuesday's broth is refused once Monday's chicken is past the chicken's limits, or the broth is past the broth's. The chicken's age isn't measured against the broth's limit.
- **Does a skipped night lose its dinner?** The dinner comes off the week, but an offered order may cook it on another night. If the week has no night to spare, that takes another dinner's place.
- **Do changed limits reach weeks that have begun?** Yes, at once, since a limit is usually tightened for safety.

## Rules that must always hold
1. Cooking a leftover into a new dish never resets its age or its count of reheatings.
2. Later meals never use more grams than earlier ones set aside.
3. An offered order always puts each dinner after every dinner it draws on.
4. When I skip or move a night, I'm shown every meal that loses an ingredient, and no other.
5. If I accept an offer, every dinner still to come has all that it needs.
6. An offer never has me cook on a night that I skipped, undoes my move, or changes a night that has passed.
7. Nobody else sees or changes my week, and only planners change menus and limits.

## Other rules
- `ADMIN_TOKEN` always signs in as account 1. A token that's made for that account works beside it, and doesn't end it.
- Age is counted in whole days. Food that's cooked on Monday and keeps for 3 days may be eaten on Thursday.
- A chain stays within its week, from Monday to Sunday.
- Names have 1 to 100 characters and are compared exactly, so "Rice" isn't "rice". A new one can't have a control character, a mark of direction, or any kind of space at either end.
- Grams are whole, from 1 to 1,000,000, and a limit is from 0 to 1,000.
- A menu can only set aside a food that has limits, and can only take what the named dinner sets aside.
- A menu can't be changed or deleted once it has been published. A withdrawn one may be published again, and its weeks carry on.
- A published menu stays on offer if tighter limits make it invalid. Its check and its weeks then show the losses.
- A subscriber has one week for each Monday, and 1,000 in all. A week that's over can't be begun. Its id is a random number, so that it doesn't count other people's weeks.
- The limit on an account's writes counts those that are refused or retried too. Each copy of the server keeps its own count, and a restart clears it.
- A night passes at midnight in the week's time zone. Its dinner counts as cooked, unless the subscriber skips that night, which they may do afterward. Nothing can be moved to or from a night that has passed.
- A move to a night that has a dinner swaps the two. A skipped dinner can only come back to an empty night. A move to a skipped night opens it again.
- An offered order keeps each dinner that the subscriber moved, until they skip it or swap another into its place. It may use any other coming night that isn't skipped, including one that a move left empty.
- Of the orders that work, the one offered drops the fewest dinners, then changes the fewest, and then moves them by the fewest days. It only drops a dinner to bring back another.
- No order is offered once a dinner's night has passed without a dinner that it draws on, since rule 3 could no longer hold. The shopping list still is.
- A loss on a night that has passed is still shown, but nothing is bought for it.
- A shopping list buys for the soonest loss first. It has no needless item, but a shorter list may exist that replaces a leftover which isn't lost.
- Bought food counts as cooked fresh on its dinner's night. That dinner no longer draws on its source for it, even if the source comes back.
