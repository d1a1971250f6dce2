# Notes

## Open questions
- **Whose limits bind a dish that's made from leftovers?** Each food in it is held to its own limits, counted from when that food was first cooked. So Tuesday's broth is refused once Monday's chicken is past the chicken's limits, or the broth is past the broth's. The chicken's age isn't measured against the broth's limit.
- **Does a skipped night lose its dinner?** The dinner comes off the week, but an offered order may cook it on another night. If the week has no night to spare, that takes another dinner's place.
- **Do changed limits reach weeks that have begun?** Yes, at once, since a limit is usually tightened for safety.

## Rules that must always hold
1. Cooking a leftover into a new dish never resets its age or its count of reheatings.
2. Later meals never use more grams than earlier ones set aside.
3. An offered order always puts each dinner after every dinner it draws on.
4. When I skip or move a night, I'm shown every meal that loses an ingredient, and no other.
5. If I accept an offer, every dinner still to come has all that it needs.
6. An offer never has me cook on a night that I skipped, undoes my move, or changes a night that has passed.
7. Nobody else sees or changes my week, and only planners change menus and limits.
