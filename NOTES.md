# Notes

## Open questions for the owner
SPEC.md is a brief, so these were decided without asking.

- **What is the emergency reserve?** An amount of any item, food and gas as well as water, that the skipper sets for the whole ship. It isn't tied to a locker, so after a flood it's made up from what's left.
- **How much water is "the crew's drinking water"?** Everyone's daily ration up to and including the *latest* arrival date. Water that the watermaker hasn't made yet isn't counted.
- **What if the latest arrival date has passed?** Then nobody knows how much drinking water to keep. There's no plan, and no water may be taken for cooking, until the skipper gives new dates.
- **Should a record ever be refused for breaking into the reserve?** Taking stores *for cooking* is. Taking them for drinking or for any other purpose isn't, so the records can always say what really happened.
- **Which resource "runs out first" if meals can be swapped?** The one that ends the complete days. That's water if there's none to drink. Otherwise, at the first sitting with no meal left, it's what the usual rotation's meals most often lack there. So a ship that lives on biscuit for want of gas is told "gas".

## Rules that must always hold
1. Our drinking water and the emergency reserve are never spent on cooking.
2. A meal is only planned if its food, water and gas are all there for everyone aboard.
3. A day only counts as complete if we get all three meals and our drinking water.
4. Writing off a flooded locker removes exactly what the records place in it, and nothing else.
5. What a locker holds is the sum of its records, and is never less than nothing. No record is lost, changed or counted twice.
6. The cook is only sent to a locker for what's in it.
7. Only the skipper changes the arrival dates, the number aboard, the ration or the reserve.
