# Notes

## Open questions for the owner
None.

## Rules that must always hold
1. Our drinking water and the emergency reserve are never spent on cooking.
2. A meal is only planned if its food, water and gas are all there for everyone aboard.
3. A day only counts as complete if we get all three meals and our drinking water.
4. Writing off a flooded locker removes exactly what the records place in it, and nothing else.
5. Every lot is the sum of its records, and is never less than nothing. No record is lost, changed or counted twice.
6. The cook is only sent to a lot for what's in it.
7. Only the skipper changes the arrival dates, the number aboard, the ration or the reserve.
8. A meal is only planned at a sitting where it may be served.
9. Once a token has been ended or replaced, no change is begun with it, even by a request that was already on its way.
10. The ship's clock changes only when the skipper gives a new offset.
11. Once the skipper is told that an account's token has ended, nothing that was issued before signs in as that account.
12. No new item or locker looks like one that we already have, even if two watches add them at once.
13. Food that's past its date is never planned or taken for cooking.
14. Cooking never leaves us a reserve that's smaller, or that goes off sooner.
15. Moving food never changes its date.
16. A request is undone whole or not at all, and never twice, even if two watches try at once.
17. Undoing changes only the lots that the request changed, each by exactly the opposite amount.
18. Drawing water to drink and stowing it back in its tank on the same day never leaves more free for cooking than before.
19. No stand-in comes before a day of its usual meal, at the same sitting, if the two could simply change places.
20. The cook is never sent to a locker if all that's picked from it could come, with the same dates, from what's left in that day's other lockers.

## Other rules
- The emergency reserve is an amount of any item, food and gas as well as water, that the skipper sets for the whole ship. It isn't tied to a locker, so after a flood it's made up from what's left.
- A food's reserve is whatever keeps longest in the whole ship: undated first, then the latest dates. Neither the plan nor a take for cooking may use that part, even if plenty with an earlier date is aboard.
- Food that's past its date, or that will be before landfall, still makes up the reserve if nothing else can. The plan lists it in `going_off`, and gives no other warning.
- Food is good through its `use_by` date by the ship's clock, which is UTC if there's no voyage. Undated food keeps for ever. Food that's past its date stays aboard until it's recorded out, and any take but one for cooking may have it.
- A `use_by` of null is the same as leaving it out. Stowing with `"none"` is stowing undated. Water and gas may be named by `"none"`, but a date for them gets 400 on every route. A date is in the years 1 to 9999.
- The crew's drinking water is everyone's daily ration up to and including the *latest* arrival date. Water that the watermaker hasn't made yet isn't counted.
- Once the latest arrival date has passed, there's no plan, and no water may be taken for cooking, until the skipper gives new dates.
- Water that's stowed in a tank after a draw from it today, or that a count then finds there as extra, is taken off today's draws, and is kept for drinking again. If it was really new water, up to a day's ration too much is kept until midnight.
- Only a take *for cooking* is refused for breaking into the reserve or the drinking water. One for drinking or for any other purpose isn't, so the records can always say what really happened.
- The resource that runs out first is the one that ends the complete days. If more of some one item would give another day by itself, it's such an item. Only if none would is it one that needs others too. More of a food means more that keeps. If several would do, it's water if there's none to drink, and otherwise the plan leans to what the usual rotation's meals lack. So a ship that lives on biscuit for want of gas is told "gas". If water and gas are both lacking and no one item would help, it's told "water".
- With dozens of meals the search may give up, and `complete_days` is then a day or two short, or about 2 to 5% on the largest ship. So the outlook can be `short` when the stores would just do, and a crew that follows a plan with nothing to spare can lose a day of it. `complete_days_at_most` is higher whenever that may be so. Many dates make the search give up sooner, and it may then swap more meals than it had to. On the largest ship with dates, `complete_days_at_most` can be far too hopeful.
- Food and cooking water are scaled to the number aboard and rounded up. Gas is counted for each batch that's begun.
- Every day has breakfast, lunch and dinner, and everyone eats the same meal. A meal may stand in at the sittings that it `suits`, and at any where the rotation has it.
- If the water won't cover drinking until the latest arrival, only meals that need no water are planned. A day past the latest arrival needs drinking water too, and no complete day drinks the reserve.
- Water that's recorded as taken for drinking today counts toward today's ration, and never toward tomorrow's. Its day is the one that the ship's clock showed when it was recorded, so water that's drawn before there's a voyage counts toward no ration.
- Once a draw for drinking, a stow or a count has been undone, the day's drinking water is worked out as if it had never been made. So undoing today's draw sets that water aside again, and undoing yesterday's leaves today's ration alone.
- A record's time, and so the day on which a take for cooking is judged, comes from the database's clock. The plan goes by the server's.
- The plan has all of today's sittings until the cook marks them as served. Till then, stores that were already taken for them are counted twice, which errs on the safe side.
- At each sitting, a usual meal keeps its earliest days and its stand-ins come later, so an early arrival spares the crew some swaps. But a stand-in comes early where its food wouldn't keep. Stand-ins take turns as far as the stores allow.
- Each day's food is picked earliest first over the whole ship, from what's good that day. Among lots of one date, an item is picked from a locker that's open that day anyway, and otherwise from the one that has least of the item, counting all its lots. But a locker isn't opened just to finish a remnant, if a fuller one has to be opened too and has enough of that date. So the remnant waits, and may be what goes off. The lockers to open are for the meals, and not for drinking water.
- Nothing can be taken, spoiled or moved beyond what the records place in a locker, or in the lot that's named. Count the locker first if there's more in it.
- An undo isn't refused for breaking into the reserve or the drinking water, or for putting back food that's past its date. A count overtakes earlier requests even if it found no difference.
- One request is later than another if its records have higher ids, whatever the clock said. The oldest records, from before each had its transaction's id, are taken for one request if they have the same account, kind and time, to the microsecond.
- A locker that's been written off can be used again, as for what's salvaged.
- Writing off a locker that the records show as empty leaves no record, so it overtakes nothing. If an undo then puts stores back in it, it has to be written off again.
- The latest arrival has to be today or within a year. An earliest arrival that has passed counts as today.
- A meal can't be removed while it's in the rotation. A locker holds at most 1,000,000,000 of an item, in all its lots together.
- Account 1 signs in by `SKIPPER_TOKEN` alone, and only changing that setting ends it. That ends no other account's token, even one that was handed out with it.
- Items and lockers are never renamed or removed, so a wrong name or unit stays, and counts toward the 300 items or 200 lockers for good.
- Two names look alike if they differ only by case, or by white space at either end. That includes no-break and zero-width spaces. Case goes by Postgres's `lower`, so whether É looks like é depends on the database's locale.
- A new item's or locker's name has 1 to 100 characters once the white space at its ends is dropped. Meals' and accounts' names are kept as they're typed.
- Items and lockers that already look alike keep their names, records and stock, and can still be used. An old food called "Water " is still a food, so none of it is kept for drinking.
