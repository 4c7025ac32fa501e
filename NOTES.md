# Notes

## Rules that must always hold
1. Cooking never spends our drinking water or the emergency reserve, and never leaves us a reserve that goes off sooner. Drawing water to drink and stowing it back in its tank on the same day never leaves more free for cooking than before.
2. A meal is only planned at a sitting where it may be served, and only if its food, water and gas are all there for everyone aboard.
3. A day only counts as complete if we get all three meals and our drinking water.
4. Writing off a flooded locker removes exactly what the records place in it, and nothing else.
5. Every lot is the sum of its records, and is never less than nothing. No record is lost, changed or counted twice.
6. The cook is only sent to a lot for what's in it.
7. Only the skipper changes the arrival dates, the number aboard, the ration or the reserve.
8. Once the skipper is told that an account's token has been ended or replaced, nothing that was issued before signs in as that account. No change is begun with it, even by a request that was already on its way.
9. The ship's clock changes only when the skipper gives a new offset.
10. No new item or locker looks like one that we already have, even if two watches add them at once.
11. Food that's past its date is never planned or taken for cooking.
12. Moving food never changes its date.
13. A request is undone whole or not at all, and never twice, even if two watches try at once. Undoing changes only the lots that the request changed, each by exactly the opposite amount.
14. No stand-in comes before a day of its usual meal, at the same sitting, if the two could simply change places.
15. The cook is never sent to a locker if all that's picked from it could come, with the same dates, from what's left in that day's other lockers.

## Other rules
SPEC.md and README.md give the rest.

### What's set aside
- **The reserve** is an amount of any item, food and gas as well as water, that the skipper sets for the whole ship. It isn't tied to a locker, so after a flood it's made up from what's left: undated first, then the latest dates. That part can't be cooked, even if plenty with an earlier date is aboard. Food that's past its date, or that will be before landfall, still makes up the reserve if nothing else can, and the plan's only warning is to list it in `going_off`.
- **The crew's drinking water** is everyone's daily ration up to and including the *latest* arrival date. Water that hasn't been made yet isn't counted. If there's too little for that, only meals that need no water are planned. A complete day past the latest arrival needs drinking water too, and none drinks the reserve.
- **A day's drinking water** is its ration, less what's been drawn for drinking that day. A draw counts for the day that the ship's clock showed when it was recorded, and never for the next, or for any if there was no voyage yet. What's then stowed in the same tank, or found there as extra by a count, comes off the day's draws, so if it was really new water, up to a day's ration too much is kept until midnight. A draw, stow or count that's been undone is left out, as if it had never been made.
- **Only a take for cooking is refused** for breaking into the reserve or the drinking water, or because food is past its date. No other record or undo is, so the records can always say what really happened.

### Records
- Nothing can be taken, spoiled or moved beyond what the records place in a locker, or in the lot that's named. Count the locker first if there's more in it. Food that's past its date stays aboard until it's recorded out.
- A `use_by` of null is the same as leaving it out, and stowing with `"none"` is stowing undated. Undated food keeps for ever. Water and gas may be named by `"none"`, but a date for them gets 400 on every route. A date is in the years 1 to 9999.
- A record's time, and so the day on which a take for cooking is judged, comes from the database's clock, and the plan goes by the server's. The ship's date is UTC's if there's no voyage.
- A locker that's been written off can be used again, as for what's salvaged. Writing off one that the records show as empty leaves no record, so it overtakes nothing, and if an undo then puts stores back in it, it has to be written off again. A count overtakes earlier requests even if it found no difference.
- One request is later than another if its records have higher ids, whatever the clock said. The oldest records, from before each had its transaction's id, are taken for one request if they have the same account, kind and time, to the microsecond.
- Items and lockers are never renamed or removed, so a wrong name or unit stays, and counts toward the ship's limit for good.
- An item's or a locker's name has 1 to 100 characters once the white space at its ends is dropped, which includes no-break and zero-width spaces. Case goes by Postgres's `lower`, so whether É looks like é depends on the database's locale. An older database's look-alikes can all be used, and a food there called "Water " is a food, so none of it is kept for drinking.

### The plan
- The latest arrival has to be today or within a year. An earliest arrival that has passed counts as today.
- Every day has breakfast, lunch and dinner, and everyone eats the same meal. A meal may stand in at the sittings that it `suits`, and at any where the rotation has it.
- The plan has all of today's sittings until the cook marks them as served. Till then, stores that were already taken for them are counted twice, which errs on the safe side.
- A usual meal keeps its earliest days so that an early arrival spares the crew some swaps, but a stand-in comes early where its food wouldn't keep. Stand-ins take turns as far as the stores allow.
- Each day's food is picked earliest first over the whole ship. Among lots of one date, an item is picked from a locker that's open that day anyway, and otherwise from the one that has least of the item, counting all its lots. Rule 15 outranks that, so a remnant may wait, and be what goes off. The lockers to open are for the meals, and not for drinking water.
- If no one item would give another day by itself, the one that runs out first is one that needs others too. More of a food means more that keeps. If several would do, it's water if there's none to drink, and otherwise the plan leans to what the usual rotation's meals lack. So a ship that lives on biscuit for want of gas is told "gas". If water and gas are both lacking and no one item would help, it's told "water".
- When a search gives up, `complete_days` may be a day or two short, or about 2 to 5% on the largest ship. So the outlook can be `short` when the stores would just do, and a crew that follows a plan with nothing to spare can lose a day of it. `complete_days_at_most` is higher whenever that may be so. Many dates make a search give up sooner, and it may then swap more meals than it had to.
