# Reviews

## 2027-01-09, at 301ced3 (a second look, where the review below didn't go)
**Two bugs found,** both in how a plan is laid out. Neither loses a record or overstates the stores. D is the ship's date.

### Bugs, worst first
**1. Stand-ins come before the usual meal, on a ship with no dates.**
- **Input:** on a new ship, add the foods beans, oats, rice and nuts, in that order. Stow 3,300, 500, 5,400 and 900 g of them, undated, and 100,000 ml of water. Add the eight meals below in order, each serving one, suiting every sitting, and needing no water or gas. The rotation is meal 1 at every sitting. One person drinks 1,000 ml a day, and arrives between D+9 and D+28. Then `GET /plan`.

  | Meal | 1 | 2 | 3 | 4 | 5 | 6 | 7 | 8 |
  |-|-|-|-|-|-|-|-|-|
  | Beans | | | 10 | 110 | 90 | 80 | | |
  | Oats | | 30 | 30 | | | 40 | | |
  | Rice | 170 | | | | | | 160 | |
  | Nuts | | | | | 20 | | | 110 |

- **Right answer:** meal 1's servings come first at each sitting. NOTES.md says "At each sitting, a usual meal keeps its earliest days and its stand-ins come later, so an early arrival spares the crew some swaps". Its one exception is food that wouldn't keep. Nothing here is dated, so the same meals can be served in that order.
- **What it did:** meal 1 is at breakfast on D+7, 10, 13, 19, 21 and 25, at lunch on D+2, 10 and 12, and at dinner on D+2, 5 and 11. Every meal today and tomorrow is a stand-in. A crew that arrives on D+9 has had 26 swaps, where 18 would do. The 29 days and the 12 usual meals are the most there can be, and `complete_days_at_most` is 29 too, so nothing in the reply shows a doubt.
- **How often:** of 599 random undated ships, on 1 of 83 with 20 meals, 5 of 63 with 30, 11 of 83 with 60, and none of 370 with 15 or fewer. The example was shrunk from a larger ship, and a small change to it can hide the bug.

**2. The cook is sent to an extra locker, for food that's in one that's open anyway.**
- **Input:** add lockers A, B and C, and the foods rice and then beans. A has 1,000 of rice. B has 5,000 of rice, 200 of beans and ample water. C has 200 of beans. Nothing is dated. The only meal serves one, takes 100 of each food and no water or gas, and is at every sitting. One person arrives on D. Then `GET /plan`.
- **Right answer:** open B and C, and take the rice from B. The 300 of beans need both of those, and NOTES.md says "Among lots of one date, an item is picked from a locker that's open that day anyway". The locker with least only comes after that.
- **What it did:** it opens A as well, just for the 300 of rice. If beans are added to the items before rice, the same stores give the right answer.

### What else was tried, on the built server
- **Plans:** 501 random ships of 15 to 200 meals, 25 to 360 days and up to 12 dates for each food all got a plan, the slowest in 4.8 s. On about 740 smaller ones, separate code agreed with `usual_rotation_days` and `instead_of`, and found no swap that could simply be put back. README.md's example gives what it says.
- **Two copies of the server on one database,** with six callers making 24,000 requests on the same few lockers. None got a 5xx. Replayed in order of id, every write-off emptied its locker, every count left what was counted, and no lot went negative. A token that was ended on one copy never worked on the other. Paging through 25,883 records, from each copy in turn, gave each once.
- **The database:** a dump and restore, and then a repeated key, an undo and a write-off. Its connections cut between requests. A day-first date style, and a time zone 14 hours from UTC. With 10,800 records from one day, nearly all of two lots, a plan, a take and a write-off each took under 0.1 s.
- **Input:** misspelled and doubled fields, fractions, malformed dates, the ends of the rotation's and the arrivals' ranges, and paging's limits.

### For the owner to decide
Each of these was seen, and the notes allow it or don't cover it. The seven in the review below still stand.

1. **Putting a mistaken draw right by stowing frees drinking water for cooking.** Ten people each drink 3,000 ml a day until D+4, and have just the 150,000 ml for that. A watch records 30,000 drawn for drinking where it was 3,000, and stows the 27,000 back. A take of 27,000 for cooking then gets 201, though the crew still have to drink it. After a count instead, cooking is refused. The service can't tell that stow from new water, so should README.md tell watches to undo or count?
2. **A later `latest_arrival` can take away the whole rotation.** One person drinks 1,000 ml a day, has 20,000 ml and ample rice, and may arrive on D+4. Each meal takes 100 ml. With the latest arrival on D+14 there are 15 complete days, on D+17 there are 6, and on D+19 there are none, and the outlook is `short`. That follows from keeping the drinking water, but the reply doesn't show that the stores would do if the ship is early.
3. **A crew that follows the plan exactly can go from `enough` to `short`.** On 129 undated ships whose complete days just reached the latest arrival, each day's picks were taken and the voyage moved on a day. Three were then told `short`, by one day, though the rest of the last plan could still be cooked. They had 20 or 30 meals, and `complete_days_at_most` showed the doubt.
4. **There's no plan once the ship is overdue.** The day after the latest arrival, `GET /plan` and a take of water for cooking get 409 `stale_arrival`, until the skipper gives new dates.
5. **A day that's lived twice has no meals the second time.** Mark D served through dinner, let the clock reach D+1 at offset 12, and set the offset to −12, as on crossing the date line eastward. It's D again, and the plan lists no meals for it until the cook clears the mark.
6. **Changing a leaked `SKIPPER_TOKEN` doesn't shut out whoever had it.** A skipper's account that was added with it could still set the water's reserve to 0 after the change and a restart. `GET /accounts` lists that account, but doesn't say which have a live token.
7. **An `Idempotency-Key` lasts a day,** which README.md doesn't say. With its stored time put back a day, the same stow under the same key was recorded again.

## 2027-01-09, at 13fd3b8 (after undoing was added)
**No bug found.** D is the ship's date.

### What was tried, on the built server
- **Undoing:** odd ids and bodies, strangers, the cook, repeated and reused keys, draws for drinking on both sides of the ship's midnight, and records written by two older builds, one from before records had a transaction's id.
- **Five callers at once,** for 38,000 random stows, takes, spoils, moves, counts, write-offs and undos. None got a 5xx, every lot was the sum of the replies, and no undo was partial, repeated or overtaken.
- **Restarts:** 16 kills during or just after a write-off or an undo of 600 lots, each followed by a retry with the same key. Each was done once, and whole.
- **Sizes:** up to 1,500 dates of one food, and a write-off and undo of 8,940 lots, which took 8 and 9 s.
- **Plans:** about 400 small ships against a model that tries everything, which agreed on the days and the swaps. About 600 of up to 40 meals, and 800 stocked from a known menu, got no error. On 100 more, today's picks were taken for cooking and then undone, which brought back the same plan. With tonnes to a serving and amounts one gram apart, 2 of 297 small ships had more swaps than they needed.
- **Input:** NUL, surrogates and invisible characters in names, dates at both ends of the range, and each role on a few routes that aren't its own.

### For the owner to decide
Each of these was seen. The spec, the ticket or the notes allow it, but it could hurt a crew.

1. **An undo can put stores back in a flooded locker** (the open question in NOTES.md). Stow 100 of rice in B, spoil all of it, write B off, and undo the spoiling. The write-off gets 201 with no records, the undo gets 201, and B holds 100 of rice. Had B held a gram of anything else, the undo would be `overtaken`.
2. **A count that names no lot doesn't overtake a mistake in a dated one, so the food can be counted twice.** Stow 100 of chicken dated D+1 in A, and spoil it by mistake. One watch counts A's chicken as 100 with no `use_by`, which is accepted as undated, since the records now show nothing dated. Another undoes the spoiling, and gets 201. A then shows 200 where there's 100, and half of it keeps for ever. The ticket only asks for a count of the same lot to overtake. Should one that names no lot overtake all of that item's in the locker?
3. **`runs_out_first` can name something that won't help, when one other thing alone would.** One person drinks 1,000 ml a day and arrives on D+4, with 5,000 ml, 600 g of biscuit and no pasta. The usual meal is 100 g of pasta and 500 ml, and 100 g of biscuit may stand in at any sitting. The plan has 2 days and says "water". With 50 litres more it still has 2, and says "pasta". With 300 g more biscuit instead, it has 3. NOTES.md allows "along with other items", but the reply doesn't say that others are needed. It happened on about 1 in 25 of the small and middling random ships.
4. **Stores that would last can be called too few, with fewer than "dozens of meals".** Of the 800 ships stocked from a known menu, 8 were given a day or two less than that menu fills. All had dates. One had 11 meals, and one with 19 meals and 5% of everything to spare was given 15 days of 16. `complete_days_at_most` showed the doubt each time.
5. **A huge write-off or undo is refused while another watch keeps recording.** With 2,980 lots in A and one stow a second in B, writing A off or undoing that got 503 after 11 to 19 s, all four times. With 5,960 lots, a stow every 3 s was enough, and with 1,490 it happened once. Nothing was recorded, and each went through once the other watch stopped. This is the server library turning away a transaction that keeps conflicting, and it takes an unlikely locker, so it isn't counted as a bug. README.md's times are for a quiet ship.
6. **Some names that look the same are both accepted,** and neither can be removed: "é" as one character and as "e" with a combining accent, or "a b" with one space and with two. Rule 12 only covers case and the white space at the ends.
7. **`GET /healthz` answers 200 with the database stopped,** as README.md says, while `GET /items` gets 503.
