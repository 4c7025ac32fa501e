# Reviews

## 2027-01-09, at 13fd3b8 (after undoing was added)
**No bug found.** D is the ship's date.

### What was tried, on the built server
- **Undoing:** odd ids and bodies, strangers, the cook, repeated and reused keys, draws for drinking on both sides of the ship's midnight, and records written by two older builds, one from before records had a transaction's id.
- **Five callers at once,** for 38,000 random stows, takes, spoils, moves, counts, write-offs and undos. None got a 5xx, every lot was the sum of the replies, and no undo was partial, repeated or overtaken.
- **Restarts:** 16 kills during or just after a write-off or an undo of 600 lots, each followed by a retry with the same key. Each was done once, and whole.
- **Sizes:** up to 1,500 dates of one food, and a write-off and undo of 8,940 lots, which took 8 and 9 s.
- **Plans:** about 400 small ships against a model that tries everything, which agreed on the days and the swaps. About 600 of up to 40 meals, and 800 stocked from a known menu, got no error. On 100 more, today's picks were taken for cooking and then undone, which brought back the same plan. With tonnes to a serving and amounts one gram apart, 2 of 297 small ships had more swaps than they needed.
- **Input:** NUL, surrogates and invisible characters in names, dates at both ends of the range, and each role on a few routes that aren't its own.

### For the owner to decide
Each of these was seen. The spec, the ticket or the notes allow it, but it could hurt a crew.

1. **An undo can put stores back in a flooded locker** (the open question in NOTES.md). Stow 100 of rice in B, spoil all of it, write B off, and undo the spoiling. The write-off gets 201 with no records, the undo gets 201, and B holds 100 of rice. Had B held a gram of anything else, the undo would be `overtaken`.
2. **A count that names no lot doesn't overtake a mistake in a dated one, so the food can be counted twice.** Stow 100 of chicken dated D+1 in A, and spoil it by mistake. One watch counts A's chicken as 100 with no `use_by`, which is accepted as undated, since the records now show nothing dated. Another undoes the spoiling, and gets 201. A then shows 200 where there's 100, and half of it keeps for ever. The ticket only asks for a count of the same lot to overtake. Should one that names no lot overtake all of that item's in the locker?
3. **`runs_out_first` can name something that won't help, when one other thing alone would.** One person drinks 1,000 ml a day and arrives on D+4, with 5,000 ml, 600 g of biscuit and no pasta. The usual meal is 100 g of pasta and 500 ml, and 100 g of biscuit may stand in at any sitting. The plan has 2 days and says "water". With 50 litres more it still has 2, and says "pasta". With 300 g more biscuit instead, it has 3. NOTES.md allows "along with other items", but the reply doesn't say that others are needed. It happened on about 1 in 25 of the small and middling random ships.
4. **Stores that would last can be called too few, with fewer than "dozens of meals".** Of the 800 ships stocked from a known menu, 8 were given a day or two less than that menu fills. All had dates. One had 11 meals, and one with 19 meals and 5% of everything to spare was given 15 days of 16. `complete_days_at_most` showed the doubt each time.
5. **A huge write-off or undo is refused while another watch keeps recording.** With 2,980 lots in A and one stow a second in B, writing A off or undoing that got 503 after 11 to 19 s, all four times. With 5,960 lots, a stow every 3 s was enough, and with 1,490 it happened once. Nothing was recorded, and each went through once the other watch stopped. This is the server library turning away a transaction that keeps conflicting, and it takes an unlikely locker, so it isn't counted as a bug. README.md's times are for a quiet ship.
6. **Some names that look the same are both accepted,** and neither can be removed: "é" as one character and as "e" with a combining accent, or "a b" with one space and with two. Rule 12 only covers case and the white space at the ends.
7. **`GET /healthz` answers 200 with the database stopped,** as README.md says, while `GET /items` gets 503.
