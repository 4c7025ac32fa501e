# Stores Until Landfall

An onboard HTTP service, on Postgres, that tracks a training ship's food, water and cooking gas together. Watch leaders record what goes in and out of each locker, and the skipper keeps the range of arrival dates up to date. The cook gets the number of complete days that the stores support, a revised meal rotation, the lockers to open, the resource that will run out first and the food that will go off. NOTES.md has the rules, and the decisions that SPEC.md left open.

## Running it
Postgres 14 or later has to be installed.

    stet build
    export SKIPPER_TOKEN=$(openssl rand -hex 16)
    kit/bin/with-database tmp/main &

That serves http://127.0.0.1:8080 on a development database. Aboard, set `DATABASE_URL` to the ship's Postgres and run the program directly. `HOST` and `PORT` say where it listens, and `HOSTS` lists the names that it answers to. `GET /healthz` needs no token, and only shows that the server is up. It doesn't check the database, so it answers 200 while that's down.

Stop a build from before undoing before you start this one. It can't start again on the upgraded database, since it can't read an `undone` record, and would take water for drunk after its draw was undone.

Here twelve people have ten days to go, with plenty of rice and too little gas:

    api() { curl -s -X "$1" "127.0.0.1:8080$2" -H "Authorization: Bearer $SKIPPER_TOKEN" ${3:+--json "$3"}; echo; }
    day() { date -u -d "+$1 days" +%F; }

    api POST /lockers '{"name": "Tank"}'
    api POST /lockers '{"name": "Gas locker"}'
    api POST /lockers '{"name": "Forepeak"}'
    api POST /items '{"name": "Rice", "unit": "g"}'
    api POST /items '{"name": "Biscuit", "unit": "g"}'
    api POST /lockers/1/water-made '{"amount": 700000}'
    api POST /lockers/2/stow '{"item_id": 2, "amount": 4000}'
    api POST /lockers/3/stow '{"item_id": 3, "amount": 80000}'
    api POST /lockers/3/stow '{"item_id": 4, "amount": 20000}'
    api PUT /items/1/reserve '{"amount": 100000}'
    api POST /meals '{"name": "Boiled rice", "suits": [], "serves": 12, "water_ml": 3000, "gas_g": 180, "foods": [{"item_id": 3, "amount": 1200}]}'
    api POST /meals '{"name": "Dry biscuit", "suits": ["breakfast", "lunch"], "serves": 1, "water_ml": 0, "gas_g": 0, "foods": [{"item_id": 4, "amount": 150}]}'
    api PUT /rotation '{"starts_on": "'$(day 0)'", "days": [{"breakfast": 1, "lunch": 1, "dinner": 1}]}'
    api PUT /voyage '{"people": 12, "drinking_ml_per_person": 3000, "earliest_arrival": "'$(day 6)'", "latest_arrival": "'$(day 9)'"}'
    api GET /plan

The usual rotation would last 7 days. The plan finds 11, says that gas runs out first, and swaps eight meals for biscuit so that the gas lasts until the latest arrival.

## Routes
Amounts are whole numbers of an item's unit, which is `g`, `ml` or `piece`. Item 1 is water, in ml, and item 2 is gas, in g. A new item's or locker's name loses the white space at either end, and gets 409 `name_taken` if it differs from another's only by case or by such white space. Every route below takes a bearer token. The skipper may call all of them, and anyone may read. A write that's sent again with the same `Idempotency-Key` header is only done once, except that handing out or ending a token is done each time.

| Who | Route | Body |
|-|-|-|
| Skipper | `POST /accounts` | `name`, and a `role` of `skipper`, `watch_leader` or `cook` |
| | `POST /accounts/:id/token`, `DELETE` the same | None. These hand out a new token, or end the last. Account 1 gets 409 `token_is_a_setting`: change `SKIPPER_TOKEN` and restart instead |
| | `PUT /voyage` | `people`, `drinking_ml_per_person` a day, `earliest_arrival`, `latest_arrival`, and optionally `utc_offset_hours` to set the ship's clock. If that's left out, the clock stays as it is, which is UTC on a new ship |
| | `PUT /voyage/arrival` | `earliest`, `latest` |
| | `PUT /items/:id/reserve` | `amount` |
| Watch leader | `POST /lockers` | `name`. A tank is a locker too |
| | `POST /lockers/:id/stow`, `…/spoil` | `item_id`, `amount`. Any record may have a `note`, and one of food a `use_by` (see Lots) |
| | `POST /lockers/:id/take` | The same, and a `purpose` of `cooking`, `drinking` or `other` |
| | `POST /lockers/:id/move` | The same, and `to_locker_id` in place of a purpose |
| | `POST /lockers/:id/water-made` | `amount` |
| | `POST /lockers/:id/count` | `item_id`, and the `amount` that's really there |
| | `POST /lockers/:id/write-off` | `{}`, or a `note` |
| | `POST /entries/:id/undo` | The same (see Undoing) |
| Cook | `POST /meals`, `PUT /meals/:id`, `DELETE /meals/:id` | `name`, the sittings that it `suits` as a stand-in, how many a batch `serves`, and a batch's `water_ml`, `gas_g` and `foods` |
| | `PUT /rotation` | `starts_on`, and `days`, each with the ids of a `breakfast`, a `lunch` and a `dinner` |
| | `PUT /served` | Today's `date`, and the sitting `through` which its stores have been taken, or null |
| Anyone aboard | `POST /items` | A food's `name` and `unit` |
| | `GET /plan`, `/voyage`, `/rotation`, `/meals`, `/items`, `/lockers`, `/lockers/:id` | |
| | `GET /entries`, `/accounts` | These are paged by `limit` and `after`. Entries can be narrowed by `locker_id` and `item_id` |

### Lots
Food may be stowed with a `use_by` date, even a past one, and is good through that date by the ship's clock. A lot is all of an item in one locker with the same date, or with none. "Earliest first" puts undated last. Each item in a locker shows its total `amount`, and its `lots` earliest first. Each record and each of the plan's picks is of one lot. Replies leave `use_by` out for undated stock.

- A take, spoil, move or count may name a lot by `use_by`, with `"none"` for the undated one, and then touches only that lot.
- Otherwise a take, spoil or move goes earliest first within the locker. It makes records for each lot, or is refused whole. Moved food keeps its date.
- A count that names no lot gets 409 `which_lot` if the locker holds any of that item with a date. To correct a date, count the wrong lot as 0, and then count the right one.
- A take for cooking passes over food that's past its date. It gets 409 `not_enough` if the amount isn't there at all, else `past_use_by` if too little of it is good, else `set_aside` if it breaks into the reserve, which is whatever keeps longest in the whole ship.

### Putting drinking water back
Water that's stowed in a tank after a draw for drinking from it on the same day comes off that day's draws, so it's kept for drinking again. The service can't know where stowed water came from, and goes by the tank alone. **Water that's recorded as made, or stowed in another locker, counts as new water,** and may be cooked with even if it was really left over from a draw. So stow what's left over in the tank that it came from, on the same day, and record new water as made.

### Undoing
An undo takes back the whole request that made a record, whoever sent it and however long ago: every lot of a take or a write-off, and both ends of a move. Any of its records may be named. For each of them, in order, it adds one of kind `undone`, with the same locker, item and `use_by`, the opposite `change`, and the original's id as `undoes`. Other kinds leave `undoes` out. The originals stay as they are, and so do the sittings that are marked as served.

The reply is 201 with the new `entries`, or 404 for an unknown id, or else 409 with the first of these that applies:

| Code | Why |
|-|-|
| `cannot_undo` | The record is itself of kind `undone` |
| `already_undone` | Its request has been undone |
| `overtaken` | A later request has recorded a count of one of its lots, or a write-off in one of its lockers, and that hasn't been undone. A count with no date, whether it names `"none"` or no lot, does so for every lot of that item in that locker |
| `not_enough` | A lot no longer holds what would come out of it. Other lots don't make up for that |
| `too_much` | A locker would go over its limit |

### The plan
A meal uses only food that's good on the day it's served. A plan has these fields. Each count of days includes today.

| Field | Meaning |
|-|-|
| `complete_days` | How many days have three meals and drinking water for everyone, if meals are swapped as freely as need be from today |
| `complete_days_at_most` | The same, unless the search gave up before it could rule out more. With dozens of meals it's often a few days higher, and with hundreds of dates as well it can be much higher |
| `usual_rotation_days` | How many there are with no swap |
| `days_to_earliest_arrival`, `days_to_latest_arrival`, `outlook` | The outlook is `enough`, `enough_if_early` or `short` |
| `runs_out_first`, `first_short_day` | What ends the complete days, and when. It's an item that would give another day by itself, if any one would. They're null if the stores last 366 days |
| `rotation` | Each day's `meals` and the `lockers` to open for them, until the latest arrival or the last complete day. A stand-in says what it's served `instead_of` |
| `going_off` | Each lot dated before the latest arrival that has something left after the rotation's picks, with its `locker_id`, `item_id`, `name`, `use_by` and the `amount` left. They're in order of date, locker and item |

## What's proved, and what isn't
The rules are numbered as in NOTES.md.

**Proved** of every plan, from the records as they were read to the value that's sent as JSON (`plan_for` in src/plan.stet):
- The rotation has every day until the latest arrival or the last complete day. Each sitting that's still to come has one meal, which may be served at that sitting (rules 2 and 3).
- What the cook is told to take on a day is exactly what that day's meals need, of water, of gas and of each food. Food and water are scaled to everyone aboard and rounded up, and gas is one batch's for each batch that's begun (rule 2).
- The cook is only sent to real lockers, and over all the days no lot gives more than the records place in it (rule 6).
- The days run on from the ship's date, and no pick is from a lot that's past its date on its day (rule 11).
- Taking all that's listed never breaks into the reserve, or the water that the crew will drink until the latest arrival. On any date, as much of the reserve is still good as if nothing had been cooked (rule 1).
- `complete_days` and `usual_rotation_days` are never more than the stores support. Some choice of meals fills that many days with food that's still good, without using the reserve, and leaves each day its drinking water (rule 3).
- The outlook is `enough` just when the complete days reach the latest arrival.

That's proved of any plan that's given, but not that it's the best: one with too few days would meet all of these. The searches that choose the meals aren't proved. Each day that they propose is checked on every call (src/menu.stet), and that check is proved to pass just the days that keep to the rules. If a search broke one, the request would get a 500.

**Proved** of the records:
- Two sums are right: how much water the crew still has to drink, and how much of an item is left for cooking after that and the reserve (src/supply.stet). That a take for cooking keeps to them isn't proved, but the database checks it.
- A write-off asks only for records of kind `written_off`, in the locker that was named. An undo asks only for records of kind `undone` (src/movements.stet). Which lots and amounts they record isn't proved, but the database checks it.

**Checked each time that records are read for a plan,** since the proofs start from it: water and gas are among the items, and so is each food of each meal. No meal lists an item twice, and no two items, meals or lockers share an id. Each item's lots add up to what's aboard.

**Checked by the database at every commit,** whichever route writes (src/database.stet). It only sees the records that are made, so a request that recorded nothing would pass:
- A take for cooking leaves the reserve and the drinking water whole. The database works those out for itself, and stamps each record with the ship's date to do so. It doesn't take water for drunk if it was stowed back in its tank that day (rule 1).
- A take for cooking is from a lot that isn't past its date, and leaves at least the reserve in lots that keep as long as that one (rules 1 and 11).
- What a transaction moves out of a lot goes into lots of the same item and date (rule 12). Only food has a date.
- A write-off leaves its locker empty, and its transaction records nothing else, there or in any other locker (rule 4).
- Each lot is the sum of its records and is never negative, and no record is changed or deleted (rule 5). A record's kind has to fit its item and its direction.
- A transaction that undoes a record has the opposite of each of that request's records, in the same lot and the same order, and records nothing else. No record is undone twice, and no undo is undone (rule 13).
- Account 1 has no stored token (rule 8).
- No new item's or locker's name looks like another's (rule 10).

A search over generated requests fails if a route runs into one of these and answers 500.

**Only tested:**
- Reading the records for a plan or a take: the amounts, the lots' dates, the reserves, the recipes, the number aboard and their ration, the ship's date, the days to go, the water drawn today and the sittings that are over. That each route records what it was sent, and that a take which keeps to the rules is accepted. For the stores and the voyage, the server is compared with a plain model over runs of generated requests (src/server_model.tests).
- Which lots a request touches, and which refusal it gets. That the plan picks earliest first over the whole ship, and what's `going_off`. These are compared with a model that keeps each gram (src/lots_model.tests).
- That an undo takes back the request that was named, and which refusal it gets. That an undone draw, stow or count has no part in the day's drinking water. These are compared with the same two models, apart from `too_much`, which only has examples.
- That drawing water and stowing it back frees none for cooking (rule 1), over generated draws and stows.
- That the ship's clock changes only when an offset is given (rule 9). It's compared with that model's after each request.
- That a new name is trimmed, and is accepted if it looks like no other.
- That the rules hold when watches act at once, and that a retry or a crash doesn't repeat or split a write-off or an undo.
- That there's a plan at all, and that it has the most days and the fewest swaps. On small ships, with dates and without, the planner is compared with models that try everything. On large ones it may find fewer days or swap more.
- That a stand-in only comes before its usual meal if they couldn't change places (rule 14), on generated ships with dates and without, and when the search gives up.
- That no locker is opened for what the day's other lockers could give (rule 15), on generated shelves and the largest ship. Some other choice of lockers may still be fewer.
- The rest of a plan: `first_short_day`, `instead_of`, `complete_days_at_most`, the days to each arrival, the other two outlooks, and that the usual meals, with no swap, last for `usual_rotation_days`. Which locker is chosen, if several would do.
- Which resource runs out first. On small ships, the models check that more of it makes the difference to another day, and does so by itself if any one item would. Where a search gives up, it's a best guess, and that can happen even if `complete_days_at_most` shows no doubt.
- Who may call each route (rule 7), and that a token which has been ended starts no write and never signs in again (rule 8).

The largest ship has 200 lockers, 300 items, 200 meals of 30 foods each, a 60-day rotation and 1,000 people. Its plan took 5 to 7 s and about 60 MB. With five dates for each food it took 4 to 10 s and up to 90 MB. One with 30 meals usually takes well under a second, or up to 2 s if every food has a dozen dates. Undoing a request takes about as long as making it, which was under 2 s for a write-off of 1,492 lots, and 5 to 7 s for one of 5,960.
