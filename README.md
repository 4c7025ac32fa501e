# Stores Until Landfall

A ship halfway across an ocean may have plenty of rice, and too little water or gas to cook it. This service tracks a training ship's food, water and cooking gas together, and revises the meals when the crossing takes longer than planned. It's an HTTP server that runs aboard, and keeps its data in Postgres.

Watch leaders record what goes in and out of each locker, and the skipper keeps the range of arrival dates up to date. The cook then asks for a plan. That says how many complete days the stores support, which meals to serve, which lockers to open, what will run out first and what will go off. The crew's drinking water and the emergency reserve are never spent on cooking.

SPEC.md is the owner's brief. NOTES.md has the rules that must always hold, and the finer ones that this page leaves out.

## Getting a first plan
You need Stet, Postgres 14 or later, and curl 7.82 or later. These commands build the server, start it at http://127.0.0.1:8080 on a development database, and wait until it's up:

    stet build
    export SKIPPER_TOKEN=$(openssl rand -hex 16)
    kit/bin/with-database tmp/main &
    until curl -sf 127.0.0.1:8080/healthz; do sleep 1; done

The next ones set up a ship whose twelve people have ten days to go, with plenty of rice and too little gas, and then ask for her plan. They use the ids that an empty database gives.

    api() { curl -s -X "$1" "127.0.0.1:8080$2" -H "Authorization: Bearer $SKIPPER_TOKEN" ${3:+--json "$3"}; echo; }
    day() { date -u -d "+$1 days" +%F; }

    api POST /lockers '{"name": "Tank"}'
    api POST /lockers '{"name": "Gas locker"}'
    api POST /lockers '{"name": "Forepeak"}'
    api POST /items '{"name": "Rice", "unit": "g"}'
    api POST /items '{"name": "Biscuit", "unit": "g"}'
    api POST /lockers/1/water-made '{"amount": 700000}'
    api POST /lockers/2/stow '{"item_id": 2, "amount": 4000}'
    api POST /lockers/3/stow '{"item_id": 3, "amount": 80000}'
    api POST /lockers/3/stow '{"item_id": 4, "amount": 20000}'
    api PUT /items/1/reserve '{"amount": 100000}'
    api POST /meals '{"name": "Boiled rice", "suits": [], "serves": 12, "water_ml": 3000, "gas_g": 180, "foods": [{"item_id": 3, "amount": 1200}]}'
    api POST /meals '{"name": "Dry biscuit", "suits": ["breakfast", "lunch"], "serves": 1, "water_ml": 0, "gas_g": 0, "foods": [{"item_id": 4, "amount": 150}]}'
    api PUT /rotation '{"starts_on": "'$(day 0)'", "days": [{"breakfast": 1, "lunch": 1, "dinner": 1}]}'
    api PUT /voyage '{"people": 12, "drinking_ml_per_person": 3000, "earliest_arrival": "'$(day 6)'", "latest_arrival": "'$(day 9)'"}'
    api GET /plan

The usual rotation would last 7 days. The plan finds 11, says that gas runs out first, and swaps eight meals for biscuit so that the gas lasts until the latest arrival.

## Using the service
Requests and replies are JSON. Amounts are whole numbers of an item's unit, which is `g`, `ml` or `piece`. Item 1 is water, in ml, and item 2 is gas, in g.

Every route in this table needs a bearer token. The skipper may call all of them, and anyone aboard may read.

| Who | Route | Body |
|-|-|-|
| Skipper | `POST /accounts` | `name`, and a `role` of `skipper`, `watch_leader` or `cook` |
| | `POST /accounts/:id/token`, `DELETE` the same | They need no body. The first hands out a new token, and both end the last one |
| | `PUT /voyage` | `people`, `drinking_ml_per_person` a day, `earliest_arrival`, `latest_arrival`, and optionally `utc_offset_hours` to set the ship's clock. If that's left out, the clock stays as it is, which is UTC on a new ship |
| | `PUT /voyage/arrival` | `earliest`, `latest` |
| | `PUT /items/:id/reserve` | `amount` |
| Watch leader | `POST /lockers` | `name`. A tank is a locker too |
| | `POST /lockers/:id/stow`, `…/spoil` | `item_id`, `amount`. Any record may have a `note`, and one of food a `use_by` (see Lots) |
| | `POST /lockers/:id/take` | The same, and a `purpose` of `cooking`, `drinking` or `other` |
| | `POST /lockers/:id/move` | The same, and `to_locker_id` in place of a purpose |
| | `POST /lockers/:id/water-made` | `amount` |
| | `POST /lockers/:id/count` | `item_id`, and the `amount` that's really there |
| | `POST /lockers/:id/write-off` | `{}`, or a `note` |
| | `POST /entries/:id/undo` | The same (see Undoing) |
| Cook | `POST /meals`, `PUT /meals/:id`, `DELETE /meals/:id` | `name`, the sittings that it `suits` as a stand-in, how many a batch `serves`, and a batch's `water_ml`, `gas_g` and `foods` |
| | `PUT /rotation` | `starts_on`, and `days`, each with the ids of a `breakfast`, a `lunch` and a `dinner` |
| | `PUT /served` | Today's `date`, and the sitting `through` which its stores have been taken, or null |
| Anyone aboard | `POST /items` | A food's `name` and `unit` |
| | `GET /plan`, `/voyage`, `/rotation`, `/meals`, `/items`, `/lockers`, `/lockers/:id` | |
| | `GET /entries`, `/accounts` | These come in pages. Entries are newest first, and can be narrowed by `locker_id` and `item_id` |

A page has up to `limit` items, which is 200 unless you ask for fewer. To get the following page, pass this one's `next` as `after`. The last page has no `next`.

To retry a write safely, send it with the same `Idempotency-Key` header each time, and it's only done once. A key lasts 24 hours, so a retry after that is done again. Handing out or ending a token is done each time, whatever the key.

### Refusals
A request that's refused changes nothing. It gets 400 if it's malformed, 401 without a live token, 403 if it's another role's job, and 404 for an unknown id. The refusals below also have a `code`, and those that are about lots or undoing are in the next sections.

| Status and code | Why |
|-|-|
| 409 `no_voyage` | The skipper hasn't set the voyage yet. A plan, new arrival dates, `PUT /served` and a take of water for cooking all need it |
| 409 `no_rotation` | The cook hasn't set the rotation yet, so there's no plan |
| 409 `stale_arrival` | The latest arrival has passed. There's no plan, and no water may be taken for cooking, until the skipper gives new dates |
| 409 `not_today` | The `date` in `PUT /served` isn't today's by the ship's clock |
| 409 `in_rotation` | A meal can't be removed while it's in the rotation |
| 409 `too_many` | The ship already has 200 lockers, 200 meals, or 300 items counting water and gas |
| 409 `too_much` | A locker would hold more than 1,000,000,000 of an item, in all its lots together |
| 409 `name_taken` | Another meal, item or locker has that name. An item's or a locker's name loses the white space at either end, and has to differ from the others by more than case or such white space |
| 409 `token_is_a_setting` | Account 1 signs in by `SKIPPER_TOKEN` alone, so no route can end its token or hand out another |
| 401 `token_ended` | The caller's token was ended or replaced while this write was on its way |

### Lots
Food may be stowed with a `use_by` date, even a past one, and is good through that date by the ship's clock. A lot is all of an item in one locker with the same date, or with none. "Earliest first" puts undated last. Each item in a locker shows its total `amount`, and its `lots` earliest first. Each record and each of the plan's picks is of one lot. Replies leave `use_by` out for undated stock.

- A take, spoil, move or count may name a lot by `use_by`, with `"none"` for the undated one, and then touches only that lot.
- Otherwise a take, spoil or move goes earliest first within the locker. It makes records for each lot, or is refused whole. Moved food keeps its date.
- A count that names no lot gets 409 `which_lot` if the locker holds any of that item with a date. To correct a date, count the wrong lot as 0, and then count the right one.
- A take for cooking passes over food that's past its date. It gets 409 `not_enough` if the amount isn't there at all, else `past_use_by` if too little of it is good, else `set_aside` if it breaks into the reserve, which is whatever keeps longest in the whole ship.

### Putting drinking water back
Water that's stowed in a tank after a draw for drinking from it on the same day comes off that day's draws, so it's kept for drinking again. The service can't know where stowed water came from, and goes by the tank alone. **Water that's recorded as made, or stowed in another locker, counts as new water,** and may be cooked with even if it was really left over from a draw. So stow what's left over in the tank that it came from, on the same day, and record new water as made.

### Undoing
An undo takes back the whole request that made a record, whoever sent it and however long ago: every lot of a take or a write-off, and both ends of a move. Any of its records may be named. For each of them, in order, it adds one of kind `undone`, with the same locker, item and `use_by`, the opposite `change`, and the original's id as `undoes`. Other kinds leave `undoes` out. The originals stay as they are, and so do the sittings that are marked as served.

The reply is 201 with the new `entries`, or 404 for an unknown id, or else 409 with the first of these that applies:

| Code | Why |
|-|-|
| `cannot_undo` | The record is itself of kind `undone` |
| `already_undone` | Its request has been undone |
| `overtaken` | A later request has recorded a count of one of its lots, or a write-off in one of its lockers, and that hasn't been undone. A count with no date, whether it names `"none"` or no lot, does so for every lot of that item in that locker |
| `not_enough` | A lot no longer holds what would come out of it. Other lots don't make up for that |
| `too_much` | A locker would go over its limit |

### The plan
A meal uses only food that's good on the day it's served. A plan has these fields. Each count of days includes today.

| Field | Meaning |
|-|-|
| `complete_days` | How many days have three meals and drinking water for everyone, if meals are swapped as freely as need be from today |
| `complete_days_at_most` | The same, unless the search gave up before it could rule out more. With dozens of meals it's often a few days higher, and with hundreds of dates as well it can be much higher |
| `usual_rotation_days` | How many there are with no swap |
| `days_to_earliest_arrival`, `days_to_latest_arrival`, `outlook` | The outlook is `enough`, `enough_if_early` or `short` |
| `runs_out_first`, `first_short_day` | What ends the complete days, and when. It's an item that would give another day by itself, if any one would. They're null if the stores last 366 days |
| `rotation` | Each day's `meals` and the `lockers` to open for them, until the latest arrival or the last complete day. A stand-in says what it's served `instead_of`, and a usual meal has no such field |
| `going_off` | Each lot dated before the latest arrival that has something left after the rotation's picks, with its `locker_id`, `item_id`, `name`, `use_by` and the `amount` left. They're in order of date, locker and item |

## Running it aboard
Set `DATABASE_URL` to the ship's Postgres and `SKIPPER_TOKEN` to a secret of at least 16 bytes, and run the program directly. `HOST` and `PORT` say where it listens, and `HOSTS` lists the names that it answers to. `GET /healthz` needs no token, and only shows that the server is up. It doesn't check the database, so it answers 200 while that's down.

If `SKIPPER_TOKEN` leaks, change it and restart the server. **Then end every other account's token too,** and hand out new ones to the crew. The change only shuts out account 1's old token, and whoever had it could have added accounts or taken tokens for any of them. `GET /accounts` lists them all.

### How long it takes
These times were measured on a machine with four cores, where they vary by a third or so from run to run. The largest ship has 200 lockers, 300 items, 200 meals of 30 foods each, a 60-day rotation and 1,000 people.

| Request | Time | Memory |
|-|-|-|
| A plan for 30 meals, with no dates | Under half a second | |
| A plan for 30 meals, with a dozen dates for each food | Up to 2 or 3 s | |
| A plan for the largest ship, with no dates | 9 to 15 s | About 65 MB |
| A plan for the largest ship, with five dates for each food | 6 to 11 s | About 95 MB |
| A write-off of 1,500 lots, or its undo | Up to 2 s | |
| A write-off of 6,000 lots, or its undo | 5 to 7 s | |

### Upgrading
The server upgrades an older database when it starts. If the build that you're replacing is from before requests could be undone, stop it first. It can't start again on the upgraded database, since it can't read an `undone` record, and would take water for drunk after its draw was undone.

## What's proved, and what's only tested
What's proved holds for every input, and `stet prove` checks that. What's tested has only been tried on examples and generated cases, which `stet test --scripts` runs. The rules are numbered as in NOTES.md.

**These things are proved of every plan,** from the records as they were read to the value that's sent as JSON (`plan_for` in src/plan.stet):
- The rotation has every day until the latest arrival or the last complete day. Each sitting that's still to come has one meal, which may be served at that sitting (rules 2 and 3).
- What the cook is told to take on a day is exactly what that day's meals need, of water, of gas and of each food. Food and water are scaled to everyone aboard and rounded up, and gas is one batch's for each batch that's begun (rule 2).
- The cook is only sent to real lockers, and over all the days no lot gives more than the records place in it (rule 6).
- The days run on from the ship's date, and no pick is from a lot that's past its date on its day (rule 11).
- Taking all that's listed never breaks into the reserve, or the water that the crew will drink until the latest arrival. On any date, as much of the reserve is still good as if nothing had been cooked (rule 1).
- `complete_days` and `usual_rotation_days` are never more than the stores support. Some choice of meals fills that many days with food that's still good, without using the reserve, and leaves each day its drinking water (rule 3).
- The outlook is `enough` just when the complete days reach the latest arrival.

That's proved of any plan that's given, but not that it's the best: one with too few days would meet all of these. The searches that choose the meals aren't proved. Each day that they propose is checked on every call (src/menu.stet), and that check is proved to pass just the days that keep to the rules. If a search broke one, the request would get a 500.

**These things are proved of the records:**
- Two sums are right: how much water the crew still has to drink, and how much of an item is left for cooking after that and the reserve (src/supply.stet). That a take for cooking keeps to them isn't proved, but the database checks it.
- A write-off asks only for records of kind `written_off`, in the locker that was named. An undo asks only for records of kind `undone` (src/movements.stet). Which lots and amounts they record isn't proved, but the database checks it.

**The records are checked each time that they're read for a plan,** since the proofs start from them. Water and gas are among the items, and so is each food of each meal. No meal lists an item twice, and no two items, meals or lockers share an id. Each item's lots add up to what's aboard.

**The database checks these at every commit,** whichever route writes (src/database.stet). It only sees the records that are made, so a request that recorded nothing would pass:
- A take for cooking leaves the reserve and the drinking water whole. The database works those out for itself, and stamps each record with the ship's date to do so. It doesn't take water for drunk if it was stowed back in its tank that day (rule 1).
- A take for cooking is from a lot that isn't past its date, and leaves at least the reserve in lots that keep as long as that one (rules 1 and 11).
- What a transaction moves out of a lot goes into lots of the same item and date (rule 12). Only food has a date.
- A write-off leaves its locker empty, and its transaction records nothing else, there or in any other locker (rule 4).
- Each lot is the sum of its records and is never negative, and no record is changed or deleted (rule 5). A record's kind has to fit its item and its direction.
- A transaction that undoes a record has the opposite of each of that request's records, in the same lot and the same order, and records nothing else. No record is undone twice, and no undo is undone (rule 13).
- Account 1 has no stored token (rule 8).
- No new item's or locker's name looks like another's (rule 10).

A search over generated requests fails if a route runs into one of these and answers 500.

**The rest is only tested:**
- A plan and a take read the records rightly: the amounts, the lots' dates, the reserves, the recipes, the number aboard and their ration, the ship's date, the days to go, the water drawn today and the sittings that are over. Each route records what it was sent, and a take that keeps to the rules is accepted. For the stores and the voyage, the server is compared with a plain model over runs of generated requests (src/server_model.tests).
- A request touches the right lots, or gets the right refusal. The plan picks earliest first over the whole ship, and lists what's `going_off`. These are compared with a model that keeps each gram (src/lots_model.tests).
- An undo takes back the request that was named, or gets the right refusal. An undone draw, stow or count has no part in the day's drinking water. These are compared with the same two models, apart from `too_much`, which only has examples.
- Drawing water and stowing it back frees none for cooking (rule 1). That's tried on generated draws and stows.
- The ship's clock changes only when an offset is given (rule 9). It's compared with the first model's after each request.
- A new name is trimmed, and is accepted if it looks like no other.
- The rules hold when watches act at once, and a retry or a crash doesn't repeat or split a write-off or an undo.
- There's a plan at all, and it has the most days and the fewest swaps. On small ships, the planner is compared with two models that try everything (src/undated_model.tests and src/dated_model.tests). On large ones it may find fewer days or swap more.
- The plan names the resource that runs out first. On small ships, those two models check that more of it makes the difference to another day, and does so by itself if any one item would. Where a search gives up, it's a best guess, and that can happen even if `complete_days_at_most` shows no doubt.
- A stand-in only comes before its usual meal if they couldn't change places (rule 14). That's tried on generated ships with dates and without, and when the search gives up.
- No locker is opened for what the day's other lockers could give (rule 15). That's tried on generated shelves and the largest ship. Some other choice of lockers may still be fewer.
- The rest of a plan is right: `first_short_day`, `instead_of`, `complete_days_at_most`, the days to each arrival, the other two outlooks, and the choice of locker if several would do. The usual meals, with no swap, last for `usual_rotation_days`.
- Each route refuses the roles that may not call it (rule 7). A token that has been ended starts no write, and never signs in again (rule 8).
