# Stores Until Landfall

An onboard HTTP service, on Postgres, that tracks a training ship's food, water and cooking gas together. Watch leaders record what goes in and out of each locker, and the skipper keeps the range of arrival dates up to date. The cook gets the number of complete days that the stores support, a revised meal rotation, the lockers to open and the resource that will run out first. NOTES.md has the rules, and the decisions that SPEC.md left open.

## Running it
Postgres 14 or later has to be installed.

    stet build
    export SKIPPER_TOKEN=$(openssl rand -hex 16)
    kit/bin/with-database tmp/main &

That serves http://127.0.0.1:8080 on a development database. Aboard, set `DATABASE_URL` to the ship's Postgres and run the program directly. `HOST` and `PORT` say where it listens, and `HOSTS` lists the names that it answers to.

Here twelve people have ten days to go, with plenty of rice and too little gas:

    api() { curl -s -X "$1" "127.0.0.1:8080$2" -H "Authorization: Bearer $SKIPPER_TOKEN" ${3:+--json "$3"}; echo; }
    day() { date -u -d "+$1 days" +%F; }

    api POST /lockers '{"name": "Tank"}'
    api POST /lockers '{"name": "Gas locker"}'
    api POST /lockers '{"name": "Forepeak"}'
    api POST /items '{"name": "Rice", "unit": "g"}'
    api POST /items '{"name": "Biscuit", "unit": "g"}'
    api POST /lockers/1/water-made '{"amount": 700000}'
    api POST /lockers/2/stow '{"item_id": 2, "amount": 4000}'
    api POST /lockers/3/stow '{"item_id": 3, "amount": 80000}'
    api POST /lockers/3/stow '{"item_id": 4, "amount": 20000}'
    api PUT /items/1/reserve '{"amount": 100000}'
    api POST /meals '{"name": "Boiled rice", "suits": [], "serves": 12, "water_ml": 3000, "gas_g": 180, "foods": [{"item_id": 3, "amount": 1200}]}'
    api POST /meals '{"name": "Dry biscuit", "suits": ["breakfast", "lunch"], "serves": 1, "water_ml": 0, "gas_g": 0, "foods": [{"item_id": 4, "amount": 150}]}'
    api PUT /rotation '{"starts_on": "'$(day 0)'", "days": [{"breakfast": 1, "lunch": 1, "dinner": 1}]}'
    api PUT /voyage '{"people": 12, "drinking_ml_per_person": 3000, "earliest_arrival": "'$(day 6)'", "latest_arrival": "'$(day 9)'"}'
    api GET /plan

The usual rotation would last 7 days. The plan finds 11, says that gas runs out first, and swaps eight meals for biscuit so that the gas lasts until the latest arrival.

## Routes
Amounts are whole numbers of an item's unit, which is `g`, `ml` or `piece`. Item 1 is water, in ml, and item 2 is gas, in g. Every route takes a bearer token. The skipper may call all of them, and anyone may read. A write that's sent again with the same `Idempotency-Key` header is only done once.

| Who | Route | Body |
|-|-|-|
| Skipper | `POST /accounts` | `name`, and a `role` of `skipper`, `watch_leader` or `cook` |
| | `POST /accounts/:id/token`, `DELETE` the same | None. These hand out a new token, or end the last |
| | `PUT /voyage` | `people`, `drinking_ml_per_person` a day, `earliest_arrival`, `latest_arrival`, and optionally `utc_offset_hours` for the ship's clock |
| | `PUT /voyage/arrival` | `earliest`, `latest` |
| | `PUT /items/:id/reserve` | `amount` |
| Watch leader | `POST /lockers` | `name`. A tank is a locker too |
| | `POST /lockers/:id/stow`, `…/spoil` | `item_id`, `amount`. Any record may have a `note` |
| | `POST /lockers/:id/take` | The same, and a `purpose` of `cooking`, `drinking` or `other` |
| | `POST /lockers/:id/move` | The same, and `to_locker_id` in place of a purpose |
| | `POST /lockers/:id/water-made` | `amount` |
| | `POST /lockers/:id/count` | `item_id`, and the `amount` that's really there. This corrects a mistake |
| | `POST /lockers/:id/write-off` | `{}`, or a `note` |
| Cook | `POST /meals`, `PUT /meals/:id`, `DELETE /meals/:id` | `name`, the sittings that it `suits` as a stand-in, how many a batch `serves`, and a batch's `water_ml`, `gas_g` and `foods` |
| | `PUT /rotation` | `starts_on`, and `days`, each with the ids of a `breakfast`, a `lunch` and a `dinner` |
| | `PUT /served` | Today's `date`, and the sitting `through` which its stores have been taken, or null |
| Anyone aboard | `POST /items` | A food's `name` and `unit` |
| | `GET /plan`, `/voyage`, `/rotation`, `/meals`, `/items`, `/lockers`, `/lockers/:id` | |
| | `GET /entries`, `/accounts` | These are paged by `limit` and `after`. Entries can be narrowed by `locker_id` and `item_id` |

A plan has these fields. Each count of days includes today.

| Field | Meaning |
|-|-|
| `complete_days` | How many days have three meals and drinking water for everyone, if meals are swapped as freely as need be from today |
| `complete_days_at_most` | The same, unless the search gave up before it could rule out more. With dozens of meals it's often a few days higher |
| `usual_rotation_days` | How many there are with no swap |
| `days_to_earliest_arrival`, `days_to_latest_arrival`, `outlook` | The outlook is `enough`, `enough_if_early` or `short` |
| `runs_out_first`, `first_short_day` | What ends the complete days, and when. They're null if the stores last 366 days |
| `rotation` | Each day's `meals` and the `lockers` to open for them, until the latest arrival or the last complete day. A stand-in says what it's served `instead_of` |

## What's proved, and what isn't
**Proved**, for the amounts that the planner is given:
- The meals in a rotation never use more food, water or gas than is aboard, and never use the reserve or the water that the crew will drink until the latest arrival. Each day that's counted has its meals and its drinking water. The check that decides this turns down no day that the stores support (src/menu.stet).
- What's free for cooking is exactly what's left after the reserve and the drinking water (src/supply.stet).
- Scaling an amount to everyone aboard never gives less than full portions (src/recipe.stet).
- What's picked of an item adds up to the amount that was asked for, and no locker gives more than it has left (src/picking.stet).

**Checked by the database at every commit:** a locker's stock is the sum of its records and is never negative, no record is changed or deleted, and a write-off leaves its locker empty.

**Only tested:**
- Reading the records into the planner, including each meal's needs and the days to go, and writing out its answer.
- That a take for cooking is held to what's free, that a write-off touches no other locker, and that both hold when watches act at once. That a retry or a crash doesn't repeat or split a write-off.
- That the planner finds the most days and the fewest swaps. On small ships it's compared with a model that tries everything. On large ones it may find fewer days or swap more.
- Which resource runs out first, and who may call each route.

The largest ship has 200 lockers, 300 items, 200 meals of 30 foods each, a 60-day rotation and 1,000 people. Its plan took about 5 s and 60 MB. One with 30 meals takes up to a fifth of a second to find.
