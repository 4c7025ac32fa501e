#!/usr/bin/env python3
# Fills the built server to its limits, and checks its plan against the rules with Python's own
# arithmetic. It's given the program's path in PROGRAM, a free port in PORT, and an empty database in
# DATABASE_URL.
import collections
import concurrent.futures
import datetime
import http.client
import json
import os
import random
import socket
import subprocess
import time

PORT = int(os.environ["PORT"])
TOKEN = "the-skipper's-token-for-tests"
WATER, GAS = 1, 2
SITTINGS = ["breakfast", "lunch", "dinner"]
PEOPLE, RATION, DAYS_TO_GO = 1000, 2000, 365
UNDATED = "undated"  # It sorts after every date.
rng = random.Random(1)


def start():
    server = subprocess.Popen([os.environ["PROGRAM"]], env={**os.environ, "SKIPPER_TOKEN": TOKEN})
    while server.poll() is None:
        try:
            socket.create_connection(("127.0.0.1", PORT)).close()
            return server
        except ConnectionRefusedError:
            time.sleep(0.05)
    raise AssertionError("the server didn't start")


def call(method, path, body=None, expected=(200, 201)):
    headers = {"Content-Type": "application/json", "Authorization": f"Bearer {TOKEN}"}
    connection = http.client.HTTPConnection("127.0.0.1", PORT, timeout=60)
    connection.request(method, path, None if body is None else json.dumps(body), headers)
    response = connection.getresponse()
    text = response.read()
    connection.close()
    assert response.status in expected, (method, path, response.status, text[:300])
    return json.loads(text)


def add_to_the_limit(path, bodies):
    """Adds all but the last, which has to be refused. Returns the bodies by their ids."""
    added = {call("POST", path, body)["id"]: body for body in bodies[:-1]}
    assert call("POST", path, bodies[-1], expected=[409])["code"] == "too_many"
    return added


def date_in(days):
    return str(datetime.datetime.now(datetime.timezone.utc).date() + datetime.timedelta(days=days))


def name(number):
    return str(number).ljust(100, "é")


def draw_meal(number, foods):
    return {
        "name": name(number),
        "suits": SITTINGS,
        "serves": rng.randint(4, 30),
        "water_ml": rng.randint(0, 3000),
        "gas_g": rng.randint(0, 200),
        "foods": [{"item_id": food, "amount": rng.randint(1, 900)} for food in rng.sample(foods, 30)],
    }


def needs(meal):
    def for_everyone(amount):
        return -(-amount * PEOPLE // meal["serves"])

    amounts = {food["item_id"]: for_everyone(food["amount"]) for food in meal["foods"]}
    amounts[WATER] = for_everyone(meal["water_ml"])
    amounts[GAS] = meal["gas_g"] * for_everyone(1)
    return collections.Counter(amounts)


def provision():
    """Returns the meals by id, the amounts by locker, item and date, and the reserves by item."""
    lockers = list(add_to_the_limit("/lockers", [{"name": name(n)} for n in range(201)]))
    foods = list(add_to_the_limit("/items", [{"name": name(n), "unit": "g"} for n in range(299)]))
    meals = add_to_the_limit("/meals", [draw_meal(n, foods) for n in range(201)])
    days = [{sitting: rng.choice(list(meals)) for sitting in SITTINGS} for _ in range(60)]
    call("PUT", "/rotation", {"starts_on": "2020-01-01", "days": days})

    arrival = date_in(DAYS_TO_GO - 1)
    call("PUT", "/voyage", {"people": PEOPLE, "drinking_ml_per_person": RATION,
                            "earliest_arrival": arrival, "latest_arrival": arrival})

    # Most items fall short of a year, so that the planner has to search. Locker 1 has some of each.
    held, reserves = collections.Counter(), {}
    for item, once_each in sum(map(needs, meals.values()), collections.Counter()).items():
        total = int(once_each * 3 * DAYS_TO_GO / len(meals) * rng.uniform(0.4, 1.2))
        total += PEOPLE * RATION * DAYS_TO_GO if item == WATER else 0
        for locker in [lockers[0], *rng.sample(lockers[1:], 2)]:
            held[locker, item, UNDATED] = total // 3
            call("POST", f"/lockers/{locker}/stow", {"item_id": item, "amount": total // 3})
        reserves[item] = total // 50
        call("PUT", f"/items/{item}/reserve", {"amount": reserves[item]})
    return meals, held, reserves


def date_the_food(held):
    """Restocks locker 1 after its write-off, and makes that all the food, in five lots of each."""
    for item in (WATER, GAS):
        held[1, item, UNDATED] = next(amount for lot, amount in held.items() if lot[1] == item)
        call("POST", "/lockers/1/stow", {"item_id": item, "amount": held[1, item, UNDATED]})

    totals = collections.Counter()
    for (locker, item, use_by), amount in list(held.items()):
        if item not in (WATER, GAS):
            call("POST", f"/lockers/{locker}/count", {"item_id": item, "amount": 0})
            totals[item] += held.pop((locker, item, use_by))
    for item, total in totals.items():
        for days in rng.sample(range(-1, DAYS_TO_GO + 70), 5):
            lot = {"item_id": item, "amount": total // 3, "use_by": date_in(days)}
            held[1, item, lot["use_by"]] = lot["amount"]
            call("POST", "/lockers/1/stow", lot)


def longest_keeping(lots, amount):
    """The amounts by date that make up a reserve."""
    kept = collections.Counter()
    for use_by, there in sorted(lots, reverse=True):
        kept[use_by] += min(there, amount - sum(kept.values()))
    return +kept


def check_plan(meals, held, reserves, share_found):
    began = time.monotonic()
    plan = call("GET", "/plan")
    print(f"{plan['complete_days']} days, of at most {plan['complete_days_at_most']},",
          f"in {time.monotonic() - began:.1f} s")
    assert len(plan["rotation"]) == plan["complete_days"] > plan["usual_rotation_days"]
    assert share_found * plan["complete_days_at_most"] <= plan["complete_days"] <= plan["complete_days_at_most"]

    if all(use_by == UNDATED for _, _, use_by in held):
        for at in range(len(SITTINGS)):
            served = [day["meals"][at] for day in plan["rotation"]]
            for day, meal in enumerate(served):
                assert all(later["name"] != meal.get("instead_of") for later in served[day:])

    left, lots_of = collections.Counter(held), collections.defaultdict(list)
    for lot in held:
        lots_of[lot[1]].append(lot)
    for day in plan["rotation"]:
        assert [meal["sitting"] for meal in day["meals"]] == SITTINGS
        taken, picks = collections.Counter(), []
        for locker in day["lockers"]:
            for item in locker["items"]:
                taken[item["item_id"]] += item["amount"]
                picks.append((locker["locker_id"], item["item_id"], item.get("use_by", UNDATED)))
                left[picks[-1]] -= item["amount"]
        for _, item, use_by in picks:
            assert use_by >= day["date"]
            assert not any(day["date"] <= lot[2] < use_by and left[lot] for lot in lots_of[item])
        opened = {locker for locker, _, _ in picks}
        for locker in day["lockers"]:
            others = opened - {locker["locker_id"]}
            assert any(item["amount"] > sum(left[lot] for lot in lots_of[item["item_id"]]
                                            if lot[0] in others and lot[2] == item.get("use_by", UNDATED))
                       for item in locker["items"])
        assert taken == sum((needs(meals[meal["meal_id"]]) for meal in day["meals"]), collections.Counter())

    assert min(left.values()) >= 0
    for item, reserve in reserves.items():
        to_drink = PEOPLE * RATION * plan["days_to_latest_arrival"] if item == WATER else 0
        before, after = ([(lot[2], amounts[lot]) for lot in lots_of[item]] for amounts in (held, left))
        assert sum(amount for _, amount in after) >= reserve + to_drink
        assert longest_keeping(after, reserve) == longest_keeping(before, reserve)

    arrival = call("GET", "/voyage")["latest_arrival"]
    assert [(lot["use_by"], lot["locker_id"], lot["item_id"], lot["amount"]) for lot in plan["going_off"]] == sorted(
        (use_by, locker, item, amount) for (locker, item, use_by), amount in left.items() if amount and use_by < arrival)


def check_write_off(held, lot_count):
    flooded = {lot: amount for lot, amount in held.items() if lot[0] == 1}
    assert sum(len(item["lots"]) for item in call("GET", "/lockers/1")["contents"]) == lot_count
    began = time.monotonic()
    entries = call("POST", "/lockers/1/write-off", {"note": "é" * 500})["entries"]
    print(f"{len(entries)} lots written off in {time.monotonic() - began:.1f} s")
    lost = {lot_of(entry): -entry["change"] for entry in entries}
    assert lost == flooded and len(entries) == lot_count
    for lot in flooded:
        del held[lot]
    return entries


def lot_of(entry):
    return entry["locker_id"], entry["item_id"], entry.get("use_by", UNDATED)


def check_undo(held, originals):
    began = time.monotonic()
    entries = call("POST", f"/entries/{rng.choice(originals)['id']}/undo", {"note": "é" * 500})["entries"]
    print(f"{len(entries)} records undone in {time.monotonic() - began:.1f} s")
    assert [(entry["undoes"], lot_of(entry), -entry["change"]) for entry in entries] == [
        (original["id"], lot_of(original), original["change"]) for original in originals]
    for entry in entries:
        held[lot_of(entry)] += entry["change"]


def check_undoing_at_once():
    """Leaves the stores as they were."""
    with concurrent.futures.ThreadPoolExecutor(4) as watches:
        for _ in range(20):
            moved = call("POST", "/lockers/1/move", {"item_id": WATER, "amount": 7, "to_locker_id": 2})["entries"]
            replies = watches.map(lambda entry: call("POST", f"/entries/{entry['id']}/undo", {}, (201, 409)), moved * 2)
            assert sorted(reply.get("code", "undone") for reply in replies) == ["already_undone"] * 3 + ["undone"]


def check_watches_at_once(held):
    tank = next(locker for locker, item, _ in held if item == WATER)
    with concurrent.futures.ThreadPoolExecutor(4) as watches:
        list(watches.map(lambda _: call("POST", f"/lockers/{tank}/water-made", {"amount": 7}), range(100)))
    held[tank, WATER, UNDATED] += 700


server = start()
try:
    meals, held, reserves = provision()
    check_plan(meals, held, reserves, share_found=0.9)
    check_write_off(held, lot_count=300)
    check_watches_at_once(held)

    # With this many dates, the most days that can't be ruled out are a looser bound.
    date_the_food(held)
    check_plan(meals, held, reserves, share_found=0.7)
    check_undo(held, check_write_off(held, lot_count=2 + 298 * 5))
    check_undoing_at_once()

    server.kill()
    server.wait()
    server = start()
    for item in call("GET", "/items")["items"]:
        assert item["aboard"] == sum(amount for (_, each, _), amount in held.items() if each == item["id"])
    assert len(call("GET", "/meals")["meals"]) == len(call("GET", "/lockers")["lockers"]) == 200
finally:
    server.kill()
