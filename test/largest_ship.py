#!/usr/bin/env python3
# Fills the built server to its limits, and checks its plan against the rules with Python's own
# arithmetic. It's given the program's path in PROGRAM, a free port in PORT, and an empty database in
# DATABASE_URL.
import collections
import concurrent.futures
import datetime
import http.client
import json
import os
import random
import socket
import subprocess
import time

PORT = int(os.environ["PORT"])
TOKEN = "the-skipper's-token-for-tests"
WATER, GAS = 1, 2
SITTINGS = ["breakfast", "lunch", "dinner"]
PEOPLE, RATION, DAYS_TO_GO = 1000, 2000, 365
rng = random.Random(1)


def start():
    server = subprocess.Popen([os.environ["PROGRAM"]], env={**os.environ, "SKIPPER_TOKEN": TOKEN})
    while server.poll() is None:
        try:
            socket.create_connection(("127.0.0.1", PORT)).close()
            return server
        except ConnectionRefusedError:
            time.sleep(0.05)
    raise AssertionError("the server didn't start")


def call(method, path, body=None, expected=(200, 201)):
    headers = {"Content-Type": "application/json", "Authorization": f"Bearer {TOKEN}"}
    connection = http.client.HTTPConnection("127.0.0.1", PORT, timeout=60)
    connection.request(method, path, None if body is None else json.dumps(body), headers)
    response = connection.getresponse()
    text = response.read()
    connection.close()
    assert response.status in expected, (method, path, response.status, text[:300])
    return json.loads(text)


def add_to_the_limit(path, bodies):
    """Adds all but the last, which has to be refused. Returns the bodies by their ids."""
    added = {call("POST", path, body)["id"]: body for body in bodies[:-1]}
    assert call("POST", path, bodies[-1], expected=[409])["code"] == "too_many"
    return added


def name(number):
    return str(number).ljust(100, "é")


def draw_meal(number, foods):
    return {
        "name": name(number),
        "suits": SITTINGS,
        "serves": rng.randint(4, 30),
        "water_ml": rng.randint(0, 3000),
        "gas_g": rng.randint(0, 200),
        "foods": [{"item_id": food, "amount": rng.randint(1, 900)} for food in rng.sample(foods, 30)],
    }


def needs(meal):
    def for_everyone(amount):
        return -(-amount * PEOPLE // meal["serves"])

    amounts = {food["item_id"]: for_everyone(food["amount"]) for food in meal["foods"]}
    amounts[WATER] = for_everyone(meal["water_ml"])
    amounts[GAS] = meal["gas_g"] * for_everyone(1)
    return collections.Counter(amounts)


def provision():
    """Returns the meals by id, the amounts by locker and item, and the reserves by item."""
    lockers = list(add_to_the_limit("/lockers", [{"name": name(n)} for n in range(201)]))
    foods = list(add_to_the_limit("/items", [{"name": name(n), "unit": "g"} for n in range(299)]))
    meals = add_to_the_limit("/meals", [draw_meal(n, foods) for n in range(201)])
    days = [{sitting: rng.choice(list(meals)) for sitting in SITTINGS} for _ in range(60)]
    call("PUT", "/rotation", {"starts_on": "2020-01-01", "days": days})

    today = datetime.datetime.now(datetime.timezone.utc).date()
    arrival = str(today + datetime.timedelta(days=DAYS_TO_GO - 1))
    call("PUT", "/voyage", {"people": PEOPLE, "drinking_ml_per_person": RATION,
                            "earliest_arrival": arrival, "latest_arrival": arrival})

    # Most items fall short of a year, so that the planner has to search. Locker 1 has some of each.
    held, reserves = collections.Counter(), {}
    for item, once_each in sum(map(needs, meals.values()), collections.Counter()).items():
        total = int(once_each * 3 * DAYS_TO_GO / len(meals) * rng.uniform(0.4, 1.2))
        total += PEOPLE * RATION * DAYS_TO_GO if item == WATER else 0
        for locker in [lockers[0], *rng.sample(lockers[1:], 2)]:
            held[locker, item] = total // 3
            call("POST", f"/lockers/{locker}/stow", {"item_id": item, "amount": total // 3})
        reserves[item] = total // 50
        call("PUT", f"/items/{item}/reserve", {"amount": reserves[item]})
    return meals, held, reserves


def check_plan(meals, held, reserves):
    began = time.monotonic()
    plan = call("GET", "/plan")
    print(f"{plan['complete_days']} days, of at most {plan['complete_days_at_most']},",
          f"in {time.monotonic() - began:.1f} s")
    assert len(plan["rotation"]) == plan["complete_days"] > plan["usual_rotation_days"]
    assert 0.9 * plan["complete_days_at_most"] <= plan["complete_days"] <= plan["complete_days_at_most"]

    left = collections.Counter(held)
    for day in plan["rotation"]:
        assert [meal["sitting"] for meal in day["meals"]] == SITTINGS
        taken = collections.Counter()
        for locker in day["lockers"]:
            for item in locker["items"]:
                taken[item["item_id"]] += item["amount"]
                left[locker["locker_id"], item["item_id"]] -= item["amount"]
        assert taken == sum((needs(meals[meal["meal_id"]]) for meal in day["meals"]), collections.Counter())

    assert min(left.values()) >= 0
    for item, reserve in reserves.items():
        to_drink = PEOPLE * RATION * plan["days_to_latest_arrival"] if item == WATER else 0
        assert sum(amount for (_, each), amount in left.items() if each == item) >= reserve + to_drink


def check_write_off(held):
    flooded = {item: amount for (locker, item), amount in held.items() if locker == 1}
    entries = call("POST", "/lockers/1/write-off", {"note": "é" * 500})["entries"]
    assert {entry["item_id"]: -entry["change"] for entry in entries} == flooded and len(flooded) == 300
    for item in flooded:
        del held[1, item]


def check_watches_at_once(held):
    tank = next(locker for locker, item in held if item == WATER)
    with concurrent.futures.ThreadPoolExecutor(4) as watches:
        list(watches.map(lambda _: call("POST", f"/lockers/{tank}/water-made", {"amount": 7}), range(100)))
    held[tank, WATER] += 700


server = start()
try:
    meals, held, reserves = provision()
    check_plan(meals, held, reserves)
    check_write_off(held)
    check_watches_at_once(held)

    server.kill()
    server.wait()
    server = start()
    for item in call("GET", "/items")["items"]:
        assert item["aboard"] == sum(amount for (_, each), amount in held.items() if each == item["id"])
    assert len(call("GET", "/meals")["meals"]) == len(call("GET", "/lockers")["lockers"]) == 200
finally:
    server.kill()
