#!/usr/bin/env python3
"""Races callers for the same tires on two copies of the built server, which share one database."""
import random
import threading
import time
from collections import Counter
from concurrent.futures import ThreadPoolExecutor

from served import PORT, TIRE, call, log_in, new_shop, running, send

PORTS = [PORT, PORT + 1]
ROUNDS = 25


def at_once(*requests):
    """Sends every other request to each copy, and returns their statuses."""
    ready = threading.Barrier(len(requests))

    def one(i):
        ready.wait()
        return send(*requests[i], port=PORTS[i % 2])[0]

    with ThreadPoolExecutor(len(requests)) as pool:
        return list(pool.map(one, range(len(requests))))


def marked_tires(count):
    ids = [call(dealer, "POST", "/tires", TIRE, status=201)["id"] for _ in range(count)]
    for tire in ids:
        call(*marking(tire, True))
    return ids


def marking(tire, for_partners):
    return dealer, "PUT", f"/tires/{tire}/for-partners", {"for_partners": for_partners}


def holding(token, tires):
    return token, "POST", "/holds", {"tires": tires}


def release_all():
    """Returns the tires of each hold that was live."""
    holds = call(dealer, "GET", "/holds")["items"]
    sets = [[tire["id"] for tire in hold["tires"]] for hold in holds]
    held = [tire["id"] for tire in call(dealer, "GET", "/tires?filter=held")["items"]]
    assert sorted(sum(sets, [])) == held
    for hold in holds:
        call(dealer, "DELETE", f"/holds/{hold['id']}", status=204)
    return sets


def one_caller_gets_a_set(key):
    car = marked_tires(4)
    asked = [random.sample(car, 4) for _ in range(20)]
    statuses = at_once(*(holding([key, dealer][i // 10], tires) for i, tires in enumerate(asked)))
    assert Counter(statuses) == {201: 1, 409: 19}, statuses
    assert release_all() == [asked[statuses.index(201)]]


def a_shop_gets_twelve(key):
    statuses = at_once(*(holding(key, [tire]) for tire in marked_tires(20)))
    assert Counter(statuses) == {201: 12, 409: 8}, statuses
    assert len(release_all()) == 12


def staff_get_every_free_set(_key):
    statuses = at_once(*[holding(dealer, marked_tires(2)) for _ in range(20)])
    assert statuses == [201] * 20, statuses
    assert len(release_all()) == 20


def a_hold_ends_once(key):
    axle = marked_tires(2)
    path = f"/holds/{call(*holding(key, axle), status=201)['id']}"
    endings = [(dealer, "POST", f"{path}/sell"), (key, "DELETE", path)] * 3
    statuses = at_once(*random.sample(endings, 6))
    assert sorted(statuses) in ([200] + [404] * 5, [204] + [404] * 5), statuses
    for tire in axle:
        call(dealer, "GET", f"/tires/{tire}", status=404 if 200 in statuses else 200)
    assert release_all() == []


def a_hold_races_a_change(key):
    # Each has the statuses of the two requests if the hold comes first, and if it comes second.
    for change, if_first, if_second, ends_it in [
        (lambda tire: (dealer, "DELETE", f"/tires/{tire}"), [201, 409], [404, 204], False),
        (lambda tire: (dealer, "PATCH", f"/tires/{tire}", {"tread_mm": 1}), [201, 409], [422, 200], False),
        (lambda tire: marking(tire, False), [201, 200], [404, 200], True),
    ]:
        axle = marked_tires(2)
        statuses = at_once(holding(key, axle), change(axle[1]))
        assert statuses in (if_first, if_second), statuses
        assert release_all() == ([axle] if statuses == if_first and not ends_it else [])


def check():
    _, key = new_shop(dealer, "North")
    for race in [one_caller_gets_a_set, a_shop_gets_twelve, staff_get_every_free_set, a_hold_ends_once, a_hold_races_a_change]:
        began = time.monotonic()
        for _ in range(ROUNDS):
            race(key)
        print(f"{race.__name__}: {time.monotonic() - began:.2f} s")

    shop, key = new_shop(dealer, "North")
    statuses = at_once((dealer, "DELETE", f"/partners/{shop}"), *[holding(key, [tire]) for tire in marked_tires(8)])
    assert statuses[0] == 204 and set(statuses[1:]) <= {201, 401}, statuses
    assert release_all() == []


with running(PORTS[0]), running(PORTS[1]):
    dealer = log_in("dealer")
    check()
