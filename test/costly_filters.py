#!/usr/bin/env python3
"""Times the built server on the costliest filters. A scene can't, since SQL takes none of its time."""
import json
import time
from concurrent.futures import ThreadPoolExecutor
from contextlib import ExitStack, closing
from urllib.parse import quote_plus

from served import PASSWORD, TIRE, begin, call, log_in, new_shop, running

STOCK = range(1, 601)
MOST_TERMS = 490  # The limit is 500, and a proposal's own order counts toward it.
A_FEW_SECONDS = 3


def address(path, wanted):
    return f"{path}?filter={quote_plus(wanted, safe='()')}"


def held_may_be_named_many_times():
    wants = " or ".join(['(size = "225/45R17" and tread_mm >= 5 and not held)'] * 150 + ["id = 1"])
    sets = call(north, "GET", address("/proposals/axles", wants), within=1)["sets"]
    assert len(sets) == 299 and all(tire["id"] != 2 for axle in sets for tire in axle["tires"])

    search = address("/tires", " and ".join(["held = held"] * 300))
    first_page = call(north, "GET", "/tires")
    assert call(north, "GET", search, within=1) == first_page

    with ThreadPoolExecutor(16) as pool:
        pages = [pool.submit(call, north, "GET", search) for _ in range(16)]
        while True:
            call(clerk, "GET", "/tires/3", within=2)
            if all(page.done() for page in pages):
                break
    assert all(page.result() == first_page for page in pages)


def conditions():
    """Ways to test each field that a reply has, so this covers fields that are added later too."""
    for field, value in call(clerk, "GET", "/tires/1").items():
        written = json.dumps(value)
        yield from [f"{field} = {written}", f"{field} < {written}", f"{field} in ({written})", f"{field} = null"]
        if field != "date_code":
            yield f"{field} = {field}"
        if field in ("size", "brand", "rack"):
            yield from [f"{field} contains rack", f"{field} like '%_x'"]


def longest_filters(condition):
    """Each has nearly the most terms. The ids keep Postgres from dropping the repeats."""
    copies = MOST_TERMS // 2 if " in " in condition else MOST_TERMS  # An `in` may count twice.
    yield " or ".join([condition] * copies + ["id = 0"])
    yield " and ".join([f"not {condition}"] * copies)
    yield " or ".join(f"({condition} and id > {i})" for i in range(copies // 2))
    nested = condition
    for depth in range(copies.bit_length() - 1):
        nested = f"({nested} {['and', 'or'][depth % 2]} not {nested})"
    yield nested


def any_field_may_be_named_many_times():
    for condition in conditions():
        for wanted in longest_filters(condition):
            call(north, "GET", address("/tires", wanted), within=A_FEW_SECONDS)
            call(clerk, "GET", address("/proposals/cars", wanted), within=A_FEW_SECONDS)


def slow_filters_keep_nobody_else_waiting():
    # Some filters are just slow. This pattern nearly matches these brands at every position.
    for tire_id in STOCK[2:]:
        call(clerk, "PATCH", f"/tires/{tire_id}", {"brand": "a" * 100})
    slow = " or ".join([f"brand like '%{'a' * 35}b'"] * MOST_TERMS + ["id = 0"])
    assert call(north, "GET", address("/tires", slow))["items"] == []

    _, south = new_shop(dealer, "South")
    floods = [(north, "/tires"), (north, "/proposals/axles"), (north, "/proposals/cars"), (dealer, "/tires")]
    for tire_id, (sender, path) in enumerate(floods, 10):
        with ExitStack() as flood:
            for _ in range(100):
                flood.enter_context(closing(begin(sender, "GET", address(path, slow))))
            time.sleep(1)
            call(south, "GET", "/proposals/axles?limit=1", within=A_FEW_SECONDS)
            call(clerk, "GET", "/tires?limit=1", within=A_FEW_SECONDS)
            call(clerk, "GET", f"/tires/{tire_id}", within=A_FEW_SECONDS)
            hold = call(clerk, "POST", "/holds", {"tires": [tire_id]}, within=A_FEW_SECONDS, status=201)
            call(clerk, "POST", f"/holds/{hold['id']}/sell", within=A_FEW_SECONDS)


with running():
    dealer = log_in("dealer")
    call(dealer, "POST", "/staff", {"name": "clerk", "password": PASSWORD}, status=201)
    clerk = log_in("clerk")
    _, north = new_shop(dealer, "North")
    for tire_id in STOCK:
        call(clerk, "POST", "/tires", TIRE, status=201)
        call(dealer, "PUT", f"/tires/{tire_id}/for-partners", {"for_partners": True})
    call(clerk, "POST", "/holds", {"tires": [2]}, status=201)

    for check in [
        held_may_be_named_many_times,
        any_field_may_be_named_many_times,
        slow_filters_keep_nobody_else_waiting,
    ]:
        began = time.monotonic()
        check()
        print(f"{check.__name__}: {time.monotonic() - began:.2f} s")
