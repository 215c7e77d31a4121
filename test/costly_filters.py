#!/usr/bin/env python3
"""Times the built server on the costliest filters. A scene can't, since SQL takes none of its time."""
import time
from concurrent.futures import ThreadPoolExecutor
from urllib.parse import quote_plus

from served import PASSWORD, call, log_in, running

STOCK = range(1, 601)
TIRE = {"size": "225/45R17", "brand": "Nokian", "tread_mm": 6, "load_index": 94, "date_code": "2324", "rack": "A1"}


def address(path, wanted):
    return f"{path}?filter={quote_plus(wanted, safe='()')}"


def new_shop(name):
    shop = call(dealer, "POST", "/partners", {"name": name}, status=201)["id"]
    return call(dealer, "POST", f"/partners/{shop}/keys", {"label": "till", "password": PASSWORD}, status=201)["key"]


def held_may_be_named_many_times():
    wants = " or ".join(['(size = "225/45R17" and tread_mm >= 5 and not held)'] * 150 + ["id = 1"])
    sets = call(north, "GET", address("/proposals/axles", wants), within=1)["sets"]
    assert len(sets) == 299 and all(tire["id"] != 2 for axle in sets for tire in axle["tires"])

    search = address("/tires", " and ".join(["held = held"] * 300))
    first_page = call(north, "GET", "/tires")
    assert call(north, "GET", search, within=1) == first_page

    with ThreadPoolExecutor(16) as pool:
        pages = [pool.submit(call, north, "GET", search) for _ in range(16)]
        while True:
            call(clerk, "GET", "/tires/3", within=2)
            if all(page.done() for page in pages):
                break
    assert all(page.result() == first_page for page in pages)


with running():
    dealer = log_in("dealer")
    call(dealer, "POST", "/staff", {"name": "clerk", "password": PASSWORD}, status=201)
    clerk, north = log_in("clerk"), new_shop("North")
    for tire_id in STOCK:
        call(clerk, "POST", "/tires", TIRE, status=201)
        call(dealer, "PUT", f"/tires/{tire_id}/for-partners", {"for_partners": True})
    call(clerk, "POST", "/holds", {"tires": [2]}, status=201)

    for check in [held_may_be_named_many_times]:
        began = time.monotonic()
        check()
        print(f"{check.__name__}: {time.monotonic() - began:.2f} s")
