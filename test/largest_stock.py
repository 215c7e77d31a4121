#!/usr/bin/env python3
"""Runs the built server with as many tires as a proposal takes, in the shapes that cost the most."""
import time
from concurrent.futures import ThreadPoolExecutor
from urllib.parse import quote

from served import call, log_in, new_shop, running

MOST = 10_000


def add_tires(token, load_index, fields_of):
    def add(i):
        tire = {
            "size": "225/45R17",
            "brand": "🛞" * 100,
            "rack": "🛞" * 100,
            "load_index": load_index,
            "tread_mm": i * 37 % 91 / 10,
            "date_code": f"{i * 7 % 53 + 1:02}{i % 25:02}",
            **fields_of(i),
        }
        call(token, "POST", "/tires", tire, status=201)

    with ThreadPoolExecutor(4) as pool:
        list(pool.map(add, range(MOST)))


def propose(token, kind, load_index, same=""):
    began = time.monotonic()
    path = f"/proposals/{kind}?filter={quote(f'load_index = {load_index}')}" + (same and f"&same={same}")
    sets = call(token, "GET", path)["sets"]
    print(f"{len(sets)} {kind} with same={same} in {time.monotonic() - began:.2f} s")

    axles = sets if kind == "axles" else [car[end] for car in sets for end in ("front", "rear")]
    ids = [tire["id"] for axle in axles for tire in axle["tires"]]
    assert len(ids) == len(set(ids))
    for axle in axles:
        a, b = axle["tires"]
        assert a["size"] == b["size"] and a["load_index"] == b["load_index"] == load_index
        assert round(abs(a["tread_mm"] - b["tread_mm"]), 1) == axle["tread_gap_mm"] <= 2
        older, newer = sorted((int(t["date_code"][2:]), int(t["date_code"][:2])) for t in (a, b))
        assert newer <= (older[0] + 1, older[1])
    if "brand" in same:
        for one in sets:
            ends = [one] if kind == "axles" else one.values()
            assert len({tire["brand"].lower() for axle in ends for tire in axle["tires"]}) == 1
    return len(ids)


def check():
    token = log_in("dealer")

    # With one size nearly every tire is paired, which makes the largest reply.
    add_tires(token, 91, lambda i: {})
    assert propose(token, "axles", 91) > 9_900
    assert propose(token, "cars", 91) > 9_900
    assert propose(token, "cars", 91, "brand,load_index") > 9_900

    # With a size for each, no tire is ever paired, which makes the longest search.
    add_tires(token, 94, lambda i: {"size": f"{i:029}R17"})
    with ThreadPoolExecutor(4) as pool:
        assert list(pool.map(lambda kind: propose(token, kind, 94), ["axles", "cars"] * 2)) == [0] * 4

    one_more = quote("load_index = 94 or id = 1")
    refusal = call(token, "GET", f"/proposals/axles?filter={one_more}", status=422)
    assert refusal["code"] == "too_many_tires"

    # The 19,996 unmarked tires don't count toward a partner's limit.
    _, key = new_shop(token, "North")
    car = call(token, "GET", f"/proposals/cars?limit=1&filter={quote('load_index = 91')}")["sets"][0]
    marked = {tire["id"] for axle in car.values() for tire in axle["tires"]}
    for tire_id in marked:
        call(token, "PUT", f"/tires/{tire_id}/for-partners", {"for_partners": True})
    [offered] = call(key, "GET", "/proposals/cars")["sets"]
    assert {tire["id"] for axle in offered.values() for tire in axle["tires"]} == marked

    seen, after = set(), ""
    while after is not None:
        page = call(token, "GET", f"/tires?sort=brand,rack,-date_code&after={after}")
        seen.update(tire["id"] for tire in page["items"])
        after = page.get("next")
    assert len(seen) == 2 * MOST

    # Hold every car, which makes the largest pages of holds.
    def hold(car):
        tires = [tire["id"] for end in ("front", "rear") for tire in car[end]["tires"]]
        call(token, "POST", "/holds", {"tires": tires, "note": "🛞" * 100, "seconds": 604_800}, status=201)

    cars = call(token, "GET", f"/proposals/cars?filter={quote('load_index = 91')}")["sets"]
    with ThreadPoolExecutor(4) as pool:
        list(pool.map(hold, cars))
    assert propose(token, "cars", 91) == 0

    began, holds, after = time.monotonic(), [], ""
    while after is not None:
        page = call(token, "GET", f"/holds?after={after}")
        holds += page["items"]
        after = page.get("next")
    print(f"{len(holds)} holds listed in {time.monotonic() - began:.2f} s")
    assert len({tire["id"] for hold in holds for tire in hold["tires"]}) == 4 * len(holds) == 4 * len(cars)
    assert call(token, "POST", f"/holds/{holds[-1]['id']}/sell") == holds[-1]

    # These differ only at the end of a long brand, so every two have their brands compared in full.
    # The last four are one brand.
    def nearly_alike(i):
        ending = f"{i:04}" if i < MOST - 4 else ["last", "LAST"][i % 2]
        return {"brand": "🛞" * 96 + ending, "tread_mm": 5, "date_code": "2324"}

    add_tires(token, 97, nearly_alike)
    with ThreadPoolExecutor(2) as pool:
        assert list(pool.map(lambda kind: propose(token, kind, 97, "brand"), ["axles", "cars"])) == [4, 4]


with running():
    check()
