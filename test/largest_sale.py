#!/usr/bin/env python3
"""Runs a full sale through the built server: 400 lots, each bid on by five buyers who lodge at once.

Four of them have a ceiling for every pod size. The results are compared with a settlement that's worked out here.
"""
import copy
import random
import time
from concurrent.futures import ThreadPoolExecutor

from support.auction import call_sale, close_sale, enter_lot, lodge, open_sale
from support.server import PASSWORD, SECRETARY, Member, refused, serving

LOTS = 400
BUYERS = ["meera", "farida", "joseph", "senthil", "devika"]
SIZES = ["mm_8", "mm_7_5", "mm_7", "mm_6_5", "mm_6"]


def fill_in(buyer, sale, form):
    was = buyer.call("tenders/mine", sale_id=sale)["entries"]
    lines = [{**line, "price": price} for line, price in zip(was["lines"], form["prices"])]
    size_lines = [{"size": size, "max_kilos": most} for size, most in form["sizes"].items()]
    now = {"max_kilos": form["kilos"], "max_rupees": form["rupees"], "lines": lines, "size_lines": size_lines}
    lodge(buyer, sale, was, now)


def winning_prices(lots, forms):
    rooms = copy.deepcopy(forms)
    for number, (kilos, size, reserve) in enumerate(lots):
        for room in sorted(rooms, key=lambda room: -room["prices"][number]):
            price = room["prices"][number]
            if size in room["sizes"] and kilos > room["sizes"][size]:
                continue
            if price >= reserve and kilos <= room["kilos"] and kilos * price <= room["rupees"]:
                room["kilos"] -= kilos
                room["rupees"] -= kilos * price
                if size in room["sizes"]:
                    room["sizes"][size] -= kilos
                yield price
                break
        else:
            yield None


def run_sale():
    draw = random.Random(1)
    office = Member(SECRETARY)
    office.call("sample/load", password=PASSWORD)
    sale = call_sale(office, "Largest")

    grower = Member("thomas@sample.example")
    lots = [(draw.randint(1, 10_000), draw.choice(SIZES), draw.randint(1, 90_000)) for _ in range(LOTS)]
    for lot in lots:
        enter_lot(grower, sale, *lot)
    with refused("This sale is full"):
        enter_lot(grower, sale, 1, "mm_8", 1)

    # There and back, which each time gives every lot a new place.
    ids = [lot["id"] for lot in office.call("catalog/of_sale", sale_id=sale)["lots"]]
    started = time.monotonic()
    office.call("desk/move_lot", sale_id=sale, lot_id=ids[-1], before_id=ids[0])
    office.call("desk/move_lot", sale_id=sale, lot_id=ids[-1], before_id=None)
    print(f"two moves took {time.monotonic() - started:.3f} s")
    open_sale(office, sale)

    # No two buyers have a price in common, so the order in which they lodge makes no difference.
    buyers = [Member(f"{name}@sample.example") for name in BUYERS]
    forms = [
        {
            "kilos": 60_000 * (i + 1),
            "rupees": 10**10,
            "sizes": {size: draw.randint(1, 25_000 * i) for size in SIZES} if i > 0 else {},
            "prices": [draw.randrange(i + 1, 100_000, 5) for _ in lots],
        }
        for i in range(len(buyers))
    ]
    with ThreadPoolExecutor() as pool:
        list(pool.map(lambda buyer, form: fill_in(buyer, sale, form), buyers, forms))

    started = time.monotonic()
    close_sale(office, sale)
    print(f"closing took {time.monotonic() - started:.3f} s")
    prices = [lot.get("price") for lot in office.call("catalog/of_sale", sale_id=sale)["lots"]]
    assert prices == list(winning_prices(lots, forms))
    assert prices != list(winning_prices(lots, [{**form, "sizes": {}} for form in forms]))
    assert all(len(buyer.call("slips/mine", sale_id=sale)["lines"]) == LOTS for buyer in buyers)


with serving():
    run_sale()
