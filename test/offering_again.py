#!/usr/bin/env python3
"""Offers lots again on the built server, from the sample as the last release without that saved it.

Then a sale of 400 lots goes unsold, and they're all offered again, which fills the next sale. They
go unsold there too.
"""
import os
import tarfile
import time
import urllib.error
from pathlib import Path

from support.server import Member, serving

LOTS = 400
NOTICE = {"title": "Largest", "closes_at": "2999-01-01T00:00:00Z"}


def offer(grower, sale, lot, new_sale):
    placing = grower.call(
        "lots/offer_again", sale_id=sale, lot_id=lot["id"], new_sale_id=new_sale, reserve=lot["entry"]["reserve"]
    )
    return placing["number"]


def refusal_of(*offering):
    try:
        offer(*offering)
    except urllib.error.HTTPError as refusal:
        return refusal.read().decode()
    raise SystemExit("it wasn't refused")


def fill_a_sale(office, thomas):
    unsold, full = (office.call("sales/call", notice=NOTICE) for _ in range(2))
    for number in range(LOTS):
        goods = {"kilos": 10_000 - number, "size": "mm_6", "color": "green", "remarks": "ഏ" * 120}
        thomas.call("lots/enter", sale_id=unsold, entry={"goods": goods, "reserve": 100_000 - number})
    office.call("desk/open_bidding", seen=office.call("catalog/of_sale", sale_id=unsold))
    office.call("desk/close_bidding", sale_id=unsold, seen=NOTICE)

    lots = thomas.call("lots/mine", sale_id=unsold)
    started = time.monotonic()
    assert [offer(thomas, unsold, lot, full) for lot in lots] == list(range(1, LOTS + 1))
    print(f"{LOTS} offers took {time.monotonic() - started:.3f} s")
    assert [lot["entry"] for lot in thomas.call("lots/mine", sale_id=full)] == [lot["entry"] for lot in lots]

    started = time.monotonic()
    assert [lot["offered_again_in"] for lot in thomas.call("lots/mine", sale_id=unsold)] == ["Largest"] * LOTS
    print(f"his statement took {time.monotonic() - started:.3f} s")
    return unsold, full


def leave_unsold_again(office, thomas, unsold, full):
    office.call("desk/open_bidding", seen=office.call("catalog/of_sale", sale_id=full))
    office.call("desk/close_bidding", sale_id=full, seen=NOTICE)
    started = time.monotonic()
    assert [lot["last_unsold_in"] for lot in thomas.call("lots/mine", sale_id=unsold)] == ["Largest"] * LOTS
    print(f"his earlier statement took {time.monotonic() - started:.3f} s")
    assert [lot.get("last_unsold_in") for lot in thomas.call("lots/mine", sale_id=full)] == [None] * LOTS


os.mkdir("data", 0o700)
with tarfile.open(Path(__file__).parent / "support/before_offering_again.tar.gz") as saved:
    saved.extractall("data")

with serving():
    lakshmi = Member("lakshmi@sample.example")
    third, _, first = (sale["id"] for sale in lakshmi.call("sales/list"))
    [lot_6] = (lot for lot in lakshmi.call("lots/mine", sale_id=first) if lot.get("price") is None)
    assert lot_6["number"] == 6 and lot_6.get("offered_again_in") is None

    office, thomas = Member("secretary@example.com"), Member("thomas@sample.example")
    unsold, full = fill_a_sale(office, thomas)
    assert "This sale is full" in refusal_of(lakshmi, first, lot_6, full)
    assert lakshmi.call("sales/one", sale_id=full)["lot_count"] == LOTS
    assert offer(lakshmi, first, lot_6, third) == 5
    leave_unsold_again(office, thomas, unsold, full)

with serving():
    lakshmi = Member("lakshmi@sample.example")
    assert "already offered this lot again in Third picking" in refusal_of(lakshmi, first, lot_6, third)
    sale = lakshmi.call("sales/one", sale_id=third)
    assert (sale["lot_count"], sale["kilos"]) == (5, 353)
    [lot_5] = lakshmi.call("lots/mine", sale_id=third)
    goods = {"kilos": 36, "size": "mm_8", "color": "deep_green", "remarks": "Certified organic"}
    assert lot_5["entry"] == {"goods": goods, "reserve": 2_900}
