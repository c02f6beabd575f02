#!/usr/bin/env python3
"""Offers lots again on the built server, from the sample as the last release without that saved it.

Then a sale of 400 lots goes unsold, and they're all offered again, which fills the next sale. They
go unsold there too.
"""
import time

from support.auction import call_sale, close_sale, enter_lot, offer_again, open_sale, unsold_lot
from support.server import SECRETARY, Member, refused, serving, unpack_earlier_data

LOTS = 400


def fill_a_sale(office, thomas):
    unsold, full = (call_sale(office, "Largest") for _ in range(2))
    for number in range(LOTS):
        enter_lot(thomas, unsold, 10_000 - number, "mm_6", 100_000 - number)
    open_sale(office, unsold)
    close_sale(office, unsold)

    lots = thomas.call("lots/mine", sale_id=unsold)
    started = time.monotonic()
    assert [offer_again(thomas, unsold, lot, full)["number"] for lot in lots] == list(range(1, LOTS + 1))
    print(f"{LOTS} offers took {time.monotonic() - started:.3f} s")
    assert [lot["entry"] for lot in thomas.call("lots/mine", sale_id=full)] == [lot["entry"] for lot in lots]

    started = time.monotonic()
    assert [lot["offered_again_in"] for lot in thomas.call("lots/mine", sale_id=unsold)] == ["Largest"] * LOTS
    print(f"his statement took {time.monotonic() - started:.3f} s")
    return unsold, full


def leave_unsold_again(office, thomas, unsold, full):
    open_sale(office, full)
    close_sale(office, full)
    started = time.monotonic()
    assert [lot["last_unsold_in"] for lot in thomas.call("lots/mine", sale_id=unsold)] == ["Largest"] * LOTS
    print(f"his earlier statement took {time.monotonic() - started:.3f} s")
    assert [lot.get("last_unsold_in") for lot in thomas.call("lots/mine", sale_id=full)] == [None] * LOTS


unpack_earlier_data("before_offering_again")
with serving():
    lakshmi = Member("lakshmi@sample.example")
    third, _, first = (sale["id"] for sale in lakshmi.call("sales/list"))
    lot_6 = unsold_lot(lakshmi, first)
    assert lot_6["number"] == 6 and lot_6.get("offered_again_in") is None

    office, thomas = Member(SECRETARY), Member("thomas@sample.example")
    unsold, full = fill_a_sale(office, thomas)
    with refused("This sale is full"):
        offer_again(lakshmi, first, lot_6, full)
    assert lakshmi.call("sales/one", sale_id=full)["lot_count"] == LOTS
    assert offer_again(lakshmi, first, lot_6, third)["number"] == 5
    leave_unsold_again(office, thomas, unsold, full)

with serving():
    lakshmi = Member("lakshmi@sample.example")
    with refused("already offered this lot again in Third picking"):
        offer_again(lakshmi, first, lot_6, third)
    sale = lakshmi.call("sales/one", sale_id=third)
    assert (sale["lot_count"], sale["kilos"]) == (5, 353)
    [lot_5] = lakshmi.call("lots/mine", sale_id=third)
    goods = {"kilos": 36, "size": "mm_8", "color": "deep_green", "remarks": "Certified organic"}
    assert lot_5["entry"] == {"goods": goods, "reserve": 2_900}
