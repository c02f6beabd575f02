#!/usr/bin/env python3
"""Opens data from the last release that let any statement offer a lot again.

In it, First picking's lot 6 was offered in Third picking, corrected to 30 kg, and went unsold again.
"""
from support.auction import call_sale, close_sale, lodge, offer_again, open_sale, unsold_lot
from support.server import SECRETARY, Member, refused, serving, unpack_earlier_data

unpack_earlier_data("unsold_twice")
with serving():
    office, lakshmi, meera = map(Member, [SECRETARY, "lakshmi@sample.example", "meera@sample.example"])
    third, _, first = (sale["id"] for sale in lakshmi.call("sales/list"))
    fourth = call_sale(office, "Fourth picking")
    earlier = unsold_lot(lakshmi, first)
    assert earlier["last_unsold_in"] == "Third picking"
    with refused("last went unsold in Third picking"):
        offer_again(lakshmi, first, earlier, fourth)
    assert lakshmi.call("lots/mine", sale_id=fourth) == []

    latest = unsold_lot(lakshmi, third)
    assert latest.get("last_unsold_in") is None and latest["entry"]["reserve"] == 3_200
    lot_id = offer_again(lakshmi, third, latest, fourth, reserve=2_900)["lot_id"]
    open_sale(office, fourth)
    blank = meera.call("tenders/mine", sale_id=fourth)["entries"]
    form = {**blank, "max_kilos": 100, "max_rupees": 200_000, "lines": [{"lot_id": lot_id, "price": 2_900}]}
    lodge(meera, fourth, blank, form)
    close_sale(office, fourth)
    [account] = office.call("desk/of_sale", sale_id=fourth)["buyers"]
    assert (account["name"], account["kilos"], account["rupees"]) == ("Meera Nair", 30, 87_000)
