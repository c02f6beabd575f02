#!/usr/bin/env python3
"""Opens data from the last release that let any statement offer a lot again.

In it, First picking's lot 6 was offered in Third picking, corrected to 30 kg, and went unsold again.
"""
import os
import tarfile
import urllib.error
from pathlib import Path

from support.server import Member, serving

NOTICE = {"title": "Fourth picking", "closes_at": "2999-01-01T00:00:00Z"}


def unsold_in(grower, sale):
    [lot] = (lot for lot in grower.call("lots/mine", sale_id=sale) if lot.get("price") is None)
    return lot


def offer(grower, sale, new_sale):
    lot_id = unsold_in(grower, sale)["id"]
    return grower.call("lots/offer_again", sale_id=sale, lot_id=lot_id, new_sale_id=new_sale, reserve=2_900)


os.mkdir("data", 0o700)
with tarfile.open(Path(__file__).parent / "support/unsold_twice.tar.gz") as saved:
    saved.extractall("data")

with serving():
    office, lakshmi, meera = map(Member, ["secretary@example.com", "lakshmi@sample.example", "meera@sample.example"])
    third, _, first = (sale["id"] for sale in lakshmi.call("sales/list"))
    fourth = office.call("sales/call", notice=NOTICE)
    assert unsold_in(lakshmi, first)["last_unsold_in"] == "Third picking"
    try:
        offer(lakshmi, first, fourth)
        raise SystemExit("it wasn't refused")
    except urllib.error.HTTPError as refusal:
        assert "last went unsold in Third picking" in refusal.read().decode()
    assert lakshmi.call("lots/mine", sale_id=fourth) == []

    latest = unsold_in(lakshmi, third)
    assert latest.get("last_unsold_in") is None and latest["entry"]["reserve"] == 3_200
    lot_id = offer(lakshmi, third, fourth)["lot_id"]
    office.call("desk/open_bidding", seen=office.call("catalog/of_sale", sale_id=fourth))
    blank = meera.call("tenders/mine", sale_id=fourth)["entries"]
    form = {**blank, "max_kilos": 100, "max_rupees": 200_000, "lines": [{"lot_id": lot_id, "price": 2_900}]}
    meera.call("tenders/lodge", sale_id=fourth, change={"was": blank, "now": form})
    office.call("desk/close_bidding", sale_id=fourth, seen=NOTICE)
    [account] = office.call("desk/of_sale", sale_id=fourth)["buyers"]
    assert (account["name"], account["kilos"], account["rupees"]) == ("Meera Nair", 30, 87_000)
