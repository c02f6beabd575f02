#!/usr/bin/env python3
"""Starts the built server on the sample, as the last release without size ceilings saved it.

Its forms have none, keep their places, and can be given some.
"""
import copy
import os
import shutil
import tarfile
import urllib.error
from contextlib import contextmanager
from pathlib import Path

from support.server import Member, serving


@contextmanager
def earlier_sales():
    os.mkdir("data", 0o700)
    with tarfile.open(Path(__file__).parent / "support/before_size_ceilings.tar.gz") as saved:
        saved.extractall("data")
    with serving():
        _, second, first = member("meera").call("sales/list")
        yield first, second
    shutil.rmtree("data")


def member(name):
    return Member(f"{name}@sample.example")


def close(sale):
    Member("secretary@example.com").call("desk/close_bidding", sale_id=sale["id"], seen=sale["notice"])


def winnings(slip):
    wins = [line for line in slip["lines"] if line["finding"]["verdict"] == "won"]
    kilos = [line["lot"]["goods"]["kilos"] for line in wins]
    rupees = sum(weight * line["finding"]["bid"] for weight, line in zip(kilos, wins))
    return [line["lot"]["number"] for line in wins], sum(kilos), rupees


def as_an_earlier_page_sends(entries):
    return {name: value for name, value in entries.items() if name != "size_lines"}


def is_refused(buyer, sale, was, now):
    try:
        buyer.call("tenders/lodge", sale_id=sale["id"], change={"was": was, "now": now})
    except urllib.error.HTTPError as refusal:
        assert refusal.code == 400, refusal.code
        return True
    return False


def with_8_mm(entries, kilos):
    changed = copy.deepcopy(entries)
    changed["size_lines"][0] = {"size": "mm_8", "max_kilos": kilos}
    return changed


with earlier_sales() as (first, second):
    slip = member("meera").call("slips/mine", sale_id=first["id"])
    assert winnings(slip) == ([1, 4, 10], 187, 494_120) and not slip["ceilings"].get("sizes")

    farida = member("farida")
    sheet = farida.call("tenders/mine", sale_id=second["id"])
    for entries in [sheet["entries"], as_an_earlier_page_sends(sheet["entries"])]:
        assert not is_refused(farida, second, entries, entries)
    for kilos in [0, 2.5, 10_000_001]:
        assert is_refused(farida, second, sheet["entries"], with_8_mm(sheet["entries"], kilos))
    assert farida.call("tenders/mine", sale_id=second["id"]) == sheet

    close(second)
    assert winnings(farida.call("slips/mine", sale_id=second["id"])) == ([1, 4], 134, 350_920)

with earlier_sales() as (_, second):
    farida = member("farida")
    was = farida.call("tenders/mine", sale_id=second["id"])["entries"]
    assert not is_refused(farida, second, was, with_8_mm(was, 40))

    # A tab that's still on the earlier page mustn't erase a ceiling that it can't show.
    assert is_refused(farida, second, as_an_earlier_page_sends(was), as_an_earlier_page_sends(was))

    close(second)
    slip = farida.call("slips/mine", sale_id=second["id"])
    finding = slip["lines"][0]["finding"]
    assert finding["bid"] == 2_840
    assert finding["verdict"] == {"skipped": {"weight": False, "spending": False, "size": True}}
    assert winnings(slip) == ([3, 4], 121, 304_550)
    assert winnings(member("devika").call("slips/mine", sale_id=second["id"])) == ([1, 6], 90, 249_820)
    lots = farida.call("catalog/of_sale", sale_id=second["id"])["lots"]
    assert (lots[0]["price"], lots[9].get("price")) == (2_790, None)
