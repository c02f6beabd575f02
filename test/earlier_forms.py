#!/usr/bin/env python3
"""Starts the built server on the sample, as the last release without size ceilings saved it.

Its forms have none, keep their places, and can be given some.
"""
import copy

from support.auction import close_sale, lodge
from support.server import SECRETARY, Member, refused, serving, unpack_earlier_data


def winnings(slip):
    wins = [line for line in slip["lines"] if line["finding"]["verdict"] == "won"]
    kilos = [line["lot"]["goods"]["kilos"] for line in wins]
    rupees = sum(weight * line["finding"]["bid"] for weight, line in zip(kilos, wins))
    return [line["lot"]["number"] for line in wins], sum(kilos), rupees


def as_an_earlier_page_sends(entries):
    return {name: value for name, value in entries.items() if name != "size_lines"}


def with_8_mm(entries, kilos):
    changed = copy.deepcopy(entries)
    changed["size_lines"][0] = {"size": "mm_8", "max_kilos": kilos}
    return changed


unpack_earlier_data("before_size_ceilings")
with serving():
    meera, farida = Member("meera@sample.example"), Member("farida@sample.example")
    _, second, first = (sale["id"] for sale in meera.call("sales/list"))
    slip = meera.call("slips/mine", sale_id=first)
    assert winnings(slip) == ([1, 4, 10], 187, 494_120) and not slip["ceilings"].get("sizes")

    sheet = farida.call("tenders/mine", sale_id=second)
    for entries in [sheet["entries"], as_an_earlier_page_sends(sheet["entries"])]:
        lodge(farida, second, entries, entries)
    for kilos in [0, 2.5, 10_000_001]:
        with refused("max_kilos"):
            lodge(farida, second, sheet["entries"], with_8_mm(sheet["entries"], kilos))
    assert farida.call("tenders/mine", sale_id=second) == sheet

    close_sale(Member(SECRETARY), second)
    assert winnings(farida.call("slips/mine", sale_id=second)) == ([1, 4], 134, 350_920)

unpack_earlier_data("before_size_ceilings")
with serving():
    devika, farida = Member("devika@sample.example"), Member("farida@sample.example")
    was = farida.call("tenders/mine", sale_id=second)["entries"]
    lodge(farida, second, was, with_8_mm(was, 40))

    # A tab that's still on the earlier page mustn't erase a ceiling that it can't show.
    with refused("changed_elsewhere"):
        lodge(farida, second, as_an_earlier_page_sends(was), as_an_earlier_page_sends(was))

    close_sale(Member(SECRETARY), second)
    slip = farida.call("slips/mine", sale_id=second)
    finding = slip["lines"][0]["finding"]
    assert finding["bid"] == 2_840
    assert finding["verdict"] == {"skipped": {"weight": False, "spending": False, "size": True}}
    assert winnings(slip) == ([3, 4], 121, 304_550)
    assert winnings(devika.call("slips/mine", sale_id=second)) == ([1, 6], 90, 249_820)
    lots = farida.call("catalog/of_sale", sale_id=second)["lots"]
    assert (lots[0]["price"], lots[9].get("price")) == (2_790, None)
