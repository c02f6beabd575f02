#!/usr/bin/env python3
"""Starts the built server on data that the first release saved, just after it had loaded the sample.

That release knew nothing of trials. The data has to open as one, with its sales as they were.
"""
from support.server import Member, serving, unpack_earlier_data

unpack_earlier_data("first_release_with_sample")
for start in range(2):
    with serving():
        meera = Member("meera@sample.example")
        assert meera.call("trial/is_shown") is True
        sales = meera.call("sales/list")
        assert [sale["notice"]["title"] for sale in sales] == ["Third picking", "Second picking", "First picking"]
        assert len(meera.call("slips/mine", sale_id=sales[2]["id"])["lines"]) == 9
