"""The steps of a sale. Each takes the member who makes it, and a sale is its id."""


def call_sale(office, title):
    return office.call("sales/call", notice={"title": title, "closes_at": "2999-01-01T00:00:00Z"})


def open_sale(office, sale):
    office.call("desk/open_bidding", seen=office.call("catalog/of_sale", sale_id=sale))


def close_sale(office, sale):
    office.call("desk/close_bidding", sale_id=sale, seen=office.call("sales/one", sale_id=sale)["notice"])


def enter_lot(grower, sale, kilos, size, reserve):
    """The lot has the longest remarks."""
    goods = {"kilos": kilos, "size": size, "color": "green", "remarks": "ഏ" * 120}
    grower.call("lots/enter", sale_id=sale, entry={"goods": goods, "reserve": reserve})


def offer_again(grower, sale, lot, new_sale, reserve=None):
    """`lot` is from his statement, whose reserve it keeps unless another is given."""
    reserve = reserve or lot["entry"]["reserve"]
    return grower.call("lots/offer_again", sale_id=sale, lot_id=lot["id"], new_sale_id=new_sale, reserve=reserve)


def unsold_lot(grower, sale):
    """The only one on his statement."""
    [lot] = (lot for lot in grower.call("lots/mine", sale_id=sale) if lot.get("price") is None)
    return lot


def lodge(buyer, sale, was, now):
    buyer.call("tenders/lodge", sale_id=sale, change={"was": was, "now": now})
