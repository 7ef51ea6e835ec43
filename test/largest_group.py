#!/usr/bin/env python3
"""Edits, swaps and merges the largest groups of alternatives, with the longest texts and lists."""
import time

from harness import call, log_in, new_guest, ok, server

ADD_ONS, UNITS, SHARE = 499, 9999, 20  # A cart's add-ons have SHARE units each.
ITEM, OTHER_ITEM, LONG_TEXT = "p" * 64, "q" * 64, "\N{WRAPPED PRESENT}" * 200
CATEGORIES = [f"{n:064}" for n in range(20)]


def line(product, quantity):
    return {"product": product, "seller": "s" * 64, "personalization": LONG_TEXT, "quantity": quantity}


def timed(what, *request):
    started = time.monotonic()
    reply = ok(*request)
    print(f"{what} took {time.monotonic() - started:.2f} s.")
    return reply


def fill(token, products):
    [item] = ok("PUT", "/cart/lines", token, line(ITEM, UNITS))["lines"]
    for product in products:
        ok("PUT", "/cart/lines", token, line(product, SHARE) | {"add_on_to": item["id"]})
    return item["id"]


with server():
    admin = log_in("/sign-in", "admin")
    terms = {"name": LONG_TEXT, "price_cents": 10**9, "purchase_limit": UNITS}
    for item in [ITEM, OTHER_ITEM]:
        ok("PUT", f"/products/{item}", admin, terms | {"kind": "item", "category": CATEGORIES[-1]})
    products = [f"{n:064}" for n in range(2 * ADD_ONS)]
    for product in products:
        ok("PUT", f"/products/{product}", admin, terms | {"kind": "add_on", "group": "g" * 64, "fits": CATEGORIES})

    ann, guest = log_in("/sign-up", "ann"), new_guest()
    item_id = fill(ann, products[:ADD_ONS])
    fill(guest, products[ADD_ONS:])

    # The 19 units that the guest's add-ons leave uncovered would go to a 501st line.
    assert call("POST", "/merges", ann, {"guest_token": guest})[1]["error"] == "cart_full"
    covered = ADD_ONS * SHARE
    for token in [ann, guest]:
        timed("Lowering the item", "PUT", "/cart/lines", token, line(ITEM, covered))

    changes = timed("Merging", "POST", "/merges", ann, {"guest_token": guest})["merge"]["changes"]
    assert [change["reason"] for change in changes] == ["combined"] + ["added"] * ADD_ONS + ["replaced"] * ADD_ONS
    assert changes[1]["item"]["product"] == products[-1]
    assert {change["replaced_by"] for change in changes[-ADD_ONS:]} == {changes[1]["line_id"]}
    cart = timed("Showing the cart", "GET", "/cart", ann)
    assert len(cart["lines"]) == 500

    # A full cart can swap its item, and swapping back gives the same cart, in the same order of adding.
    swapped = cart
    for product in [OTHER_ITEM, ITEM]:
        to = {"product": product, "seller": "s" * 64, "personalization": LONG_TEXT}
        swapped = timed("Swapping the item", "POST", f"/cart/lines/{swapped['lines'][0]['id']}/swap", ann, to)
        assert [shown["product"] for shown in swapped["lines"]] == [product] + products[ADD_ONS:]
    assert swapped == cart
    lowered = ok("PUT", "/cart/lines", ann, line(ITEM, covered - 1))
    assert [shown["quantity"] for shown in lowered["lines"][1:]] == [SHARE - 1] + [SHARE] * (ADD_ONS - 1)
    ok("PUT", "/cart/lines", ann, line(ITEM, covered))

    # A full cart has no room for another line, unless it replaces one.
    switch = line(products[0], covered) | {"add_on_to": item_id}
    assert call("PUT", "/cart/lines", ann, switch)[1]["error"] == "cart_full"
    assert len(timed("Replacing them all", "PUT", "/cart/lines", ann, switch | {"replace": True})["lines"]) == 2
