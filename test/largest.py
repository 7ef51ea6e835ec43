#!/usr/bin/env python3
"""Merges the largest carts that the quotas allow, with the longest texts and the highest prices."""
import time
from concurrent.futures import ThreadPoolExecutor

from harness import call, log_in, new_guest, ok, server

LINES, COUPONS, ADDRESSES, UNITS, PRICE = 500, 100, 100, 9999, 10**9
PRODUCT, WRAP = "p" * 64, "w" * 64


def long_text(n):
    return "\N{WRAPPED PRESENT}" * 196 + f"{n:04}"


def line(product, n):
    return {"product": product, "seller": "s" * 64, "personalization": long_text(n), "quantity": UNITS}


def address(n):
    parts = ["recipient", "line1", "line2", "city", "region", "postal_code"]
    return {part: long_text(n) for part in parts} | {"country": "US"}


def look_alike(n):
    """These differ only in their last few spaces, so they're the slowest to tell apart."""
    region = "1 " * 88 + "".join("1 " if n >> bit & 1 else "1" for bit in range(11)) + "1"
    return {part: "1 " * 100 for part in address(n)} | {"region": region, "country": "US"}


def crossing(part, n):
    """Those that vary in one part all differ, and each matches all that vary in the other."""
    streets = "".join(" S Ok" if n >> bit & 1 else " Sok" for bit in range(7))
    either = {other: "1 " * 75 + " S.O.K." * 7 for other in ["city", "region"]}
    return look_alike(0) | either | {part: "1 " * 75 + streets}


def merge_timed(what, account, guest):
    started = time.monotonic()
    reply = ok("POST", "/merges", account, {"guest_token": guest})
    print(f"Merging {what} took {time.monotonic() - started:.2f} s.")
    return reply


def fill(token):
    for n in range(LINES // 2):
        cart = ok("PUT", "/cart/lines", token, line(PRODUCT, n))
    for item in cart["lines"]:
        ok("PUT", "/cart/lines", token, line(WRAP, 0) | {"add_on_to": item["id"]})
    for n in range(COUPONS):
        ok("PUT", f"/cart/coupons/{n:064}", token)
    for n in range(ADDRESSES):
        ok("PUT", "/cart/addresses", token, address(n))

    for path, body in [
        ("/cart/lines", line(PRODUCT, LINES)),
        (f"/cart/coupons/{COUPONS:064}", None),
        ("/cart/addresses", address(ADDRESSES)),
    ]:
        assert call("PUT", path, token, body)[1]["error"] == "cart_full"


with server():
    admin = log_in("/sign-in", "admin")
    for product, kind in [(PRODUCT, "item"), (WRAP, "add_on")]:
        ok("PUT", f"/products/{product}", admin, {"name": long_text(0), "kind": kind, "price_cents": PRICE})
    for n in range(COUPONS + 1):
        ok("PUT", f"/coupons/{n:064}", admin, {"percent_off": 100, "cents_off": PRICE, "is_exclusive": False})

    ann, guest = log_in("/sign-up", "ann"), new_guest()
    with ThreadPoolExecutor() as pool:
        list(pool.map(fill, [ann, guest]))

    merged = merge_timed("the largest carts", ann, guest)
    assert len(merged["merge"]["changes"]) == LINES + COUPONS + ADDRESSES
    assert merged["cart"]["discount_cents"] == LINES * UNITS * PRICE
    assert ok("GET", f"/support/merges/{merged['merge']['id']}", admin) == merged["merge"]

    # A merge that wouldn't fit changes neither cart, and works once there's room.
    extra = new_guest()
    extra_cart = ok("PUT", "/cart/lines", extra, line(PRODUCT, LINES))
    assert call("POST", "/merges", ann, {"guest_token": extra})[1]["error"] == "cart_full"
    assert ok("GET", "/cart", ann) == merged["cart"] and ok("GET", "/cart", extra) == extra_cart

    limited = {"name": long_text(0), "kind": "item", "price_cents": PRICE, "purchase_limit": UNITS}
    ok("PUT", f"/products/{PRODUCT}", admin, limited)
    assert ok("POST", "/merges", ann, {"guest_token": extra})["cart"]["lines"] == extra_cart["lines"]

    # Addresses are compared in pairs, with each other and with removals.
    bo, twin = log_in("/sign-up", "bo"), new_guest()
    for n in range(ADDRESSES, 1000):
        [entered] = ok("PUT", "/cart/addresses", bo, look_alike(n))["addresses"]
        ok("DELETE", f"/cart/addresses/{entered['id']}", bo)
    for n in range(ADDRESSES):
        for token in [bo, twin]:
            ok("PUT", "/cart/addresses", token, look_alike(n))
    assert len(merge_timed("look-alikes", bo, twin)["cart"]["addresses"]) == ADDRESSES

    # Every saved address matches every one of the guest's.
    cy, other = log_in("/sign-up", "cy"), new_guest()
    for n in range(ADDRESSES):
        for token, part in [(cy, "city"), (other, "region")]:
            ok("PUT", "/cart/addresses", token, crossing(part, n))
    assert len(merge_timed("ambiguous addresses", cy, other)["cart"]["addresses"]) == ADDRESSES

    # One cart may make 2,000 changes at once, and gets a few more each minute.
    eager = new_guest()
    statuses = [call("DELETE", "/cart/lines/none", eager)[0] for _ in range(2050)]
    assert set(statuses[:2000]) == {404} and 429 in statuses
