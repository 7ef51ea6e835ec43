#!/usr/bin/env python3
"""Polls a guest's cart while it's merged. Each reply has to be the whole cart, or 401."""
from concurrent.futures import ThreadPoolExecutor

from harness import call, log_in, new_guest, ok, server

MERGES, POLLERS, MAX_POLLS = 100, 3, 10_000


def fill(guest):
    for seller in ["acme", "bolt"]:
        ok("PUT", "/cart/lines", guest, {"product": "mug", "seller": seller, "quantity": 1})
    ok("PUT", "/cart/coupons/five", guest)
    address = {"recipient": "Ann Lee", "line1": "1 Oak St", "city": "Salem", "country": "US"}
    return ok("PUT", "/cart/addresses", guest, address)


def poll(guest, whole):
    for _ in range(MAX_POLLS):
        status, cart = call("GET", "/cart", guest)
        if status == 401:
            return
        assert (status, cart) == (200, whole), (status, cart)
    raise AssertionError("the guest cart wasn't used up")


with server(), ThreadPoolExecutor(POLLERS) as pool:
    admin, ann = log_in("/sign-in", "admin"), log_in("/sign-up", "ann")
    ok("PUT", "/products/mug", admin, {"name": "Mug", "kind": "item", "price_cents": 900})
    ok("PUT", "/coupons/five", admin, {"cents_off": 500, "is_exclusive": False})

    for _ in range(MERGES):
        guest = new_guest()
        whole = fill(guest)
        assert [len(whole[part]) for part in ["lines", "coupons", "addresses"]] == [2, 1, 1]

        pollers = [pool.submit(poll, guest, whole) for _ in range(POLLERS)]
        ok("POST", "/merges", ann, {"guest_token": guest})
        for poller in pollers:
            poller.result()
