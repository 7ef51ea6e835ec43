#!/usr/bin/env python3
"""Has a shopper use several devices at random, across two copies of the server, and compares each
cart with a plain model of the rules."""
import itertools
import random

from harness import PORT, call, log_in, new_guest, ok, server

# In the model, an item is (product, seller, personalization). A line is (item,), or for an add-on
# (item, add-on). A cart maps each line to its quantity and when that was last raised.
ITEMS = [("tv", "acme", ""), ("tv", "bolt", ""), ("tv", "acme", "Ann"), ("mug", "acme", "")]
WARRANTY = ("warranty", "acme", "")
LIMITS = {"tv": 4, "mug": 9, "warranty": 3}

rng = random.Random(1)
clock = itertools.count(1)


def send(method, path, token, body=None):
    return call(method, path, token, body, port=PORT + rng.randrange(2))


def quantity(cart, line):
    return cart.get(line, (0, 0))[0]


def room_for(cart, line):
    product = line[-1][0]
    others = sum(quantity(cart, other) for other in cart if other != line and other[-1][0] == product)
    room = LIMITS[product] - others
    return room if len(line) == 1 else min(room, quantity(cart, line[:1]))


class Device:
    def __init__(self, token):
        self.token, self.cart, self.removals, self.ids = token, {}, [], {}

    def check(self):
        shown = send("GET", "/cart", self.token)[1]["lines"]
        items = {s["id"]: (s["product"], s["seller"], s["personalization"]) for s in shown}
        lines = {tuple(items[id] for id in (s.get("add_on_to"), s["id"]) if id): s for s in shown}
        self.ids = {line: s["id"] for line, s in lines.items()}
        expected = {line: quantity(self.cart, line) for line in self.cart}
        assert {line: s["quantity"] for line, s in lines.items()} == expected, (shown, expected)

    def put(self, line, wanted):
        body = dict(zip(["product", "seller", "personalization"], line[-1]), quantity=wanted)
        if len(line) == 2:
            body["add_on_to"] = self.ids[line[:1]]
        fits = wanted <= room_for(self.cart, line)
        assert send("PUT", "/cart/lines", self.token, body)[0] == (200 if fits else 409)
        if fits and wanted > quantity(self.cart, line):
            self.cart[line] = (wanted, next(clock))
        elif fits:
            for other in self.with_add_ons(line):
                self.cart[other] = (min(wanted, self.cart[other][0]), self.cart[other][1])

    def remove(self, line):
        assert send("DELETE", f"/cart/lines/{self.ids[line]}", self.token)[0] == 200
        for other in self.with_add_ons(line):
            del self.cart[other]
            self.removals.append((other, next(clock)))

    def with_add_ons(self, line):
        return [other for other in self.cart if other[: len(line)] == line]

    def act(self):
        roll = rng.random()
        if roll < 0.45 or not self.cart:
            self.put((rng.choice(ITEMS),), rng.randint(1, 3))
        elif roll < 0.8:
            self.put((rng.choice(list(self.cart))[0], WARRANTY), rng.randint(1, 3))
        else:
            self.remove(rng.choice(list(self.cart)))
        self.check()

    def merge(self, guest):
        """Returns the reasons that the explanation gave."""
        saved, self.cart = self.cart, {}
        self.removals += guest.removals
        added = {line: max(c[line][1] for c in (saved, guest.cart) if line in c) for line in saved | guest.cart}
        for line in sorted(added, key=lambda line: (len(line), -added[line])):
            kept = min(max(quantity(saved, line), quantity(guest.cart, line)), room_for(self.cart, line))
            if kept and not any(gone == line and at > added[line] for gone, at in self.removals):
                self.cart[line] = (kept, added[line])

        ids = self.ids | guest.ids
        changes = send("POST", "/merges", self.token, {"guest_token": guest.token})[1]["merge"]["changes"]
        assert {c["line_id"]: [c["saved_quantity"], c["guest_quantity"], c["quantity"]] for c in changes} == {
            ids[line]: [quantity(cart, line) for cart in (saved, guest.cart, self.cart)]
            for line in added
            if line in guest.cart or quantity(saved, line) != quantity(self.cart, line)
        }
        self.check()
        return {change["reason"] for change in changes}


with server(), server(PORT + 1):
    admin = log_in("/sign-in", "admin")
    for product, limit in LIMITS.items():
        terms = {"name": product, "price_cents": 100, "purchase_limit": limit}
        ok("PUT", f"/products/{product}", admin, terms | {"kind": "add_on" if product == "warranty" else "item"})

    reasons = set()
    for n in range(20):
        account = Device(log_in("/sign-up", f"shopper{n}"))
        guests, merged = [Device(new_guest()) for _ in range(5)], []
        while guests:
            for _ in range(16):
                rng.choice([account] + guests).act()
            merged.append(guests.pop())
            reasons |= account.merge(merged[-1])

            account.act()
            repeat = send("POST", "/merges", account.token, {"guest_token": rng.choice(merged).token})
            assert repeat[1]["is_repeat"]
            account.check()

    assert reasons == {"added", "combined", "stays_removed", "limited", "item_gone", "fewer_items"}, reasons
