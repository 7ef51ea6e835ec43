#!/usr/bin/env python3
"""Has a shopper use several devices at random, across two copies of the server, and compares each
cart and explanation with a plain model of the rules. A merchandiser keeps changing the catalog."""
import itertools
import math
import random

from harness import PORT, call, log_in, new_guest, ok, server

# In the model, an item is (product, seller, personalization). A line is (item,), or for an add-on
# (item, add-on). A cart maps each line to its quantity and when that was last raised.
ITEMS = [("tv", "acme", ""), ("tv", "bolt", ""), ("tv", "acme", "Ann"), ("mug", "acme", "")]
WARRANTY = ("warranty", "acme", "")
LIMITS = {"tv": [4, 4, 2, 1, 0, None], "mug": [9, 2, None], "warranty": [3, 3, 1, 0, None]}

# What's compared in each kind of change, besides its reason.
FIELDS = {
    "line": ["line_id", "saved_quantity", "guest_quantity", "quantity"],
}

rng = random.Random(1)
clock = itertools.count(1)
products = {}  # Their terms as they are now.


def send(method, path, token, body=None):
    return call(method, path, token, body, port=PORT + rng.randrange(2))


def quantity(cart, line):
    return cart.get(line, (0, 0))[0]


def change_product(product):
    products[product] = {
        "name": product,
        "kind": "add_on" if product == "warranty" else "item",
        "price_cents": rng.choice([100, 333, 1000]),
        "purchase_limit": rng.choice(LIMITS[product]),
    }
    assert send("PUT", f"/products/{product}", admin, products[product])[0] == 200


def room_in_limit(cart, line):
    product = line[-1][0]
    limit = products[product]["purchase_limit"]
    others = sum(quantity(cart, other) for other in cart if other != line and other[-1][0] == product)
    return math.inf if limit is None else limit - others


def room_on_item(cart, line):
    return math.inf if len(line) == 1 else quantity(cart, line[:1])


def origin(thing, saved, guest):
    return "kept" if thing not in guest else "combined" if thing in saved else "added"


class Device:
    def __init__(self, token):
        self.token, self.cart, self.removals, self.ids = token, {}, [], {}

    def check(self):
        cart = send("GET", "/cart", self.token)[1]
        self.check_lines(cart["lines"])
        assert cart["subtotal_cents"] == self.subtotal()
        return cart

    def subtotal(self):
        return sum(quantity(self.cart, line) * products[line[-1][0]]["price_cents"] for line in self.cart)

    def check_lines(self, shown):
        items = {s["id"]: (s["product"], s["seller"], s["personalization"]) for s in shown}
        lines = {tuple(items[id] for id in (s.get("add_on_to"), s["id"]) if id): s for s in shown}
        self.ids = {line: s["id"] for line, s in lines.items()}
        expected = {line: quantity(self.cart, line) for line in self.cart}
        assert {line: s["quantity"] for line, s in lines.items()} == expected, (shown, expected)
        for line, s in lines.items():
            assert s["is_over_limit"] == (s["quantity"] > room_in_limit(self.cart, line)), shown

    def put(self, line, wanted):
        body = dict(zip(["product", "seller", "personalization"], line[-1]), quantity=wanted)
        if len(line) == 2:
            body["add_on_to"] = self.ids[line[:1]]
        allowed = max(quantity(self.cart, line), room_in_limit(self.cart, line))
        fits = wanted <= min(allowed, room_on_item(self.cart, line))
        assert send("PUT", "/cart/lines", self.token, body)[0] == (200 if fits else 409)
        if fits and wanted > quantity(self.cart, line):
            self.cart[line] = (wanted, next(clock))
        elif fits:
            for other in self.with_add_ons(line):
                self.cart[other] = (min(wanted, self.cart[other][0]), self.cart[other][1])

    def remove(self, line):
        assert send("DELETE", f"/cart/lines/{self.ids[line]}", self.token)[0] == 200
        for other in self.with_add_ons(line):
            del self.cart[other]
            self.removals.append((other, next(clock)))

    def with_add_ons(self, line):
        return [other for other in self.cart if other[: len(line)] == line]

    def act(self):
        roll = rng.random()
        if roll < 0.08:
            change_product(rng.choice(list(products)))
        elif roll < 0.5 or not self.cart:
            self.put((rng.choice(ITEMS),), rng.randint(1, 3))
        elif roll < 0.85:
            self.put((rng.choice(list(self.cart))[0], WARRANTY), rng.randint(1, 3))
        else:
            self.remove(rng.choice(list(self.cart)))
        self.check()

    def has_removed(self, thing, since):
        return any(gone == thing and at > since for gone, at in self.removals)

    def merge_lines(self, guest):
        saved, self.cart, ids = self.cart, {}, self.ids | guest.ids
        added = {line: max(c[line][1] for c in (saved, guest.cart) if line in c) for line in saved | guest.cart}
        for line in sorted(added, key=lambda line: (len(line), -added[line])):
            had = quantity(saved, line), quantity(guest.cart, line)
            items = room_on_item(self.cart, line)
            bounds = {
                "stays_removed": 0 if self.has_removed(line, added[line]) else math.inf,
                origin(line, saved, guest.cart): max(had),
                "fewer_items" if items else "item_gone": items,
                "limited": room_in_limit(self.cart, line),
            }
            reason = min(bounds, key=bounds.get)
            if bounds[reason]:
                self.cart[line] = (bounds[reason], added[line])
            yield "line", reason, ids[line], *had, bounds[reason]

    def merge(self, guest):
        self.removals += guest.removals
        expected = [change for change in self.merge_lines(guest) if change[1] != "kept"]
        reply = send("POST", "/merges", self.token, {"guest_token": guest.token})[1]
        listed = [tuple(c[f] for f in ["about", "reason", *FIELDS[c["about"]]]) for c in reply["merge"]["changes"]]
        assert sorted(listed) == sorted(expected), (listed, expected)
        assert not reply["is_repeat"] and reply["cart"] == self.check()
        return reply["merge"]


with server(), server(PORT + 1):
    admin = log_in("/sign-in", "admin")
    for product in LIMITS:
        change_product(product)

    reasons = {about: set() for about in FIELDS}
    for n in range(30):
        account = Device(log_in("/sign-up", f"shopper{n}"))
        guests, merged = [Device(new_guest()) for _ in range(5)], {}
        while guests:
            for _ in range(16):
                rng.choice([account] + guests).act()
            guest = guests.pop()
            merged[guest.token] = account.merge(guest)
            for change in merged[guest.token]["changes"]:
                reasons[change["about"]].add(change["reason"])

            account.act()
            token = rng.choice(list(merged))
            repeat = send("POST", "/merges", account.token, {"guest_token": token})[1]
            assert repeat == {"is_repeat": True, "merge": merged[token], "cart": account.check()}

    common = {"added", "combined", "stays_removed"}
    assert reasons["line"] == common | {"limited", "item_gone", "fewer_items"}, reasons
