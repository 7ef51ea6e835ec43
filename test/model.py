#!/usr/bin/env python3
"""Has a shopper use several devices at random, across two copies of the server, and compares each
cart and explanation with a plain model of the rules. A merchandiser keeps changing the catalog."""
import http.client
import itertools
import json
import math
import random

from harness import PORT, log_in, new_guest, ok, server

# In the model, an item is (product, seller, personalization). A line is (item,), or for an add-on
# (item, add-on). A cart maps each line to its quantity and when that was last raised.
ITEMS = [("tv", "acme", ""), ("tv", "bolt", ""), ("tv", "acme", "Ann"), ("mug", "acme", "")]
ADD_ONS = [("warranty", "acme", ""), ("warranty", "bolt", ""), ("plan", "acme", ""), ("wrap", "acme", "")]
LIMITS = {
    "tv": [4, 4, 2, 1, 0, None],
    "mug": [9, 2, None],
    "warranty": [3, 3, 1, 0, None],
    "plan": [2, 1, None, None],
    "wrap": [3, None],
}
CATEGORIES = ["tv", "tv", "tv", "TV", "cup", None]
GROUPS = ["care", "care", "care", "Care", None]
FITS = [None, None, ["tv"], ["cup", "tv"]]
CODES = ["A", "B", "C", "D"]

# Each place has several spellings, and the model knows it by its position here.
PLACES = [
    ["PO Box 5", "P.O. Box 5", "p o box #5"],
    ["100 SW A St", "100 S.W. A Street", "100 S W A st."],
    ["100 S. Park Ave", "100 S Park Avenue"],
    ["100 Spark Ave"],
    ["1-3 O'Neil St (Apt 4)", "1\u20113 O\u2019Neil Street (Apartment 4)", "1\u20133 O\u2018Neil Street(Apt 4)"],
]

# What's compared in each kind of change, besides its reason.
FIELDS = {
    "line": ["line_id", "saved_quantity", "guest_quantity", "quantity", "replaced_by"],
    "coupon": ["code"],
    "address": ["address_id"],
}

rng = random.Random(1)
clock = itertools.count(1)
products, coupons = {}, {}  # Their terms as they are now.
seen = set()  # How edits of lines have ended.
swaps = set()  # And how swaps have.
connections = [http.client.HTTPConnection("127.0.0.1", PORT + n, timeout=60) for n in range(2)]


def send(method, path, token, body=None):
    connection = connections[rng.randrange(2)]
    headers = {"Content-Type": "application/json", "Authorization": f"Bearer {token}"}
    connection.request(method, path, None if body is None else json.dumps(body).encode(), headers)
    with connection.getresponse() as reply:
        return reply.status, json.load(reply)


def quantity(cart, line):
    return cart.get(line, (0, 0))[0]


def change_product(product):
    if any(product == item[0] for item in ITEMS):
        terms = {"kind": "item", "category": rng.choice(CATEGORIES)}
    else:
        terms = {"kind": "add_on", "group": rng.choice(GROUPS), "fits": rng.choice(FITS)}
    products[product] = terms | {
        "name": product,
        "price_cents": rng.choice([100, 333, 1000]),
        "purchase_limit": rng.choice(LIMITS[product]),
    }
    assert send("PUT", f"/products/{product}", admin, products[product])[0] == 200


def change_coupon(code):
    coupons[code] = {
        "percent_off": rng.choice([0, 10]),
        "cents_off": rng.choice([0, 100, 200]),
        "min_spend_cents": rng.choice([0, 0, 1000]),
        "is_exclusive": rng.random() < 0.4,
        "expires_at": rng.choice([None, None, None, "2001-01-01T00:00:00Z", "2999-01-01T00:00:00Z"]),
    }
    assert send("PUT", f"/coupons/{code}", admin, coupons[code])[0] == 200


def has_expired(code):
    return (coupons[code]["expires_at"] or "").startswith("2001")


def savings(codes, subtotal):
    terms = [coupons[code] for code in codes if subtotal >= coupons[code]["min_spend_cents"]]
    return min(subtotal, sum(subtotal * t["percent_off"] // 100 + t["cents_off"] for t in terms))


def best(codes, subtotal):
    """A tie goes to the choice that has the earliest of `codes`."""
    live = [code for code in codes if not has_expired(code)]
    together = [code for code in live if not coupons[code]["is_exclusive"]]
    choices = [together if code in together else [code] for code in live]
    return max(choices, key=lambda choice: savings(choice, subtotal), default=[])


def room_in_limit(cart, line):
    product = line[-1][0]
    limit = products[product]["purchase_limit"]
    others = sum(quantity(cart, other) for other in cart if other != line and other[-1][0] == product)
    return math.inf if limit is None else limit - others


def room_on_item(cart, line):
    return math.inf if len(line) == 1 else quantity(cart, line[:1])


def is_unfit(line):
    fits = products[line[-1][0]].get("fits")
    return fits is not None and products[line[0][0]]["category"] not in fits


def group(line):
    name = products[line[-1][0]].get("group")
    return name and (line[0], name)


def alternatives(cart, line):
    """The group's other lines on that item, the earliest added first."""
    others = [other for other in cart if other != line and group(line) and group(other) == group(line)]
    return sorted(others, key=lambda other: cart[other][1])


def room_in_group(cart, line):
    taken = sum(quantity(cart, other) for other in alternatives(cart, line))
    return room_on_item(cart, line) - taken if group(line) else math.inf


def cut(cart, lines, room):
    """Leaves those lines `room` units in all, which go to the ones that were added last."""
    for line in sorted(lines, key=lambda line: -cart[line][1]):
        units, added = cart.pop(line)
        if room > 0:
            cart[line] = (min(units, room), added)
        room -= units


def keeps_terms(cart):
    return all(not is_unfit(line) and quantity(cart, line) <= room_in_group(cart, line) for line in cart)


def origin(thing, saved, guest):
    return "kept" if thing not in guest else "combined" if thing in saved else "added"


class Device:
    def __init__(self, token):
        self.token, self.cart, self.removals, self.ids = token, {}, [], {}
        self.additions = []  # Like `removals`, each thing and its time, whatever has become of it.
        self.coupons = {}  # When each code was last entered.
        self.addresses = {}  # For each place, when it was last entered, its spelling and its id.

    def check(self):
        cart = send("GET", "/cart", self.token)[1]
        self.check_lines(cart["lines"])
        self.check_coupons(cart)
        shown = [(a["address"]["line1"], a["id"]) for a in cart["addresses"]]
        assert shown == [entry[1:] for entry in sorted(self.addresses.values())], (shown, self.addresses)
        return cart

    def subtotal(self):
        return sum(quantity(self.cart, line) * products[line[-1][0]]["price_cents"] for line in self.cart)

    def check_lines(self, shown):
        items = {s["id"]: (s["product"], s["seller"], s["personalization"]) for s in shown}
        lines = {tuple(items[id] for id in (s.get("add_on_to"), s["id"]) if id): s for s in shown}
        self.ids = {line: s["id"] for line, s in lines.items()}
        expected = {line: quantity(self.cart, line) for line in self.cart}
        assert {line: s["quantity"] for line, s in lines.items()} == expected, (shown, expected)
        for line, s in lines.items():
            assert s["is_over_limit"] == (s["quantity"] > room_in_limit(self.cart, line)), shown
            assert s["is_over_group"] == (s["quantity"] > room_in_group(self.cart, line)), shown
            assert s["is_unfit"] == is_unfit(line), shown

    def check_coupons(self, cart):
        subtotal, codes = self.subtotal(), sorted(self.coupons, key=self.coupons.get)
        applied = [code for code in best(codes, subtotal) if subtotal >= coupons[code]["min_spend_cents"]]
        assert cart["coupons"] == [{"code": code, "is_applied": code in applied} for code in codes], (cart, codes)
        discount = savings(applied, subtotal)
        assert (cart["subtotal_cents"], cart["discount_cents"]) == (subtotal, discount), cart
        assert cart["total_cents"] == subtotal - discount, cart

    def put(self, line, wanted, replace):
        body = dict(zip(["product", "seller", "personalization"], line[-1]), quantity=wanted, replace=replace)
        if len(line) == 2:
            body["add_on_to"] = self.ids[line[:1]]

        had, after = quantity(self.cart, line), dict(self.cart)
        after[line] = (wanted, next(clock) if wanted > had else after[line][1])
        if replace:
            cut(after, alternatives(after, line), room_on_item(after, line) - wanted)
        if len(line) == 1 and wanted < had:
            add_ons = [other for other in self.with_add_ons(line) if other != line]
            for other in add_ons:
                cut(after, [other], wanted)
            for each in {group(other) for other in add_ons} - {None}:
                cut(after, [other for other in add_ons if group(other) == each], wanted)

        refusals = {
            (409, "more_add_ons_than_items"): wanted > room_on_item(after, line),
            (409, "over_limit"): wanted > room_in_limit(after, line),
            (422, "does_not_fit"): is_unfit(line),
            (409, "group_full"): wanted > room_in_group(after, line),
        }
        expected = next((why for why in refusals if refusals[why] and wanted > had), (200, None))
        status, reply = send("PUT", "/cart/lines", self.token, body)
        assert (status, reply.get("error")) == expected, (body, reply, expected)
        seen.add(expected[1])
        if status != 200:
            return

        assert keeps_terms(after) or not keeps_terms(self.cart), after
        if wanted > had:
            self.additions.append((line, after[line][1]))
        for gone in self.cart.keys() - after.keys():
            self.removals.append((gone, next(clock)))
            seen.add("cut by lowering" if len(line) == 1 else "cut by replacing")
        self.cart = after

    def swap(self, line, to):
        old = sorted(self.with_add_ons(line), key=lambda other: (len(other), self.cart[other][1]))
        new = {(to, *other[1:]): (quantity(self.cart, other), next(clock)) for other in old}
        after = {other: held for other, held in self.cart.items() if other not in old} | new

        is_other_product = to[0] != line[0][0]
        refusals = {
            (422, "wrong_kind"): len(line) == 2 or to in ADD_ONS,
            (409, "already_in_cart"): (to,) != line and (to,) in self.cart,
            (409, "over_limit"): is_other_product and quantity(after, (to,)) > room_in_limit(after, (to,)),
            (422, "does_not_fit"): is_other_product and to in ITEMS and any(map(is_unfit, new)),
        }
        expected = next((why for why in refusals if refusals[why]), (200, None))
        body = dict(zip(["product", "seller", "personalization"], to))
        status, reply = send("POST", f"/cart/lines/{self.ids[line]}/swap", self.token, body)
        assert (status, reply.get("error")) == expected, (line, body, reply, expected)
        swaps.add(expected[1] or ("itself" if (to,) == line else "product" if is_other_product else "same product"))
        if status != 200 or (to,) == line:
            return

        assert keeps_terms(after) or not keeps_terms(self.cart), after
        self.removals += [(gone, next(clock)) for gone in old]
        self.additions += [(added, at) for added, (_, at) in new.items()]
        self.cart = after

    def remove(self, line):
        assert send("DELETE", f"/cart/lines/{self.ids[line]}", self.token)[0] == 200
        for other in self.with_add_ons(line):
            del self.cart[other]
            self.removals.append((other, next(clock)))

    def with_add_ons(self, line):
        return [other for other in self.cart if other[: len(line)] == line]

    def edit_lines(self):
        roll = rng.random()
        if roll < 0.08:
            change_product(rng.choice(list(products)))
        elif roll < 0.35 or not self.cart:
            self.put((rng.choice(ITEMS),), rng.randint(1, 3), rng.random() < 0.3)
        elif roll < 0.88:
            line = (rng.choice(list(self.cart))[0], rng.choice(ADD_ONS))
            self.put(line, rng.choice([1, 1, 2, 3]), rng.random() < 0.3)
        else:
            self.remove(rng.choice(list(self.cart)))

    def edit_coupons(self):
        roll, code = rng.random(), rng.choice(CODES)
        path = f"/cart/coupons/{rng.choice([code, code.lower()])}"
        if roll < 0.15:
            change_coupon(code)
        elif roll < 0.6 and code in self.coupons:
            assert send("DELETE", path, self.token)[0] == 200
            del self.coupons[code]
            self.removals.append((code, next(clock)))
        else:
            live = [other for other in {code, *self.coupons} if not has_expired(other)]
            clash = len(live) > 1 and any(coupons[other]["is_exclusive"] for other in live)
            status = 422 if has_expired(code) else 409 if clash else 200
            assert send("PUT", path, self.token)[0] == status
            if status == 200:
                self.coupons[code] = self.add(code)

    def edit_addresses(self):
        place = rng.randrange(len(PLACES))
        if place in self.addresses and rng.random() < 0.5:
            assert send("DELETE", f"/cart/addresses/{self.addresses.pop(place)[2]}", self.token)[0] == 200
            self.removals.append((place, next(clock)))
        else:
            address = {"recipient": "Ann Lee", "line1": rng.choice(PLACES[place]), "city": "Salem", "country": "US"}
            shown = send("PUT", "/cart/addresses", self.token, address)[1]["addresses"][-1]
            self.addresses[place] = (self.add(place), address["line1"], shown["id"])

    def swap_something(self):
        if self.cart:
            line = rng.choice(list(self.cart))
            self.swap(line[:1] if rng.random() < 0.9 else line, rng.choice(ITEMS * 3 + ADD_ONS[:1]))

    def act(self):
        rng.choice([self.edit_lines] * 4 + [self.swap_something, self.edit_coupons, self.edit_addresses])()
        self.check()

    def add(self, thing):
        now = next(clock)
        self.additions.append((thing, now))
        return now

    def removed_last(self, thing):
        since = max(at for added, at in self.additions if added == thing)
        return any(gone == thing and at > since for gone, at in self.removals)

    def merge_lines(self, guest):
        saved, self.cart, ids = self.cart, {}, self.ids | guest.ids
        added = {line: max(c[line][1] for c in (saved, guest.cart) if line in c) for line in saved | guest.cart}
        for line in sorted(added, key=lambda line: (len(line), -added[line])):
            had = quantity(saved, line), quantity(guest.cart, line)
            items = room_on_item(self.cart, line)
            bounds = {
                "stays_removed": 0 if self.removed_last(line) else math.inf,
                origin(line, saved, guest.cart): max(had),
                "fewer_items" if items else "item_gone": items,
                "does_not_fit": 0 if is_unfit(line) else math.inf,
                "replaced": room_in_group(self.cart, line),
                "limited": room_in_limit(self.cart, line),
            }
            reason = min(bounds, key=bounds.get)
            if bounds[reason]:
                self.cart[line] = (bounds[reason], added[line])
            replaced_by = ids[alternatives(self.cart, line)[-1]] if reason == "replaced" else None
            yield "line", reason, ids[line], *had, bounds[reason], replaced_by
        assert keeps_terms(self.cart), self.cart

    def merge_coupons(self, guest):
        saved = self.coupons
        codes = sorted(saved | guest.coupons, key=lambda code: (code not in saved, code))
        added = {code: max(saved.get(code, 0), guest.coupons.get(code, 0)) for code in codes}
        wanted = [code for code in codes if not self.removed_last(code)]
        self.coupons = {code: added[code] for code in best(wanted, self.subtotal())}
        for code in codes:
            why_not = "stays_removed" if code not in wanted else "expired" if has_expired(code) else "not_combinable"
            yield "coupon", origin(code, saved, guest.coupons) if code in self.coupons else why_not, code

    def merge_addresses(self, guest):
        saved, self.addresses = self.addresses, {}
        for place, (_, spelling, id) in (guest.addresses | saved).items():
            added = max(cart[place][0] for cart in (saved, guest.addresses) if place in cart)
            if self.removed_last(place):
                yield "address", "stays_removed", id
            else:
                self.addresses[place] = (added, spelling, id)
                yield "address", origin(place, saved, guest.addresses), id

    def merge(self, guest):
        self.additions += guest.additions
        self.removals += guest.removals
        outcomes = [*self.merge_lines(guest), *self.merge_coupons(guest), *self.merge_addresses(guest)]
        expected = [change for change in outcomes if change[1] != "kept"]
        reply = send("POST", "/merges", self.token, {"guest_token": guest.token})[1]
        listed = [tuple(c.get(f) for f in ["about", "reason", *FIELDS[c["about"]]]) for c in reply["merge"]["changes"]]
        assert sorted(listed) == sorted(expected), (listed, expected)
        assert not reply["is_repeat"] and reply["cart"] == self.check()
        return reply["merge"]


with server(), server(PORT + 1):
    admin = log_in("/sign-in", "admin")
    for product in LIMITS:
        change_product(product)
    for code in CODES:
        change_coupon(code)

    reasons = {about: set() for about in FIELDS}
    for n in range(30):
        account = Device(log_in("/sign-up", f"shopper{n}"))
        guests, merged = [Device(new_guest()) for _ in range(5)], {}
        while guests:
            for _ in range(56):
                rng.choice([account] + guests).act()
            guest = guests.pop()
            merged[guest.token] = account.merge(guest)
            for change in merged[guest.token]["changes"]:
                reasons[change["about"]].add(change["reason"])

            account.act()
            token = rng.choice(list(merged))
            repeat = send("POST", "/merges", account.token, {"guest_token": token})[1]
            assert repeat == {"is_repeat": True, "merge": merged[token], "cart": account.check()}

    common = {"added", "combined", "stays_removed"}
    assert reasons["line"] == common | {"limited", "item_gone", "fewer_items", "does_not_fit", "replaced"}, reasons
    assert reasons["coupon"] == common | {"expired", "not_combinable"}, reasons
    assert reasons["address"] == common, reasons
    refusals = {"more_add_ons_than_items", "over_limit", "does_not_fit", "group_full"}
    assert seen == refusals | {None, "cut by lowering", "cut by replacing"}, seen
    assert swaps == {"wrong_kind", "already_in_cart", "over_limit", "does_not_fit", "itself", "product", "same product"}, swaps
