import keys
import tasks
import server/scenarios { anonymous }
import ./lines { Quantity }
import ./sample_lines { cart, item, mug, on, tv }
import ./shop {
  add_item, contents, id_of, limited_to, merge, new_guest, put_add_on, put_line, reasons,
  refusal_of, set_product, sign_up, swap_item, with_tv_shop,
}

with scenarios
with Keys, keys.KeyChecks = shop.secrets()

// W2 and W3 are alternatives, and W2 fits only the TV and the Projector.
fn swap_tv(before: Lines, to: LineKey, limit: Units? = none, from: LineKey = tv()) -> Lines {
  terms = Terms {
    categories: Map.of_pairs([("TV", "tv"), ("Projector", "tv"), ("Mug", "cup")]),
    groups: Map.of_pairs([("W2", "warranty"), ("W3", "warranty")]),
    fits: Map.of_pairs([("W2", ["tv"])]),
  }

  later = List.filled_by(before.add_ons_of(from.item).size, i => Tick(101 + i))
  Swap { from: from.item, to: to.item, now: Tick(100), later, limit, terms }.apply(before)
}

fn two_with_w2(key: LineKey) -> Lines { cart([(key, 2, 1), (on(key, "W2"), 1, 2)]) }

test "the add-ons move as they are, in their order of adding, and other lines are left alone" {
  to = each(item("Projector"), tv("bolt"), tv("acme", "Ann"))
  others: List<(LineKey, Quantity, Int)> = [(tv("cord"), 1, 2), (on(tv("cord"), "W2"), 1, 5)]
  before = cart(
    others + [
      (tv(), 3, 6),
      (on(tv(), "W2"), 1, 4),
      (on(tv(), "W3"), 2, 1),
      (on(tv(), "Wrap", "bolt", "Bo"), 3, 3),
    ]
  )

  expect swap_tv(before, to) == cart(
    others + [
      (to, 3, 100),
      (on(to, "W3"), 2, 101),
      (on(to, "Wrap", "bolt", "Bo"), 3, 102),
      (on(to, "W2"), 1, 103),
    ]
  )
}

test "swapping an item for itself changes nothing, whatever its limit" {
  expect swap_tv(two_with_w2(tv()), tv(), limit: 0) == two_with_w2(tv())
}

test "a limit counts the new product's other lines, and never stops a change of seller" {
  before = cart([(tv(), 2, 1), (mug("bolt"), 1, 2)])
  expect swap_tv(before, mug(), limit: 2) fails :over_limit
  expect swap_tv(before, mug(), limit: 3).units_of("Mug") == 3
  expect swap_tv(before, each(tv("bolt"), tv("acme", "Ann")), limit: 0).units_of("TV") == 2
}

test "an add-on that wouldn't fit stops a swap, after the other refusals" {
  var before = two_with_w2(tv())
  to = item(each("Mug", "Jug"))
  expect swap_tv(before, to) fails :does_not_fit
  expect swap_tv(before, to, limit: 0) fails :over_limit

  before.set_quantity(to, 1, Tick(3))
  expect swap_tv(before, to, limit: 0) fails :already_in_cart
}

test "an add-on that's already unfit moves to the same product, or to one that it fits" {
  to = each(mug("bolt"), tv())
  expect swap_tv(two_with_w2(mug()), to, from: mug()).quantity(on(to, "W2")) == 1
  expect swap_tv(two_with_w2(mug()), item("Jug"), from: mug()) fails :does_not_fit
}

test "a group that outnumbers its item moves whole" {
  var before = two_with_w2(tv())
  before.set_quantity(on(tv(), "W3"), 2, Tick(3))
  after = swap_tv(before, item("Projector"))
  expect after.units_of("W2") == 1 and after.units_of("W3") == 2
}

// ## On a server

test "a shopper picks a bigger TV in one step, and keeps its add-ons" {
  with_tv_shop(() => {
    shopper = if each(true, false) { sign_up("ann") } else { new_guest().client }
    small = add_item(shopper, "TV", ["W2"], 2)
    expect put_add_on(shopper, "Wrap", 2, small).int_at("total_cents") == 106900

    reply = swap_item(shopper, small, "BigTV")
    expect reply.status() == 200 and reply.body == shopper.get("/cart").body
    expect contents(shopper) == ["2 BigTV", "1 W2", "2 Wrap"] and shop.total(shopper) == 146900
    for i in 1..=2 {
      expect reply.text_at("lines.{i}.add_on_to") == id_of(shopper, "BigTV")
    }

    expect swap_item(shopper, small, "BigTV").status() == 404
  })
}

test "an engraving or a seller can be changed, whatever the limit" {
  with_tv_shop(() => {
    ann = sign_up("ann")
    _ = set_product("Mug", "item", 900, [limited_to(1)])
    misspelled = put_line(ann, "Mug", 1, personalization: "Jhon").text_at("lines.0.id")
    _ = put_add_on(ann, "Wrap", 1, misspelled)
    expect swap_item(ann, misspelled, "Mug", "acme", "John").text_at("lines.0.personalization")
      == "John"
    expect contents(ann) == ["1 Mug", "1 Wrap"] and shop.total(ann) == 1400

    _ = set_product("Mug", "item", 900, [limited_to(0)])
    expect swap_item(ann, id_of(ann, "Mug"), "Mug", "bolt", "John").text_at("lines.0.seller")
      == "bolt"
    expect shop.flagged(ann, "is_over_limit") == ["Mug"]
  })
}

test "a swap that's over a limit counts as no removal" {
  with_tv_shop(() => {
    (ann, guest) = (sign_up("ann"), new_guest())
    _ = set_product("BigTV", "item", 70000, [shop.in_tvs, limited_to(1)])
    (_, small) = (add_item(guest.client, "TV"), add_item(ann, "TV", quantity: 2))
    expect refusal_of(swap_item(ann, small, "BigTV")) == "409 over_limit"
    expect reasons(merge(ann, guest)) == ["combined"]
    expect contents(ann) == ["2 TV"] and shop.total(ann) == 100000
  })
}

test "the old item and its add-on stay removed, whichever cart swapped them" {
  with_tv_shop(() => {
    (ann, guest) = (sign_up("ann"), new_guest())
    (_, small) = (add_item(guest.client, "TV", ["W2"]), add_item(ann, "TV", ["W2"]))
    (warranty, by_guest) = (id_of(ann, "W2"), each(false, true))
    _ = swap_item(if by_guest { guest.client } else { ann }, small, "BigTV")

    reply = merge(ann, guest)
    expect contents(ann) == ["1 BigTV", "1 W2"] and shop.total(ann) == 75900
    each_kind: List<Text> = if by_guest { ["added", "stays_removed"] } else { ["stays_removed"] }
    expect reasons(reply) == each_kind + each_kind  // The items, and then the add-ons.
    expect reply.text_at("merge.changes.{each_kind.size - 1}.line_id") == small
    expect reply.text_at("merge.changes.{2 * each_kind.size - 1}.line_id") == warranty
  })
}

test "the new lines count as added now, though they were once removed" {
  with_tv_shop(() => {
    ann = sign_up("ann")
    (small, big) = (add_item(ann, "TV", ["W2"]), add_item(ann, "BigTV", ["W2"]))
    _ = (ann.delete("/cart/lines/{big}"), swap_item(ann, small, "BigTV"))
    expect reasons(merge(ann, new_guest())) == []
    expect contents(ann) == ["1 BigTV", "1 W2"] and shop.total(ann) == 75900
  })
}

test "the warranty that was added last still is after a swap" {
  with_tv_shop(() => {
    ann = sign_up("ann")
    (first, last, cents) = each(("W3", "W2", 75900), ("W2", "W3", 78900))
    _ = swap_item(ann, add_item(ann, "TV", [first, last], 2), "BigTV")
    expect put_line(ann, "BigTV", 1).int_at("total_cents") == cents
    expect contents(ann) == ["1 BigTV", "1 {last}"]
  })
}

test "swapping an item for itself counts as neither adding nor removing" {
  with_tv_shop(() => {
    (ann, guest) = (sign_up("ann"), new_guest())
    small = add_item(ann, "TV")
    _ = guest.client.delete("/cart/lines/{add_item(guest.client, "TV")}")
    expect swap_item(ann, small, "TV", "acme", each(none, some(" "))).status() == 200
    expect reasons(merge(ann, new_guest())) == []
    expect reasons(merge(ann, guest)) == ["stays_removed"] and contents(ann) == []
  })
}

test "a swap gets the first refusal that applies, and changes nothing" {
  with_tv_shop(() => {
    ann = sign_up("ann")
    (small, _) = (add_item(ann, "TV", ["W2"]), add_item(ann, "BigTV"))
    _ = set_product("BigTV", "item", 70000, [shop.in_tvs, limited_to(1)])
    (warranty, before) = (id_of(ann, "W2"), ann.get("/cart"))

    expect refusal_of(swap_item(ann, small, "BigTV")) == "409 already_in_cart"
    expect refusal_of(swap_item(ann, small, "Wrap")) == "422 wrong_kind"
    for product in ["Mug", "BigTV", "W2"] {
      expect refusal_of(swap_item(ann, warranty, product)) == "422 wrong_kind"
    }

    for id in [small, warranty] {
      expect refusal_of(swap_item(ann, id, "Jug")) == "422 unknown_product"
    }

    for product in ["BigTV", "Jug"] {
      expect swap_item(new_guest().client, small, product).status() == 404
    }

    expect swap_item(ann, "none", "a b").status() == 400
    expect swap_item(ann, "none", "Mug", "acme", "x".repeat(201)).status() == 400
    expect swap_item(ann, "none", "Mug", "acme", "a\u{0}b").status() == 400
    expect swap_item(anonymous(), small, "Mug").status() == 401
    expect ann.get("/cart").body == before.body and shop.total(ann) == 125900
  })
}

test "a swap that a warranty wouldn't fit is refused, and counts in no later merge" {
  with_tv_shop(() => {
    (ann, guest) = (sign_up("ann"), new_guest())
    (_, id) = (add_item(guest.client, "TV", ["W2"]), add_item(ann, "TV", ["Wrap", "W2"]))
    expect refusal_of(swap_item(ann, id, "Mug")) == "422 does_not_fit"
    expect reasons(merge(ann, guest)) == ["combined", "combined"]
    expect contents(ann) == ["1 TV", "1 W2", "1 Wrap"]
  })
}

test "when two devices swap one item at once, it's swapped once" {
  with_tv_shop(() => {
    ann = sign_up("ann")
    small = add_item(ann, "TV", ["W2"])
    statuses = tasks.map_index(2, i => swap_item(ann, small, "BigTV", "seller{i}").status())
    expect statuses.sorted() == [200, 404] and contents(ann) == ["1 BigTV", "1 W2"]
  })
}

test "a swap that's retried after a fault loses nothing" {
  set_time_limit(5m)
  with_tv_shop(() => {
    ann = sign_up("ann")
    small = add_item(ann, "TV", ["W2"])
    _ = simulate(() => swap_item(ann, small, "BigTV"))

    _ = swap_item(ann, small, "BigTV")
    expect contents(ann) == ["1 BigTV", "1 W2"] and reasons(merge(ann, new_guest())) == []
  })
}
