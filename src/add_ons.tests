import keys
import tasks
import server/scenarios { Reply }
import ./shop {
  add_item, contents, flagged, merge, messages, new_guest, reasons, put_add_on, put_line,
  set_product, sign_up, with_tv_shop,
}

with scenarios
with Keys, keys.KeyChecks = shop.secrets()

// ## Editing

test "an add-on is refused if it doesn't fit, or if the item has an alternative" {
  with_tv_shop(() => {
    ann = sign_up("ann")
    (tv, _) = (add_item(ann, "TV", ["W2"]), put_line(ann, "Mug", 1))
    before = ann.get("/cart")

    unfit = put_add_on(ann, "W2", 1, shop.id_of(ann, "Mug"))
    expect unfit.status() == 422 and unfit.text_at("error") == "does_not_fit"
    second = put_add_on(ann, "W3", 1, tv)
    expect second.status() == 409 and second.text_at("error") == "group_full"
    expect ann.get("/cart").body == before.body
  })
}

test "two devices at once can't each add a warranty" {
  with_tv_shop(() => {
    ann = sign_up("ann")
    tv = add_item(ann, "TV")
    expect tasks.map_index(2, i => put_add_on(ann, "W{i + 2}", 1, tv).status()).sorted()
      == [200, 409]
    expect contents(ann).size == 2
  })
}

test "a shopper switches warranties in one step, and the old one counts as removed" {
  with_tv_shop(() => {
    (ann, guest) = (sign_up("ann"), new_guest())
    (_, tv) = (add_item(guest.client, "TV", ["W2"]), add_item(ann, "TV", ["W2"]))
    expect put_add_on(ann, "W3", 1, tv).text_at("error") == "group_full"
    expect put_add_on(ann, "W3", 1, tv, replace: true).int_at("total_cents") == 58900
    expect contents(ann) == ["1 TV", "1 W3"]

    _ = ann.delete("/cart/lines/{shop.id_of(ann, "W3")}")
    expect reasons(merge(ann, guest)) == ["combined", "stays_removed"]
    expect contents(ann) == ["1 TV"]
  })
}

test "a warranty that's cut to nothing by lowering its item counts as removed" {
  with_tv_shop(() => {
    (ann, guest) = (sign_up("ann"), new_guest())
    (_, tv) =
      (add_item(guest.client, "TV", ["W2"], 2, of_each_add_on: 2), add_item(ann, "TV", quantity: 2))
    _ = (put_add_on(ann, "W2", 1, tv), put_add_on(ann, "W3", 1, tv), put_line(ann, "TV", 1))
    expect contents(ann) == ["1 TV", "1 W3"]
    expect reasons(merge(ann, guest)) == ["combined", "stays_removed"]
  })
}

test "a switch that's refused cuts nothing, and counts as no removal" {
  with_tv_shop(() => {
    (ann, guest) = (sign_up("ann"), new_guest())
    (_, tv) = (add_item(guest.client, "TV", ["W2"]), add_item(ann, "TV", ["W2"]))
    _ = set_product("W3", "add_on", 8900, [shop.a_warranty, shop.limited_to(0)])
    expect put_add_on(ann, "W3", 1, tv, replace: true).text_at("error") == "over_limit"
    expect reasons(merge(ann, guest)) == ["combined", "combined"]
  })
}

// ## Changed terms

test "a cart says which add-on no longer fits, and the next merge leaves it out" {
  with_tv_shop(() => {
    ann = sign_up("ann")
    _ = (add_item(ann, "TV", ["W2"]), put_line(ann, "Mug", 1))
    expect flagged(ann, "is_unfit") == []

    terms: List<Str> = each([`"category":"monitor"`], [`"category":"TV"`], [])
    _ = set_product("TV", "item", 50000, terms)
    expect shop.total(ann) == 56800
    expect flagged(ann, "is_unfit") == ["W2"] and flagged(ann, "is_over_group") == []

    reply = merge(ann, new_guest())
    expect contents(ann) == ["1 Mug", "1 TV"] and shop.total(ann) == 50900
    expect reasons(reply) == ["does_not_fit"]
    expect messages(reply)
      == ["W2 from acme, for TV from acme: left out, because it doesn't fit that item."]
  })
}

test "a cart flags every line of a group that outnumbers its item, and no other" {
  with_tv_shop(() => {
    ann = sign_up("ann")
    shop.before_grouping(() => { _ = add_item(ann, "TV", ["W2", "W3"]) })
    expect shop.total(ann) == 64800 and flagged(ann, "is_over_group") == ["W2", "W3"]

    // The warranty on another seller's TV is counted apart.
    _ = put_add_on(ann, "Wrap", 1, shop.id_of(ann, "TV"))
    _ = put_add_on(ann, "W2", 1, put_line(ann, "TV", 1, seller: "bolt").text_at("lines.4.id"))
    expect contents(ann) == ["1 TV", "1 W2", "1 W3", "1 Wrap", "1 TV", "1 W2"]
    expect flagged(ann, "is_over_group") == ["W2", "W3"] and flagged(ann, "is_unfit") == []

    _ = put_line(ann, "TV", 2)
    expect flagged(ann, "is_over_group") == []
  })
}

test "replacing mends a group that's over, even if the quantity isn't raised" {
  with_tv_shop(() => {
    ann = sign_up("ann")
    shop.before_grouping(() => { _ = add_item(ann, "TV", ["W2", "W3"]) })
    expect put_add_on(ann, "W2", 1, shop.id_of(ann, "TV"), replace: true).status() == 200
    expect contents(ann) == ["1 TV", "1 W2"]
  })
}

test "a merge mends a group that's over, for the alternative that was added last" {
  with_tv_shop(() => {
    ann = sign_up("ann")
    shop.before_grouping(() => { _ = add_item(ann, "TV", ["W2", "W3"]) })
    expect changes(merge(ann, new_guest())) == ["W2 replaced 1 0 0"]
    expect contents(ann) == ["1 TV", "1 W3"]
  })
}

// ## Merging

// Each change's product and reason, and its saved, guest and final quantities.
fn changes(merged: Reply) -> List<Text> {
  List.filled_by(merged.int_at("merge.changes.size"), i => {
    fields: List<Str> = ["item.product", "reason", "saved_quantity", "guest_quantity", "quantity"]
    fields.map(field => merged.text_at("merge.changes.{i}.{field}")).join(" ")
  })
}

test "the guest's later warranty replaces the saved one, and a repeat changes nothing" {
  with_tv_shop(() => {
    (ann, guest) = (sign_up("ann"), new_guest())
    _ = (add_item(ann, "TV", ["W2", "Wrap"]), add_item(guest.client, "TV", ["W3"]))

    reply = merge(ann, guest)
    expect contents(ann) == ["1 TV", "1 W3", "1 Wrap"] and shop.total(ann) == 59400
    expect changes(reply) == ["TV combined 1 1 1", "W3 added 0 1 1", "W2 replaced 1 0 0"]
    expect reply.text_at("merge.changes.2.replaced_by") == shop.id_of(ann, "W3")
    expect reply.json_at("merge").count("replaced_by") == 1
    expect messages(reply)[2]
      == "W2 from acme, for TV from acme: left out, because W3 from acme was chosen later."

    again = merge(ann, guest)
    for part in ["merge", "cart"] { expect again.json_at(part) == reply.json_at(part) }
  })
}

test "the saved warranty stays if it was the later one" {
  with_tv_shop(() => {
    (ann, guest) = (sign_up("ann"), new_guest())
    _ = (add_item(guest.client, "TV", ["W3"]), add_item(ann, "TV", ["W2", "Wrap"]))
    expect changes(merge(ann, guest)) == ["TV combined 1 1 1", "W3 replaced 0 1 0"]
    expect contents(ann) == ["1 TV", "1 W2", "1 Wrap"] and shop.total(ann) == 56400
  })
}

test "the earlier warranty keeps the TVs that the later one doesn't cover" {
  with_tv_shop(() => {
    (ann, guest) = (sign_up("ann"), new_guest())
    _ = (add_item(ann, "TV", ["W2"], 3, of_each_add_on: 3), add_item(guest.client, "TV", ["W3"]))
    expect changes(merge(ann, guest))
      == ["TV combined 3 1 3", "W3 added 0 1 1", "W2 replaced 3 0 2"]
    expect contents(ann) == ["3 TV", "2 W2", "1 W3"] and shop.total(ann) == 170700

    expect put_line(ann, "TV", 1).int_at("total_cents") == 58900
    expect contents(ann) == ["1 TV", "1 W3"]
  })
}

test "a warranty that's off sale replaces nothing" {
  with_tv_shop(() => {
    (ann, guest) = (sign_up("ann"), new_guest())
    _ = (add_item(ann, "TV", ["W2"]), add_item(guest.client, "TV", ["W3"]))
    _ = set_product("W3", "add_on", 8900, [shop.a_warranty, shop.for_tvs, shop.limited_to(0)])
    expect changes(merge(ann, guest)) == ["TV combined 1 1 1", "W3 limited 0 1 0"]
    expect contents(ann) == ["1 TV", "1 W2"] and shop.total(ann) == 55900
  })
}

test "a warranty that a merge replaced doesn't count as removed" {
  with_tv_shop(() => {
    (ann, a, b) = (sign_up("ann"), new_guest(), new_guest())
    _ = (
      add_item(a.client, "TV", ["W2"]),
      add_item(ann, "TV", ["W2"]),
      add_item(b.client, "TV", ["W3"]),
    )
    _ = merge(ann, b)
    expect contents(ann) == ["1 TV", "1 W3"]

    _ = ann.delete("/cart/lines/{shop.id_of(ann, "W3")}")
    expect changes(merge(ann, a)) == ["TV combined 1 1 1", "W2 added 0 1 1"]
    expect contents(ann) == ["1 TV", "1 W2"]
  })
}

test "nor does one that didn't fit, and its explanation outlasts the terms" {
  with_tv_shop(() => {
    (ann, guest) = (sign_up("ann"), new_guest())
    _ = (
      add_item(guest.client, "TV", ["W2"]),
      add_item(ann, "TV", ["W2"]),
      set_product("TV", "item", 50000),
    )
    first = merge(ann, new_guest())

    _ = set_product("TV", "item", 50000, [shop.in_tvs])
    expect changes(merge(ann, guest)) == ["TV combined 1 1 1", "W2 added 0 1 1"]
    expect ann.get("/merges/{first.int_at("merge.id")}").body == first.json_at("merge")
  })
}

test "guest carts that are merged at once leave the last warranty" {
  with_tv_shop(() => {
    (ann, guests) = (sign_up("ann"), [new_guest(), new_guest()])
    _ = (add_item(guests[0].client, "TV", ["W2"]), add_item(guests[1].client, "TV", ["W3"]))
    expect tasks.map_index(2, i => merge(ann, guests[i]).status()) == [200, 200]
    expect contents(ann) == ["1 TV", "1 W3"]
  })
}
