import keys
import tasks
import server/scenarios
import ./shop {
  add_tv, contents, flagged, put_add_on, put_line, set_product, sign_up, with_tv_shop,
}

with scenarios
with Keys, keys.KeyChecks = shop.secrets()

// ## Editing

test "an add-on is refused if it doesn't fit, or if the item has an alternative" {
  with_tv_shop(() => {
    ann = sign_up("ann")
    (tv, _) = (add_tv(ann, ["W2"]), put_line(ann, "Mug", 1))
    before = ann.get("/cart")

    unfit = put_add_on(ann, "W2", 1, shop.id_of(ann, "Mug"))
    expect unfit.status() == 422 and unfit.text_at("error") == "does_not_fit"
    second = put_add_on(ann, "W3", 1, tv)
    expect second.status() == 409 and second.text_at("error") == "group_full"
    expect ann.get("/cart").body == before.body
  })
}

test "two devices at once can't each add a warranty" {
  with_tv_shop(() => {
    ann = sign_up("ann")
    tv = add_tv(ann, [])
    expect tasks.map_index(2, i => put_add_on(ann, "W{i + 2}", 1, tv).status()).sorted()
      == [200, 409]
    expect contents(ann).size == 2
  })
}

test "a shopper switches warranties in one step, and the old one counts as removed" {
  with_tv_shop(() => {
    (ann, guest) = (sign_up("ann"), shop.new_guest())
    (_, tv) = (add_tv(guest.client, ["W2"]), add_tv(ann, ["W2"]))
    expect put_add_on(ann, "W3", 1, tv).text_at("error") == "group_full"
    expect shop.replace_add_on(ann, "W3", 1, tv).int_at("total_cents") == 58900
    expect contents(ann) == ["1 TV", "1 W3"]

    _ = ann.delete("/cart/lines/{shop.id_of(ann, "W3")}")
    expect shop.reasons(shop.merge(ann, guest)) == ["combined", "stays_removed"]
    expect contents(ann) == ["1 TV"]
  })
}

test "a warranty that's cut to nothing by lowering its item counts as removed" {
  with_tv_shop(() => {
    (ann, guest) = (sign_up("ann"), shop.new_guest())
    (_, tv) = (add_tv(guest.client, ["W2"], 2), add_tv(ann, [], 2))
    _ = (put_add_on(ann, "W2", 1, tv), put_add_on(ann, "W3", 1, tv), put_line(ann, "TV", 1))
    expect contents(ann) == ["1 TV", "1 W3"]
    expect shop.reasons(shop.merge(ann, guest)) == ["combined", "stays_removed"]
  })
}

test "a switch that's refused cuts nothing, and counts as no removal" {
  with_tv_shop(() => {
    (ann, guest) = (sign_up("ann"), shop.new_guest())
    (_, tv) = (add_tv(guest.client, ["W2"]), add_tv(ann, ["W2"]))
    _ = set_product("W3", "add_on", 8900, [shop.a_warranty, `"purchase_limit":0`])
    expect shop.replace_add_on(ann, "W3", 1, tv).text_at("error") == "over_limit"
    expect shop.reasons(shop.merge(ann, guest)) == ["combined", "combined"]
  })
}

// ## Changed terms

test "a cart says which add-on no longer fits, and is otherwise as it was" {
  with_tv_shop(() => {
    ann = sign_up("ann")
    _ = (add_tv(ann, ["W2"]), put_line(ann, "Mug", 1))
    expect flagged(ann, "is_unfit") == []

    terms: List<Str> = each([`"category":"monitor"`], [`"category":"TV"`], [])
    _ = set_product("TV", "item", 50000, terms)
    expect shop.total(ann) == 56800
    expect flagged(ann, "is_unfit") == ["W2"] and flagged(ann, "is_over_group") == []
  })
}

test "a cart flags every line of a group that outnumbers its item, and no other" {
  with_tv_shop(() => {
    ann = sign_up("ann")
    shop.before_grouping(() => { _ = add_tv(ann, ["W2", "W3"]) })
    expect shop.total(ann) == 64800 and flagged(ann, "is_over_group") == ["W2", "W3"]

    // The warranty on another seller's TV is counted apart.
    _ = put_add_on(ann, "Wrap", 1, shop.id_of(ann, "TV"))
    _ = put_add_on(ann, "W2", 1, put_line(ann, "TV", 1, seller: "bolt").text_at("lines.4.id"))
    expect contents(ann) == ["1 TV", "1 W2", "1 W3", "1 Wrap", "1 TV", "1 W2"]
    expect flagged(ann, "is_over_group") == ["W2", "W3"] and flagged(ann, "is_unfit") == []

    _ = put_line(ann, "TV", 2)
    expect flagged(ann, "is_over_group") == []
  })
}

test "replacing mends a group that's over, even if the quantity isn't raised" {
  with_tv_shop(() => {
    ann = sign_up("ann")
    shop.before_grouping(() => { _ = add_tv(ann, ["W2", "W3"]) })
    expect shop.replace_add_on(ann, "W2", 1, shop.id_of(ann, "TV")).status() == 200
    expect contents(ann) == ["1 TV", "1 W2"]
  })
}
