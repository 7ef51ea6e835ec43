import keys
import tasks
import server/scenarios { TestClient, anonymous, as_user, wait }
import ./shop {
  contents, enter_coupon, in_salem, limited_to, merge, messages, new_guest, put_add_on, put_address,
  put_line, set_product, sign_up, with_shop,
}

with scenarios
with Keys, keys.KeyChecks = shop.secrets()

test "the shopper gets one cart, and an explanation of every change" {
  with_shop(() => {
    (ann, guest) = (sign_up("ann"), new_guest())
    console = put_line(ann, "console", 2).text_at("lines.0.id")
    _ = put_add_on(ann, "warranty", 2, console)
    _ = put_line(ann, "mug", 2)
    _ = put_line(ann, "mug", 7, seller: "bolt")
    _ = put_line(guest.client, "mug", 3)
    _ = put_line(guest.client, "console", 1, personalization: "Ann")

    reply = merge(ann, guest)
    expect messages(reply) == [
      "Console (Ann) from acme: 1 added from the guest cart.",
      "Mug from acme: the saved cart had 2 and the guest cart had 3, so the quantity is 3.",
      "Console from acme: cut from 2 to 1, because this product is limited to 2 in a cart.",
      "Warranty from acme, for Console from acme: cut from 2 to 1, to match its item's quantity.",
    ]
    expect contents(ann) == ["1 console", "1 warranty", "1 console", "3 mug", "7 mug"]
    expect reply.json_at("cart") == ann.get("/cart").body
    expect guest.client.get("/cart").status() == 401
  })
}

test "repeating a merge changes nothing, even after the cart has been edited" {
  with_shop(() => {
    (ann, guest) = (sign_up("ann"), new_guest())
    _ = put_line(guest.client, "mug", 5)
    first = merge(ann, guest)
    _ = put_line(ann, "mug", 1)

    again = merge(ann, guest)
    expect first.json_at("is_repeat") == "false" and again.json_at("is_repeat") == "true"
    expect again.json_at("merge") == first.json_at("merge")
    expect again.int_at("cart.lines.0.quantity") == 1 and contents(ann) == ["1 mug"]
  })
}

test "a guest cart goes into one account, and never into a guest's" {
  with_shop(() => {
    guest = new_guest()
    expect merge(anonymous(), guest).status() == 401
    expect merge(new_guest().client, guest).status() == 401
    expect messages(merge(sign_up("ann"), guest)) == []
    expect merge(sign_up("bo"), guest).text_at("error") == "unknown_guest"
  })
}

fn add_and_remove_console(shopper: TestClient) {
  id = put_line(shopper, "console", 1).text_at("lines.0.id")
  expect shopper.delete("/cart/lines/{id}").status() == 200
}

test "an item that was removed from either cart stays removed, and its warranty goes too" {
  with_shop(() => {
    (ann, guest) = (sign_up("ann"), new_guest())
    (holder, remover) = if each(true, false) { (ann, guest.client) } else { (guest.client, ann) }
    _ = put_add_on(holder, "warranty", 1, put_line(holder, "console", 1).text_at("lines.0.id"))
    add_and_remove_console(remover)

    expect messages(merge(ann, guest)) == [
      "Console from acme: left out, because it was removed after it was last added.",
      "Warranty from acme, for Console from acme: left out, because its item was left out.",
    ]
    expect contents(ann) == []
  })
}

test "an item that's added again comes back, but not the warranty that was removed with it" {
  with_shop(() => {
    (ann, guest) = (sign_up("ann"), new_guest())
    for shopper in [ann, guest.client] {
      _ = put_add_on(shopper, "warranty", 1, put_line(shopper, "console", 1).text_at("lines.0.id"))
    }

    add_and_remove_console(guest.client)
    _ = put_line(guest.client, "console", 1)
    _ = merge(ann, guest)
    expect contents(ann) == ["1 console"]
  })
}

test "a removal on one device holds against another's guest cart, whichever is merged first" {
  with_shop(() => {
    (ann, laptop, phone, tablet) = (sign_up("ann"), new_guest(), new_guest(), new_guest())
    add_and_remove_console(tablet.client)  // This older removal mustn't replace the phone's.
    _ = put_line(laptop.client, "console", 1)
    add_and_remove_console(phone.client)

    order = if each(true, false) { [phone, tablet, laptop] } else { [laptop, tablet, phone] }
    for guest in order { expect merge(ann, guest).status() == 200 }
    expect contents(ann) == []
  })
}

test "an item that was added again isn't taken for removed, though a limit has since left it out" {
  with_shop(() => {
    (ann, laptop, phone, tablet) = (sign_up("ann"), new_guest(), new_guest(), new_guest())
    _ = put_line(laptop.client, "console", 1)
    add_and_remove_console(if each(true, false) { ann } else { tablet.client })
    _ = put_line(if each(true, false) { ann } else { phone.client }, "console", 1)

    expect set_product("console", "item", 40000, [limited_to(0)]).status() == 200
    expect shop.reasons(merge(ann, phone)) == ["limited"]
    expect set_product("console", "item", 40000, [limited_to(2)]).status() == 200
    _ = merge(ann, tablet)
    expect shop.reasons(merge(ann, laptop)) == ["added"]
    expect messages(merge(ann, new_guest())) == [] and contents(ann) == ["1 console"]
  })
}

test "the shopper and support agents read the same explanation later, and nobody else does" {
  with_shop(() => {
    (ann, guest, sue) = (sign_up("ann"), new_guest(), shop.hire("sue", "support"))
    _ = merge(ann, new_guest())
    _ = merge(sign_up("bo"), new_guest())
    _ = put_line(guest.client, "console", 2)
    expect set_product("console", "item", 40000, [limited_to(1)]).status() == 200
    reply = merge(ann, guest)
    expect set_product("console", "item", 40000, [limited_to(9)]).status() == 200

    id = reply.int_at("merge.id")
    expect ann.get("/merges/{id}").body == reply.json_at("merge")
    expect sue.get("/support/merges/{id}").body == reply.json_at("merge")
    for page in [ann.get("/merges"), sue.get("/support/merges?account=ann")] {
      expect page.int_at("items.size") == 2 and page.int_at("items.0.id") == id
    }

    expect sue.get("/support/merges?account=nobody").status() == 404
    for other in [shop.sign_in("bo"), shop.hire("mel", "merchandiser")] {
      expect other.get("/merges/{id}").status() == 404
      expect other.get("/support/merges/{id}").status() == 403
      expect other.get("/support/merges?account=ann").status() == 403
    }
  })
}

test "support finds a shopper by any name that they can sign in with" {
  with_shop(() => {
    sue = shop.hire("sue", "support")
    for name in ["ann@example.com", "bo+shop@example.com", "Cy Lee", "Zoë"] {
      id = merge(as_user("shopper").with_login(shop.send_login("/sign-up", name)), new_guest())
        .int_at("merge.id")
      for typed in [copy name, name.upper_ascii()] {
        page = sue.get("/support/merges?account={typed.percent_encode()}")
        expect page.status() == 200
        expect page.int_at("items.size") == 1 and page.int_at("items.0.id") == id
      }
    }
  })
}

// ## Coupons

test "coupons that can't be combined are compared on the merged cart" {
  with_shop(() => {
    shop.offer([("five", shop.five_off), ("fifth", shop.fifth_off)])
    (ann, guest) = (sign_up("ann"), new_guest())

    // FIVE would win on either cart's two mugs.
    _ = (put_line(ann, "mug", 2), put_line(guest.client, "mug", 2, seller: "bolt"))
    _ = (enter_coupon(ann, "five"), enter_coupon(guest.client, "fifth"))
    expect messages(merge(ann, guest))[1..] == [
      "Coupon FIFTH: added from the guest cart.",
      "Coupon FIVE: left out, because it can't be combined with FIFTH. The discount is 8.00, and by keeping FIVE it would be 5.00.",
    ]
    expect ann.get("/cart").json_at("coupons") == `[{"code":"FIFTH","is_applied":true}]`
  })
}

test "the saved cart's coupon wins a tie" {
  with_shop(() => {
    shop.offer([("a", shop.fifth_off), ("b", shop.fifth_off)])
    (ann, guest) = (sign_up("ann"), new_guest())
    _ = (put_line(ann, "mug", 1), enter_coupon(guest.client, "a"), enter_coupon(ann, "b"))
    expect merge(ann, guest).json_at("cart.coupons") == `[{"code":"B","is_applied":true}]`
  })
}

test "a coupon that was entered again isn't taken for removed, though it has since lost to another" {
  with_shop(() => {
    shop.offer([("five", shop.five_off), ("fifth", shop.fifth_off)])
    (ann, laptop, phone) = (sign_up("ann"), new_guest(), new_guest())
    _ = (put_line(laptop.client, "console", 1), enter_coupon(laptop.client, "fifth"))
    _ = (enter_coupon(ann, "fifth"), ann.delete("/cart/coupons/fifth"), enter_coupon(ann, "fifth"))
    _ = (put_line(phone.client, "mug", 1), enter_coupon(phone.client, "five"))

    expect merge(ann, phone).int_at("cart.discount_cents") == 500
    expect merge(ann, laptop).int_at("cart.discount_cents") == 8200
  })
}

test "other coupons are all kept, once each, unless they were removed or have expired" {
  with_shop(() => {
    shop.offer([
      ("both", shop.five_off),
      ("gone", shop.five_off),
      ("old", shop.five_off),
      ("soon", shop.ends_at_ten),
    ])
    (ann, guest) = (sign_up("ann"), new_guest())
    _ = put_line(ann, "mug", 5)
    for code in ["both", "gone", "old", "soon"] { _ = enter_coupon(ann, code) }
    for code in ["both", "gone"] { _ = enter_coupon(guest.client, code) }
    _ = guest.client.delete("/cart/coupons/gone")
    wait(1h)

    reply = merge(ann, guest)
    expect messages(reply) == [
      "Coupon BOTH: it was in both carts, and counts once.",
      "Coupon GONE: left out, because it was removed after it was last added.",
      "Coupon SOON: left out, because it has expired.",
    ]
    expect reply.int_at("cart.coupons.size") == 2 and reply.int_at("cart.discount_cents") == 1000
  })
}

test "a tie between a guest's coupons goes by entering in its cart, and by code in a merge" {
  shop.with_tv_shop(() => {
    two_off = `{"cents_off":200,"is_exclusive":false}`
    shop.offer([("A", two_off), ("B", two_off)])
    (ann, guest) = (sign_up("ann"), new_guest())
    _ = (put_line(guest.client, "Mug", 1), enter_coupon(guest.client, "B"))
    expect enter_coupon(guest.client, "A").int_at("total_cents") == 500

    exclusive = two_off.replace("false", "true")
    shop.offer([("A", exclusive), ("B", exclusive)])
    expect shop.total(guest.client) == 700
    expect guest.client.get("/cart").json_at("coupons")
      == `[{"code":"B","is_applied":true},{"code":"A","is_applied":false}]`

    reply = merge(ann, guest)
    expect shop.reasons(reply) == ["added", "added", "not_combinable"]  // The Mug, A and B.
    expect [1, 2].map(i => reply.text_at("merge.changes.{i}.code")) == ["A", "B"]
    expect reply.json_at("cart.coupons") == `[{"code":"A","is_applied":true}]`
    expect shop.total(ann) == 700
  })
}

test "a saved coupon applies once the merge meets its minimum spend, and isn't listed" {
  shop.with_tv_shop(() => {
    shop.offer([("five", `{"cents_off":500,"min_spend_cents":1800,"is_exclusive":false}`)])
    (ann, guest) = (sign_up("ann"), new_guest())
    _ = (put_line(ann, "Mug", 1), put_line(guest.client, "Mug", 1, seller: "bolt"))
    expect enter_coupon(ann, "five").json_at("coupons") == `[{"code":"FIVE","is_applied":false}]`
    expect shop.total(ann) == 900

    reply = merge(ann, guest)
    expect reply.json_at("cart.coupons") == `[{"code":"FIVE","is_applied":true}]`
    expect shop.total(ann) == 1300
    expect messages(reply) == ["Mug from bolt: 1 added from the guest cart."]
  })
}

// ## Addresses

test "duplicate addresses are folded together, and a removed one stays removed" {
  with_shop(() => {
    (ann, guest) = (sign_up("ann"), new_guest())
    for line1 in ["1 High Street", "2 Old Road", "3 Mill Lane"] {
      _ = put_address(ann, in_salem(line1))
    }

    shop.remove_address(guest.client, put_address(guest.client, in_salem("2 old rd")))
    for line1 in ["1 high st.", "4 New Road"] { _ = put_address(guest.client, in_salem(line1)) }

    expect messages(merge(ann, guest)) == [
      "Address Ann Lee, 1 High Street, Salem, US: kept once, since the guest cart had it as Ann Lee, 1 high st., Salem, US.",
      "Address Ann Lee, 2 Old Road, Salem, US: left out, because it was removed after it was last added.",
      "Address Ann Lee, 4 New Road, Salem, US: added from the guest cart.",
    ]
    expect shop.streets(ann) == ["3 Mill Lane", "1 High Street", "4 New Road"]
  })
}

test "a merge with too many addresses changes nothing, and works once there's room" {
  set_time_limit(5m)
  shop.with_tv_shop(() => {
    (ann, guest) = (sign_up("ann"), new_guest())
    ids = List.filled_by(100, i => put_address(ann, in_salem("{i + 1} Oak St")))
    _ = (put_line(guest.client, "Mug", 1), put_address(guest.client, in_salem("101 Oak St")))
    (saved, browsed) = (ann.get("/cart"), guest.client.get("/cart"))

    expect shop.refusal_of(merge(ann, guest)) == "409 cart_full"
    expect ann.get("/cart").body == saved.body and guest.client.get("/cart").body == browsed.body
    expect ann.get("/merges").int_at("items.size") == 0

    shop.remove_address(ann, ids[0])
    reply = merge(ann, guest)
    expect reply.json_at("is_repeat") == "false" and shop.reasons(reply) == ["added", "added"]
    expect reply.int_at("cart.addresses.size") == 100 and shop.total(ann) == 900
  })
}

// ## Races and faults

test "when tabs and accounts merge one guest cart at once, it's merged once" {
  with_shop(() => {
    (shoppers, guest) = ([sign_up("ann"), sign_up("bo")], new_guest())
    _ = put_line(guest.client, "mug", 2)
    statuses = tasks.map_index(4, i => merge(shoppers[i % 2], guest).status())
    expect statuses.sorted() == [200, 200, 404, 404]
    expect shoppers.flat_map(shopper => contents(shopper)) == ["2 mug"]
    expect shoppers.sum(shopper => shopper.get("/merges").int_at("items.size")) == 1
  })
}

test "guest carts that are merged at once share one limit" {
  with_shop(() => {
    (ann, guests) = (sign_up("ann"), [new_guest(), new_guest(), new_guest()])
    for i, guest in guests {
      _ = put_line(guest.client, "console", 1, seller: "seller{i}")
    }

    expect tasks.map_index(3, i => merge(ann, guests[i]).status()) == [200, 200, 200]
    expect contents(ann) == ["1 console", "1 console"]
  })
}

test "a guest's edit during the merge is either merged or refused" {
  set_time_limit(5m)
  with_shop(() => {
    (ann, guest) = (sign_up("ann"), new_guest())
    statuses = simulate(only: [], () => tasks.map_index(2, i => {
      if i == 0 { merge(ann, guest).status() } else { put_line(guest.client, "mug", 1).status() }
    }))

    expect statuses == if contents(ann) == ["1 mug"] { [200, 200] } else { [200, 401] }
  })
}

test "whatever is done to a cart while it's read, the reply is the cart from before or after" {
  set_time_limit(5m)
  (reads_guest, merges) = (each(true, false), each(true, false))
  with_shop(() => {
    shop.offer([("five", shop.five_off)])
    (ann, guest) = (sign_up("ann"), new_guest())
    _ = (put_line(guest.client, "console", 1), put_line(guest.client, "mug", 2))
    _ = (enter_coupon(guest.client, "five"), put_address(guest.client, in_salem("1 High Street")))
    _ = put_line(ann, "mug", 1)

    reader = if reads_guest { guest.client } else { ann }
    (before, mug) = (reader.get("/cart"), shop.id_of(reader, "mug"))
    polled = simulate(only: [], () => tasks.map_index(4, i => {
      if i > 0 { return List.filled_by(8, _ => reader.get("/cart")) }
      change = if merges { merge(ann, guest) } else { shop.swap_item(reader, mug, "mug", "bolt") }
      expect change.status() == 200
      []
    }))

    after = reader.get("/cart")
    for reply in polled.flat_map(replies => copy replies) {
      expect if reply.status() == 401 {
        after.status() == 401
      } else {
        reply.body == before.body or reply.body == after.body
      }
    }
  })
}

test "a merge that's retried after a fault is done once" {
  set_time_limit(5m)
  with_shop(() => {
    (ann, guest) = (sign_up("ann"), new_guest())
    _ = put_line(ann, "mug", 1)
    _ = put_line(guest.client, "mug", 2)
    _ = simulate(() => merge(ann, guest))

    expect merge(ann, guest).int_at("merge.changes.0.saved_quantity") == 1
    expect contents(ann) == ["2 mug"] and ann.get("/merges").int_at("items.size") == 1
  })
}
