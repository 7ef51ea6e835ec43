import keys
import server/access_test { Customer }
import server/scenarios { Reply, TestClient, anonymous }
import server/two_worlds
import ./shop { enter_coupon, in_salem, put_add_on, put_address, put_line, with_shop }

with scenarios
with Keys, keys.KeyChecks = shop.secrets()

fn set_up_shopper(name: Str) -> Customer {
  shop.offer([("five", shop.five_off)])
  admin = shop.sign_in("admin")
  _ = admin.put(
    "/products/wrap",
    `{"name":"Gift wrap","kind":"add_on","price_cents":300,"purchase_limit":9,"group":"wraps","fits":["gifts","toys"]}`,
  )
  _ = admin.put(
    "/products/vase",
    `{"name":"Vase","kind":"item","price_cents":2000,"category":"gifts"}`,
  )

  (shopper, merged, browsing) =
    (shop.sign_up(name), shop.new_guest("{name}_merged"), shop.new_guest(name))
  for client in [merged.client, browsing.client] {
    item = put_line(client, "mug", 1, personalization: name).text_at("lines.0.id")
    for replace in [false, true] {
      _ = put_add_on(client, "warranty", 1, item, replace: replace)
    }

    _ = (enter_coupon(client, "five"), put_address(client, in_salem("1 {name} Street")))
  }

  _ = (shop.merge(shopper, merged), shop.merge(shopper, shop.new_guest("{name}_empty")))
  _ = shop.swap_item(shopper, shop.id_of(shopper, "mug"), "mug", "bolt", name)
  _ = shopper.get("/merges?after={shopper.get("/merges?limit=1").text_at("next")}")
  Customer {
    people: [shopper, browsing.client],
    staff: [admin],
    staff_only: ["/support/*", "/accounts/*", "/coupons/*", "PUT /products/:id"],
  }
}

// This finds each route by itself, and fails if one shopper can see or change another's data.
test "each route keeps shoppers apart" {
  set_time_limit(10m)
  access_test.run(with_shop, set_up_shopper, [
    :shared("GET /products/:id"),
    :shared_input("POST /merges", "guest_token"),  // Whoever has it is that guest.

    // A line's id is a hash of what's in it, so two shoppers who ask for the same engraving each
    // get a row of their own with the same id.
    :shared_input("PUT /cart/lines", "personalization"),
    :shared_input("POST /cart/lines/:id/swap", "personalization"),
  ])
}

// Merges are numbered by one counter, so others can tell that there was one, but not what it held.
test "no reply to another shopper, a guest or a merchandiser depends on what Ann merged or removed" {
  set_time_limit(10m)
  two_worlds.run(with_shop, worlds => {
    shop.offer([("five", shop.five_off), ("fifth", shop.fifth_off)])
    (ann, bo, mel) = (shop.sign_up("ann"), shop.sign_up("bo"), shop.hire("mel", "merchandiser"))
    (anns_guest, bos_guest, stranger) =
      (shop.new_guest("ann"), shop.new_guest("bo"), shop.new_guest("cy"))
    _ = fill(bos_guest.client, "console", "five", "P.O. Box 5")

    _ = worlds.secretly_either(
      owner: ann,
      outsiders: [bo, mel, stranger.client, anonymous()],
      () => {
        remove_all(ann, fill(ann, "console", "five", "PO Box 5"))
        _ = fill(anns_guest.client, "mug", "fifth", "1 High Street")
        shop.merge(ann, anns_guest)
      },
      () => {
        remove_all(ann, fill(ann, "mug", "fifth", "1 High Street"))
        _ = fill(anns_guest.client, "console", "five", "PO Box 5")
        shop.merge(ann, anns_guest)
      },
    )

    expect shop.merge(bo, anns_guest).status() == 404
    expect shop.reasons(shop.merge(bo, bos_guest)) == ["added", "added", "added"]
  })
}

fn fill(shopper: TestClient, product: Str, code: Str, line1: Str) -> Reply {
  _ = (put_line(shopper, product, 2), enter_coupon(shopper, code))
  _ = put_address(shopper, in_salem(line1))
  shopper.get("/cart")
}

fn remove_all(shopper: TestClient, cart: Reply) {
  expect shopper.delete("/cart/lines/{cart.text_at("lines.0.id")}").status() == 200
  expect shopper.delete("/cart/coupons/{cart.text_at("coupons.0.code")}").status() == 200
  shop.remove_address(shopper, cart.text_at("addresses.0.id"))
}
