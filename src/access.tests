import keys
import server/access_test { Customer }
import server/scenarios
import ./shop { enter_address, enter_coupon, put_add_on, put_line, with_shop }

with scenarios
with Keys, keys.KeyChecks = shop.secrets()

fn set_up_shopper(name: Str) -> Customer {
  shop.offer([("five", shop.five_off)])
  admin = shop.sign_in("admin")
  _ = admin.put(
    "/products/wrap",
    `{"name":"Gift wrap","kind":"add_on","price_cents":300,"purchase_limit":9}`,
  )

  (shopper, merged, browsing) =
    (shop.sign_up(name), shop.new_guest("{name}_merged"), shop.new_guest(name))
  for client in [merged.client, browsing.client] {
    item = put_line(client, "mug", 1, personalization: name).text_at("lines.0.id")
    _ = put_add_on(client, "warranty", 1, item)
    _ = (enter_coupon(client, "five"), enter_address(client, "1 {name} Street"))
  }

  _ = (shop.merge(shopper, merged), shop.merge(shopper, shop.new_guest("{name}_empty")))
  _ = shopper.get("/merges?after={shopper.get("/merges?limit=1").text_at("next")}")
  Customer {
    people: [shopper, browsing.client],
    staff: [admin],
    staff_only: ["/support/*", "/accounts/*", "/coupons/*", "PUT /products/:id"],
  }
}

// This finds each route by itself, and fails if one shopper can see or change another's data.
test "each route keeps shoppers apart" {
  set_time_limit(10m)
  access_test.run(with_shop, set_up_shopper, [
    :shared("GET /products/:id"),
    :shared_input("POST /merges", "guest_token"),  // Whoever has it is that guest.

    // A line's id is a hash of what's in it, so two shoppers who ask for the same engraving each
    // get a row of their own with the same id.
    :shared_input("PUT /cart/lines", "personalization"),
  ])
}
