import json
import keys
import tasks
import server/scenarios { anonymous, kill, start, wait }
import ./shop {
  contents, enter_coupon, limited_to, put_add_on, put_line, set_product, sign_up, with_shop,
}

with scenarios
with Keys, keys.KeyChecks = shop.secrets()

test "a line is set by product, seller and personalization, and outlasts a restart" {
  with_shop(() => {
    ann = sign_up("ann")
    expect contents(ann) == [] and anonymous().get("/cart").status() == 401
    _ = put_line(ann, "mug", 1)
    _ = put_line(ann, "mug", 2, seller: "bolt")
    _ = put_line(ann, "mug", 3, personalization: "Ann")
    expect put_line(ann, "mug", 4).int_at("subtotal_cents") == 9000

    kill()
    start([])
    expect contents(ann) == ["4 mug", "3 mug", "2 mug"]
  })
}

test "a line that breaks a rule is refused" {
  with_shop(() => {
    ann = sign_up("ann")
    console = put_line(ann, "console", 2).text_at("lines.0.id")
    warranty = put_add_on(ann, "warranty", 1, console).text_at("lines.1.id")

    expect put_line(ann, "mug", 0).status() == 400
    expect put_line(ann, "jug", 1).text_at("error") == "unknown_product"
    expect put_line(ann, "console", 1, personalization: "Ann").text_at("error") == "over_limit"
    expect put_line(ann, "warranty", 1).text_at("error") == "wrong_kind"
    expect put_add_on(ann, "mug", 1, console).text_at("error") == "wrong_kind"
    expect put_add_on(ann, "warranty", 1, warranty).text_at("error") == "unknown_item"
    expect put_add_on(ann, "warranty", 3, console).text_at("error") == "more_add_ons_than_items"
    expect contents(ann) == ["2 console", "1 warranty"]
  })
}

test "removing an item removes its warranty" {
  with_shop(() => {
    ann = sign_up("ann")
    console = put_line(ann, "console", 1).text_at("lines.0.id")
    expect put_add_on(ann, "warranty", 1, console).text_at("lines.1.add_on_to") == console
    expect ann.delete("/cart/lines/{console}").status() == 200
    expect contents(ann) == []
    expect ann.delete("/cart/lines/{console}").status() == 404
  })
}

test "two devices at once can't get past a limit" {
  with_shop(() => {
    ann = sign_up("ann")
    statuses = tasks.map_index(4, i => put_line(ann, "console", 1, seller: "seller{i}").status())
    expect statuses.sorted() == [200, 200, 409, 409]
  })
}

test "a cart says when a lowered limit has left it over" {
  with_shop(() => {
    ann = sign_up("ann")
    expect put_line(ann, "console", 2).json_at("lines.0.is_over_limit") == "false"
    expect set_product("console", "item", 40000, [limited_to(1)]).status() == 200
    expect ann.get("/cart").json_at("lines.0.is_over_limit") == "true"
  })
}

test "each guest has a cart of their own, and no account" {
  with_shop(() => {
    (first, second) = (shop.new_guest().client, shop.new_guest().client)
    expect put_line(first, "mug", 2).status() == 200
    expect contents(first) == ["2 mug"] and contents(second) == []
    expect first.post("/sign-out", "").status() == 401

    forger = anonymous().with_header("authorization", "Bearer {"0".repeat(32)}")
    expect forger.get("/cart").status() == 401
  })
}

test "a cart refuses a coupon that can't be combined with its others" {
  with_shop(() => {
    shop.offer([("five", shop.five_off), ("fifth", shop.fifth_off)])
    ann = sign_up("ann")
    _ = put_line(ann, "mug", 1)
    expect enter_coupon(ann, "Five").int_at("total_cents") == 500
    expect enter_coupon(ann, "fifth").text_at("error") == "not_combinable"
    expect enter_coupon(ann, "sixth").text_at("error") == "unknown_coupon"
    expect ann.delete("/cart/coupons/five").int_at("discount_cents") == 0
    expect enter_coupon(ann, "fifth").int_at("discount_cents") == 200
  })
}

test "a coupon stops counting when it expires or is made exclusive" {
  with_shop(() => {
    shop.offer([("five", shop.five_off), ("more", shop.five_off), ("soon", shop.ends_at_ten)])
    ann = sign_up("ann")
    _ = put_line(ann, "mug", 2)
    for code in ["five", "more", "soon"] { _ = enter_coupon(ann, code) }
    expect ann.get("/cart").int_at("discount_cents") == 1100

    wait(1h)
    expect ann.get("/cart").int_at("discount_cents") == 1000
    shop.offer([("more", shop.fifth_off)])
    expect ann.get("/cart").int_at("discount_cents") == 500
    expect ann.get("/cart").json_at("coupons.1") == `{"code":"MORE","is_applied":false}`
  })
}

test "a cart holds an address once, as it was last spelled" {
  with_shop(() => {
    ann = sign_up("ann")
    id = shop.put_address(ann, shop.in_salem("1 high st"))
    body = json.encode(shop.in_salem("1 High Street"))  // This has the empty fields too.
    expect ann.put("/cart/addresses", body).int_at("addresses.size") == 1
    expect shop.streets(ann) == ["1 High Street"]
    expect ann.put("/cart/addresses", body.replace("1 High Street", " ")).status() == 400
    expect ann.delete("/cart/addresses/{id}").int_at("addresses.size") == 0
    expect ann.delete("/cart/addresses/{id}").status() == 404
  })
}
