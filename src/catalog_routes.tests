import keys
import server/scenarios { anonymous }
import ./shop { hire, with_shop }

with scenarios
with Keys, keys.KeyChecks = shop.secrets()

test "anyone can look up a product" {
  with_shop(() => {
    expect anonymous().get("/products/console").int_at("purchase_limit") == 2
    expect anonymous().get("/products/jug").status() == 404
  })
}

const jug: Str = `{"name":"Jug","kind":"item","price_cents":1500,"purchase_limit":3}`

test "only merchandisers set products and their limits" {
  with_shop(() => {
    expect anonymous().put("/products/jug", jug).status() == 401
    expect shop.sign_up("ann").put("/products/jug", jug).status() == 403
    expect hire("sue", "support").put("/products/jug", jug).status() == 403

    mel = hire("mel", "merchandiser")
    expect mel.put("/products/jug", jug).int_at("purchase_limit") == 3
    expect mel.put("/products/jug", jug.replace(":3", ":1")).status() == 200
    expect anonymous().get("/products/jug").int_at("purchase_limit") == 1
  })
}

test "a product keeps its kind, and its limit isn't negative" {
  with_shop(() => {
    admin = shop.sign_in("admin")
    expect admin.put("/products/warranty", jug).text_at("error") == "kind_is_fixed"
    expect admin.put("/products/jug", jug.replace(":3", ":-1")).status() == 400
  })
}

test "only merchandisers set coupons" {
  with_shop(() => {
    mel = hire("mel", "merchandiser")
    expect hire("sue", "support").put("/coupons/five", shop.five_off).status() == 403
    expect mel.put("/coupons/five", shop.five_off).text_at("code") == "FIVE"
    expect mel.put("/coupons/all", shop.fifth_off.replace("20", "101")).status() == 400
  })
}
