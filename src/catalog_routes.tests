import json
import keys
import server/scenarios { anonymous }
import ./shop { hire, set_product, with_shop, with_tv_shop }

with scenarios
with Keys, keys.KeyChecks = shop.secrets()

test "anyone can look up a product" {
  with_shop(() => {
    expect anonymous().get("/products/console").int_at("purchase_limit") == 2
    expect anonymous().get("/products/jug").status() == 404
  })
}

const jug: Str = `{"name":"Jug","kind":"item","price_cents":1500,"purchase_limit":3}`

test "only merchandisers set products and their limits" {
  with_shop(() => {
    expect anonymous().put("/products/jug", jug).status() == 401
    expect shop.sign_up("ann").put("/products/jug", jug).status() == 403
    expect hire("sue", "support").put("/products/jug", jug).status() == 403

    mel = hire("mel", "merchandiser")
    expect mel.put("/products/jug", jug).int_at("purchase_limit") == 3
    expect mel.put("/products/jug", jug.replace(":3", ":1")).status() == 200
    expect anonymous().get("/products/jug").int_at("purchase_limit") == 1
  })
}

test "a product keeps its kind, and its limit isn't negative" {
  with_shop(() => {
    admin = shop.sign_in("admin")
    expect admin.put("/products/warranty", jug).text_at("error") == "kind_is_fixed"
    expect admin.put("/products/jug", jug.replace(":3", ":-1")).status() == 400
  })
}

fn fits(count: Int) -> Text { "\"fits\":{json.encode(List.filled_by(count, i => "c{i}"))}" }

test "a product shows its category, group and fits, until they're left out" {
  with_tv_shop(() => {
    expect anonymous().get("/products/TV").text_at("category") == "tv"

    // Postgres has to tell this category from a null.
    set = set_product("W2", "add_on", 5900, [`"group":"Care"`, `"fits":["tv","NULL","TV"]`])
    expect set.text_at("group") == "Care" and set.json_at("fits") == `["tv","NULL","TV"]`
    expect anonymous().get("/products/W2").body == set.body
    expect set_product("W2", "add_on", 5900, [fits(20)]).int_at("fits.size") == 20

    expect set_product("TV", "item", 1).body
      == `{"id":"TV","name":"TV","kind":"item","price_cents":1}`
    expect set_product("W3", "add_on", 1).body
      == `{"id":"W3","name":"W3","kind":"add_on","price_cents":1}`
  })
}

test "terms that are malformed or on the wrong kind are refused, and change nothing" {
  with_tv_shop(() => {
    before = ["TV", "W2"].map(id => copy anonymous().get("/products/{id}").body)
    for refused in [
      set_product("TV", "item", 1, [shop.a_warranty]),
      set_product("TV", "item", 1, [shop.for_tvs]),
      set_product("W2", "add_on", 1, [shop.in_tvs]),
    ] {
      expect refused.status() == 422 and refused.text_at("error") == "wrong_kind"
    }

    for term in [
      fits(0),
      fits(21),
      `"group":"a b"`,
      `"group":""`,
      `"fits":["a b"]`,
      `"fits":"tv"`,
    ] {
      expect set_product("W2", "add_on", 1, [term]).status() == 400
    }

    expect set_product("TV", "item", 1, [`"category":"a b"`]).status() == 400
    expect ["TV", "W2"].map(id => copy anonymous().get("/products/{id}").body) == before
  })
}

test "terms are checked against the kind that's sent, before that's compared with the stored one" {
  with_tv_shop(() => {
    expect shop.refusal_of(set_product("Mug", "add_on", 1, [shop.in_tvs])) == "422 wrong_kind"
    expect shop.refusal_of(set_product("Mug", "add_on", 1)) == "409 kind_is_fixed"
    expect anonymous().get("/products/Mug").int_at("price_cents") == 900
  })
}

test "only merchandisers set coupons" {
  with_shop(() => {
    mel = hire("mel", "merchandiser")
    expect hire("sue", "support").put("/coupons/five", shop.five_off).status() == 403
    expect mel.put("/coupons/five", shop.five_off).text_at("code") == "FIVE"
    expect mel.put("/coupons/all", shop.fifth_off.replace("20", "101")).status() == 400
  })
}
