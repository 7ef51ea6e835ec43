import keys
import server/scenarios { anonymous }
import ./shop { with_shop }

with scenarios
with Keys, keys.KeyChecks = shop.secrets()

test "anyone can look up a product" {
  with_shop(() => {
    expect anonymous().get("/products/console").int_at("purchase_limit") == 2
    expect anonymous().get("/products/jug").status() == 404
  })
}
