// Helpers for scenes, which run the real server beside an empty database, on a simulated network
// and clock.
import json
import keys { FakeKeys }
import sql
import server/auth { Owner }
import server/db { Schema }
import server/scenarios { Reply, TestClient, anonymous, as_user }
import server/test_db
import ./addresses { Address }
import ./database
import ./main

// The test database accepts any client, so its password is empty.
pub fn secrets() -> FakeKeys { FakeKeys.with_keys([("DATABASE_URL", "".bytes)]) }

const catalog: Sql = """
  insert into product (id, name, kind, price_cents, purchase_limit) values
    ('mug', 'Mug', 'item', 1000, null),
    ('console', 'Console', 'item', 40000, 2),
    ('warranty', 'Warranty', 'add_on', 3000, null)
  """

pub fn with_shop(scene: fn()) { with_shop_from(database.Migrations.steps, scene) }

// The catalog is stored after the migrations `applied`, and the server runs the rest.
pub fn with_shop_from(applied: [db.Step], scene: fn()) {
  test_db.run(
    main.main,
    applied,
    settings: ["ADMIN_NAME=admin", "ADMIN_PASSWORD=admin's long password"],
    inserts: [catalog],
    scene,
  )
}

pub fn send_login(path: Str, name: Str) -> Reply {
  anonymous()
    .post(path, json.object().put("name", name).put("password", "{name}'s long password").finish())
}

pub fn sign_up(name: Str) -> TestClient { as_user(name).with_login(send_login("/sign-up", name)) }
pub fn sign_in(name: Str) -> TestClient { as_user(name).with_login(send_login("/sign-in", name)) }

// For a test's own statements.
pub fn owner_of(name: Str) -> Owner { test_db.owner(send_login("/sign-in", name).text_at("id")) }

pub fn hire(name: Str, role: Str) -> TestClient {
  joined = send_login("/sign-up", name)
  body = json.object().put("role", role).finish()
  expect sign_in("admin").put("/accounts/{joined.text_at("id")}/role", body).status() == 204
  as_user(name).with_login(joined)
}

pub data Guest { client: TestClient, token: Text }

pub fn new_guest(name: Str = "a") -> Guest {
  token = anonymous().post("/guests", "").text_at("token")
  Guest { client: as_user("{name}_guest").with_header("authorization", "Bearer {token}"), token }
}

// `terms` has any further fields, such as `"group":"warranty"`.
pub fn set_product(id: Str, kind: Str, price_cents: Int, terms: [Str] = []) -> Reply {
  fields = "\"name\":\"{id}\",\"kind\":\"{kind}\",\"price_cents\":{price_cents}"
  sign_in("admin").put("/products/{id}", "\{{fields}{terms.map(term => ",{term}").join("")}}")
}

pub const in_tvs: Str = `"category":"tv"`
pub const for_tvs: Str = `"fits":["tv"]`
pub const a_warranty: Str = `"group":"warranty"`

pub fn limited_to(units: Int) -> Text { "\"purchase_limit\":{units}" }

// W2 and W3 are alternative warranties, which fit both TVs and not the Mug.
pub fn with_tv_shop(scene: fn()) {
  with_shop(() => {
    expect set_product("TV", "item", 50000, [in_tvs]).status() == 200
    expect set_product("BigTV", "item", 70000, [in_tvs]).status() == 200
    expect set_product("Mug", "item", 900).status() == 200
    expect set_product("W2", "add_on", 5900, [a_warranty, for_tvs]).status() == 200
    expect set_product("W3", "add_on", 8900, [a_warranty, for_tvs]).status() == 200
    expect set_product("Wrap", "add_on", 500).status() == 200
    scene()
  })
}

// The fields that say what's being bought.
fn item_fields(product: Str, seller: Str, personalization: Str?) -> json.Writer {
  fields = json.object().put("product", product).put("seller", seller)
  if personalization is some(text) { fields.put("personalization", text) } else { fields }
}

pub fn put_line(
  shopper: TestClient,
  product: Str,
  quantity: Int,
  seller: Str = "acme",
  personalization: Str? = none,
  add_on_to: Str? = none,
  replace: Bool = false,
) -> Reply {
  var line = item_fields(product, seller, personalization).put("quantity", quantity)
  if add_on_to is some(id) { line = line.put("add_on_to", id) }
  if replace { line = line.put("replace", true) }
  shopper.put("/cart/lines", line.finish())
}

pub fn put_add_on(
  shopper: TestClient,
  product: Str,
  quantity: Int,
  item_id: Str,
  personalization: Str? = none,
  replace: Bool = false,
) -> Reply {
  put_line(shopper, product, quantity, "acme", personalization, item_id, replace)
}

pub fn swap_item(
  shopper: TestClient,
  id: Str,
  product: Str,
  seller: Str = "acme",
  personalization: Str? = none,
) -> Reply {
  shopper.post("/cart/lines/{id}/swap", item_fields(product, seller, personalization).finish())
}

// A refused request's status and code, like "409 over_limit".
pub fn refusal_of(reply: Reply) -> Text { "{reply.status()} {reply.text_at("error")}" }

// The cart's lines, each like "2 mug".
pub fn contents(shopper: TestClient) -> List<Text> {
  cart = shopper.get("/cart")
  List.filled_by(
    cart.int_at("lines.size"),
    i => "{cart.int_at("lines.{i}.quantity")} {cart.text_at("lines.{i}.product")}",
  )
}

// Returns the id of the cart's first line of that product.
pub fn id_of(shopper: TestClient, product: Str) -> Text {
  cart = shopper.get("/cart")
  for i in 0..cart.int_at("lines.size") {
    if cart.text_at("lines.{i}.product") == product { return cart.text_at("lines.{i}.id") }
  }

  panic("the cart has that product")
}

// Adds an item, and then its add-ons in order. Returns the id of the item's line.
pub fn add_item(
  shopper: TestClient,
  product: Str,
  add_ons: [Str] = [],
  quantity: Int = 1,
  of_each_add_on: Int = 1,
) -> Text {
  expect put_line(shopper, product, quantity).status() == 200
  id = id_of(shopper, product)
  for add_on in add_ons {
    expect put_add_on(shopper, add_on, of_each_add_on, id).status() == 200
  }

  id
}

// The products whose lines have that flag.
pub fn flagged(shopper: TestClient, flag: Str) -> List<Text> {
  cart = shopper.get("/cart")
  List
    .filled_by(cart.int_at("lines.size"), i => "lines.{i}")
    .filter(line => cart.json_at("{line}.{flag}") == "true")
    .map(line => cart.text_at("{line}.product"))
}

pub fn total(shopper: TestClient) -> Int { shopper.get("/cart").int_at("total_cents") }

// Fills the cart while the warranties have no group, and then gives it back to them.
pub fn before_grouping(fill: fn()) {
  _ = (set_product("W2", "add_on", 5900, [for_tvs]), set_product("W3", "add_on", 8900, [for_tvs]))
  fill()
  _ = set_product("W2", "add_on", 5900, [a_warranty, for_tvs])
  _ = set_product("W3", "add_on", 8900, [a_warranty, for_tvs])
}

pub fn merge(shopper: TestClient, guest: Guest) -> Reply {
  shopper.post("/merges", json.object().put("guest_token", guest.token).finish())
}

pub fn messages(merged: Reply) -> List<Text> {
  List.filled_by(
    merged.int_at("merge.changes.size"),
    i => merged.text_at("merge.changes.{i}.message"),
  )
}

pub fn reasons(merged: Reply) -> List<Text> {
  List.filled_by(
    merged.int_at("merge.changes.size"),
    i => merged.text_at("merge.changes.{i}.reason"),
  )
}

pub const five_off: Str = `{"cents_off":500,"is_exclusive":false}`
pub const fifth_off: Str = `{"percent_off":20,"is_exclusive":true}`

// A scene starts just after 09:00 on that day.
pub const ends_at_ten: Str =
  `{"cents_off":100,"is_exclusive":false,"expires_at":"2027-03-01T10:00:00Z"}`

pub fn offer(coupons: [(Str, Str)]) {
  admin = sign_in("admin")
  for (code, terms) in coupons { expect admin.put("/coupons/{code}", terms).status() == 200 }
}

pub fn enter_coupon(shopper: TestClient, code: Str) -> Reply {
  shopper.put("/cart/coupons/{code}", "")
}

pub fn in_salem(line1: Str) -> Address {
  Address { recipient: "Ann Lee", line1, city: "Salem", country: "US" }
}

// The same, with a region and a postal code.
pub fn in_oregon(line1: Str) -> Address {
  Address { ..in_salem(line1), region: "OR", postal_code: "97301" }
}

// Leaves out the optional fields that are empty, and returns the address's id.
pub fn put_address(shopper: TestClient, address: Address) -> Text {
  Address { recipient, line1, line2, city, region, postal_code, country } = address
  var body = json.object().put("recipient", recipient).put("line1", line1)
  body = body.put("city", city).put("country", country)
  if not line2.is_empty() { body = body.put("line2", line2) }
  if not region.is_empty() { body = body.put("region", region) }
  if not postal_code.is_empty() { body = body.put("postal_code", postal_code) }

  cart = shopper.put("/cart/addresses", body.finish())
  cart.text_at("addresses.{cart.int_at("addresses.size") - 1}.id")
}

pub fn remove_address(shopper: TestClient, id: Str) {
  expect shopper.delete("/cart/addresses/{id}").status() == 200
}

// The first line of each of the cart's addresses.
pub fn streets(shopper: TestClient) -> List<Text> {
  cart = shopper.get("/cart")
  List.filled_by(cart.int_at("addresses.size"), i => cart.text_at("addresses.{i}.address.line1"))
}
