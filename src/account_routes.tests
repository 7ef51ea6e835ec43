import json
import keys
import server/scenarios { Reply, TestClient, anonymous, as_user, kill, start }
import ./shop { hire, with_shop }

with scenarios
with Keys, keys.KeyChecks = shop.secrets()

test "a shopper signs in with their password, on several devices" {
  with_shop(() => {
    (phone, laptop) = (shop.sign_up("ann"), shop.sign_in("ann"))
    expect anonymous().post("/sign-in", `{"name":"ann","password":"a wrong guess"}`).status() == 401
    expect phone.post("/sign-out", "").status() == 204
    expect phone.post("/sign-out", "").status() == 401
    expect laptop.post("/sign-out", "").status() == 204
  })
}

test "only an admin gives out roles" {
  with_shop(() => {
    path = "/accounts/{shop.send_login("/sign-up", "ann").text_at("id")}/role"
    for caller in [shop.sign_in("ann"), hire("sue", "support"), hire("max", "merchandiser")] {
      expect caller.put(path, `{"role":"support"}`).status() == 403
    }

    expect shop.sign_in("admin").put(path, `{"role":"support"}`).status() == 204
  })
}

// ## Taking a role away

data Account { id: Text, client: TestClient }

fn log_in(path: Str, name: Str) -> Account {
  reply = shop.send_login(path, name)
  Account { id: reply.text_at("id"), client: as_user(name).with_login(reply) }
}

fn Account.set_role_of(self, other: Account, role: Role) -> Reply {
  @client.put("/accounts/{other.id}/role", json.encode(NewRole { role }))
}

fn Account.set_price(self) -> Reply {
  @client.put("/products/mug", `{"name":"Mug","kind":"item","price_cents":0}`)
}

fn Account.list_merges(self) -> Reply { @client.get("/support/merges?account=admin") }

test "an admin who is set to shopper is one from their next request" {
  with_shop(() => {
    (first, eve) = (log_in("/sign-in", "admin"), log_in("/sign-up", "eve"))
    expect first.set_role_of(eve, :admin).status() == 204 and eve.set_price().status() == 200

    expect first.set_role_of(eve, :shopper).status() == 204
    expect eve.set_price().status() == 403 and eve.list_merges().status() == 403
    expect eve.set_role_of(first, :shopper).status() == 403
    expect eve.client.get("/cart").status() == 200

    own = first.set_role_of(first, :shopper)
    expect own.status() == 403 and own.text_at("error") == "outranked"
  })
}

test "the first admin can lose the role too, and a restart doesn't give it back" {
  with_shop(() => {
    (first, eve) = (log_in("/sign-in", "admin"), log_in("/sign-up", "eve"))
    _ = first.set_role_of(eve, :admin)
    expect eve.set_role_of(first, :shopper).status() == 204

    kill()
    start([])
    expect first.set_price().status() == 403
    expect eve.set_role_of(first, :admin).status() == 204 and first.set_price().status() == 200
  })
}
