import json
import keys
import tasks
import server/scenarios { Reply, TestClient, anonymous, as_user, kill, start }
import ./shop { hire, with_shop }

with scenarios
with Keys, keys.KeyChecks = shop.secrets()

test "a shopper signs in with their password, on several devices" {
  with_shop(() => {
    (phone, laptop) = (shop.sign_up("ann"), shop.sign_in("ann"))
    expect anonymous().post("/sign-in", `{"name":"ann","password":"a wrong guess"}`).status() == 401
    expect phone.post("/sign-out", "").status() == 204
    expect phone.post("/sign-out", "").status() == 401
    expect laptop.post("/sign-out", "").status() == 204
  })
}

test "only an admin gives out roles" {
  with_shop(() => {
    path = "/accounts/{shop.send_login("/sign-up", "ann").text_at("id")}/role"
    for caller in [shop.sign_in("ann"), hire("sue", "support"), hire("max", "merchandiser")] {
      expect caller.put(path, `{"role":"support"}`).status() == 403
    }

    expect shop.sign_in("admin").put(path, `{"role":"support"}`).status() == 204
  })
}

// ## Taking a role away

data Account { id: Text, client: TestClient }

fn log_in(path: Str, name: Str) -> Account {
  reply = shop.send_login(path, name)
  Account { id: reply.text_at("id"), client: as_user(name).with_login(reply) }
}

fn Account.set_role_of(self, other: Account, role: Role) -> Reply {
  @client.put("/accounts/{other.id}/role", json.encode(NewRole { role }))
}

fn Account.set_price(self) -> Reply {
  @client.put("/products/mug", `{"name":"Mug","kind":"item","price_cents":0}`)
}

fn Account.list_merges(self) -> Reply { @client.get("/support/merges?account=admin") }

test "an admin who is set to shopper is one from their next request" {
  with_shop(() => {
    (first, eve) = (log_in("/sign-in", "admin"), log_in("/sign-up", "eve"))
    expect first.set_role_of(eve, :admin).status() == 204 and eve.set_price().status() == 200

    expect first.set_role_of(eve, :shopper).status() == 204
    expect eve.set_price().status() == 403 and eve.list_merges().status() == 403
    expect eve.set_role_of(first, :shopper).status() == 403
    expect eve.client.get("/cart").status() == 200

    own = first.set_role_of(first, :shopper)
    expect own.status() == 403 and own.text_at("error") == "outranked"
  })
}

test "the first admin can lose the role too, and a restart doesn't give it back" {
  with_shop(() => {
    (first, eve) = (log_in("/sign-in", "admin"), log_in("/sign-up", "eve"))
    _ = first.set_role_of(eve, :admin)
    expect eve.set_role_of(first, :shopper).status() == 204

    kill()
    start([])
    expect first.set_price().status() == 403
    expect eve.set_role_of(first, :admin).status() == 204 and first.set_price().status() == 200
  })
}

// ## Any changes of role, in turn or at once

// The role that the server lets this account act in.
fn Account.role(self) -> Role {
  match (@list_merges().status(), @set_price().status()) {
    (403, 403) => :shopper
    (200, 403) => :support
    (403, 200) => :merchandiser
    (200, 200) => :admin
    else => panic("each request is either allowed or forbidden")
  }
}

// The first admin, and then the others.
fn admins(others: [Str]) -> List<Account> {
  first = log_in("/sign-in", "admin")
  hired = others.map(name => log_in("/sign-up", name))
  for account in hired { expect first.set_role_of(account, :admin).status() == 204 }
  [first] + hired
}

type Who = Int where 0 <= it < 3
type Attempts = List<(Who, Who, Role)> where it.size <= 8

test "a role changes just when another account that's an admin sets it" (attempts: Attempts) {
  set_time_limit(5m)
  with_shop(() => {
    people = admins(["eve", "fay"])
    var roles = List.filled(3, Role.admin)
    for (caller, target, role) in attempts {
      is_allowed = roles[caller] is :admin and caller != target
      expect people[caller].set_role_of(people[target], role).status()
        == if is_allowed { 204 } else { 403 }
      if is_allowed { roles[target] = role }
      expect people.map(account => account.role()) == roles and roles.has(:admin)
    }
  })
}

test "when admins each demote the next at once, one is left" {
  set_time_limit(5m)
  others: List<Str> = each(["eve"], ["eve", "fay"])
  with_shop(() => {
    ring = admins(others)
    statuses = simulate(only: [], () => tasks.map_index(ring.size, i => {
      ring[i].set_role_of(ring[(i + 1) % ring.size], :shopper).status()
    }))

    roles = ring.map(account => account.role())
    expect roles.has(:admin)
    for i, status in statuses {
      // Only an admin who was demoted first is refused.
      next = roles[(i + 1) % ring.size]
      expect if next is :shopper { status == 204 } else { status == 403 and roles[i] is :shopper }
    }
  })
}
