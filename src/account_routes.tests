import keys
import server/scenarios { anonymous }
import ./shop { hire, with_shop }

with scenarios
with Keys, keys.KeyChecks = shop.secrets()

test "a shopper signs in with their password, on several devices" {
  with_shop(() => {
    (phone, laptop) = (shop.sign_up("ann"), shop.sign_in("ann"))
    expect anonymous().post("/sign-in", `{"name":"ann","password":"a wrong guess"}`).status() == 401
    expect phone.post("/sign-out", "").status() == 204
    expect phone.post("/sign-out", "").status() == 401
    expect laptop.post("/sign-out", "").status() == 204
  })
}

test "only an admin gives out roles" {
  with_shop(() => {
    path = "/accounts/{shop.send_login("/sign-up", "ann").text_at("id")}/role"
    for caller in [shop.sign_in("ann"), hire("sue", "support"), hire("max", "merchandiser")] {
      expect caller.put(path, `{"role":"support"}`).status() == 403
    }

    expect shop.sign_in("admin").put(path, `{"role":"support"}`).status() == 204
  })
}
