import keys
import server/scenarios { becomes_true, day, kill, start, wait }
import ./shop { contents, new_guest, put_line, with_shop }

with scenarios
with Keys, keys.KeyChecks = shop.secrets()

// Time passes quickest while the server is off.
fn skip_days(days: Int) {
  kill()
  wait(day * days)
  start([])
}

test "a guest cart is deleted a year after its last change, and a saved cart never is" {
  with_shop(() => {
    (abandoned, active) = (new_guest().client, new_guest().client)
    for shopper in [shop.sign_up("ann"), abandoned, active] { _ = put_line(shopper, "mug", 1) }
    skip_days(10)
    _ = put_line(active, "mug", 2)
    skip_days(360)

    expect becomes_true(1m, () => abandoned.get("/cart").status() == 401)
    expect contents(active) == ["2 mug"] and contents(shop.sign_in("ann")) == ["1 mug"]
  })
}
