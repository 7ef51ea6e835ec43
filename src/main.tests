// These tests run the real server beside an empty database, on a simulated network and clock.
import keys { FakeKeys }
import server/db { Schema }
import server/scenarios { anonymous }
import server/test_db

with scenarios

// The test database accepts any client, so its password is empty.
with Keys, KeyChecks = FakeKeys.with_keys([("DATABASE_URL", "".bytes)])

test "anyone can look up a product" {
  test_db.run(
    main,
    database.Migrations.steps,
    inserts: ["insert into product values ('mug', 'Mug', 'item', 900, 4)"],
    () => {
      expect anonymous().get("/products/mug").int_at("purchase_limit") == 4
      expect anonymous().get("/products/jug").status() == 404
    },
  )
}
