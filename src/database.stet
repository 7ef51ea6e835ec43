// The tables.
import server/db
import server/idempotency_sql
import server/members_sql
import server/session_sql

pub const accounts = members_sql.Accounts {}

pub type Migrations {}

// At startup the server runs any of these that it hasn't run before. To change a table, add a step
// at the end, and never edit one that has run.
pub Migrations is db.Schema {
  steps = [
    // Another app has another id, so neither starts on the other's database.
    db.app_id("c2caaa849f22eb44"),
    db.step(
      "create_product",
      """
        create table product (
          id text primary key,
          name text not null,
          kind text not null check (kind in ('item', 'add_on')),
          price_cents bigint not null check (price_cents >= 0),
          purchase_limit bigint check (purchase_limit >= 0))
        """,
    ),
    members_sql.create_table,
    session_sql.create_table,
    idempotency_sql.create_table,
  ]
}
