// The tables.
import server/db
import server/idempotency_sql
import server/jobs_sql
import server/members_sql
import server/session_sql

pub const accounts = members_sql.Accounts {}

pub type Migrations {}

// At startup the server runs any of these that it hasn't run before. To change a table, add a step
// at the end, and never edit one that has run.
pub Migrations is db.Schema {
  steps = [
    // Another app has another id, so neither starts on the other's database.
    db.app_id("c2caaa849f22eb44"),
    db.step(
      "create_product",
      """
        create table product (
          id text primary key,
          name text not null,
          kind text not null check (kind in ('item', 'add_on')),
          price_cents bigint not null check (price_cents >= 0),
          purchase_limit bigint check (purchase_limit >= 0))
        """,
    ),
    members_sql.create_table,
    session_sql.create_table,
    idempotency_sql.create_table,
    db.step(
      "create_cart",
      """
        create sequence tick;
        create table cart (owner text primary key, changed_at timestamptz not null);
        create table cart_line (
          owner text not null references cart on delete cascade,
          id text not null,
          parent_id text,
          product text not null references product,
          seller text not null,
          personalization text not null,
          quantity bigint not null check (quantity >= 1),
          added bigint not null,
          primary key (owner, id),
          constraint add_on_has_item foreign key (owner, parent_id) references cart_line (owner, id)
            deferrable initially deferred);
        create index cart_line_by_parent on cart_line (owner, parent_id)
        """,
    ),
    db.step(
      "add_guest_carts",
      """
        alter table cart add guest_token_hash bytea unique
        """,
    ),
    db.step(
      "create_merge",
      """
        create table removal (
          owner text not null references cart on delete cascade,
          subject text not null,
          removed bigint not null,
          primary key (owner, subject));
        create table cart_merge (
          id bigserial primary key,
          owner text not null references cart,
          guest_token_hash bytea not null unique,
          merged_at timestamptz not null,
          explanation jsonb not null);
        create index cart_merge_by_owner on cart_merge (owner, id)
        """,
    ),
    db.step(
      "create_coupon",
      """
        create table coupon (
          code text primary key,
          percent_off bigint not null check (percent_off between 0 and 100),
          cents_off bigint not null check (cents_off >= 0),
          min_spend_cents bigint not null check (min_spend_cents >= 0),
          is_exclusive boolean not null,
          expires_at timestamptz);
        create table cart_coupon (
          owner text not null references cart on delete cascade,
          code text not null references coupon,
          added bigint not null,
          primary key (owner, code))
        """,
    ),
    db.step(
      "create_address",
      """
        create table cart_address (
          owner text not null references cart on delete cascade,
          id bigserial,
          recipient text not null,
          line1 text not null,
          line2 text not null,
          city text not null,
          region text not null,
          postal_code text not null,
          country text not null,
          added bigint not null,
          primary key (owner, id))
        """,
    ),
    jobs_sql.create_calls_table,
    db.step(
      "index_guest_carts",
      """
        create index guest_cart_by_age on cart (changed_at) where guest_token_hash is not null
        """,
    ),
    db.step("add_removal_outline", "alter table removal add outline jsonb").ignorable(),
    db.step(
      "index_removal_outlines",
      """
        create index concurrently if not exists removal_by_characters
          on removal (owner, (outline ->> 'characters')) where outline is not null
        """,
    ),
    db.step(
      "create_left_out",
      """
        create table left_out (
          owner text not null references cart on delete cascade,
          subject text not null,
          added bigint not null,
          primary key (owner, subject))
        """,
    ).ignorable(),
    db.step(
      "add_product_terms",
      """
        alter table product
          add category text check (category is null or kind = 'item'),
          add add_on_group text check (add_on_group is null or kind = 'add_on'),
          add fits text[] check (fits is null or kind = 'add_on')
        """,
    ),
  ]
}
