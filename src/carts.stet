// Loads and saves carts. Every write to a cart holds the lock on its row in `cart`, so a cart's
// edits and merges take turns.
import error
import json
import sql { Row }
import server/auth { Owner }
import server/db { Tx }
import server/row
import ./access
import ./addresses { Address, Entered }
import ./ids
import ./lines { Item, Line, LineKey, Lines, Quantity, max_lines }
import ./products { Code }
import ./ticks { Tick }
import ./duplicates

pub data Cart {
  lines: Lines,
  coupons: Map<Text, Tick>,  // When each code was last entered.
  addresses: List<Entered>,
}

// The same line has the same id in every cart, so an id still works after a merge.
pub fn line_id(key: LineKey) -> Text { ids.digest(json.encode((key.item, key.parent))) }

pub fn parent_id(key: LineKey) -> Text? { key.parent.map(item => line_id(LineKey { item })) }

pub fn coupon_id(code: Text) -> Text { "coupon:{code}" }

// An account's cart is made when it's first needed. A guest's can go while its request waits here.
pub fn lock(edit tx: Tx, owner: Owner) {
  rows = access.cart(owner)
  if not access.is_guest(owner) {
    tx.execute("insert into {rows} (changed_at) values (now()) on conflict (owner) do nothing")
  }

  if tx.execute_and_count("update {rows} set changed_at = now()") == 0 { fail cart_gone() }
}

fn cart_gone() -> error.Error {
  error.new(401, "This guest cart is gone.", code: "cart_gone")
}

// Edits a cart under its lock, and returns it as it's saved.
pub fn update(
  edit tx: Tx,
  owner: Owner,
  change: fn(edit Tx, edit Cart, Tick) fails error.Error,
) -> Cart {
  // It never starts from a cart that another device may still change.
  claim before load(_, loaded) { lock(_, loaded) returned _ }

  lock(edit tx, owner)
  now = row.required(tx.execute_one<Tick>("select nextval('tick')"))
  before = load(edit tx, owner)
  var cart = copy before
  change(edit tx, edit cart, now)
  save(edit tx, owner, before, cart)
  cart
}

// Returns further ticks, earliest first, for an edit that adds several lines.
pub fn next_ticks(edit tx: Tx, count: Int) -> List<Tick> {
  tx.execute_all<Tick>("select nextval('tick') from generate_series(1, {count}::bigint) order by 1")
}

// `tx` has to be a snapshot, or hold the cart's lock.
pub fn load(edit tx: Tx, owner: Owner) -> Cart {
  cart = Cart {
    lines: load_lines(edit tx, owner),
    coupons: load_coupons(edit tx, owner),
    addresses: load_addresses(edit tx, owner),
  }

  // A guest's token is checked before `tx` begins, and a cart that has gone since then looks empty.
  if cart.is_empty() and access.is_guest(owner) {
    _ = tx.one<Text>("select owner from {access.cart(owner)}") else fail cart_gone()
  }

  cart
}

fn Cart.is_empty(self) -> Bool {
  @lines.by_key.is_empty() and @coupons.is_empty() and @addresses.is_empty()
}

const max_coupons = 100
const max_addresses = 100

pub fn too_many_lines() -> error.Error {
  error.conflict("A cart holds at most {max_lines} lines.", code: "cart_full")
}

// Writes what differs from `before`.
pub fn save(edit tx: Tx, owner: Owner, before: Cart, cart: Cart) {
  if cart.lines.by_key.size > max_lines { fail too_many_lines() }
  if cart.coupons.size > max_coupons {
    fail error.conflict("A cart holds at most {max_coupons} coupons.", code: "cart_full")
  }

  if cart.addresses.size > max_addresses {
    fail error.conflict("A cart holds at most {max_addresses} addresses.", code: "cart_full")
  }

  save_lines(edit tx, owner, before.lines, cart.lines)
  if cart.coupons != before.coupons { save_coupons(edit tx, owner, cart.coupons) }
  if cart.addresses != before.addresses { save_addresses(edit tx, owner, cart.addresses) }
}

// ## Lines

data LineRow is Row {
  id: Text,
  parent_id: Text?,
  product: Code,
  seller: Code,
  personalization: Text,
  quantity: Quantity,
  added: Tick,
}

fn LineRow.new(key: LineKey, line: Line) -> LineRow {
  LineRow {
    id: line_id(key),
    parent_id: parent_id(key),
    product: key.item.product,
    seller: key.item.seller,
    personalization: key.item.personalization,
    quantity: line.quantity,
    added: line.added,
  }
}

fn LineRow.item(self) -> Item {
  Item { product: @product, seller: @seller, personalization: @personalization }
}

fn load_lines(edit tx: Tx, owner: Owner) -> Lines {
  rows = tx.all<LineRow>("""
    select id, parent_id, product, seller, personalization, quantity, added
    from {access.cart_lines(owner)} order by parent_id is not null
    """)
  items = Map.of(rows, stored => (copy stored.id, stored.item()))
  var loaded = Lines()
  for stored in rows {
    key = LineKey { item: stored.item(), parent: stored.parent_id.map(id => copy items[id]) }
    loaded.insert(key, Line { quantity: stored.quantity, added: stored.added })
  }

  loaded
}

fn save_lines(edit tx: Tx, owner: Owner, before: Lines, after: Lines) {
  rows = access.cart_lines(owner)
  gone = before.by_key.keys().filter(key => not after.by_key.has(key)).map(line_id)
  if not gone.is_empty() { tx.execute("delete from {rows} where id = any({gone})") }

  changed = after.by_key.filter((key, line) => before.by_key.get(key) != line)
  _ = tx.insert_all(
    rows,
    changed.map(LineRow.new),
    on_conflict: "(owner, id) do update set quantity = excluded.quantity, added = excluded.added",
  )
}

// ## Coupons

data CouponRow is Row { code: Text, added: Tick }

fn load_coupons(edit tx: Tx, owner: Owner) -> Map<Text, Tick> {
  rows = tx.all<CouponRow>("select code, added from {access.cart_coupons(owner)}")
  Map.of(rows, stored => (copy stored.code, stored.added))
}

fn save_coupons(edit tx: Tx, owner: Owner, held: Map<Text, Tick>) {
  rows = access.cart_coupons(owner)
  tx.execute("delete from {rows}")
  _ = tx.insert_all(rows, held.map((code, added) => CouponRow { code, added }))
}

// ## Addresses

data AddressRow is Row { address: Address, added: Tick }

fn load_addresses(edit tx: Tx, owner: Owner) -> List<Entered> {
  rows = tx.all<AddressRow>("""
    select recipient, line1, line2, city, region, postal_code, country, added
    from {access.cart_addresses(owner)} order by added
    """)

  // An older cart may hold several spellings of one address (older_addresses.stet).
  duplicates.fold(rows.map(stored => Entered(stored.address, stored.added)))
}

fn save_addresses(edit tx: Tx, owner: Owner, held: [Entered]) {
  rows = access.cart_addresses(owner)
  tx.execute("delete from {rows}")
  _ = tx.insert_all(rows, held.map(entry => AddressRow {
    address: entry.address,
    added: entry.added,
  }))
}
