// Who is calling, and which rows they may reach. A statement takes each table from one of these
// functions, and the library adds the owner's condition, so a handler can't forget it.

import error
import json { Json }
import sql { Row }
import uuid
import server/auth { Owner }
import server/db { Tx }
import server/http { SignedIn, Staff }
import server/members
import server/members_sql
import server/rate
import server/tables
import server/verbs { NoDatabase }
import ./coupons { Coupon }
import ./database
import ./products { Product }

// ## Callers

// An account stores its role by position, so add a new one at the end. Support agents and
// merchandisers can't do each other's jobs.
pub type Role = shopper | support | merchandiser | admin
pub Role is Json

data GuestRow is Row { owner: Text }

// A bearer token is an account's session or a guest's. A guest's works only on the routes that ask
// for that kind of caller.
pub fn sign_in(request: http.SignInRequest) -> auth.SignIn<Text> {
  member = members_sql.identify_caller(request, database.accounts)
  if member is :known(_) | :down | :failed(_) { return member }

  guest = auth.by_hash(request.bearer(), hash => {
    found = Carts.whole().find_by_token<GuestRow>("guest_token_hash", hash) else return :unknown
    :found(found.owner, Int(Role.shopper))
  })

  auth.restrict_to_routes_of_kind("guest_cart", guest)
}

// A guest or an account that's changing its cart. Removals and merges are kept for good, so this
// limits how fast they can pile up.
pub check Editor { caller: SignedIn<Text> }

const cart_changes = rate.Rate { name: "cart_changes", n: 5_000, per: 24h, burst: 2_000 }

pub Editor is verbs.Caller<Text> {
  checks = []
  fn enter(by: SignedIn<Text>, _request: http.Request) { rate.enforce(cart_changes, by.id) }
  fn admit(take by: SignedIn<Text>, _given: (), edit _tx: NoDatabase) -> Editor {
    Editor { caller: by }
  }
}

pub fn Editor.owner(self) -> Owner { @caller.owner() }

fn check_role(staff: Staff<Text>, needed: Role) {
  claim succeeds == (staff.role == Int(needed) or staff.role == Int(Role.admin))

  if staff.role != Int(needed) and staff.role != Int(Role.admin) { fail error.forbidden() }
}

pub check Admin { staff: Staff<Text> }

pub Admin is verbs.Caller<Text> {
  checks = ["admin"]
  fn admit(take by: Staff<Text>, _given: (), edit _tx: NoDatabase) -> Admin {
    check_role(by, :admin)
    Admin { staff: by }
  }
}

// An admin may set any role but their own, so there's always one left. That holds when two demote
// each other at once, since the library refuses a write whose caller was demoted before it's saved.
pub fn Admin.permission_over(self, account_id: Str) -> members.Permission {
  claim succeeds == (account_id != @staff.id)

  if account_id == @staff.id { fail error.forbidden(code: "outranked") }
  members.allowed_by_app()
}

pub check Merchandiser { staff: Staff<Text> }

pub Merchandiser is verbs.Caller<Text> {
  checks = ["merchandiser"]
  fn admit(take by: Staff<Text>, _given: (), edit _tx: NoDatabase) -> Merchandiser {
    check_role(by, :merchandiser)
    Merchandiser { staff: by }
  }
}

pub check Agent { staff: Staff<Text> }

pub Agent is verbs.Caller<Text> {
  checks = ["support"]
  fn admit(take by: Staff<Text>, _given: (), edit _tx: NoDatabase) -> Agent {
    check_role(by, :support)
    Agent { staff: by }
  }
}

// ## The catalog

pub type Products {}

Products is tables.Unowned {
  name = "product"
  Public = Product
}

pub fn all_products() -> sql.Rows<Product> { Products.readable() }

pub fn editable_products(merchandiser: Merchandiser) -> sql.Writable<Products, sql.Everyone> {
  Products.whole().for_staff(merchandiser.staff)
}

pub type Coupons {}

Coupons is tables.Unowned {
  name = "coupon"
  Public = Coupon
}

pub fn all_coupons() -> sql.Rows<Coupon> { Coupons.readable() }

pub fn editable_coupons(merchandiser: Merchandiser) -> sql.Writable<Coupons, sql.Everyone> {
  Coupons.whole().for_staff(merchandiser.staff)
}

// ## Carts

pub type Carts {}

Carts is tables.OfMember {
  name = "cart"
  member_column = "owner"
}

pub type CartLines {}

CartLines is tables.OfMember {
  name = "cart_line"
  member_column = "owner"
}

pub type CartCoupons {}

CartCoupons is tables.OfMember {
  name = "cart_coupon"
  member_column = "owner"
}

pub type CartAddresses {}

CartAddresses is tables.OfMember {
  name = "cart_address"
  member_column = "owner"
}

pub type Removals {}

Removals is tables.OfMember {
  name = "removal"
  member_column = "owner"
}

pub type LeftOut {}

LeftOut is tables.OfMember {
  name = "left_out"
  member_column = "owner"
}

pub fn cart(owner: Owner) -> sql.Writable<Carts> { Carts.writable(owner) }
pub fn cart_lines(owner: Owner) -> sql.Writable<CartLines> { CartLines.writable(owner) }
pub fn cart_coupons(owner: Owner) -> sql.Writable<CartCoupons> { CartCoupons.writable(owner) }
pub fn cart_addresses(owner: Owner) -> sql.Writable<CartAddresses> { CartAddresses.writable(owner) }
pub fn removals(owner: Owner) -> sql.Writable<Removals> { Removals.writable(owner) }
pub fn left_out(account: Owner) -> sql.Writable<LeftOut> { LeftOut.writable(account) }

// ## Guests
// A guest is no more than a cart and the token that opens it.

const guest_prefix: Str = "guest:"

pub fn is_guest(owner: Owner) -> Bool { owner.id.starts_with(guest_prefix) }

pub fn add_guest(edit tx: Tx, token_hash: [u8; 32]) {
  guest = http.any_owner("{guest_prefix}{uuid.v4(Random.bytes(16))}")
  tx.execute(
    "insert into {cart(guest)} (guest_token_hash, changed_at) values ({token_hash}, now())"
  )
}

// Whoever has a guest's token may act as that guest. This waits for the cart's lock, and returns
// none if another merge has taken the cart by then.
pub fn lock_guest(edit tx: Tx, token_hash: [u8; 32]) -> Owner? {
  found = try Carts.whole().any_owner_lookup_in<GuestRow>(edit tx, "guest_token_hash", token_hash)
  guest = http.any_owner(found.owner)
  _ = try tx.one<Text>("select owner from {cart(guest)} for update")
  guest
}

// package.stet lets only cleanup.stet call this.
pub fn all_guest_carts() -> sql.Writable<Carts, sql.Everyone> {
  Carts.whole().shared().where("guest_token_hash is not null")
}

// ## Merges

pub type Merges {}

Merges is tables.OfMember {
  name = "cart_merge"
  member_column = "owner"
}

pub fn merges(account: Owner) -> sql.Writable<Merges> { Merges.writable(account) }

pub fn merges_for_support(agent: Agent) -> sql.Rows<Merges> {
  Merges.whole().for_staff(agent.staff).read_only()
}
