// Who is calling, and which rows they may reach. A statement takes each table from one of these
// functions, and the library adds the owner's condition, so a handler can't forget it.

import error
import json { Json }
import sql
import server/auth { Owner }
import server/http { Staff }
import server/members_sql
import server/tables
import server/verbs { NoDatabase }
import ./database
import ./products { Product }

// ## Callers

// An account stores its role by position, so add a new one at the end. Support agents and
// merchandisers can't do each other's jobs.
pub type Role = shopper | support | merchandiser | admin
pub Role is Json

pub fn sign_in(request: http.SignInRequest) -> auth.SignIn<Text> {
  members_sql.identify_caller(request, database.accounts)
}

fn check_role(staff: Staff<Text>, needed: Role) {
  claim succeeds == (staff.role == Int(needed) or staff.role == Int(Role.admin))

  if staff.role != Int(needed) and staff.role != Int(Role.admin) { fail error.forbidden() }
}

pub check Admin { pub staff: Staff<Text> }

pub Admin is verbs.Caller<Text> {
  checks = ["admin"]
  fn admit(take by: Staff<Text>, _given: (), edit _tx: NoDatabase) -> Admin {
    check_role(by, :admin)
    Admin { staff: by }
  }
}

pub check Merchandiser { staff: Staff<Text> }

pub Merchandiser is verbs.Caller<Text> {
  checks = ["merchandiser"]
  fn admit(take by: Staff<Text>, _given: (), edit _tx: NoDatabase) -> Merchandiser {
    check_role(by, :merchandiser)
    Merchandiser { staff: by }
  }
}

// ## The catalog

pub type Products {}

Products is tables.Unowned {
  name = "product"
  Public = Product
}

pub fn all_products() -> sql.Rows<Product> { Products.readable() }

pub fn editable_products(merchandiser: Merchandiser) -> sql.Writable<Products, sql.Everyone> {
  Products.whole().for_staff(merchandiser.staff)
}

// ## Carts

pub type Carts {}

Carts is tables.OfMember {
  name = "cart"
  member_column = "owner"
}

pub type CartLines {}

CartLines is tables.OfMember {
  name = "cart_line"
  member_column = "owner"
}

pub fn cart(owner: Owner) -> sql.Writable<Carts> { Carts.writable(owner) }
pub fn cart_lines(owner: Owner) -> sql.Writable<CartLines> { CartLines.writable(owner) }
