// Who is calling, and which rows they may reach. A statement takes each table from one of these
// functions, and the library adds the owner's condition, so a handler can't forget it.

import sql
import server/tables
import ./products { Product }

// ## The catalog

pub type Products {}

Products is tables.Unowned {
  name = "product"
  Public = Product
}

pub fn all_products() -> sql.Rows<Product> { Products.readable() }
