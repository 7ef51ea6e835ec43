// The part of the catalog that some carts refer to.
import server/db { Tx }
import ./access
import ./carts { Cart }
import ./lines { Lines }
import ./products { Product, Units }

// Nothing is deleted from the catalog, so this has all that those carts name.
pub data Catalog { products: Map<Text, Product> }

pub fn load(edit tx: Tx, of: [Cart]) -> Catalog {
  ids = of.flat_map(cart => cart.lines.by_key.map((key, _) => copy key.item.product))
  found = tx.all<Product>("select * from {access.all_products()} where id = any({ids})")
  Catalog { products: Map.of(found, product => (copy product.id, copy product)) }
}

pub fn Catalog.subtotal_cents(self, of: Lines) -> Int {
  of.by_key.map((key, line) => Int(line.quantity) * @products[key.item.product].price_cents).sum()
}

pub fn Catalog.limits(self) -> Map<Text, Units> {
  Map.of_pairs(@products.filter_map((id, product) => some((copy id, try product.purchase_limit))))
}
