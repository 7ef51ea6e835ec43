// The part of the catalog that some carts refer to.
import server/db { Tx }
import ./access
import ./add_ons { Terms }
import ./carts { Cart }
import ./coupons { Coupon, Subtotal }
import ./lines { Lines }
import ./products { Product, Units }
import ./ticks { Tick }

// Nothing is deleted from the catalog, so this has all that those carts name.
pub data Catalog { products: Map<Text, Product>, coupons: Map<Text, Coupon> }

pub fn load(edit tx: Tx, of: [Cart]) -> Catalog {
  products = load_products(edit tx, of.flat_map(cart => products_in(cart.lines)))
  codes = of.flat_map(cart => cart.coupons.keys())
  found = tx.all<Coupon>("select * from {access.all_coupons()} where code = any({codes})")
  Catalog { products, coupons: Map.of(found, coupon => (copy coupon.code, copy coupon)) }
}

// Loads what's needed to set a line of `product`, which is left out if there's none.
pub fn load_for_edit(edit tx: Tx, held: Lines, product: Text) -> Catalog {
  Catalog { products: load_products(edit tx, products_in(held) + [product]), coupons: Map() }
}

fn products_in(held: Lines) -> List<Text> { held.by_key.map((key, _) => copy key.item.product) }

fn load_products(edit tx: Tx, ids: [Text]) -> Map<Text, Product> {
  found = tx.all<Product>("select * from {access.all_products()} where id = any({ids})")
  Map.of(found, product => (copy product.id, copy product))
}

pub fn Catalog.subtotal_cents(self, of: Lines) -> Subtotal {
  of.by_key.map((key, line) => Int(line.quantity) * @products[key.item.product].price_cents).sum()
}

pub fn Catalog.limits(self) -> Map<Text, Units> {
  Map.of_pairs(@products.filter_map((id, product) => some((copy id, try product.purchase_limit))))
}

pub fn Catalog.add_on_terms(self) -> Terms {
  var terms = Terms {}
  for id, product in @products {
    if product.category is some(category) { terms.categories[id] = category }
    if product.group is some(group) { terms.groups[id] = group }
    if product.fits is some(fits) { terms.fits[id] = fits }
  }

  terms
}

// Returns a cart's coupons, in the order that they were entered.
pub fn Catalog.coupons_of(self, held: Map<Text, Tick>) -> List<Coupon> {
  held.keys().sorted_by(code => held[code]).map(code => copy @coupons[code])
}
