// A cart as the API shows it.
import json { Json }
import server/db { Tx }
import ./carts { Cart }
import ./catalog

pub data CartView is Json { lines: List<LineView>, subtotal_cents: Int }

pub data LineView {
  id: Text,
  product: Text,
  name: Text,
  seller: Text,
  personalization: Text,
  add_on_to: Text?,
  quantity: Int,
  price_cents: Int,
  is_over_limit: Bool,  // A merchandiser can lower a limit after a cart is filled.
}

pub fn show(edit tx: Tx, cart: Cart) -> CartView {
  known = catalog.load(edit tx, [cart])
  CartView {
    lines: cart.lines.keys_in_order().map(key => {
      product = known.products[key.item.product]
      LineView {
        id: carts.line_id(key),
        product: product.id,
        name: product.name,
        seller: key.item.seller,
        personalization: key.item.personalization,
        add_on_to: carts.parent_id(key),
        quantity: cart.lines.quantity(key),
        price_cents: product.price_cents,
        is_over_limit: product.purchase_limit is some(limit)
          and cart.lines.units_of(product.id) > limit,
      }
    }),
    subtotal_cents: known.subtotal_cents(cart.lines),
  }
}
