// A cart as the API shows it.
import json { Json }
import server/db { Tx }
import ./addresses { Address }
import ./carts { Cart }
import ./catalog
import ./coupons

pub data CartView is Json {
  lines: List<LineView>,
  coupons: List<CouponView>,
  addresses: List<AddressView>,
  subtotal_cents: Int,
  discount_cents: Int,
  total_cents: Int,
}

pub data LineView {
  id: Text,
  product: Text,
  name: Text,
  seller: Text,
  personalization: Text,
  add_on_to: Text?,
  quantity: Int,
  price_cents: Int,

  // A merchandiser can change a product's terms after a cart is filled.
  is_over_limit: Bool,
  is_unfit: Bool,
  is_over_group: Bool,
}

// A coupon can expire or be made exclusive while it's in a cart, so not all of them may count.
pub data CouponView { code: Text, is_applied: Bool }

pub data AddressView { id: Text, address: Address }

pub fn show(edit tx: Tx, cart: Cart) -> CartView {
  known = catalog.load(edit tx, [cart])
  terms = known.add_on_terms()
  totals = terms.totals(cart.lines)
  subtotal_cents = known.subtotal_cents(cart.lines)
  (held, now) = (known.coupons_of(cart.coupons), Clock.now())
  applied = coupons.best(held.filter(coupon => not coupon.has_expired(now)), subtotal_cents)
  discount_cents = coupons.savings(applied, subtotal_cents)
  CartView {
    lines: cart.lines.keys_in_order().map(key => {
      product = known.products[key.item.product]
      LineView {
        id: carts.line_id(key),
        product: product.id,
        name: product.name,
        seller: key.item.seller,
        personalization: key.item.personalization,
        add_on_to: carts.parent_id(key),
        quantity: cart.lines.quantity(key),
        price_cents: product.price_cents,
        is_over_limit: product.purchase_limit is some(limit)
          and cart.lines.units_of(product.id) > limit,
        is_unfit: terms.is_unfit(key),
        is_over_group: terms.is_over_group(cart.lines, totals, key),
      }
    }),
    coupons: held.map(coupon => CouponView {
      code: coupon.code,
      is_applied: applied.has(coupon) and subtotal_cents >= coupon.min_spend_cents,
    }),
    addresses: cart.addresses.sorted_by(entry => entry.added).map(entry => {
      AddressView { id: entry.address.id(), address: entry.address }
    }),
    subtotal_cents,
    discount_cents,
    total_cents: subtotal_cents - discount_cents,
  }
}
