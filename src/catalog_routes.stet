// The products and coupons, which merchandisers keep.
import error
import json { Json }
import server/db { Tx }
import server/http { Anyone }
import server/row
import server/verbs { Verbs }
import ./access { Merchandiser }
import ./coupons { Coupon, Percent }
import ./products { Categories, Cents, Code, Kind, Name, Product, Units }

pub fn add_routes(edit router: http.Router<Text>) {
  router.query("GET /products/:id", show_product)
  router.change("PUT /products/:id", put_product)
  router.change("PUT /coupons/:code", put_coupon)
}

fn show_product(_: Anyone, edit tx: Tx, id: Code) -> Product {
  error.found(tx.find<Product>(access.all_products(), id))
}

data ProductTerms is Json {
  name: Name,
  kind: Kind,
  price_cents: Cents,
  purchase_limit: Units?,
  category: Code?,
  group: Code?,
  fits: Categories?,
}

fn ProductTerms.suit_their_kind(self) -> Bool {
  match @kind {
    :item => @group is none and @fits is none
    :add_on => @category is none
  }
}

// A product is never deleted and keeps its kind, so that the lines in carts stay valid. A purchase
// limit of 0 takes it off sale.
fn put_product(merchandiser: Merchandiser, edit tx: Tx, id: Code, terms: ProductTerms) -> Product {
  if not terms.suit_their_kind() {
    fail error.new(
      422,
      "Only an item has a category, and only an add-on has a group or fits.",
      code: "wrong_kind",
    )
  }

  // A statement can't take an optional list, so an empty one stands for none.
  fits: List<Code> = terms.fits else []
  tx.execute_one<Product>("""
    insert into {access.editable_products(merchandiser)}
      (id, name, kind, price_cents, purchase_limit, category, add_on_group, fits)
    values ({id}, {terms.name}, {terms.kind}, {terms.price_cents}, {terms.purchase_limit},
      {terms.category}, {terms.group}, nullif({fits}::text[], '\{}'))
    on conflict (id) do update
    set name = excluded.name, price_cents = excluded.price_cents,
      purchase_limit = excluded.purchase_limit, category = excluded.category,
      add_on_group = excluded.add_on_group, fits = excluded.fits
    where product.kind = excluded.kind
    returning *
    """)
    else fail error.conflict("A product's kind can't be changed.", code: "kind_is_fixed")
}

data CouponTerms is Json {
  percent_off: Percent = 0,
  cents_off: Cents = 0,
  min_spend_cents: Cents = 0,
  is_exclusive: Bool,
  expires_at: Moment?,
}

// A coupon is never deleted either. An `expires_at` in the past withdraws it.
fn put_coupon(merchandiser: Merchandiser, edit tx: Tx, code: Code, terms: CouponTerms) -> Coupon {
  row.required(tx.execute_one<Coupon>("""
    insert into {access.editable_coupons(merchandiser)}
      (code, percent_off, cents_off, min_spend_cents, is_exclusive, expires_at)
    values ({code.upper_ascii()}, {terms.percent_off}, {terms.cents_off}, {terms.min_spend_cents},
      {terms.is_exclusive}, {terms.expires_at})
    on conflict (code) do update
    set percent_off = excluded.percent_off, cents_off = excluded.cents_off,
      min_spend_cents = excluded.min_spend_cents, is_exclusive = excluded.is_exclusive,
      expires_at = excluded.expires_at
    returning *
    """))
}
