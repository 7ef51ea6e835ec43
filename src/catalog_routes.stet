// The catalog, which anyone may read and merchandisers keep.
import error
import json { Json }
import server/db { Tx }
import server/http { Anyone }
import server/verbs { Verbs }
import ./access { Merchandiser }
import ./products { Cents, Code, Kind, Name, Product, Units }

pub fn add_routes(edit router: http.Router<Text>) {
  router.query("GET /products/:id", show_product)
  router.change("PUT /products/:id", put_product)
}

fn show_product(_: Anyone, edit tx: Tx, id: Code) -> Product {
  error.found(tx.find<Product>(access.all_products(), id))
}

data ProductTerms is Json { name: Name, kind: Kind, price_cents: Cents, purchase_limit: Units? }

// A product is never deleted and keeps its kind, so that the lines in carts stay valid. A purchase
// limit of 0 takes it off sale.
fn put_product(merchandiser: Merchandiser, edit tx: Tx, id: Code, terms: ProductTerms) -> Product {
  tx.execute_one<Product>("""
    insert into {access.editable_products(merchandiser)} (id, name, kind, price_cents, purchase_limit)
    values ({id}, {terms.name}, {terms.kind}, {terms.price_cents}, {terms.purchase_limit})
    on conflict (id) do update
    set name = excluded.name, price_cents = excluded.price_cents,
      purchase_limit = excluded.purchase_limit
    where product.kind = excluded.kind
    returning *
    """)
    else fail error.conflict("A product's kind can't be changed.", code: "kind_is_fixed")
}
