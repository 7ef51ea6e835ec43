// The catalog, which anyone may read.
import error
import server/db { Tx }
import server/http { Anyone }
import server/verbs { Verbs }
import ./access
import ./products { Code, Product }

pub fn add_routes(edit router: http.Router<Text>) {
  router.query("GET /products/:id", show_product)
}

fn show_product(_: Anyone, edit tx: Tx, id: Code) -> Product {
  error.found(tx.find<Product>(access.all_products(), id))
}
