// Merging a guest cart, which a storefront asks for as soon as its shopper has signed in, and
// reading the explanations afterward.
import error
import json { Json }
import sql { Row }
import server/db { Page, Tx }
import server/http { SignedIn }
import server/members_sql
import server/owned
import server/verbs { Verbs }
import ./access { Agent, Editor, Merges }
import ./cart_view { CartView }
import ./explanation { Change }
import ./merges { Merge }

pub fn add_routes(edit router: http.Router<Text>) {
  router.change("POST /merges", merge_carts)
  router.read("GET /merges", list_own)
  router.query("GET /merges/:id", show_own)
  router.read("GET /support/merges", list_for_support)
  router.query("GET /support/merges/:id", show_for_support)
}

data MergeView is Json { id: Int, merged_at: Moment, changes: List<Change> }

fn MergeView.new(merge: Merge) -> MergeView {
  MergeView { id: merge.id, merged_at: merge.merged_at, changes: merge.explanation.value.changes }
}

data GuestCart is Json { guest_token: Text }
data MergeReply is Json { is_repeat: Bool, merge: MergeView, cart: CartView }

fn merge_carts(shopper: Editor, edit tx: Tx, from: GuestCart) -> MergeReply {
  outcome = merges.merge(edit tx, shopper.owner(), from.guest_token)
  MergeReply {
    is_repeat: outcome.is_repeat,
    merge: MergeView(outcome.merge),
    cart: cart_view.show(edit tx, outcome.cart),
  }
}

// ## Past merges

type Paging = owned.Wanted<100>
data Listed is Json, Row { id: Int, merged_at: Moment }
data OfAccount is http.Query { account: Text }  // The name that the shopper signs in with.

fn list_own(shopper: SignedIn<Text>, paging: Paging) -> Page<Listed> {
  list(access.merges(shopper.owner()).read_only(), paging)
}

fn show_own(shopper: SignedIn<Text>, edit tx: Tx, id: Int) -> MergeView {
  show(edit tx, access.merges(shopper.owner()).read_only(), id)
}

fn list_for_support(agent: Agent, of: OfAccount, paging: Paging) -> Page<Listed> {
  // `by_name` skips an email address until it's confirmed, and this service confirms none.
  shopper = error.found(members_sql.any_by_name(of.account))
  list(access.merges_for_support(agent).where("owner = {shopper.id}"), paging)
}

fn show_for_support(agent: Agent, edit tx: Tx, id: Int) -> MergeView {
  show(edit tx, access.merges_for_support(agent), id)
}

fn list(rows: sql.Rows<Merges>, paging: Paging) -> Page<Listed> {
  db.page<Listed>(rows, "id desc", paging.page())
}

fn show(edit tx: Tx, rows: sql.Rows<Merges>, id: Int) -> MergeView {
  MergeView(error.found(tx.find<Merge>(rows, id)))
}
