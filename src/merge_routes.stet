// Merging a guest cart, which a storefront asks for as soon as its shopper has signed in.
import json { Json }
import server/db { Tx }
import server/http { SignedIn }
import server/verbs { Verbs }
import ./cart_view { CartView }
import ./explanation { Change }
import ./merges { Merge }

pub fn add_routes(edit router: http.Router<Text>) { router.change("POST /merges", merge_carts) }

data MergeView is Json { id: Int, merged_at: Moment, changes: List<Change> }

fn MergeView.new(merge: Merge) -> MergeView {
  MergeView { id: merge.id, merged_at: merge.merged_at, changes: merge.explanation.value.changes }
}

data GuestCart is Json { guest_token: Text }
data MergeReply is Json { is_repeat: Bool, merge: MergeView, cart: CartView }

fn merge_carts(shopper: SignedIn<Text>, edit tx: Tx, from: GuestCart) -> MergeReply {
  outcome = merges.merge(edit tx, shopper.owner(), from.guest_token)
  MergeReply {
    is_repeat: outcome.is_repeat,
    merge: MergeView(outcome.merge),
    cart: cart_view.show(edit tx, outcome.cart),
  }
}
