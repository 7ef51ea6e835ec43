// Merges a guest's cart into an account's. It's all one transaction, which also uses up the guest
// cart and records the merge, so it happens exactly once.
import error
import json
import sha256
import sql { Row }
import server/auth { Owner }
import server/db { Db, Tx }
import server/row
import ./access
import ./address_merge
import ./addresses { Entered }
import ./carts { Cart }
import ./catalog { Catalog }
import ./coupon_merge { Candidate }
import ./coupons { Subtotal }
import ./explanation { Change, Explanation }
import ./line_merge
import ./lines { Lines }
import ./removals
import ./ticks { History, Tick }

pub data Merge is Row { id: Int, merged_at: Moment, explanation: json.AsText<Explanation> }

pub data Outcome { merge: Merge, cart: Cart, is_repeat: Bool }

// The account's cart is always locked before the guest's, so two merges can't deadlock.
pub fn merge(edit tx: Tx, account: Owner, guest_token: Str) -> Outcome {
  claim before carts.load(_, owner) {
    carts.lock(_, owner) returned _
      or (last access.lock_guest returned some(guest) and guest.id == owner.id)
  }

  // It looks for an earlier merge of this guest cart, once it has the account's lock.
  claim before find_earlier(_, owner, hash) {
    owner.id == account.id
      and hash == sha256.sha256(guest_token)
      and carts.lock(_, account) returned _
  }

  // Unless it finds none, all that it writes is the lock.
  claim never uses Db.write except [carts.lock, take_in, record]
  claim before take_in(_, owner, _, hash) { last find_earlier(_, owner, hash) returned none }
  claim before record(_, owner, hash, _) { last find_earlier(_, owner, hash) returned none }

  // A repeat replies with the merge that was found, and the cart as it was loaded.
  claim every find_earlier(_, _, _) returned found {
    if found is some(first) {
      succeeds and result.is_repeat and identical(result.merge, first)
    }
  }

  claim if succeeds and result.is_repeat {
    any carts.load(_, owner) returned loaded {
      owner.id == account.id and identical(result.cart, loaded)
    }
  }

  // Any other merge is recorded under the account and hash that a repeat will look for.
  claim if succeeds {
    after take_in(_, _, _, _) returned _ { record returned _ }
  }

  // It's recorded with the whole explanation, and replies with that record and the merged cart.
  claim before record(_, _, _, kept) { last take_in returned taken and identical(kept, taken.1) }
  claim if succeeds and not result.is_repeat {
    last take_in returned taken
      and last record returned recorded
      and identical(result.cart, taken.0)
      and identical(result.merge, recorded)
  }

  token_hash = sha256.sha256(guest_token)
  carts.lock(edit tx, account)
  saved = carts.load(edit tx, account)
  if find_earlier(edit tx, account, token_hash) is some(first) {
    return Outcome { merge: first, cart: saved, is_repeat: true }
  }

  (cart, explained) = take_in(edit tx, account, saved, token_hash)
  Outcome { merge: record(edit tx, account, token_hash, explained), cart, is_repeat: false }
}

fn find_earlier(edit tx: Tx, account: Owner, token_hash: [u8; 32]) -> Merge? {
  tx.one<Merge>("""
    select id, merged_at, explanation from {access.merges(account)}
    where guest_token_hash = {token_hash}
    """)
}

// Moves the guest's cart into the account's.
fn take_in(edit tx: Tx, account: Owner, saved: Cart, token_hash: [u8; 32]) -> (Cart, Explanation) {
  // The guest's removals count in this merge.
  claim before combine(_, _, _, _) {
    last access.lock_guest returned some(locked) and removals.inherit(_, account, locked) returned _
  }

  // What's saved to the account, and returned, is the combined cart.
  claim before carts.save(_, owner, _, cart) {
    owner.id == account.id and last combine returned combined and identical(cart, combined.0)
  }

  claim if succeeds {
    carts.save returned _ and last combine returned combined and identical(result, combined)
  }

  guest = access.lock_guest(edit tx, token_hash)
    else fail error.new(404, "There's no such guest cart.", code: "unknown_guest")
  guest_cart = carts.load(edit tx, guest)
  removals.inherit(edit tx, account, guest)
  (cart, explained) = combine(edit tx, account, saved, guest_cart)

  carts.save(edit tx, account, saved, cart)
  removals.record_left_out(edit tx, account, saved, cart)
  removals.record_left_out(edit tx, account, guest_cart, cart)
  tx.must_change("delete from {access.cart(guest)}")
  (cart, explained)
}

fn record(edit tx: Tx, account: Owner, token_hash: [u8; 32], explained: Explanation) -> Merge {
  row.required(tx.execute_one<Merge>("""
    insert into {access.merges(account)} (guest_token_hash, merged_at, explanation)
    values ({token_hash}, now(), {json.AsText(explained)})
    returning id, merged_at, explanation
    """))
}

// ## Looking up what the rules need, and applying them

data Both { account: read Owner, saved: read Cart, guest: read Cart, known: Catalog }

fn combine(edit tx: Tx, account: Owner, saved: Cart, guest: Cart) -> (Cart, Explanation) {
  // The cart is what the three merges returned, and the explanation has all that they listed.
  claim if succeeds {
    last line_merge.merge returned merged and identical(result.0.lines, merged.lines)
  }

  claim if succeeds {
    last coupon_merge.merge returned merged and identical(result.0.coupons, merged.held)
  }

  claim if succeeds {
    last address_merge.merge returned merged and identical(result.0.addresses, merged.addresses)
  }

  claim if succeeds {
    last explanation.of_lines returned first
      and last explanation.of_coupons returned second
      and last explanation.of_addresses returned third
      and result.1.changes == first + second + third
  }

  both = Both { account, saved, guest, known: catalog.load(edit tx, [saved, guest]) }
  (merged_lines, line_changes) = both.merge_lines(edit tx)
  (held, coupon_changes) = both.merge_coupons(edit tx, both.known.subtotal_cents(merged_lines))
  (entered, address_changes) = both.merge_addresses(edit tx)

  cart = Cart { lines: merged_lines, coupons: held, addresses: entered }
  (cart, Explanation { changes: line_changes + coupon_changes + address_changes })
}

fn Both.merge_lines(self, edit tx: Tx) -> (Lines, List<Change>) {
  keys = @saved.lines.by_key.keys() + @guest.lines.by_key.keys()
  from = line_merge.Sources {
    saved: @saved.lines,
    guest: @guest.lines,
    removed: removals.find(edit tx, @account, keys, carts.line_id),
    limits: @known.limits(),
    terms: @known.add_on_terms(),
  }

  merged = line_merge.merge(from)
  (copy merged.lines, explanation.of_lines(from, merged, @known))
}

fn Both.merge_coupons(self, edit tx: Tx, subtotal: Subtotal) -> (Map<Text, Tick>, List<Change>) {
  codes = Set.of(@saved.coupons.keys() + @guest.coupons.keys()).keys().sorted()
  removed = removals.find(edit tx, @account, codes, carts.coupon_id)
  candidates = codes.map(code => Candidate {
    coupon: @known.coupons[code],
    history: History {
      saved: @saved.coupons.get(code),
      guest: @guest.coupons.get(code),
      removed: removed.get(code),
    },
  })

  merged = coupon_merge.merge(candidates, subtotal, Clock.now())
  (copy merged.held, explanation.of_coupons(candidates, merged))
}

fn Both.merge_addresses(self, edit tx: Tx) -> (List<Entered>, List<Change>) {
  removed = removals.find_addresses(edit tx, @account, @saved.addresses + @guest.addresses)
  from = address_merge.Sources { saved: @saved.addresses, guest: @guest.addresses, removed }

  merged = address_merge.merge(from)
  (copy merged.addresses, explanation.of_addresses(from, merged))
}
