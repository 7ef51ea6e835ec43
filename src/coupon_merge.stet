// Merges two carts' coupons, and says why each was kept or left out.
import ./coupons { Coupon, Subtotal }
import ./ticks { History, Tick }

// A coupon that's in one of the carts, or in both.
pub data Candidate { coupon: Coupon, history: History }

pub type Reason = kept | added | combined | stays_removed | expired | not_combinable

// The coupons that are still in the running. The saved cart's come first, so that they win a tie.
pub fn usable(candidates: [Candidate], now: Moment) -> List<Coupon> {
  claim every coupon in result {
    any entry in candidates { entry.coupon == coupon and entry.is_usable(now) }
  }

  claim every entry in candidates {
    if entry.is_usable(now) { result.has(entry.coupon) }
  }

  candidates
    .filter(entry => not entry.history.stays_removed() and not entry.coupon.has_expired(now))
    .sorted_by(entry => entry.history.saved is none)
    .map(entry => copy entry.coupon)
}

spec fn Candidate.is_usable(self, now: Moment) -> Bool {
  not @history.was_removed_last() and (if @coupon.expires_at is some(end) { now < end })
}

pub data Merged {
  usable: List<Coupon>,
  chosen: List<Coupon>,
  subtotal: Subtotal,
  held: Map<Text, Tick>,  // The chosen ones, as a cart holds them.
}

// `subtotal` is that of the merged lines.
pub fn merge(candidates: [Candidate], subtotal: Subtotal, now: Moment) -> Merged {
  require every at, entry in candidates {
    every earlier in candidates[..at] { earlier.coupon.code != entry.coupon.code }
  }

  claim result.chosen == coupons.best(usable(candidates, now), subtotal)
  claim coupons.is_allowed(result.chosen)
  claim every coupon in result.chosen {
    any entry in candidates { entry.coupon == coupon and entry.is_usable(now) }
  }

  // The cart gets just the chosen ones, each with its latest time of entering.
  claim every coupon in result.chosen { result.held.has(coupon.code) }
  claim every code, added in result.held {
    any entry in candidates {
      entry.coupon.code == code
        and result.chosen.has(entry.coupon)
        and added == entry.history.last_added()
    }
  }

  // Every coupon of either cart has a true reason.
  claim every entry in candidates {
    entry.is_explained_by(result.reason_for(entry), result.chosen, now)
  }

  offered = usable(candidates, now)
  chosen = coupons.best(offered, subtotal)
  winners = candidates.filter(entry => chosen.has(entry.coupon))
  held = Map.of(winners, entry => (copy entry.coupon.code, entry.history.last_added()))
  Merged { usable: offered, chosen, subtotal, held }
}

pub fn Merged.reason_for(self, entry: Candidate) -> Reason {
  if entry.history.stays_removed() { return :stays_removed }
  if not @usable.has(entry.coupon) { return :expired }
  if not @chosen.has(entry.coupon) { return :not_combinable }
  if entry.history.guest is none { return :kept }
  if entry.history.saved is none { :added } else { :combined }
}

spec fn Candidate.is_explained_by(self, reason: Reason, chosen: [Coupon], now: Moment) -> Bool {
  (in_saved, in_guest, is_chosen) =
    (@history.saved is not none, @history.guest is not none, chosen.has(@coupon))
  match reason {
    :kept => is_chosen and in_saved and not in_guest
    :added => is_chosen and in_guest and not in_saved
    :combined => is_chosen and in_saved and in_guest
    :stays_removed => not is_chosen and @history.was_removed_last()
    :expired => not is_chosen and @coupon.expires_at is some(end) and end <= now
    :not_combinable => not is_chosen and @is_usable(now) and @coupon.clashes_with(chosen)
  }
}
