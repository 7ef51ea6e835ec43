// Merges two carts' coupons, and says why each was kept or left out.
import ./coupons { Coupon, Subtotal }
import ./ticks { History }

// A coupon that's in one of the carts, or in both.
pub data Candidate { coupon: Coupon, history: History }

pub type Reason = kept | added | combined | stays_removed | expired | not_combinable

// The coupons that are still in the running. The saved cart's come first, so that they win a tie.
pub fn usable(candidates: [Candidate], now: Moment) -> List<Coupon> {
  claim every coupon in result {
    any entry in candidates { entry.coupon == coupon and entry.is_usable(now) }
  }

  claim every entry in candidates {
    if entry.is_usable(now) { result.has(entry.coupon) }
  }

  candidates
    .filter(entry => not entry.history.stays_removed() and not entry.coupon.has_expired(now))
    .sorted_by(entry => entry.history.saved is none)
    .map(entry => copy entry.coupon)
}

spec fn Candidate.is_usable(self, now: Moment) -> Bool {
  not @history.was_removed_last() and (if @coupon.expires_at is some(end) { now < end })
}

pub data Merged { usable: List<Coupon>, chosen: List<Coupon>, subtotal: Subtotal }

// `subtotal` is that of the merged lines.
pub fn merge(candidates: [Candidate], subtotal: Subtotal, now: Moment) -> Merged {
  claim result.chosen == coupons.best(usable(candidates, now), subtotal)
  claim coupons.is_allowed(result.chosen)
  claim every coupon in result.chosen {
    any entry in candidates { entry.coupon == coupon and entry.is_usable(now) }
  }

  offered = usable(candidates, now)
  Merged { chosen: coupons.best(offered, subtotal), usable: offered, subtotal }
}

pub fn Merged.reason_for(self, entry: Candidate) -> Reason {
  if entry.history.stays_removed() { return :stays_removed }
  if not @usable.has(entry.coupon) { return :expired }
  if not @chosen.has(entry.coupon) { return :not_combinable }
  if entry.history.guest is none { return :kept }
  if entry.history.saved is none { :added } else { :combined }
}
