// What coupons save, and how to choose between those that can't be combined.
import json { Json }
import sql { Row }
import ./products { Cents }

pub type Percent = Int where 0 <= it <= 100

// An exclusive coupon can't be combined with any other. The code is in upper case.
pub data Coupon is Json, Row {
  code: Text,
  percent_off: Percent = 0,
  cents_off: Cents = 0,
  min_spend_cents: Cents = 0,
  is_exclusive: Bool,
  expires_at: Moment? = none,
}

pub fn Coupon.has_expired(self, now: Moment) -> Bool { @expires_at is some(end) and now >= end }

pub fn can_combine(together: [Coupon]) -> Bool {
  claim result == is_allowed(together)

  together.size <= 1 or together.all(coupon => not coupon.is_exclusive)
}

// Two full carts of the dearest product come to less than this.
pub type Subtotal = Int where 0 <= it <= 10_000_000_000_000_000

// Each percentage is of the whole subtotal, rounded down to a cent.
fn Coupon.worth(self, subtotal: Subtotal) -> Int {
  if subtotal < @min_spend_cents { 0 } else { subtotal * @percent_off / 100 + @cents_off }
}

pub spec fn exact_savings(together: [Coupon], subtotal: Subtotal) -> Int {
  min(subtotal, together.sum(coupon => coupon.worth(subtotal)))
}

pub fn savings(together: [Coupon], subtotal: Subtotal) -> Int {
  claim result == exact_savings(together, subtotal)

  // The shop never pays anyone to take its goods, and a coupon never raises the price.
  claim 0 <= result <= subtotal

  min(subtotal, together.sum(coupon => coupon.worth(subtotal)))
}

// Returns all of `offered` that a shopper can have if they keep `coupon`.
pub fn choice_with(coupon: Coupon, offered: [Coupon]) -> List<Coupon> {
  claim if offered.has(coupon) { result.has(coupon) }

  if coupon.is_exclusive { [coupon] } else { offered.filter(other => not other.is_exclusive) }
}

// Returns the coupons that save the most together. A tie goes to the one that's offered first.
pub fn best(offered: [Coupon], subtotal: Subtotal) -> List<Coupon> {
  claim every coupon in result {
    offered.has(coupon) and (result.size == 1 or not coupon.is_exclusive)
  }

  claim result.is_empty() == offered.is_empty()

  // No coupon counts twice.
  claim every coupon in result {
    result.count(other => other == coupon) <= offered.count(other => other == coupon)
  }

  // One is left out only if it can't be combined with those that are chosen.
  claim every coupon in offered { result.has(coupon) or coupon.clashes_with(result) }

  // No other pick of them that's allowed would save more.
  claim every codes: Set<Text> {
    if is_allowed(picked(offered, codes)) {
      exact_savings(picked(offered, codes), subtotal) <= exact_savings(result, subtotal)
    }
  }

  var chosen = List<Coupon>()
  for at, coupon in offered {
    invariant chosen.is_empty() == (at == 0)
    invariant at == 0 or every other in offered { chosen.has(other) or other.clashes_with(chosen) }

    invariant every tried in offered[..at] {
      savings_with(tried, offered, subtotal) <= exact_savings(chosen, subtotal)
    }

    choice = choice_with(coupon, offered)
    if chosen.is_empty() or savings(choice, subtotal) > savings(chosen, subtotal) {
      chosen = choice
    }
  }

  prove every codes: Set<Text> {
    if is_allowed(picked(offered, codes)) {
      exact_savings(picked(offered, codes), subtotal) <= exact_savings(chosen, subtotal)
    }
  } by {
    no_pick_beats_its_choice(offered, codes, subtotal)
  }

  chosen
}

// ## The terms of the claims

spec fn picked(offered: [Coupon], codes: Set<Text>) -> [Coupon] {
  offered.filter(coupon => codes.has(coupon.code))
}

pub spec fn is_allowed(together: [Coupon]) -> Bool {
  every coupon in together { together.size == 1 or not coupon.is_exclusive }
}

pub spec fn Coupon.clashes_with(self, others: [Coupon]) -> Bool {
  any other in others { @is_exclusive or other.is_exclusive }
}

spec fn savings_with(coupon: Coupon, offered: [Coupon], subtotal: Subtotal) -> Int {
  if coupon.is_exclusive { return exact_savings([coupon], subtotal) }
  exact_savings(offered.filter(other => not other.is_exclusive), subtotal)
}

proof fn no_pick_beats_its_choice(offered: [Coupon], codes: Set<Text>, subtotal: Subtotal) {
  claim if is_allowed(picked(offered, codes)) and picked(offered, codes).first() is some(coupon) {
    offered.has(coupon)
      and exact_savings(picked(offered, codes), subtotal) <= savings_with(coupon, offered, subtotal)
  }
}
