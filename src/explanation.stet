// What a merge did, in fields for programs and in a sentence for shoppers and support agents. It's
// saved as it was given, so later changes to the catalog don't alter it.
import json { Json }
import ./add_ons { Terms }
import ./address_merge
import ./addresses { Address, Entered }
import ./carts
import ./catalog { Catalog }
import ./coupon_merge { Candidate }
import ./coupons { Coupon }
import ./line_merge
import ./lines { Item, LineKey, Lines }

pub data Explanation { changes: List<Change> }
pub Explanation is Json { is_saved = true }

pub type Change = line(LineChange) | coupon(CouponChange) | address(AddressChange)
pub Change is Json { tag = :member("about") }

// ## Lines

pub data LineChange {
  reason: line_merge.Reason,
  message: Text,
  line_id: Text,
  item: Item,
  add_on_to: Text?,
  saved_quantity: Int,
  guest_quantity: Int,
  quantity: Int,
  replaced_by: Text? = none,  // The id of the alternative that was kept.
}

// Lists every line, apart from those that only the saved cart had and that are as they were.
pub fn of_lines(
  from: line_merge.Sources,
  merged: line_merge.Merged,
  known: Catalog,
) -> List<Change> {
  claim every key, reason in merged.reasons {
    reason is :kept or any change in result { change.reports_line(key, from, merged) }
  }

  claim every change in result {
    any key, reason in merged.reasons {
      reason is not :kept and change.reports_line(key, from, merged)
    }
  }

  latest = from.terms.latest_lines(merged.lines)
  merged.reasons.filter_map((key, reason) => {
    (saved_quantity, guest_quantity) = (from.saved.quantity(key), from.guest.quantity(key))
    quantity = merged.lines.quantity(key)
    cut = if quantity == 0 {
      "left out"
    } else {
      "cut from {max(saved_quantity, guest_quantity)} to {quantity}"
    }

    var replaced_by: Text? = none
    outcome = match reason {
      :kept => return none
      :added => "{quantity} added from the guest cart"
      :combined => "the saved cart had {saved_quantity} and the guest cart had {guest_quantity}, so the quantity is {quantity}"
      :stays_removed => "{cut}, because it was removed after it was last added"
      :limited =>
        "{cut}, because this product is limited to {from.limits[key.item.product]} in a cart"
      :item_gone => "{cut}, because its item was left out"
      :fewer_items => "{cut}, to match its item's quantity"
      :does_not_fit => "{cut}, because it doesn't fit that item"
      :replaced => {
        chosen = latest[from.terms.group_of(key) else panic("only a group replaces")]
        replaced_by = carts.line_id(chosen)
        prove merged.lines.by_key.has(chosen)
          and from.terms.are_alternatives(key, chosen)
          and from.terms.is_latest(merged.lines, chosen)
        prove is_latest_alternative(carts.line_id(chosen), key, from.terms, merged.lines)
        "{cut}, because {describe_item(chosen.item, known)} was chosen later"
      }
    }

    Change.line(LineChange {
      reason,
      message: "{describe_line(key, known)}: {outcome}.",
      line_id: carts.line_id(key),
      item: key.item,
      add_on_to: carts.parent_id(key),
      saved_quantity,
      guest_quantity,
      quantity,
      replaced_by,
    })
  })
}

spec fn Change.reports_line(
  self,
  key: LineKey,
  from: line_merge.Sources,
  merged: line_merge.Merged,
) -> Bool {
  self is :line(change)
    and change.line_id == carts.line_id(key)
    and change.item == key.item
    and merged.reasons.get(key) == change.reason
    and change.saved_quantity == from.saved.quantity(key)
    and change.guest_quantity == from.guest.quantity(key)
    and change.quantity == merged.lines.quantity(key)
    and if change.reason is :replaced {
      change.replaced_by is some(id) and is_latest_alternative(id, key, from.terms, merged.lines)
    } else {
      change.replaced_by is none
    }
}

spec fn is_latest_alternative(id: Str, key: LineKey, terms: Terms, kept: Lines) -> Bool {
  opaque
  any chosen, _ in kept.by_key {
    id == carts.line_id(chosen)
      and terms.are_alternatives(key, chosen)
      and terms.is_latest(kept, chosen)
  }
}

fn describe_line(key: LineKey, known: Catalog) -> Text {
  parent = key.parent else return describe_item(key.item, known)
  "{describe_item(key.item, known)}, for {describe_item(parent, known)}"
}

fn describe_item(item: Item, known: Catalog) -> Text {
  words = if item.personalization.is_empty() { "" } else { " ({item.personalization})" }
  "{known.products[item.product].name}{words} from {item.seller}"
}

// ## Coupons

pub data CouponChange { reason: coupon_merge.Reason, message: Text, code: Text }

pub fn of_coupons(candidates: [Candidate], merged: coupon_merge.Merged) -> List<Change> {
  claim every entry in candidates {
    merged.reason_for(entry) is :kept
      or any change in result { change.reports_coupon(entry, merged) }
  }

  claim every change in result {
    any entry in candidates {
      merged.reason_for(entry) is not :kept and change.reports_coupon(entry, merged)
    }
  }

  candidates.filter_map(entry => {
    (code, reason) = (entry.coupon.code, merged.reason_for(entry))
    outcome: Text = match reason {
      :kept => return none
      :added => "added from the guest cart"
      :combined => "it was in both carts, and counts once"
      :stays_removed => "left out, because it was removed after it was last added"
      :expired => "left out, because it has expired"
      :not_combinable => why_not_chosen(entry.coupon, merged)
    }

    Change.coupon(CouponChange { reason, message: "Coupon {code}: {outcome}.", code })
  })
}

spec fn Change.reports_coupon(self, entry: Candidate, merged: coupon_merge.Merged) -> Bool {
  self is :coupon(change)
    and change.code == entry.coupon.code
    and change.reason == merged.reason_for(entry)
}

fn why_not_chosen(coupon: Coupon, merged: coupon_merge.Merged) -> Text {
  winners = merged.chosen.map(chosen => copy chosen.code).join(" and ")
  saved = coupons.savings(merged.chosen, merged.subtotal)
  forgone = coupons.savings(coupons.choice_with(coupon, merged.usable), merged.subtotal)
  "left out, because it can't be combined with {winners}. "
    + "The discount is {money(saved)}, and by keeping {coupon.code} it would be {money(forgone)}"
}

fn money(cents: Int) -> Text { "{cents / 100}.{(cents % 100).zero_pad(2)}" }

// ## Addresses

pub data AddressChange { reason: address_merge.Reason, message: Text, address_id: Text }

// The saved cart's spellings come first, and each cart's are in the order that they were entered.
pub fn of_addresses(from: address_merge.Sources, merged: address_merge.Merged) -> List<Change> {
  claim every outcome in merged.outcomes {
    outcome.reason is :kept or any change in result { change.reports_address(outcome) }
  }

  claim every change in result {
    any outcome in merged.outcomes {
      outcome.reason is not :kept and change.reports_address(outcome)
    }
  }

  merged.outcomes
    .sorted_by(outcome => (not from.saved.has(outcome.members[0]), outcome.members[0].added))
    .filter_map(outcome => {
      (address, reason) = (outcome.shown.address, outcome.reason)
      words: Text = match reason {
        :kept => return none
        :added => "added from the guest cart"
        :combined => "kept once, since {other_spellings(outcome.members[1..], from)}"
        :stays_removed => "left out, because it was removed after it was last added"
      }

      message = "Address {one_line(address)}: {words}."
      Change.address(AddressChange { reason, message, address_id: address.id() })
    })
}

spec fn Change.reports_address(self, outcome: address_merge.Outcome) -> Bool {
  self is :address(change)
    and change.address_id == outcome.shown.address.id()
    and change.reason == outcome.reason
}

fn other_spellings(others: [Entered], from: address_merge.Sources) -> Text {
  others
    .map(other => {
      cart = if from.guest.has(other) { "guest" } else { "saved" }
      "the {cart} cart had it as {one_line(other.address)}"
    })
    .join(" and ")
}

fn one_line(address: Address) -> Text {
  Address { recipient, line1, line2, city, region, postal_code, country } = address
  [recipient, line1, line2, city, region, postal_code, country]
    .filter(part => not part.is_blank())
    .join(", ")
}
