// Sets one line of a cart, under the terms that merchandisers have set.
import ./add_ons { Terms }
import ./lines { LineKey, Lines, Quantity, Refusal, max_lines }
import ./products { Units }
import ./ticks { Tick }

pub data Edit {
  key: LineKey,
  quantity: Quantity,
  now: Tick,
  replace: Bool = false,  // Whether the line's alternatives give way to it.
  limit: Units? = none,   // The purchase limit of the line's product.
  terms: Terms = Terms {},
}

// Lowering a quantity is always allowed, even if the cart breaks terms that have changed.
pub fn Edit.apply(self, before: Lines) -> Lines {
  claim if succeeds { result.quantity(@key) == @quantity }
  claim if succeeds and @quantity > before.quantity(@key) and @limit is some(most) {
    result.total(@key.item.product) <= most
  }

  after = @draft(before)
  if @quantity > before.quantity(@key) and @refusal(after) is some(why) { fail why }
  after
}

// Returns the cart that this would leave, with the line set and any alternatives cut.
fn Edit.draft(self, before: Lines) -> Lines {
  var after = copy before
  after.set_quantity(@key, @quantity, @now)
  earliest_first = after.by_key.keys()
    .filter(key => @may_cut(before, key))
    .sorted_by(key => before.by_key[key].added)
  var totals = @terms.totals(after)
  for key in earliest_first {
    group = @terms.group_of(key) else continue
    units = min(-totals.room(after, group), after.quantity(key))
    if units > 0 {
      after.cut_add_on(key, units)
      totals.add(group, -units)
    }
  }

  after
}

// Lowering an item may cut any of its add-ons, and replacing may cut the line's alternatives.
fn Edit.may_cut(self, before: Lines, other: LineKey) -> Bool {
  if @key.parent is none {
    return @quantity < before.quantity(@key) and other.parent == @key.item
  }

  @replace and other != @key and @terms.are_alternatives(@key, other)
}

// Judges a raise by the cart that it would leave.
fn Edit.refusal(self, after: Lines) -> Refusal? {
  if @limit is some(most) and after.units_of(@key.item.product) > most { return :over_limit }
  if after.by_key.size > max_lines { return :cart_full }
  if @terms.is_unfit(@key) { return :does_not_fit }
  if @terms.is_over_group(after, @terms.totals(after), @key) { return :group_full }
  none
}
