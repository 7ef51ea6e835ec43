// Sets one line of a cart, under the terms that merchandisers have set.
import ./add_ons { Terms }
import ./lines { LineKey, Lines, Quantity, Refusal, max_lines }
import ./products { Units }
import ./ticks { Tick }

pub data Edit {
  key: LineKey,
  quantity: Quantity,
  now: Tick,
  limit: Units? = none,  // The purchase limit of the line's product.
  terms: Terms = Terms {},
}

// Lowering a quantity is always allowed, even if the cart breaks terms that have changed.
pub fn Edit.apply(self, before: Lines) -> Lines {
  claim if succeeds { result.quantity(@key) == @quantity }
  claim if succeeds and @quantity > before.quantity(@key) and @limit is some(most) {
    result.total(@key.item.product) <= most
  }

  var after = copy before
  after.set_quantity(@key, @quantity, @now)
  if @quantity > before.quantity(@key) and @refusal(after) is some(why) { fail why }
  after
}

// Judges a raise by the cart that it would leave.
fn Edit.refusal(self, after: Lines) -> Refusal? {
  if @limit is some(most) and after.units_of(@key.item.product) > most { return :over_limit }
  if after.by_key.size > max_lines { return :cart_full }
  if @terms.is_unfit(@key) { return :does_not_fit }
  if @terms.is_over_group(after, @key) { return :group_full }
  none
}
