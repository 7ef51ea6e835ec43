// Puts another item in the place of one in a cart, and moves its add-ons over.
import ./add_ons { Terms }
import ./lines { Item, Line, LineKey, Lines, Refusal }
import ./products { Units }
import ./ticks { Tick }

pub data Swap {
  from: Item,
  to: Item,
  now: Tick,
  later: List<Tick>,     // One for each add-on, in order, so that no two lines tie in a merge.
  limit: Units? = none,  // The purchase limit of the new product.
  terms: Terms = Terms {},
}

pub fn Swap.apply(self, before: Lines) -> Lines {
  require before.by_key.has(LineKey { item: @from })
  require @later.size == before.add_ons_of(@from).size

  if @to == @from { return before }
  if @refusal(before) is some(why) { fail why }

  var after = copy before
  _ = after.remove(LineKey { item: @from })
  quantity = before.by_key[LineKey { item: @from }].quantity
  after.insert(LineKey { item: @to }, Line { quantity, added: @now })
  for at, key in before.add_ons_of(@from).sorted_by(key => before.by_key[key].added) {
    after.insert(@moved(key), Line { quantity: before.by_key[key].quantity, added: @later[at] })
  }

  after
}

// Terms go by product, so another seller or personalization is never refused for them.
fn Swap.refusal(self, before: Lines) -> Refusal? {
  if before.by_key.has(LineKey { item: @to }) { return :already_in_cart }
  if @to.product == @from.product { return none }

  units = before.units_of(@to.product) + before.quantity(LineKey { item: @from })
  if @limit is some(most) and units > most { return :over_limit }
  if before.add_ons_of(@from).any(key => @terms.is_unfit(@moved(key))) { return :does_not_fit }
  none
}

fn Swap.moved(self, add_on: LineKey) -> LineKey { LineKey { item: add_on.item, parent: @to } }
