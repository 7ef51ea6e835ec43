// A cart's lines, and what a shopper can do to them.
import json { Json }
import ./personalizations
import ./products { Code, Units }
import ./ticks { Tick }

// What's being bought. The personalization is "" if there's none.
pub data Item is Json { product: Code, seller: Code, personalization: Text }
pub Item is Ordered

pub fn Item.new(product: Code, seller: Code, personalization: Str = "") -> Item {
  Item { product, seller, personalization: personalizations.normalize(personalization) }
}

// Two lines match if their keys are equal. An add-on's `parent` is the item that it belongs to, so
// the same warranty on two items is two lines.
pub data LineKey { item: Item, parent: Item? = none }

pub type Quantity = Units where it >= 1

// `added` is when the quantity last went up.
pub data Line { quantity: Quantity, added: Tick }

pub const max_lines = 500

pub type Lines { pub readonly by_key: Map<LineKey, Line> = Map() }
  // An add-on's item is in the cart, with at least as many units.
  claim every key, line in @by_key {
    if key.parent is some(item) {
      @by_key.get(LineKey { item }) is some(parent) and line.quantity <= parent.quantity
    }
  }

pub fn Lines.new() -> Lines { Lines {} }

pub fn Lines.quantity(self, key: LineKey) -> Units { @by_key.get(key)?.quantity else 0 }

pub fn Lines.last_added(self, key: LineKey) -> Tick? { @by_key.get(key)?.added }

pub fn Lines.add_ons_of(self, item: Item) -> List<LineKey> {
  @by_key.keys().filter(key => key.parent == item)
}

// Returns the items by product, seller and personalization, each followed by its add-ons.
pub fn Lines.keys_in_order(self) -> List<LineKey> {
  @by_key.keys()
    .sorted_by(key => (copy (key.parent else key.item), key.parent is not none, copy key.item))
}

// What a purchase limit counts: the product's units, over all sellers and personalizations.
pub spec fn Lines.total(self, product: Str) -> Int {
  @by_key.entry_list()
    .sum(entry => if entry.key.item.product == product { Int(entry.value.quantity) } else { 0 })
}

pub fn Lines.units_of(self, product: Str) -> Int {
  claim result == @total(product)

  var units = 0
  for key, line in @by_key {
    if key.item.product == product { units += line.quantity }
  }

  units
}

// Adds a line that was saved, merged or swapped. An item has to go in before its add-ons.
pub fn Lines.insert(edit self, key: LineKey, line: Line) {
  require not @by_key.has(key)
  require if key.parent is some(item) { line.quantity <= @quantity(LineKey { item }) }

  claim every other: LineKey {
    @by_key.get(other) == if other == key { some(line) } else { (old @by_key).get(other) }
  }

  claim every product: Text {
    @total(product)
      == (old self).total(product)
        + if product == key.item.product { Int(line.quantity) } else { 0 }
  }

  @by_key[key] = line
}

pub type Refusal =
  | more_add_ons_than_items
  | over_limit
  | cart_full
  | does_not_fit
  | group_full
  | already_in_cart

// An item's add-ons are lowered with it. line_edit.stet applies the merchandisers' terms.
pub fn Lines.set_quantity(edit self, key: LineKey, quantity: Quantity, now: Tick) {
  claim if succeeds { @quantity(key) == quantity } else { identical(self, old self) }

  // It's refused only for going past the line's item.
  claim if key.parent is some(item) and quantity > (old self).quantity(LineKey { item }) {
    fails Refusal.more_add_ons_than_items
  } else {
    succeeds
  }

  // Raising a quantity counts as adding that line, and nothing else does.
  claim every other: LineKey {
    @last_added(other)
      == if @quantity(other) > (old self).quantity(other) {
        some(now)
      } else {
        (old self).last_added(other)
      }
  }

  // Its add-ons are lowered only as far as they have to be, and the other lines are left alone.
  claim every other: LineKey {
    if succeeds and other != key {
      @quantity(other)
        == if other.is_add_on_to(key) {
          min((old self).quantity(other), quantity)
        } else {
          (old self).quantity(other)
        }
    }
  }

  if key.parent is some(item) and quantity > @quantity(LineKey { item }) {
    fail Refusal.more_add_ons_than_items
  }

  if quantity > @quantity(key) {
    @by_key[key] = Line { quantity, added: now }
    return
  }

  for other, edit line in @by_key {
    if other.goes_with(key) { line.quantity = min(line.quantity, quantity) }
  }
}

// Takes some units off an add-on's line, which goes if it has none left.
pub fn Lines.cut_add_on(edit self, key: LineKey, units: Int) {
  require key.parent is not none and 0 <= units <= @quantity(key)

  claim every other: LineKey {
    @quantity(other) == (old self).quantity(other) - if other == key { units } else { 0 }
  }

  claim every other, line in @by_key { (old self).last_added(other) == line.added }

  left = @quantity(key) - units
  if left > 0 { @by_key[key].quantity = left } else { _ = @by_key.swap_remove(key) }
}

// Removes a line and its add-ons, and returns their keys.
pub fn Lines.remove(edit self, key: LineKey) -> List<LineKey> {
  claim not @by_key.has(key)

  // It reports just the lines that it took.
  claim every other: LineKey {
    result.has(other) == ((old @by_key).has(other) and not @by_key.has(other))
  }

  // The rest keep their quantities and their times of adding.
  claim every other: LineKey {
    @by_key.get(other)
      == if other == key or other.is_add_on_to(key) { none } else { (old @by_key).get(other) }
  }

  removed = @by_key.keys().filter(other => other.goes_with(key))
  @by_key.retain((other, _) => not other.goes_with(key))
  removed
}

// Whether this is `line` itself, or one of its add-ons.
fn LineKey.goes_with(self, line: LineKey) -> Bool {
  self == line or (line.parent is none and @parent == line.item)
}

spec fn LineKey.is_add_on_to(self, line: LineKey) -> Bool {
  @parent is some(item) and line == LineKey { item }
}
