import ./lines { Quantity }
import ./products { Code }

fn tv(seller: Code = "acme", personalization: Str = "") -> Item {
  Item("TV", seller, personalization)
}

fn acme(product: Code) -> Item { Item(product, "acme") }

fn on(parent: Item, add_on: Item) -> LineKey { LineKey { item: add_on, parent } }

// Each entry is a line, its quantity and when it was added.
fn cart(entries: [(LineKey, Quantity, Int)]) -> Lines {
  var filled = Lines()
  for (key, quantity, at) in entries { filled.insert(key, Line { quantity, added: Tick(at) }) }
  filled
}

// W2 and W3 are alternatives, and W2 fits only the TV and the Projector.
fn swap_tv(before: Lines, to: Item, limit: Units? = none, from: Item = tv()) -> Lines {
  terms = Terms {
    categories: Map.of_pairs([("TV", "tv"), ("Projector", "tv"), ("Mug", "cup")]),
    groups: Map.of_pairs([("W2", "warranty"), ("W3", "warranty")]),
    fits: Map.of_pairs([("W2", ["tv"])]),
  }

  later = List.filled_by(before.add_ons_of(from).size, i => Tick(101 + i))
  Swap { from, to, now: Tick(100), later, limit, terms }.apply(before)
}

fn two_with_w2(item: Item) -> Lines {
  cart([(LineKey { item }, 2, 1), (on(item, acme("W2")), 1, 2)])
}

test "the add-ons move as they are, in their order of adding, and other lines are left alone" {
  (to, wrap) = (each(acme("Projector"), tv("bolt"), tv("acme", "Ann")), Item("Wrap", "bolt", "Bo"))
  others: List<(LineKey, Quantity, Int)> = [
    (LineKey { item: tv("cord") }, 1, 2),
    (on(tv("cord"), acme("W2")), 1, 5),
  ]
  before = cart(
    others + [
      (LineKey { item: tv() }, 3, 6),
      (on(tv(), acme("W2")), 1, 4),
      (on(tv(), acme("W3")), 2, 1),
      (on(tv(), wrap), 3, 3),
    ]
  )

  expect swap_tv(before, to) == cart(
    others + [
      (LineKey { item: to }, 3, 100),
      (on(to, acme("W3")), 2, 101),
      (on(to, wrap), 3, 102),
      (on(to, acme("W2")), 1, 103),
    ]
  )
}

test "swapping an item for itself changes nothing, whatever its limit" {
  expect swap_tv(two_with_w2(tv()), tv(), limit: 0) == two_with_w2(tv())
}

test "a limit counts the new product's other lines, and never stops a change of seller" {
  before = cart([(LineKey { item: tv() }, 2, 1), (LineKey { item: Item("Mug", "bolt") }, 1, 2)])
  expect swap_tv(before, acme("Mug"), limit: 2) fails :over_limit
  expect swap_tv(before, acme("Mug"), limit: 3).units_of("Mug") == 3
  expect swap_tv(before, each(tv("bolt"), tv("acme", "Ann")), limit: 0).units_of("TV") == 2
}

test "an add-on that wouldn't fit stops a swap, after the other refusals" {
  var before = two_with_w2(tv())
  to = acme(each("Mug", "Jug"))
  expect swap_tv(before, to) fails :does_not_fit
  expect swap_tv(before, to, limit: 0) fails :over_limit

  before.set_quantity(LineKey { item: to }, 1, Tick(3))
  expect swap_tv(before, to, limit: 0) fails :already_in_cart
}

test "an add-on that's already unfit moves to the same product, or to one that it fits" {
  (mug, to) = (acme("Mug"), each(Item("Mug", "bolt"), tv()))
  expect swap_tv(two_with_w2(mug), to, from: mug).quantity(on(to, acme("W2"))) == 1
  expect swap_tv(two_with_w2(mug), acme("Jug"), from: mug) fails :does_not_fit
}

test "a group that outnumbers its item moves whole" {
  var before = two_with_w2(tv())
  before.set_quantity(on(tv(), acme("W3")), 2, Tick(3))
  after = swap_tv(before, acme("Projector"))
  expect after.units_of("W2") == 1 and after.units_of("W3") == 2
}
