import ./sample_lines { console, holding, item, mug, on, tv }

fn set(key: LineKey, quantity: Quantity, limit: Units? = none) -> Edit {
  Edit { key, quantity, now: Tick(1000), limit, terms: tv_terms() }
}

test "a limit counts a product over all its sellers" {
  before = holding([(console(), 1)])
  expect set(console("bolt"), 2, limit: 2).apply(before) fails :over_limit
  expect set(console("bolt"), 1, limit: 2).apply(before).units_of("console") == 2
}

test "a cart that's over a new limit can still be lowered" {
  after = set(console(), 4, limit: 2).apply(holding([(console(), 5)]))
  expect after.quantity(console()) == 4
}

// ## Alternatives, and what they fit

fn tv_terms() -> Terms {
  Terms {
    categories: Map.of_pairs([("TV", "tv")]),
    groups: Map.of_pairs([("W2", "warranty"), ("W3", "warranty"), ("W4", "warranty")]),
    fits: Map.of_pairs([("W2", ["monitor", "tv"]), ("W3", ["tv"])]),
  }
}

test "two TVs may have one of each warranty, whoever sells them, and no more" {
  before = holding([(tv(), 2), (on(tv(), "W2"), 1)])
  second = each(on(tv(), "W3"), on(tv(), "W2", "bolt"))
  expect set(second, 2).apply(before) fails :group_full
  expect set(on(tv(), "Wrap"), 2).apply(set(second, 1).apply(before)).by_key.size == 4
}

test "an add-on that's unfit or over its group can be lowered or left, but not raised" {
  before = holding([(mug(), 3), (on(mug(), "W2"), 2), (on(mug(), "W4"), 2)])
  expect set(on(mug(), "W2"), 3).apply(before) fails :does_not_fit
  expect set(on(mug(), "W4"), 3).apply(before) fails :group_full

  (key, quantity) = (on(mug(), each("W2", "W4")), each(1, 2))
  expect set(key, quantity).apply(before).quantity(key) == quantity
}

// A cart with no room for another line.
fn full(first: [(LineKey, Quantity)]) -> Lines {
  rest: List<(LineKey, Quantity)> = List.filled_by(500 - first.size, i => (item("Jug", "s{i}"), 1))
  holding(first + rest)
}

test "a raise is refused for its item, its limit and the cart's size before its fit or its group" {
  before = full([(mug(), 1), (on(mug(), "W4"), 1)])
  key = each(on(mug(), "W2"), on(mug(), "W4", "bolt"))
  expect set(key, 2, limit: 0).apply(before) fails :more_add_ons_than_items
  expect set(key, 1, limit: 0).apply(before) fails :over_limit
  expect set(key, 1).apply(before) fails :cart_full
}

// ## Cuts

fn replacing(key: LineKey, quantity: Quantity, limit: Units? = none) -> Edit {
  Edit { ..set(key, quantity, limit), replace: true }
}

// Three TVs, with W3 added before W2.
fn covered() -> Lines {
  holding([(tv(), 3), (on(tv(), "Wrap"), 3), (on(tv(), "W3"), 1), (on(tv(), "W2"), 2)])
}

fn add_ons_of(held: Lines) -> List<Int> {
  ["W2", "W3", "W4", "Wrap"].map(product => Int(held.quantity(on(tv(), product))))
}

test "replacing cuts alternatives as far as needed, the earliest added first" {
  expect add_ons_of(replacing(on(tv(), "W4"), 1).apply(covered())) == [2, 0, 1, 3]
  expect add_ons_of(replacing(on(tv(), "W4"), 2).apply(covered())) == [1, 0, 2, 3]
  expect add_ons_of(replacing(on(tv(), "W3"), 2).apply(covered())) == [1, 2, 0, 3]
  expect add_ons_of(replacing(on(tv(), "W2"), 1).apply(covered())) == [1, 1, 0, 3]
  expect replacing(on(tv(), "W4"), 4).apply(covered()) fails :more_add_ons_than_items
}

test "a purchase limit and the cart's size are judged after the cuts" {
  before = full([(tv(), 1), (on(tv(), "W2"), 1)])
  expect replacing(on(tv(), "W2", "bolt"), 1, limit: 1).apply(before).units_of("W2") == 1
  expect replacing(on(tv(), "W3"), 1, limit: 0).apply(before) fails :over_limit
}

test "an add-on that doesn't fit can't be added in place of one that does" {
  before = holding([(mug(), 1), (on(mug(), "W4"), 1)])
  expect replacing(on(mug(), "W2"), 1).apply(before) fails :does_not_fit
}

test "lowering an item lowers each add-on, and then cuts each group" {
  expect add_ons_of(set(tv(), 2).apply(covered())) == [2, 0, 0, 2]
  expect add_ons_of(set(tv(), 1).apply(covered())) == [1, 0, 0, 1]
}

test "a group that's already over is cut by no other edit" {
  before = holding([(tv(), 2), (on(tv(), "W2"), 2), (on(tv(), "W3"), 2)])
  key = each(tv(), mug(), on(tv(), "Wrap"))
  expect add_ons_of(replacing(key, 2).apply(before))[..2] == [2, 2]
  expect add_ons_of(set(tv(), 3).apply(before))[..2] == [2, 2]
}
