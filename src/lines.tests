import ./sample_lines { cart, console, holding, warranty }

expect Item("mug", "acme", " Zoe\u{308} ") == Item("mug", "acme", "Zo\u{eb}")
expect Item("mug", "acme", "ann") != Item("mug", "acme", "Ann")
expect Item("mug", "acme", "O’Neil") != Item("mug", "acme", "O'Neil")

test "only raising a quantity counts as adding" {
  var lines = holding([(console(), 3)])
  lines.set_quantity(console(), each(2, 3), Tick(2))
  expect lines.by_key[console()].added == Tick(1)
  lines.set_quantity(console(), 4, Tick(3))
  expect lines.by_key[console()].added == Tick(3)
}

test "an add-on needs a unit of its item" {
  var lines = holding([(console(), 1)])
  expect lines.set_quantity(warranty(console()), 2, Tick(2)) fails :more_add_ons_than_items
  expect lines.set_quantity(warranty(console("bolt")), 1, Tick(2)) fails :more_add_ons_than_items
}

test "add-ons are lowered and removed with their own item" {
  (first, second) = (console(), console("bolt"))
  var lines = holding([(first, 3), (warranty(first), 3), (second, 3), (warranty(second), 3)])
  lines.set_quantity(first, 2, Tick(5))
  expect lines.quantity(warranty(first)) == 2
  expect lines.remove(first) == [first, warranty(first)]
  expect lines == cart([(second, 3, 3), (warranty(second), 3, 4)])
}
