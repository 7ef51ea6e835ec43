// Builds a cart's lines, for tests that need no server.
import ./lines { Item, Line, LineKey, Lines, Quantity }
import ./products { Code }
import ./ticks { Tick }

pub fn item(product: Code, seller: Code = "acme", personalization: Str = "") -> LineKey {
  LineKey { item: Item(product, seller, personalization) }
}

// An add-on for the item whose line is `parent`.
pub fn on(
  parent: LineKey,
  product: Code,
  seller: Code = "acme",
  personalization: Str = "",
) -> LineKey {
  LineKey { item: Item(product, seller, personalization), parent: parent.item }
}

pub fn console(seller: Code = "acme", personalization: Str = "") -> LineKey {
  item("console", seller, personalization)
}

pub fn warranty(parent: LineKey, seller: Code = "acme") -> LineKey {
  on(parent, "warranty", seller)
}

pub fn tv(seller: Code = "acme", personalization: Str = "") -> LineKey {
  item("TV", seller, personalization)
}

pub fn mug(seller: Code = "acme") -> LineKey { item("Mug", seller) }

// Each entry is a line, its quantity and when it was added.
pub fn cart(entries: [(LineKey, Quantity, Int)]) -> Lines {
  var filled = Lines()
  for (key, quantity, at) in entries { filled.insert(key, Line { quantity, added: Tick(at) }) }
  filled
}

// Sets each line's quantity in turn, at the times 1, 2 and so on.
pub fn holding(entries: [(LineKey, Quantity)]) -> Lines {
  var held = Lines()
  for at, (key, quantity) in entries { held.set_quantity(key, quantity, Tick(at + 1)) }
  held
}
