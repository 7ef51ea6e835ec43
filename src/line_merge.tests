import ./sample_lines { cart, console, warranty }

test "a line in both carts takes the larger quantity" {
  (saved, guest) = each((2, 5), (5, 2), (5, 5))
  merged =
    merge(Sources { saved: cart([(console(), saved, 1)]), guest: cart([(console(), guest, 2)]) })
  expect merged.lines == cart([(console(), 5, 2)]) and merged.reasons[console()] == :combined
}

test "another seller or personalization is another line, and the latest get the limit" {
  (plain, other, engraved) = (console(), console("bolt"), console("acme", "Ann"))
  merged = merge(Sources {
    saved: cart([(plain, 2, 1), (other, 2, 3)]),
    guest: cart([(engraved, 2, 2)]),
    limits: Map.of_pairs([("console", 3)]),
  })

  expect merged.lines == cart([(other, 2, 3), (engraved, 1, 2)])
  expect [other, engraved, plain].map(key => merged.reasons[key]) == [:kept, :limited, :limited]
}

test "a removed item stays removed with its warranty, unless it was added again" {
  at = each(1, 4)
  guest = cart([(console(), 1, 2), (warranty(console()), 1, 5)])
  merged = merge(Sources { saved: Lines(), guest, removed: Map.of_pairs([(console(), Tick(at))]) })
  expect merged.lines == if at == 1 { guest } else { Lines() }
  expect merged.reasons[warranty(console())] == if at == 1 { :added } else { :item_gone }
}

test "a warranty is cut back with its item" {
  merged = merge(Sources {
    saved: cart([(console(), 3, 1), (warranty(console()), 3, 2)]),
    guest: Lines(),
    limits: Map.of_pairs([("console", 1)]),
  })

  expect merged.lines == cart([(console(), 1, 1), (warranty(console()), 1, 2)])
  expect merged.reasons[warranty(console())] == :fewer_items
}

// Each seller's warranty is another line, and an alternative to the rest.
fn grouped() -> Terms { Terms { groups: Map.of_pairs([("warranty", "care")]) } }

test "an add-on's reason is the last cut that lowered it" {
  (early, late) = (warranty(console()), warranty(console(), "bolt"))
  from = Sources {
    saved: cart([(console(), 5, 1), (early, 5, 2), (late, 1, 3)]),
    guest: Lines(),
    limits: Map.of_pairs([("console", 3)]),
    terms: grouped(),
  }

  (limit, quantity, reason): (Units, Units, Reason) =
    each((9, 2, :replaced), (3, 2, :replaced), (2, 1, :limited))
  merged = merge(Sources { ..from, limits: Map.of_pairs([("console", 3), ("warranty", limit)]) })
  expect merged.lines.quantity(early) == quantity and merged.reasons[early] == reason

  unfit = Sources {
    ..from,
    terms: Terms { ..grouped(), fits: Map.of_pairs([("warranty", ["tv"])]) },
  }

  expect merge(unfit).reasons[early] == :does_not_fit
  expect merge(Sources { ..unfit, limits: Map.of_pairs([("console", 0)]) }).reasons[early]
    == :item_gone
}

// With so few lines and units, the two carts often clash.
type Few = Int where 0 <= it <= 3

data Step {
  is_guest: Bool,
  is_engraved: Bool,
  is_warranty: Bool,
  is_from_bolt: Bool,
  quantity: Few,
}

fn after_steps(steps: [Step]) -> Sources {
  var from = Sources { saved: Lines(), guest: Lines() }
  for at, step in steps {
    item = console("acme", if step.is_engraved { "Ann" } else { "" })
    key = if step.is_warranty {
      warranty(item, if step.is_from_bolt { "bolt" } else { "acme" })
    } else {
      item
    }

    edit side = if step.is_guest { from.guest } else { from.saved }
    if step.quantity > 0 {
      side.set_quantity(key, step.quantity, Tick(at)) catch :more_add_ons_than_items {}
    } else {
      for gone in side.remove(key) { from.removed[gone] = Tick(at) }
    }
  }

  from
}

test "merging again, or the other way round, gives the same lines" (
  steps: List<Step>,
  consoles: Few?,
  warranties: Few?,
  is_grouped: Bool,
) {
  var from = after_steps(steps)
  if consoles is some(limit) { from.limits["console"] = limit }
  if warranties is some(limit) { from.limits["warranty"] = limit }
  if is_grouped { from.terms = grouped() }

  once = merge(from).lines
  expect merge(Sources { ..from, saved: once }).lines == once
  expect merge(Sources { ..from, saved: from.guest, guest: from.saved }).lines == once
}
