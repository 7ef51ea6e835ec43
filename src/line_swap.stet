// Puts another item in the place of one in a cart, and moves its add-ons over.
import ./add_ons { Group, Terms }
import ./lines { Item, Line, LineKey, Lines, Refusal }
import ./products { Units }
import ./proofs/sums
import ./ticks { Tick }

pub data Swap {
  from: Item,
  to: Item,
  now: Tick,
  later: List<Tick>,     // One for each add-on, in order, so that no two lines tie in a merge.
  limit: Units? = none,  // The purchase limit of the new product.
  terms: Terms = Terms {},
}

pub fn Swap.apply(self, before: Lines) -> Lines {
  require before.by_key.has(LineKey { item: @from })
  require @has_ticks_for(before)

  claim if @to == @from {
    succeeds and identical(result, before)
  } else if before.by_key.has(LineKey { item: @to }) {
    fails Refusal.already_in_cart
  } else if @passes_limit(before) {
    fails Refusal.over_limit
  } else if @strands_an_add_on(before) {
    fails Refusal.does_not_fit
  } else {
    succeeds
  }

  // The new item has the old one's units and add-ons, and no others.
  claim if succeeds {
    every key: LineKey {
      if is_of(key, @from) { result.quantity(moved_to(key, @to)) == before.quantity(key) }
    }
  }

  // The old lines are gone, and the rest keep their quantities and their times of adding.
  claim if succeeds and @to != @from {
    every key: LineKey {
      if not is_of(key, @to) {
        result.by_key.get(key) == if is_of(key, @from) { none } else { before.by_key.get(key) }
      }
    }
  }

  // The new item is added now, and then its add-ons, in the order that they had.
  claim if succeeds and @to != @from {
    result.last_added(LineKey { item: @to }) == @now and every key, line in result.by_key {
      if key.parent == @to { line.added > @now }
    }
  }

  claim if succeeds and @to != @from { @keeps_order(before, result) }

  // No swap brings in an unfit add-on, or takes a group past its item, in a cart that had neither.
  claim if succeeds and @terms.are_kept_by(before) { @terms.are_kept_by(result) }

  claim if succeeds and @to.product != @from.product and @limit is some(most) {
    result.total(@to.product) <= most
  }

  if @to == @from { return before }
  if @refusal(before) is some(why) { fail why }

  (old_line, new_line) = (LineKey { item: @from }, LineKey { item: @to })
  var after = copy before
  after.insert(new_line, Line { quantity: before.by_key[old_line].quantity, added: @now })
  spec with_new = after
  prove every group: Group { @terms.total(with_new, group) == @terms.total(before, group) } by {
    sums.differ_in_one(with_new, before, key => @terms.group_of(key) == group, new_line)
  }

  @move_add_ons(edit after)

  spec with_both = after
  _ = after.remove(old_line)
  prove after.total(@to.product) <= with_both.total(@to.product) by {
    sums.differ_as_much(after, with_both, key => key.item.product == @to.product, old_line)
  }

  prove every group: Group { @terms.total(after, group) <= @terms.total(with_both, group) } by {
    sums.differ_as_much(after, with_both, key => @terms.group_of(key) == group, old_line)
  }

  // Each of the new item's add-ons and groups came from the old one, so it keeps to the terms too.
  prove every key, _ in after.by_key {
    if key.parent == @to { before.by_key.has(moved_to(key, @from)) }
  }

  prove if @terms.are_kept_by(before) {
    every key, _ in after.by_key { not @terms.is_unfit(key) }
  }

  prove every group: Group {
    if group.item == @to { @terms.total(before, group) == 0 }
  }

  prove every group: Group {
    if group.item == @from { @terms.total(after, group) == 0 }
  }

  prove every group: Group {
    if group.item == @to {
      @terms.total(after, group) <= @terms.total(before, Group { ..group, item: @from })
    }
  }

  after
}

// Moves every add-on to the new item's line, which has none yet.
fn Swap.move_add_ons(self, edit lines: Lines) {
  require @to != @from
  require lines.quantity(LineKey { item: @to }) == lines.quantity(LineKey { item: @from })
  proved require every key, _ in lines.by_key { key.parent != @to }
  proved require @has_ticks_for(lines)

  claim every key: LineKey {
    if key.parent == @from {
      lines.quantity(moved_to(key, @to)) == (old lines).quantity(key) and not lines.by_key.has(key)
    } else if key.parent != @to {
      lines.by_key.get(key) == (old lines).by_key.get(key)
    }
  }

  claim every key, line in lines.by_key {
    if key.parent == @to { line.added > @now }
  }

  claim @keeps_order(old lines, lines)
  claim @keeps_totals(old lines, lines)

  in_order = lines.add_ons_of(@from).sorted_by(key => lines.by_key[key].added)

  // Both lists are in order, and no add-on is missed.
  prove every i in 0..@later.size {
    every j in 0..i { @later[j] < @later[i] }
  }

  prove every i in 0..in_order.size {
    every j in 0..i {
      lines.by_key[in_order[j]].added <= lines.by_key[in_order[i]].added
    }
  }

  prove every key, _ in lines.by_key {
    if key.parent == @from { in_order.has(key) }
  }

  for at, key in in_order {
    invariant every i in 0..at {
      lines.quantity(moved_to(in_order[i], @to)) == (old lines).quantity(in_order[i])
        and lines.last_added(moved_to(in_order[i], @to)) == @later[i]
        and not lines.by_key.has(in_order[i])
    }

    invariant every other: LineKey {
      if other.parent == @to {
        if lines.by_key.has(other) { in_order[..at].has(moved_to(other, @from)) }
      } else if not in_order[..at].has(other) {
        lines.by_key.get(other) == (old lines).by_key.get(other)
      }
    }

    invariant @keeps_totals(old lines, lines)

    @move_add_on(edit lines, key, @later[at])
  }
}

fn Swap.move_add_on(self, edit lines: Lines, key: LineKey, added: Tick) {
  require @to != @from, key.parent == @from
  require lines.by_key.has(key), not lines.by_key.has(@moved(key))
  require lines.quantity(key) <= lines.quantity(LineKey { item: @to })

  claim every other: LineKey {
    lines.by_key.get(other)
      == if other == moved_to(key, @to) {
        some(Line { quantity: (old lines).by_key[key].quantity, added })
      } else if other == key {
        none
      } else {
        (old lines).by_key.get(other)
      }
  }

  claim @keeps_totals(old lines, lines)

  quantity = lines.by_key[key].quantity
  lines.cut_add_on(key, quantity)
  prove lines.total(@to.product)
      == (old lines).total(@to.product)
        - if key.item.product == @to.product { quantity } else { 0 } by {
    sums.differ_in_one(lines, old lines, other => other.item.product == @to.product, key)
  }

  prove every group: Group {
    @terms.total(lines, group)
      == @terms.total(old lines, group) - if @terms.group_of(key) == group { quantity } else { 0 }
  } by {
    sums.differ_in_one(lines, old lines, other => @terms.group_of(other) == group, key)
  }

  lines.insert(@moved(key), Line { quantity, added })
}

// Terms go by product, so another seller or personalization is never refused for them.
fn Swap.refusal(self, before: Lines) -> Refusal? {
  if before.by_key.has(LineKey { item: @to }) { return :already_in_cart }
  if @to.product == @from.product { return none }

  units = before.units_of(@to.product) + before.quantity(LineKey { item: @from })
  if @limit is some(most) and units > most { return :over_limit }
  if before.add_ons_of(@from).any(key => @terms.is_unfit(@moved(key))) { return :does_not_fit }
  none
}

fn Swap.moved(self, add_on: LineKey) -> LineKey { LineKey { item: add_on.item, parent: @to } }

fn Swap.has_ticks_for(self, lines: Lines) -> Bool {
  @later.size == lines.add_ons_of(@from).size
    and (every at in 0..@later.size { @now < @later[at] })
    and every at in 1..@later.size { @later[at - 1] < @later[at] }
}

// ## The terms of the claims

// The new product has as many units, and a group's only pass between the two items.
spec fn Swap.keeps_totals(self, before: Lines, after: Lines) -> Bool {
  after.total(@to.product) == before.total(@to.product) and every group: Group {
    if group.item == @to {
      @terms.total(after, group) + @terms.total(after, Group { ..group, item: @from })
        == @terms.total(before, group) + @terms.total(before, Group { ..group, item: @from })
    } else if group.item != @from {
      @terms.total(after, group) == @terms.total(before, group)
    }
  }
}

spec fn Swap.passes_limit(self, before: Lines) -> Bool {
  @to.product != @from.product
    and @limit is some(most)
    and before.total(@to.product) + before.quantity(LineKey { item: @from }) > most
}

spec fn Swap.strands_an_add_on(self, before: Lines) -> Bool {
  @to.product != @from.product and any key, _ in before.by_key {
    key.parent == @from and @terms.is_unfit(LineKey { item: key.item, parent: @to })
  }
}

spec fn Swap.keeps_order(self, before: Lines, after: Lines) -> Bool {
  every key, line in before.by_key {
    every other, other_line in before.by_key {
      if key.parent == @from and other.parent == @from and line.added < other_line.added {
        after.last_added(moved_to(key, @to)) is some(first)
          and after.last_added(moved_to(other, @to)) is some(second)
          and first < second
      }
    }
  }
}

// Whether this is the item's own line, or one of its add-ons.
spec fn is_of(key: LineKey, item: Item) -> Bool { (key.parent else key.item) == item }

spec fn moved_to(key: LineKey, item: Item) -> LineKey {
  if key.parent is none { LineKey { item } } else { LineKey { item: key.item, parent: item } }
}
