// Sets one line of a cart, under the terms that merchandisers have set.
import ./add_ons { Group, Terms }
import ./lines { LineKey, Lines, Quantity, Refusal, max_lines }
import ./products { Units }
import ./proofs/sums
import ./ticks { Tick }

pub data Edit {
  key: LineKey,
  quantity: Quantity,
  now: Tick,
  replace: Bool = false,  // Whether the line's alternatives give way to it.
  limit: Units? = none,   // The purchase limit of the line's product.
  terms: Terms = Terms {},
}

// Lowering a quantity is always allowed, even if the cart breaks terms that have changed.
pub fn Edit.apply(self, before: Lines) -> Lines {
  claim if succeeds { result.quantity(@key) == @quantity }
  claim if succeeds and @quantity > before.quantity(@key) and @limit is some(most) {
    result.total(@key.item.product) <= most
  }

  // No edit brings in an unfit add-on, or takes a group past its item, in a cart that had neither.
  claim if succeeds and @terms.are_kept_by(before) { @terms.are_kept_by(result) }

  // It's refused only for going past the line's item, or for a raise that would break a rule once
  // the cuts are made. A raise that replaces is never refused for its group.
  claim if @key.parent is some(item) and @quantity > before.quantity(LineKey { item }) {
    fails Refusal.more_add_ons_than_items
  } else if @draft(before) returns drafted {
    if @quantity > before.quantity(@key) and @breaks_a_rule(drafted) {
      fails
    } else {
      succeeds and identical(result, drafted)
    }
  }

  claim if @replace { never (fails Refusal.group_full) }

  after = @draft(before)
  prove every group: Group {
    if @quantity <= before.quantity(@key) or @terms.group_of(@key) != group {
      @terms.total(after, group) <= @terms.total(before, group)
    }
  } by {
    sums.differ_as_much(after, before, other => @terms.group_of(other) == group, @key)
  }

  if @quantity > before.quantity(@key) and @refusal(after) is some(why) { fail why }
  after
}

// Returns the cart that this would leave, with the line set and any alternatives cut.
fn Edit.draft(self, before: Lines) -> Lines {
  claim if @key.parent is some(item) and @quantity > before.quantity(LineKey { item }) {
    fails Refusal.more_add_ons_than_items
  } else {
    succeeds
  }

  claim if succeeds { result.quantity(@key) == @quantity }

  // Raising a quantity counts as adding that line, and nothing else does.
  claim if succeeds {
    every key, line in result.by_key {
      line.added
        == if line.quantity > before.quantity(key) { some(@now) } else { before.last_added(key) }
    }
  }

  // Any other line is left as it would be without groups, unless it's cut fairly.
  claim if succeeds {
    every key: LineKey {
      result.quantity(key) == @uncut(before, key) or @is_cut_fairly(before, result, key)
    }
  }

  // The cuts go far enough.
  claim if succeeds {
    every group: Group {
      if @makes_room_in(before, group) {
        @terms.total(result, group) <= result.quantity(LineKey { item: group.item })
      }
    }
  }

  var after = copy before
  after.set_quantity(@key, @quantity, @now)
  keys = after.by_key.keys().filter(key => @may_cut(before, key))
  prove every key: LineKey { after.quantity(key) == @uncut(before, key) }
  prove not keys.has(@key)
  prove every key, _ in after.by_key {
    if @terms.group_of(key) is some(group) {
      keys.has(key) == (key != @key and @makes_room_in(before, group))
    }
  }

  @terms.cut(edit after, keys)

  // If a group were still over, only the line that's being set would be left, and that can't be.
  prove every group: Group {
    if @makes_room_in(before, group) {
      @terms.total(after, group) <= after.quantity(LineKey { item: group.item })
    }
  } by {
    if every other, _ in after.by_key {
      if @terms.group_of(other) == group { other == @key }
    } {
      sums.only_one_counts(after, other => @terms.group_of(other) == group, @key)
    }
  }

  after
}

// Lowering an item may cut any of its add-ons, and replacing may cut the line's alternatives.
fn Edit.may_cut(self, before: Lines, other: LineKey) -> Bool {
  if @key.parent is none {
    return @quantity < before.quantity(@key) and other.parent == @key.item
  }

  @replace and other != @key and @terms.are_alternatives(@key, other)
}

// Judges a raise by the cart that it would leave.
fn Edit.refusal(self, after: Lines) -> Refusal? {
  claim (result is not none) == @breaks_a_rule(after)

  if @limit is some(most) and after.units_of(@key.item.product) > most { return :over_limit }
  if after.by_key.size > max_lines { return :cart_full }
  if @terms.is_unfit(@key) { return :does_not_fit }
  if @terms.is_over_group(after, @terms.totals(after), @key) { return :group_full }
  none
}

// ## The terms of the claims

// This has 500 and not `max_lines`, so that a slip in that constant would break the claim.
spec fn Edit.breaks_a_rule(self, after: Lines) -> Bool {
  (@limit is some(most) and after.total(@key.item.product) > most)
    or after.by_key.size > 500
    or @terms.is_unfit(@key)
    or (@terms.group_of(@key) is some(group)
      and @terms.total(after, group) > after.quantity(LineKey { item: group.item }))
}

// A line's quantity before any group is cut. An item's add-ons are lowered with it.
spec fn Edit.uncut(self, before: Lines, key: LineKey) -> Int {
  if key == @key { return @quantity }
  if @key.parent is none and key.parent == @key.item {
    min(before.quantity(key), @quantity)
  } else {
    before.quantity(key)
  }
}

spec fn Edit.makes_room_in(self, before: Lines, group: Group) -> Bool {
  (@replace and @terms.group_of(@key) == group)
    or (@key == LineKey { item: group.item } and @quantity < before.quantity(@key))
}

// The line was cut no further than its group needed, and only once the alternatives that were added
// before it had gone, apart from the one that's being set.
spec fn Edit.is_cut_fairly(self, before: Lines, after: Lines, key: LineKey) -> Bool {
  after.quantity(key) < @uncut(before, key)
    and @terms.group_of(key) is some(group)
    and @makes_room_in(before, group)
    and @terms.total(after, group) == after.quantity(LineKey { item: group.item })
    and before.last_added(key) is some(added)
    and every other, line in after.by_key {
      if other != @key and @terms.group_of(other) == group { line.added >= added }
    }
}
