// Merges two carts' lines, and says why each ended up as it did.
part proofs/merging_again

import ./add_ons { Terms, Totals }
import ./lines { Line, LineKey, Lines }
import ./products { Units }
import ./ticks { History, Tick }

pub data Sources {
  saved: Lines,
  guest: Lines,
  removed: Map<LineKey, Tick> = Map(),  // When each line was last removed, from either cart.
  limits: Map<Text, Units> = Map(),     // By product.
  terms: Terms = Terms {},
}

pub type Reason =
  | kept
  | added
  | combined
  | stays_removed
  | limited
  | item_gone
  | fewer_items
  | does_not_fit
  | replaced

pub data Merged { lines: Lines, reasons: Map<LineKey, Reason> }

pub fn merge(from: Sources) -> Merged {
  // No line gets more than the larger of its two quantities.
  claim every key: LineKey { result.lines.quantity(key) <= from.larger(key) }

  // It gets all of that, unless it was removed or its product's limit is used up, or it's an add-on
  // that has one for each unit of its item, doesn't fit, or gave way to later alternatives.
  claim every key: LineKey {
    result.lines.quantity(key) == from.larger(key)
      or from.was_removed_last(key)
      or from.limit_is_used_up(result.lines, key)
      or matches_its_item(result.lines, key)
      or from.terms.is_unfit(key)
      or from.gave_way(result.lines, key)
  }

  claim from.terms.are_kept_by(result.lines)

  // Choosing two warranties never leaves fewer items covered than either would have by itself.
  claim every key: LineKey {
    if from.terms.group_of(key) is some(group)
        and not from.was_removed_last(key)
        and not from.terms.is_unfit(key)
        and not from.limit_is_used_up(result.lines, key) {
      from.terms.total(result.lines, group)
        >= min(from.larger(key), result.lines.quantity(LineKey { item: group.item }))
    }
  }

  claim every product, limit in from.limits { result.lines.total(product) <= limit }
  claim every key: LineKey {
    if from.was_removed_last(key) { not result.lines.by_key.has(key) }
  }

  // A line keeps its latest time of adding, which a later merge compares with removals.
  claim every key, line in result.lines.by_key { from.last_added(key) == line.added }

  // If a limit cuts a line, none of that product went to a line that's behind it.
  claim result.serves_in_turn(from)

  // Every line of either cart has a reason, and it's a true one.
  claim every key: LineKey {
    if from.larger(key) > 0 {
      result.reasons.get(key) is some(reason) and from.explains(reason, result.lines, key)
    }
  }

  claim every key, _ in result.reasons { from.larger(key) > 0 }

  var merged = Merged { lines: Lines(), reasons: Map() }, totals = Totals {}

  // Where lines compete for a limit or a group, the shopper's latest choice is served first.
  keys = from.keys().sorted_by(key => from.history(key).last_added()).reversed()
  prove every key: LineKey {
    if from.larger(key) > 0 { keys.has(key) }
  }

  for at, key in keys {
    invariant merged.is_right_so_far(from, totals)
    invariant every done, _ in merged.reasons { done.parent is none and keys[..at].has(done) }

    if key.parent is none { merged.settle(edit totals, from, key) }
  }

  for at, key in keys {
    invariant merged.is_right_so_far(from, totals)
    invariant every item in keys {
      if item.parent is none { merged.reasons.has(item) }
    }

    invariant every done in keys[..at] { merged.reasons.has(done) }
    invariant every done, _ in merged.reasons { done.parent is none or keys[..at].has(done) }

    if key.parent is not none { merged.settle(edit totals, from, key) }
  }

  merged
}

// Merging the guest's lines into the result changes no quantity and no time of adding.
pub proof fn merging_again_changes_nothing(from: Sources) {
  require from.has_no_ties()

  claim if merge(from) returns once and merge(Sources { ..from, saved: once.lines }) returns twice {
    twice.lines == once.lines
  }

  if merge(from) returns once and merge(Sources { ..from, saved: once.lines }) returns twice {
    both_are_the_same(from, once, twice)
  }
}

// `totals` has each group's units in the lines that are settled already.
fn Merged.settle(edit self, edit totals: Totals, from: Sources, key: LineKey) {
  require not @reasons.has(key)
  require if key.parent is some(item) { @reasons.has(LineKey { item }) }
  proved require @is_right_so_far(from, totals)
  proved require every done, _ in @reasons { not from.is_ahead(key, done) }

  claim @is_right_so_far(from, totals)
  claim every other: LineKey {
    @reasons.has(other) == (other == key or (old @reasons).has(other))
  }

  (quantity, reason) = from.decide(@lines, totals, key)
  if quantity > 0 {
    @lines.insert(key, Line { quantity, added: from.history(key).last_added() })
    if from.terms.group_of(key) is some(group) { totals.add(group, quantity) }
  }

  @reasons[key] = reason
}

// Returns a line's quantity, given the lines that are settled already. Its reason is the last cut
// that lowered it.
fn Sources.decide(self, settled: Lines, totals: Totals, key: LineKey) -> (Units, Reason) {
  if @history(key).stays_removed() { return (0, :stays_removed) }

  (in_saved, in_guest) = (@saved.quantity(key), @guest.quantity(key))
  var quantity: Units = max(in_saved, in_guest)
  var reason: Reason = if in_guest == 0 {
    :kept
  } else if in_saved == 0 {
    :added
  } else {
    :combined
  }

  if key.parent is some(item) {
    items = settled.quantity(LineKey { item })
    if items == 0 { return (0, :item_gone) }
    if items < quantity { (quantity, reason) = (items, :fewer_items) }
  }

  if @terms.is_unfit(key) { return (0, :does_not_fit) }
  if @terms.group_of(key) is some(group) {
    room = totals.room(settled, group)
    if room < quantity { (quantity, reason) = (room, :replaced) }
  }

  if @limits.get(key.item.product) is some(limit) {
    left = limit - settled.units_of(key.item.product)
    if left < quantity { return (left, :limited) }
  }

  (quantity, reason)
}

fn Sources.keys(self) -> List<LineKey> {
  @saved.by_key.keys() + @guest.by_key.keys().filter(key => not @saved.by_key.has(key))
}

fn Sources.history(self, key: LineKey) -> History {
  History {
    saved: @saved.by_key.get(key)?.added,
    guest: @guest.by_key.get(key)?.added,
    removed: @removed.get(key),
  }
}

// ## The terms of the claims

spec fn Sources.larger(self, key: LineKey) -> Int {
  max(@saved.quantity(key), @guest.quantity(key))
}

spec fn Sources.last_added(self, key: LineKey) -> Tick? {
  in_saved = @saved.last_added(key) else return @guest.last_added(key)
  if @guest.last_added(key) is some(in_guest) and in_guest > in_saved { in_guest } else { in_saved }
}

// Items come before add-ons, and among either, those that were added later come first.
spec fn Sources.is_ahead(self, key: LineKey, other: LineKey) -> Bool {
  if (key.parent is none) != (other.parent is none) { return key.parent is none }
  @last_added(key) is some(later) and @last_added(other) is some(earlier) and earlier < later
}

// Each line that an edit adds or raises gets a tick of its own.
spec fn Sources.has_no_ties(self) -> Bool {
  every key: LineKey {
    every other: LineKey {
      if @last_added(key) is some(at) and @last_added(other) == at { other == key }
    }
  }
}

spec fn Merged.serves_in_turn(self, from: Sources) -> Bool {
  every key, reason in @reasons {
    every other, _ in @lines.by_key {
      if reason is :limited and other.item.product == key.item.product {
        not from.is_ahead(key, other)
      }
    }
  }
}

spec fn Sources.was_removed_last(self, key: LineKey) -> Bool {
  @removed.get(key) is some(removal)
    and (if @saved.by_key.get(key) is some(line) { line.added < removal })
    and (if @guest.by_key.get(key) is some(line) { line.added < removal })
}

spec fn Sources.limit_is_used_up(self, merged: Lines, key: LineKey) -> Bool {
  @limits.get(key.item.product) is some(limit) and merged.total(key.item.product) == limit
}

spec fn matches_its_item(merged: Lines, key: LineKey) -> Bool {
  key.parent is some(item) and merged.quantity(key) == merged.quantity(LineKey { item })
}

// The line's group covers every unit of its item, and no kept alternative was added before it.
spec fn Sources.gave_way(self, merged: Lines, key: LineKey) -> Bool {
  @terms.group_of(key) is some(group)
    and @terms.total(merged, group) == merged.quantity(LineKey { item: group.item })
    and every other, _ in merged.by_key {
      if @terms.group_of(other) == group { not @is_ahead(key, other) }
    }
}

spec fn Sources.explains(self, reason: Reason, merged: Lines, key: LineKey) -> Bool {
  (in_saved, in_guest, quantity) =
    (@saved.quantity(key), @guest.quantity(key), merged.quantity(key))
  match reason {
    :kept => in_guest == 0 and quantity == in_saved
    :added => in_saved == 0 and quantity == in_guest
    :combined => in_saved > 0 and in_guest > 0 and quantity == @larger(key)
    :stays_removed => quantity == 0 and @was_removed_last(key)
    :limited => quantity < @larger(key) and @limit_is_used_up(merged, key)
    :item_gone => quantity == 0 and matches_its_item(merged, key)
    :fewer_items => 0 < quantity < @larger(key) and matches_its_item(merged, key)
    :does_not_fit => quantity == 0 and @terms.is_unfit(key)
    :replaced =>
      quantity < @larger(key) and not matches_its_item(merged, key) and @gave_way(merged, key)
  }
}

spec fn Merged.is_right_so_far(self, from: Sources, totals: Totals) -> Bool {
  (every key, _ in @lines.by_key { @reasons.has(key) and not from.was_removed_last(key) })
    and (every key, line in @lines.by_key { from.last_added(key) == line.added })
    and (every key, reason in @reasons {
      from.larger(key) > 0 and from.explains(reason, @lines, key)
    })
    and @serves_in_turn(from)
    and from.terms.are_kept_by(@lines)
    and totals.are_of(@lines, from.terms)
    and (every key, _ in @reasons {
      if key.parent is some(item) { @reasons.has(LineKey { item }) }
    })
    and (every product, limit in from.limits { @lines.total(product) <= limit })
}
