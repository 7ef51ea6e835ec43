// Why a second merge gives the first one's lines. Suppose that they agree on every line that's
// ahead of this one. If one merge gave it less, its limit or its group would be used up there by
// lines that are ahead of it, so the other merge would have no room for more.
part of line_merge

import ./sums

spec fn Merged.is_merge_of(self, from: Sources) -> Bool {
  (every key, line in @lines.by_key {
    from.last_added(key) == line.added and not from.was_removed_last(key)
  })
    and (every key: LineKey { @lines.quantity(key) <= from.larger(key) })
    and (every key: LineKey {
      if from.larger(key) > 0 {
        @reasons.get(key) is some(reason) and from.explains(reason, @lines, key)
      }
    })
    and @serves_in_turn(from)
    and from.terms.are_kept_by(@lines)
    and (every product, limit in from.limits { @lines.total(product) <= limit })
}

spec fn are_two_merges(from: Sources, once: Merged, twice: Merged) -> Bool {
  from.has_no_ties()
    and once.is_merge_of(from)
    and twice.is_merge_of(Sources { ..from, saved: once.lines })
}

proof fn both_are_the_same(from: Sources, once: Merged, twice: Merged) {
  require are_two_merges(from, once, twice)

  claim twice.lines == once.lines

  prove every key: LineKey { twice.lines.quantity(key) == once.lines.quantity(key) } by {
    line_is_the_same(from, once, twice, key)
  }
}

// This is smaller for a line that's ahead.
spec fn Sources.rank(self, key: LineKey) -> Int {
  (if key.parent is none { 0 } else { 1 << 65 })
    + (1 << 63)
    - if @last_added(key) is some(at) { Int(at) } else { 0 }
}

proof fn line_is_the_same(from: Sources, once: Merged, twice: Merged, key: LineKey) {
  require are_two_merges(from, once, twice)
  decreases from.rank(key)

  claim twice.lines.quantity(key) == once.lines.quantity(key)

  prove every other: LineKey {
    if from.is_ahead(other, key) { twice.lines.quantity(other) == once.lines.quantity(other) }
  } by {
    line_is_the_same(from, once, twice, other)
  }

  again = Sources { ..from, saved: once.lines }
  if twice.lines.quantity(key) < once.lines.quantity(key) {
    prove every other, _ in twice.lines.by_key {
      if other != key and not again.is_ahead(key, other) { from.is_ahead(other, key) }
    }

    has_no_room_for_more(again, twice, once.lines, key)
  } else if once.lines.quantity(key) < twice.lines.quantity(key) {
    prove not from.was_removed_last(key)
    prove every other, _ in once.lines.by_key {
      if other != key and not from.is_ahead(key, other) { from.is_ahead(other, key) }
    }

    has_no_room_for_more(from, once, twice.lines, key)
  }
}

// No cart that keeps the rules has more of a line, unless it has less of one that isn't behind it.
proof fn has_no_room_for_more(from: Sources, merged: Merged, rival: Lines, key: LineKey) {
  require merged.is_merge_of(from), from.terms.are_kept_by(rival)
  require every product, limit in from.limits { rival.total(product) <= limit }
  require rival.quantity(key) <= from.larger(key), not from.was_removed_last(key)
  require if key.parent is some(item) {
    rival.quantity(LineKey { item }) == merged.lines.quantity(LineKey { item })
  }

  require every other, line in merged.lines.by_key {
    if not from.is_ahead(key, other) { line.quantity <= rival.quantity(other) }
  }

  claim rival.quantity(key) <= merged.lines.quantity(key)

  if merged.reasons.get(key) == :limited {
    sums.differ_as_much(merged.lines, rival, other => other.item.product == key.item.product, key)
  } else if from.larger(key) > 0
      and merged.reasons.get(key) == :replaced
      and from.terms.group_of(key) is some(group) {
    sums.differ_as_much(merged.lines, rival, other => from.terms.group_of(other) == group, key)
  }
}
