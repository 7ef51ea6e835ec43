// Why a second merge gives the first one's lines. If a line's quantity differed, its product's
// limit would be used up, so another line would differ the opposite way. Each of the two would then
// have been served before the other.
part of line_merge

spec fn Merged.is_merge_of(self, from: Sources) -> Bool {
  @is_right_so_far(from)
    and (every key: LineKey {
      if from.larger(key) > 0 { @reasons.has(key) }
    })
}

spec fn are_two_merges(from: Sources, once: Merged, twice: Merged) -> Bool {
  from.has_no_ties()
    and once.is_merge_of(from)
    and twice.is_merge_of(Sources { ..from, saved: once.lines })
}

spec fn items_agree(once: Merged, twice: Merged) -> Bool {
  every key: LineKey {
    if key.parent is none { twice.lines.quantity(key) == once.lines.quantity(key) }
  }
}

proof fn both_are_the_same(from: Sources, once: Merged, twice: Merged) {
  require are_two_merges(from, once, twice)

  claim twice.lines == once.lines

  // Once the items agree, the same argument covers their add-ons.
  prove every key: LineKey {
    if key.parent is none { twice.lines.quantity(key) == once.lines.quantity(key) }
  } by {
    loses_nothing(from, once, twice, key)
    gains_nothing(from, once, twice, key)
  }
}

proof fn loses_nothing(from: Sources, once: Merged, twice: Merged, key: LineKey) {
  require are_two_merges(from, once, twice), key.parent is none or items_agree(once, twice)

  claim twice.lines.quantity(key) >= once.lines.quantity(key)

  if twice.lines.quantity(key) < once.lines.quantity(key) {
    prove twice.reasons.get(key) == :limited
    another_makes_up_for(twice.lines, once.lines, key)
  }
}

proof fn gains_nothing(from: Sources, once: Merged, twice: Merged, key: LineKey) {
  require are_two_merges(from, once, twice), key.parent is none or items_agree(once, twice)

  claim twice.lines.quantity(key) <= once.lines.quantity(key)

  if twice.lines.quantity(key) > once.lines.quantity(key) {
    prove once.reasons.get(key) == :limited
    another_makes_up_for(once.lines, twice.lines, key)
    prove every other, _ in once.lines.by_key {
      if other.item.product == key.item.product {
        twice.lines.quantity(other) >= once.lines.quantity(other)
      }
    } by {
      loses_nothing(from, once, twice, other)
    }
  }
}

// A cart that has less of one line, and no less of its product, has more of another line.
proof fn another_makes_up_for(full: Lines, rival: Lines, key: LineKey) {
  require full.quantity(key) < rival.quantity(key)
  require full.total(key.item.product) >= rival.total(key.item.product)

  claim any other, line in full.by_key {
    other.item.product == key.item.product and line.quantity > rival.quantity(other)
  }

  if is_within(full.by_key.entry_list(), rival.by_key.entry_list(), key.item.product) {
    totals_differ_as_much(full.by_key.entry_list(), rival.by_key.entry_list(), key)
  }
}

type Entry = MapEntry<LineKey, Line>

spec fn units_in(entries: [Entry], key: LineKey) -> Int { map_get(entries, key)?.quantity else 0 }

spec fn share(entry: Entry, product: Str) -> Int {
  if entry.key.item.product == product { Int(entry.value.quantity) } else { 0 }
}

spec fn is_within(less: [Entry], more: [Entry], product: Str) -> Bool {
  every entry in less { share(entry, product) <= units_in(more, entry.key) }
}

proof fn totals_differ_as_much(less: [Entry], more: [Entry], key: LineKey) {
  require less.all_distinct(entry => entry.key), more.all_distinct(entry => entry.key)
  require is_within(less, more, key.item.product)

  claim more.sum(entry => share(entry, key.item.product))
      - less.sum(entry => share(entry, key.item.product))
    >= units_in(more, key) - units_in(less, key)

  if less.last() is some(last) {
    rest = map_without_key(more, last.key)
    map_sum_without(more, last.key, entry => share(entry, key.item.product))
    prove every other: LineKey {
      units_in(rest, other) == if other == last.key { 0 } else { units_in(more, other) }
    }

    prove units_in(less, key)
      == if key == last.key {
        Int(last.value.quantity)
      } else {
        units_in(less[..less.size - 1], key)
      }

    totals_differ_as_much(less[..less.size - 1], rest, key)
  }
}
