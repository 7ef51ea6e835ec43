// How two carts' totals compare, whether they count a product's lines or a group's.
import ../lines { Line, LineKey, Lines }

pub spec fn total(lines: Lines, counts: fn(LineKey) -> Bool) -> Int {
  lines.by_key.entry_list().sum(entry => share(entry, counts))
}

// If one cart has no more of any line that counts, the totals differ by at least as much as `key`.
pub proof fn differ_as_much(less: Lines, more: Lines, counts: fn(LineKey) -> Bool, key: LineKey) {
  require every other, line in less.by_key {
    if counts(other) { line.quantity <= more.quantity(other) }
  }

  claim total(more, counts) - total(less, counts)
    >= if counts(key) { more.quantity(key) - less.quantity(key) } else { 0 }

  entries_differ_as_much(less.by_key.entry_list(), more.by_key.entry_list(), counts, key)
}

pub proof fn differ_in_one(a: Lines, b: Lines, counts: fn(LineKey) -> Bool, key: LineKey) {
  require every other: LineKey { other == key or a.quantity(other) == b.quantity(other) }

  claim total(a, counts) - total(b, counts)
    == if counts(key) { a.quantity(key) - b.quantity(key) } else { 0 }

  map_sum_without(a.by_key.entry_list(), key, entry => share(entry, counts))
  map_sum_without(b.by_key.entry_list(), key, entry => share(entry, counts))
  rest_of_a = map_without_key(a.by_key.entry_list(), key)
  rest_of_b = map_without_key(b.by_key.entry_list(), key)
  prove every other: LineKey { units_in(rest_of_a, other) == units_in(rest_of_b, other) } by {
    map_get_without(a.by_key, key, other)
    map_get_without(b.by_key, key, other)
  }

  entries_differ_as_much(rest_of_a, rest_of_b, counts, key)
  entries_differ_as_much(rest_of_b, rest_of_a, counts, key)
}

pub proof fn only_one_counts(lines: Lines, counts: fn(LineKey) -> Bool, key: LineKey) {
  require every other, _ in lines.by_key {
    if counts(other) { other == key }
  }

  claim total(lines, counts) == if counts(key) { lines.quantity(key) } else { 0 }
}

type Entry = MapEntry<LineKey, Line>

spec fn units_in(entries: [Entry], key: LineKey) -> Int { map_get(entries, key)?.quantity else 0 }

spec fn share(entry: Entry, counts: fn(LineKey) -> Bool) -> Int {
  if counts(entry.key) { Int(entry.value.quantity) } else { 0 }
}

proof fn entries_differ_as_much(
  less: [Entry],
  more: [Entry],
  counts: fn(LineKey) -> Bool,
  key: LineKey,
) {
  require less.all_distinct(entry => entry.key), more.all_distinct(entry => entry.key)
  require every entry in less { share(entry, counts) <= units_in(more, entry.key) }

  claim more.sum(entry => share(entry, counts)) - less.sum(entry => share(entry, counts))
    >= if counts(key) { units_in(more, key) - units_in(less, key) } else { 0 }

  if less.last() is some(last) {
    rest = map_without_key(more, last.key)
    map_sum_without(more, last.key, entry => share(entry, counts))
    prove every other: LineKey {
      units_in(rest, other) == if other == last.key { 0 } else { units_in(more, other) }
    }

    prove units_in(less, key)
      == if key == last.key {
        Int(last.value.quantity)
      } else {
        units_in(less[..less.size - 1], key)
      }

    entries_differ_as_much(less[..less.size - 1], rest, counts, key)
  }
}
