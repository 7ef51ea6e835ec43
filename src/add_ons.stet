// Which add-ons are alternatives, and which items they fit. Merchandisers can change both at any
// time, so a cart may hold lines that no longer keep to them.
import ./lines { Item, LineKey, Lines }
import ./products { Categories, Code }
import ./proofs/sums

// Each of these is by product.
pub data Terms {
  categories: Map<Text, Code> = Map(),
  groups: Map<Text, Text> = Map(),
  fits: Map<Text, Categories> = Map(),
}

// An add-on that lists no categories fits any item. An item's own line is never unfit.
pub fn Terms.is_unfit(self, key: LineKey) -> Bool {
  claim result
    == (key.parent is some(on)
      and @fits.get(key.item.product) is some(listed)
      and every category in listed { @categories.get(on.product) != category })

  item = key.parent else return false
  wanted = @fits.get(key.item.product) else return false
  not (@categories.get(item.product) is some(category) and wanted.has(category))
}

// The add-ons of one group on one item's line.
pub data Group { item: Item, name: Text }

pub fn Terms.group_of(self, key: LineKey) -> Group? {
  claim every group: Group {
    (result == group) == (key.parent == group.item and @groups.get(key.item.product) == group.name)
  }

  name = try @groups.get(key.item.product)
  Group { item: try key.parent, name }
}

pub fn Terms.are_alternatives(self, key: LineKey, other: LineKey) -> Bool {
  @group_of(key) is some(group) and @group_of(other) == group
}

// Each group's units in a cart. They're counted once, since a group may have hundreds of lines.
pub data Totals { by_group: Map<Group, Int> = Map() }

pub fn Terms.totals(self, lines: Lines) -> Totals {
  claim result.are_of(lines, self)

  var totals = Totals {}
  for key, line in lines.by_key {
    invariant every group: Group {
      totals.of(group) + _rest.entry_list()
          .sum(entry => if @group_of(entry.key) == group { Int(entry.value.quantity) } else { 0 })
        == @total(lines, group)
    }

    if @group_of(key) is some(group) { totals.add(group, line.quantity) }
  }

  totals
}

pub fn Totals.of(self, group: Group) -> Int { @by_group.get(group) else 0 }

pub fn Totals.add(edit self, group: Group, units: Int) {
  @by_group.get_or_insert(group, 0) += units
}

// How many of the item's units have no add-on of this group. It's negative if the group outnumbers
// the item.
pub fn Totals.room(self, lines: Lines, group: Group) -> Int {
  lines.quantity(LineKey { item: group.item }) - @of(group)
}

pub fn Terms.is_over_group(self, lines: Lines, totals: Totals, key: LineKey) -> Bool {
  @group_of(key) is some(group) and totals.room(lines, group) < 0
}

// Cuts some of a cart's add-ons, the earliest added first, while their groups outnumber their
// items.
pub fn Terms.cut(self, edit lines: Lines, keys: [LineKey]) {
  require every key in keys { lines.by_key.has(key) }

  claim @is_cut_from(lines, old lines, keys)
  claim every key in keys { @is_settled(lines, key) }

  var totals = @totals(lines)
  in_order = keys.sorted_by(key => lines.by_key[key].added)
  for at, key in in_order {
    invariant totals.are_of(lines, self)
    invariant @is_cut_from(lines, old lines, keys)
    invariant every done in in_order[..at] { @is_settled(lines, done) }

    group = @group_of(key) else continue
    units = min(-totals.room(lines, group), lines.quantity(key))
    if units > 0 {
      // Whatever is left of this group was added no earlier.
      prove every other in keys { in_order[..at].has(other) or in_order[at..].has(other) }
      prove every other in keys {
        if @group_of(other) == group and lines.last_added(other) is some(added) {
          (old lines).last_added(key) is some(first) and added >= first
        }
      }

      spec was = lines
      lines.cut_add_on(key, units)
      totals.add(group, -units)
      prove every other: Group {
        @total(lines, other) == @total(was, other) - if other == group { units } else { 0 }
      } by {
        sums.differ_in_one(lines, was, any_key => @group_of(any_key) == other, key)
      }
    }
  }
}

// Returns each group's line that was added last.
pub fn Terms.latest_lines(self, lines: Lines) -> Map<Group, LineKey> {
  claim every group, key in result { @group_of(key) == group and @is_latest(lines, key) }

  var latest = Map<Group, LineKey>()
  for key, line in lines.by_key {
    invariant every group, found in latest { @group_of(found) == group and lines.by_key.has(found) }
    invariant every done, seen in lines.by_key {
      if not _rest.has(done) and @group_of(done) is some(group) {
        latest.get(group) is some(found)
          and lines.last_added(found) is some(added)
          and seen.added <= added
      }
    }

    group = @group_of(key) else continue
    if latest.get(group) is some(other) and lines.by_key[other].added > line.added { continue }
    latest[group] = key
  }

  latest
}

// ## The terms of the claims

// Every add-on fits its item, and no group outnumbers its item.
pub spec fn Terms.are_kept_by(self, lines: Lines) -> Bool {
  (every key, _ in lines.by_key { not @is_unfit(key) }) and every group: Group {
    @total(lines, group) <= lines.quantity(LineKey { item: group.item })
  }
}

// A group's units, over all sellers and personalizations.
pub spec fn Terms.total(self, lines: Lines, group: Group) -> Int {
  lines.by_key.entry_list()
    .sum(entry => if @group_of(entry.key) == group { Int(entry.value.quantity) } else { 0 })
}

pub spec fn Totals.are_of(self, lines: Lines, terms: Terms) -> Bool {
  every group: Group { @of(group) == terms.total(lines, group) }
}

// The cart has this line, and no alternative that was added after it.
pub spec fn Terms.is_latest(self, lines: Lines, key: LineKey) -> Bool {
  lines.last_added(key) is some(added) and every other, line in lines.by_key {
    if @are_alternatives(key, other) { line.added <= added }
  }
}

// The line has gone, or its group doesn't outnumber its item.
spec fn Terms.is_settled(self, lines: Lines, key: LineKey) -> Bool {
  if lines.by_key.has(key) and @group_of(key) is some(group) {
    @total(lines, group) <= lines.quantity(LineKey { item: group.item })
  }
}

// Only `keys` were cut, each no further than its group needed, and after those added before it.
spec fn Terms.is_cut_from(self, lines: Lines, uncut: Lines, keys: [LineKey]) -> Bool {
  (every key, line in lines.by_key {
    uncut.last_added(key) == line.added and line.quantity <= uncut.quantity(key)
  })
    and every key, line in uncut.by_key {
      if lines.quantity(key) < line.quantity {
        keys.has(key)
          and @group_of(key) is some(group)
          and @total(lines, group) >= lines.quantity(LineKey { item: group.item })
          and every other in keys {
            if @group_of(other) == group and lines.last_added(other) is some(added) {
              added >= line.added
            }
          }
      }
    }
}
