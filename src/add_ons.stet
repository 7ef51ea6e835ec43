// Which add-ons are alternatives, and which items they fit. Merchandisers can change both at any
// time, so a cart may hold lines that no longer keep to them.
import ./lines { Item, LineKey, Lines }
import ./products { Categories, Code }

// Each of these is by product.
pub data Terms {
  categories: Map<Text, Code> = Map(),
  groups: Map<Text, Text> = Map(),
  fits: Map<Text, Categories> = Map(),
}

// An add-on that lists no categories fits any item. An item's own line is never unfit.
pub fn Terms.is_unfit(self, key: LineKey) -> Bool {
  item = key.parent else return false
  wanted = @fits.get(key.item.product) else return false
  not (@categories.get(item.product) is some(category) and wanted.has(category))
}

// The add-ons of one group on one item's line.
pub data Group { item: Item, name: Text }

pub fn Terms.group_of(self, key: LineKey) -> Group? {
  name = try @groups.get(key.item.product)
  Group { item: try key.parent, name }
}

pub fn Terms.are_alternatives(self, key: LineKey, other: LineKey) -> Bool {
  @group_of(key) is some(group) and @group_of(other) == group
}

// Each group's units in a cart. They're counted once, since a group may have hundreds of lines.
pub data Totals { by_group: Map<Group, Int> = Map() }

pub fn Terms.totals(self, lines: Lines) -> Totals {
  claim result.are_of(lines, self)

  var totals = Totals {}
  for key, line in lines.by_key {
    if @group_of(key) is some(group) { totals.add(group, line.quantity) }
  }

  totals
}

pub fn Totals.of(self, group: Group) -> Int { @by_group.get(group) else 0 }

pub fn Totals.add(edit self, group: Group, units: Int) {
  @by_group.get_or_insert(group, 0) += units
}

// How many of the item's units have no add-on of this group. It's negative if the group outnumbers
// the item.
pub fn Totals.room(self, lines: Lines, group: Group) -> Int {
  lines.quantity(LineKey { item: group.item }) - @of(group)
}

pub fn Terms.is_over_group(self, lines: Lines, totals: Totals, key: LineKey) -> Bool {
  @group_of(key) is some(group) and totals.room(lines, group) < 0
}

// Returns each group's line that was added last.
pub fn Terms.latest_lines(self, lines: Lines) -> Map<Group, LineKey> {
  var latest = Map<Group, LineKey>()
  for key, line in lines.by_key {
    group = @group_of(key) else continue
    if latest.get(group) is some(other) and lines.by_key[other].added > line.added { continue }
    latest[group] = key
  }

  latest
}

// ## The terms of the claims

// Every add-on fits its item, and no group outnumbers its item.
pub spec fn Terms.are_kept_by(self, lines: Lines) -> Bool {
  (every key, _ in lines.by_key { not @is_unfit(key) }) and every group: Group {
    @total(lines, group) <= lines.quantity(LineKey { item: group.item })
  }
}

// A group's units, over all sellers and personalizations.
pub spec fn Terms.total(self, lines: Lines, group: Group) -> Int {
  lines.by_key.entry_list()
    .sum(entry => if @group_of(entry.key) == group { Int(entry.value.quantity) } else { 0 })
}

pub spec fn Totals.are_of(self, lines: Lines, terms: Terms) -> Bool {
  every group: Group { @of(group) == terms.total(lines, group) }
}
