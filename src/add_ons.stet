// Which add-ons are alternatives, and which items they fit. Merchandisers can change both at any
// time, so a cart may hold lines that no longer keep to them.
import ./lines { Item, LineKey, Lines }
import ./products { Categories, Code }
import ./ticks { Tick }

// Each of these is by product.
pub data Terms {
  categories: Map<Text, Code> = Map(),
  groups: Map<Text, Text> = Map(),
  fits: Map<Text, Categories> = Map(),
}

// An add-on that lists no categories fits any item. An item's own line is never unfit.
pub fn Terms.is_unfit(self, key: LineKey) -> Bool {
  item = key.parent else return false
  wanted = @fits.get(key.item.product) else return false
  not (@categories.get(item.product) is some(category) and wanted.has(category))
}

// The add-ons of one group on one item's line.
pub data Group { item: Item, name: Text }

pub fn Terms.group_of(self, key: LineKey) -> Group? {
  Group { item: try key.parent, name: try @groups.get(key.item.product) }
}

pub fn Terms.is_in(self, key: LineKey, group: Group) -> Bool {
  claim result == (@group_of(key) == group)

  key.parent == group.item and @groups.get(key.item.product) == group.name
}

pub fn Terms.are_alternatives(self, key: LineKey, other: LineKey) -> Bool {
  @group_of(key) is some(group) and @is_in(other, group)
}

// How many of the item's units have no add-on of this group. It's negative if the group outnumbers
// the item.
pub fn Terms.room(self, lines: Lines, group: Group) -> Int {
  claim result == lines.quantity(LineKey { item: group.item }) - @total(lines, group)

  var units = 0
  for key, line in lines.by_key {
    if @is_in(key, group) { units += line.quantity }
  }

  lines.quantity(LineKey { item: group.item }) - units
}

pub fn Terms.is_over_group(self, lines: Lines, key: LineKey) -> Bool {
  @group_of(key) is some(group) and @room(lines, group) < 0
}

// Returns the line of `of`'s group that was added last.
pub fn Terms.latest_alternative(self, lines: Lines, of: LineKey) -> LineKey? {
  group = try @group_of(of)
  var found: (read LineKey, Tick)? = none
  for key, line in lines.by_key {
    if @is_in(key, group) and not (found is some((_, added)) and added > line.added) {
      found = (key, line.added)
    }
  }

  found.map(best => copy best.0)
}

// ## The terms of the claims

// Every add-on fits its item, and no group outnumbers its item.
pub spec fn Terms.are_kept_by(self, lines: Lines) -> Bool {
  (every key, _ in lines.by_key { not @is_unfit(key) }) and every group: Group {
    @total(lines, group) <= lines.quantity(LineKey { item: group.item })
  }
}

// A group's units, over all sellers and personalizations.
pub spec fn Terms.total(self, lines: Lines, group: Group) -> Int {
  lines.by_key.entry_list()
    .sum(entry => if @is_in(entry.key, group) { Int(entry.value.quantity) } else { 0 })
}
