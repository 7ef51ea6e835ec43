// Sorts addresses into groups of duplicates.
//
// Matching isn't transitive (outlines.stet). So a group never changes its spelling, and an address
// joins it only by matching that spelling, not another member's.
import ./addresses { Entered }
import ./outlines { Outline }

// `shown` has the first member's spelling, and the latest of the members' times.
pub type Group { pub readonly shown: Entered, pub readonly members: List<Entered> }
  claim @members.size >= 1 and @shown.is_spelled_as(@members[0])
  claim every member in @members { @shown.stands_for(member) }
  claim any member in @members { member.added == @shown.added }

pub type Groups { pub readonly all: List<Group> }
  claim every i, group in @all {
    every j, other in @all { i == j or not group.shown.matches(other.shown) }
  }

// The spellings that match the fewest others go in first. Of two that match as many, the one that's
// earlier in `entries` is shown.
pub fn Groups.new(entries: [Entered]) -> Groups {
  claim every entry: Entered { result.has(entry) == entry.is_in(entries) }

  // "S.P.A.R.K." can't bring "S. Park" and "Spark" into one group.
  claim every group in result.all {
    every member in group.members {
      is_ambiguous(member, entries) or group.members.all(other => other.matches(member))
    }
  }

  ordered = entries.sorted_by(entry => count_matches(entry.outline, entries))
  var groups = Groups { all: [] }
  for at, entry in ordered {
    invariant every done: Entered { groups.has(done) == done.is_in(ordered[..at]) }
    invariant every group in groups.all { group.shows_its_plainest(entries) }

    prove every group in groups.all { group.members[0].is_in(ordered[..at]) }

    groups.add(entry)
  }

  prove every group in groups.all {
    every member in group.members {
      is_ambiguous(member, entries) or group.members.all(other => other.matches(member))
    }
  } by {
    prove every one in group.members { groups.has(one) }
    only_the_ambiguous_differ(group, entries)
  }

  groups
}

fn count_matches(outline: Outline, entries: [Entered]) -> Int {
  entries.count(other => other.outline.matches(outline))
}

// If the entry matches several groups, it joins the one that was entered last.
pub fn Groups.add(edit self, entry: Entered) {
  claim every other: Entered {
    @has(other) == (identical(other, entry) or (old self).has(other))
  }

  latest = @all.find_max_by(group => (group.shown.matches(entry), group.shown.added))
  if latest is some(at) and @all[at].shown.matches(entry) {
    @all[at].join(entry)
  } else {
    @all.push(Group { shown: entry, members: [entry] })
  }
}

fn Group.join(edit self, entry: Entered) {
  proved require @shown.matches(entry)

  @shown.added = max(@shown.added, entry.added)
  @members.push(entry)
}

pub inline fn Groups.filter(self, keep: pure fn(Entered) -> Bool) -> Groups {
  Groups { all: @all.filter(group => keep(group.shown)) }
}

pub fn Groups.members(self) -> List<Entered> {
  claim every entry: Entered { entry.is_in(result) == @has(entry) }

  var found = List<Entered>()
  for group in @all { found.extend(group.members) }

  found
}

// In the order that they were last entered.
pub fn Groups.shown(self) -> List<Entered> {
  claim every group in @all { group.shown.is_in(result) }
  claim every entry: Entered {
    if @has(entry) {
      any kept in result { kept.stands_for(entry) }
    }
  }

  claim has_none(result)

  @all.map(group => copy group.shown).sorted_by(entry => entry.added)
}

// Returns each address once, as it was last spelled.
pub fn fold(entries: [Entered]) -> List<Entered> {
  // No address is lost, and nor is the time when it was last entered.
  claim every entry in entries {
    any kept in result { kept.stands_for(entry) }
  }

  claim every kept in result { kept.comes_from(entries) }
  claim has_none(result)

  groups = Groups(entries.sorted_by(entry => entry.added).reversed())
  prove every entry: Entered { groups.has(entry) == entry.is_in(entries) }
  proof nothing_is_made_up(groups, entries)
  groups.shown()
}

// ## The terms of the claims, and their lemmas

pub spec fn Groups.has(self, entry: Entered) -> Bool {
  any group in @all { entry.is_in(group.members) }
}

pub spec fn has_none(entries: [Entered]) -> Bool {
  every i, entry in entries {
    every j, other in entries { i == j or not entry.matches(other) }
  }
}

// It fits two addresses that aren't duplicates of each other.
pub spec fn is_ambiguous(entry: Entered, entries: [Entered]) -> Bool {
  any one in entries {
    any other in entries {
      one.matches(entry) and other.matches(entry) and not one.matches(other)
    }
  }
}

pub spec fn Group.is_made_of(self, entries: [Entered]) -> Bool {
  every member in @members { member.is_in(entries) }
}

pub proof fn nothing_is_made_up(groups: Groups, entries: [Entered]) {
  require every entry: Entered {
    if groups.has(entry) { entry.is_in(entries) }
  }

  claim every group in groups.all {
    group.is_made_of(entries) and group.shown.comes_from(entries)
  }
}

spec fn Group.shows_its_plainest(self, entries: [Entered]) -> Bool {
  every member in @members {
    count_matches(@shown.outline, entries) <= count_matches(member.outline, entries)
  }
}

// Whatever matches a member that isn't ambiguous also matches the shown spelling. That one has no
// more matches than the member, so the two match just the same entries.
proof fn only_the_ambiguous_differ(group: Group, entries: [Entered]) {
  require group.shows_its_plainest(entries), every member in group.members { member.is_in(entries) }

  claim every member in group.members {
    is_ambiguous(member, entries) or group.members.all(other => other.matches(member))
  } by {
    matches_no_more(group.shown.outline, member.outline, entries)
  }
}

proof fn matches_no_more(wide: Outline, narrow: Outline, entries: [Entered]) {
  claim if every entry in entries {
    if entry.outline.matches(narrow) { entry.outline.matches(wide) }
  } {
    count_matches(narrow, entries) < count_matches(wide, entries)
      or every entry in entries { entry.outline.matches(wide) == entry.outline.matches(narrow) }
  }
}
