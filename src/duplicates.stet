// Sorts addresses into clusters of duplicates.
//
// Matching isn't transitive (outlines.stet). So a cluster never changes its spelling, and an
// address joins it only by matching that spelling, not another member's.
import ./addresses { Entered }
import ./outlines { Outline }

// `shown` has the first member's spelling, and the latest of the members' times.
pub type Cluster { pub readonly shown: Entered, pub readonly members: List<Entered> }
  claim @members.size >= 1 and @shown.is_spelled_as(@members[0])
  claim every member in @members { @shown.stands_for(member) }
  claim any member in @members { member.added == @shown.added }

pub type Clusters { pub readonly all: List<Cluster> }
  claim every i, cluster in @all {
    every j, other in @all { i == j or not cluster.shown.matches(other.shown) }
  }

// The spellings that match the fewest others go in first. Of two that match as many, the one that's
// earlier in `entries` is shown.
pub fn Clusters.new(entries: [Entered]) -> Clusters {
  claim every entry: Entered { result.has(entry) == entry.is_in(entries) }

  // "S.P.A.R.K." can't bring "S. Park" and "Spark" into one cluster.
  claim every cluster in result.all {
    every member in cluster.members {
      is_ambiguous(member, entries) or cluster.members.all(other => other.matches(member))
    }
  }

  ordered = entries.sorted_by(entry => count_matches(entry.outline, entries))
  var clusters = Clusters { all: [] }
  for at, entry in ordered {
    invariant every done: Entered { clusters.has(done) == done.is_in(ordered[..at]) }
    invariant every cluster in clusters.all { cluster.shows_its_plainest(entries) }

    prove every cluster in clusters.all { cluster.members[0].is_in(ordered[..at]) }

    clusters.add(entry)
  }

  prove every cluster in clusters.all {
    every member in cluster.members {
      is_ambiguous(member, entries) or cluster.members.all(other => other.matches(member))
    }
  } by {
    prove every one in cluster.members { clusters.has(one) }
    only_the_ambiguous_differ(cluster, entries)
  }

  clusters
}

fn count_matches(outline: Outline, entries: [Entered]) -> Int {
  entries.count(other => other.outline.matches(outline))
}

// If the entry matches several clusters, it joins the one that was entered last.
pub fn Clusters.add(edit self, entry: Entered) {
  claim every other: Entered {
    @has(other) == (identical(other, entry) or (old self).has(other))
  }

  latest = @all.find_max_by(cluster => (cluster.shown.matches(entry), cluster.shown.added))
  if latest is some(at) and @all[at].shown.matches(entry) {
    @all[at].join(entry)
  } else {
    @all.push(Cluster { shown: entry, members: [entry] })
  }
}

fn Cluster.join(edit self, entry: Entered) {
  proved require @shown.matches(entry)

  @shown.added = max(@shown.added, entry.added)
  @members.push(entry)
}

pub inline fn Clusters.filter(self, keep: pure fn(Entered) -> Bool) -> Clusters {
  Clusters { all: @all.filter(cluster => keep(cluster.shown)) }
}

pub fn Clusters.members(self) -> List<Entered> {
  claim every entry: Entered { entry.is_in(result) == @has(entry) }

  var found = List<Entered>()
  for cluster in @all { found.extend(cluster.members) }

  found
}

// In the order that they were last entered.
pub fn Clusters.shown(self) -> List<Entered> {
  claim every cluster in @all { cluster.shown.is_in(result) }
  claim every entry: Entered {
    if @has(entry) {
      any kept in result { kept.stands_for(entry) }
    }
  }

  claim has_none(result)

  @all.map(cluster => copy cluster.shown).sorted_by(entry => entry.added)
}

// Returns each address once, as it was last spelled.
pub fn fold(entries: [Entered]) -> List<Entered> {
  // No address is lost, and nor is the time when it was last entered.
  claim every entry in entries {
    any kept in result { kept.stands_for(entry) }
  }

  claim every kept in result { kept.comes_from(entries) }
  claim has_none(result)

  clusters = Clusters(entries.sorted_by(entry => entry.added).reversed())
  prove every entry: Entered { clusters.has(entry) == entry.is_in(entries) }
  proof nothing_is_made_up(clusters, entries)
  clusters.shown()
}

// ## The terms of the claims, and their lemmas

pub spec fn Clusters.has(self, entry: Entered) -> Bool {
  any cluster in @all { entry.is_in(cluster.members) }
}

pub spec fn has_none(entries: [Entered]) -> Bool {
  every i, entry in entries {
    every j, other in entries { i == j or not entry.matches(other) }
  }
}

// It fits two addresses that aren't duplicates of each other.
pub spec fn is_ambiguous(entry: Entered, entries: [Entered]) -> Bool {
  any one in entries {
    any other in entries {
      one.matches(entry) and other.matches(entry) and not one.matches(other)
    }
  }
}

pub spec fn Cluster.is_made_of(self, entries: [Entered]) -> Bool {
  every member in @members { member.is_in(entries) }
}

pub proof fn nothing_is_made_up(clusters: Clusters, entries: [Entered]) {
  require every entry: Entered {
    if clusters.has(entry) { entry.is_in(entries) }
  }

  claim every cluster in clusters.all {
    cluster.is_made_of(entries) and cluster.shown.comes_from(entries)
  }
}

spec fn Cluster.shows_its_plainest(self, entries: [Entered]) -> Bool {
  every member in @members {
    count_matches(@shown.outline, entries) <= count_matches(member.outline, entries)
  }
}

// Whatever matches a member that isn't ambiguous also matches the shown spelling. That one has no
// more matches than the member, so the two match just the same entries.
proof fn only_the_ambiguous_differ(cluster: Cluster, entries: [Entered]) {
  require cluster.shows_its_plainest(entries),
    every member in cluster.members { member.is_in(entries) }

  claim every member in cluster.members {
    is_ambiguous(member, entries) or cluster.members.all(other => other.matches(member))
  } by {
    matches_no_more(cluster.shown.outline, member.outline, entries)
  }
}

proof fn matches_no_more(wide: Outline, narrow: Outline, entries: [Entered]) {
  claim if every entry in entries {
    if entry.outline.matches(narrow) { entry.outline.matches(wide) }
  } {
    count_matches(narrow, entries) < count_matches(wide, entries)
      or every entry in entries { entry.outline.matches(wide) == entry.outline.matches(narrow) }
  }
}
