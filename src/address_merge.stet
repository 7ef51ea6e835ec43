// Merges two carts' addresses, and says what became of each.
import ./addresses { Entered }
import ./duplicates { Cluster, Clusters }
import ./outlines { Outline }
import ./ticks { Tick }

pub data Sources { saved: List<Entered>, guest: List<Entered>, removed: List<(Outline, Tick)> }

pub type Reason = kept | added | combined | stays_removed

// What became of `members`, which are the carts' entries for the address that's `shown`.
pub data Outcome { reason: Reason, shown: Entered, members: List<Entered> }

pub data Merged { addresses: List<Entered>, outcomes: List<Outcome> }

pub fn merge(from: Sources) -> Merged {
  // An address of either cart is kept, with its time of entering, unless it was removed.
  claim every entry in from.entries() {
    from.was_removed_last(entry) or any kept in result.addresses { kept.stands_for(entry) }
  }

  // Each one that's kept was entered in one of the carts, and no removal since then matches it.
  claim every kept in result.addresses {
    kept.comes_from(from.entries()) and not from.was_removed_last(kept)
  }

  claim duplicates.has_none(result.addresses)

  // Every address of either cart has a reason, and it's a true one.
  claim every entry in from.entries() {
    any outcome in result.outcomes { entry.is_in(outcome.members) }
  }

  claim every outcome in result.outcomes { from.explains(outcome, result.addresses) }

  // The saved cart's come first, so that its spellings are shown.
  paired = Clusters(from.saved + from.guest)
  left = from.survivors(paired)
  proof duplicates.nothing_is_made_up(left, from.entries())
  Merged { addresses: left.shown(), outcomes: from.outcomes(paired, left) }
}

fn Sources.survivors(self, paired: Clusters) -> Clusters {
  claim every cluster in result.all { not @was_removed_last(cluster.shown) }
  claim every entry: Entered {
    if result.has(entry) { paired.has(entry) }
  }

  claim @spares_all_it_should(paired, result)

  var kept = paired.filter(shown => not @stays_removed(shown))

  // A removal of "Spark" takes "S.P.A.R.K.", but not the "S. Park" that was paired with it.
  spared = paired
    .filter(shown => @stays_removed(shown))
    .members()
    .filter(member => not @stays_removed(member))
  prove every entry in spared { paired.has(entry) }
  prove every cluster in paired.all {
    every member in cluster.members {
      if @was_removed_last(cluster.shown) { @was_removed_last(member) or member.is_in(spared) }
    }
  }

  for at, entry in spared {
    invariant every cluster in kept.all { not @was_removed_last(cluster.shown) }
    invariant every held: Entered {
      if kept.has(held) { paired.has(held) }
    }

    invariant every cluster in paired.all {
      every member in cluster.members { kept.has(member) or @was_removed_last(cluster.shown) }
    }

    invariant every done in spared[..at] { kept.has(done) }

    kept.add(entry)
  }

  kept
}

fn Sources.stays_removed(self, entry: Entered) -> Bool {
  claim result == @was_removed_last(entry)

  @removed.any(((outline, at)) => at > entry.added and outline.matches(entry.outline))
}

fn Sources.outcomes(self, paired: Clusters, left: Clusters) -> List<Outcome> {
  proved require every cluster in paired.all { cluster.is_made_of(@entries()) }
  proved require every cluster in left.all { cluster.is_made_of(@entries()) }
  proved require @spares_all_it_should(paired, left)

  claim every entry: Entered {
    if paired.has(entry) {
      any outcome in result { entry.is_in(outcome.members) }
    }
  }

  claim every outcome in result { @explains(outcome, left.shown()) }

  staying = left.all.map(cluster => @kept_outcome(cluster))
  gone = paired.all.filter(cluster => @stays_removed(cluster.shown))
  going = gone.map(cluster => @removed_outcome(cluster))
  prove every outcome in staying { @explains(outcome, left.shown()) }
  prove every outcome in going { @explains(outcome, left.shown()) }
  prove every entry: Entered {
    if left.has(entry) {
      any outcome in staying { entry.is_in(outcome.members) }
    }
  }

  prove every at, cluster in gone {
    every member in cluster.members {
      if @was_removed_last(member) { member.is_in(going[at].members) }
    }
  }

  prove every entry: Entered {
    if paired.has(entry) and not left.has(entry) {
      any outcome in going { entry.is_in(outcome.members) }
    }
  }

  staying + going
}

fn Sources.kept_outcome(self, cluster: Cluster) -> Outcome {
  reason: Reason = match cluster.members {
    [only] => if @saved.has(only) { :kept } else { :added }
    else => :combined
  }

  Outcome { reason, shown: cluster.shown, members: cluster.members }
}

fn Sources.removed_outcome(self, cluster: Cluster) -> Outcome {
  claim result.reason is :stays_removed and identical(result.shown, cluster.shown)
  claim every member in result.members {
    member.is_in(cluster.members) and @was_removed_last(member)
  }

  claim every member in cluster.members {
    if @was_removed_last(member) { member.is_in(result.members) }
  }

  members = cluster.members.filter(member => @stays_removed(member))
  Outcome { reason: :stays_removed, shown: cluster.shown, members }
}

// ## The terms of the claims

spec fn Sources.entries(self) -> [Entered] { @saved + @guest }

spec fn Sources.was_removed_last(self, entry: Entered) -> Bool {
  any removal in @removed { entry.outline.matches(removal.0) and entry.added < removal.1 }
}

spec fn Sources.explains(self, outcome: Outcome, merged: [Entered]) -> Bool {
  Outcome { reason, shown, members } = outcome
  members.all(member => member.is_in(@entries()) and shown.stands_for(member)) and match reason {
    :kept =>
      members.size == 1 and shown.is_in(members) and @saved.has(shown) and shown.is_in(merged)
    :added =>
      members.size == 1 and shown.is_in(members) and shown.is_in(@guest) and shown.is_in(merged)
    :combined => members.size >= 2 and shown.is_in(merged)
    :stays_removed => @was_removed_last(shown) and members.all(member => @was_removed_last(member))
  }
}

spec fn Sources.spares_all_it_should(self, paired: Clusters, left: Clusters) -> Bool {
  every cluster in paired.all {
    every member in cluster.members {
      left.has(member) or (@was_removed_last(member) and @was_removed_last(cluster.shown))
    }
  }
}
