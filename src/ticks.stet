// The order in which things were added to carts and removed from them.
import sql { Row }

// A number from the database's one counter. A later action has a larger one, whichever device or
// server it came through, so no clocks are compared and two actions never tie.
pub type Tick = distinct Int
pub Tick is Row

// When each cart that holds something last added it, and when it was last removed from either.
pub data History { saved: Tick?, guest: Tick?, removed: Tick? }
  where saved is not none or guest is not none

pub fn History.last_added(self) -> Tick {
  claim @saved == result or @guest == result
  claim if @saved is some(at) { at <= result }
  claim if @guest is some(at) { at <= result }

  match (@saved, @guest) {
    (some(a), some(b)) => max(a, b)
    (some(only), none) | (none, some(only)) => only
    (none, none) => panic("one of the carts holds it")
  }
}

pub fn History.stays_removed(self) -> Bool {
  claim result == @was_removed_last()

  @removed is some(at) and at > @last_added()
}

pub spec fn History.was_removed_last(self) -> Bool {
  @removed is some(at)
    and (if @saved is some(added) { added < at })
    and (if @guest is some(added) { added < at })
}
