// The order in which things were added to carts and removed from them.
import sql { Row }

// A number from the database's one counter. A later action has a larger one, whichever device or
// server it came through, so no clocks are compared and two actions never tie.
pub type Tick = distinct Int
pub Tick is Row

// When something was last added, given when each cart that holds it added it.
pub fn later(saved: Tick?, guest: Tick?) -> Tick {
  match (saved, guest) {
    (some(a), some(b)) => max(a, b)
    (some(only), none) | (none, some(only)) => only
    (none, none) => panic("one of the carts holds it")
  }
}

pub fn stays_removed(added: Tick, removed: Tick?) -> Bool { removed is some(at) and at > added }
