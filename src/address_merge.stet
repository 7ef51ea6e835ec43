// Merges two carts' addresses, and says what became of each.
import ./addresses { AddressKey, Entered }
import ./ticks { History, Tick }

pub data Sources {
  saved: Map<AddressKey, Entered>,
  guest: Map<AddressKey, Entered>,
  removed: Map<AddressKey, Tick>,
}

pub type Reason = kept | added | combined | stays_removed

pub data Merged { addresses: Map<AddressKey, Entered>, reasons: Map<AddressKey, Reason> }

pub fn merge(from: Sources) -> Merged {
  // An address of either cart is kept, unless it was removed.
  claim every key: AddressKey {
    result.addresses.has(key)
      == ((from.saved.has(key) or from.guest.has(key)) and not from.history(key).was_removed_last())
  }

  var merged = Merged { addresses: Map(), reasons: Map() }
  keys = from.saved.keys() + from.guest.keys().filter(key => not from.saved.has(key))
  for at, key in keys {
    invariant every done: AddressKey {
      merged.addresses.has(done)
        == (keys[..at].has(done) and not from.history(done).was_removed_last())
    }

    history = from.history(key)
    merged.reasons[key] = reason_for(history)
    if not history.stays_removed() {
      merged.addresses[key] = Entered { address: from.spelling(key), added: history.last_added() }
    }
  }

  merged
}

// Of two duplicates, the saved cart's spelling is kept.
pub fn Sources.spelling(self, key: AddressKey) -> addresses.Address {
  (@saved.get(key) else @guest[key]).address
}

fn Sources.history(self, key: AddressKey) -> History {
  History {
    saved: @saved.get(key)?.added,
    guest: @guest.get(key)?.added,
    removed: @removed.get(key),
  }
}

fn reason_for(history: History) -> Reason {
  if history.stays_removed() { return :stays_removed }
  if history.guest is none { return :kept }
  if history.saved is none { :added } else { :combined }
}
