// Merges two carts' addresses, and says what became of each.
import ./addresses { AddressKey, Entered }
import ./outlines { Outline }
import ./ticks { History, Tick }
import ./duplicates

// Duplicates have the same key here, however they're spelled.
pub data Sources {
  saved: Map<AddressKey, Entered>,
  guest: Map<AddressKey, Entered>,
  removed: Map<AddressKey, Tick>,
}

// Gives each of the guest's addresses the key of its duplicate in the saved cart, and finds when
// each address was last removed. Neither cart has duplicates of its own.
pub fn pair_up(saved: [Entered], guest: [Entered], removals: [(Outline, Tick)]) -> Sources {
  guests = guest.map(entered => (copy entered.outline, copy entered))
  var from = Sources {
    saved: Map.of(
      duplicates.fold(saved.map(entered => respell_if_ambiguous(entered, guests))),
      entered => (entered.address.key(), copy entered),
    ),
    guest: Map(),
    removed: Map(),
  }

  saved_outlines = from.saved.map((key, entered) => (copy entered.outline, copy key))
  var spellings = Map<AddressKey, List<Outline>>()
  for (outline, key) in saved_outlines { spellings[key] = [outline] }
  for (outline, entered) in guests {
    duplicate = saved_outlines.last_where(((other, _)) => other.matches(outline))
    key = if duplicate is some((_, saved_key)) { copy saved_key } else { entered.address.key() }
    from.guest[key] = entered
    spellings.get_or_insert(key, []).push(outline)
  }

  // A removal has to match both carts' spellings, or one of "Spark" could reach "S. Park".
  for key, both in spellings {
    matching = removals.filter(((removed, _)) => both.all(outline => outline.matches(removed)))
    if matching.map(((_, at)) => at).max() is some(last) { from.removed[key] = last }
  }

  from
}

// A saved "S.P.A.R.K." mustn't swallow both "S. Park" and "Spark", so it's taken for the later one.
fn respell_if_ambiguous(saved: Entered, guests: [(Outline, Entered)]) -> Entered {
  outline = saved.outline
  [_, .., (_, last)] = guests.filter(((other, _)) => other.matches(outline)) else return saved
  Entered(last.address, saved.added)
}

pub type Reason = kept | added | combined | stays_removed

pub data Merged { addresses: Map<AddressKey, Entered>, reasons: Map<AddressKey, Reason> }

pub fn merge(from: Sources) -> Merged {
  // An address of either cart is kept, unless it was removed.
  claim every key: AddressKey {
    result.addresses.has(key)
      == ((from.saved.has(key) or from.guest.has(key)) and not from.history(key).was_removed_last())
  }

  var merged = Merged { addresses: Map(), reasons: Map() }
  keys = from.saved.keys() + from.guest.keys().filter(key => not from.saved.has(key))
  for at, key in keys {
    invariant every done: AddressKey {
      merged.addresses.has(done)
        == (keys[..at].has(done) and not from.history(done).was_removed_last())
    }

    history = from.history(key)
    merged.reasons[key] = reason_for(history)
    if not history.stays_removed() {
      merged.addresses[key] = Entered(from.spelling(key), history.last_added())
    }
  }

  merged
}

// Of two duplicates, the saved cart's spelling is kept.
pub fn Sources.spelling(self, key: AddressKey) -> addresses.Address {
  (@saved.get(key) else @guest[key]).address
}

fn Sources.history(self, key: AddressKey) -> History {
  History {
    saved: @saved.get(key)?.added,
    guest: @guest.get(key)?.added,
    removed: @removed.get(key),
  }
}

fn reason_for(history: History) -> Reason {
  if history.stays_removed() { return :stays_removed }
  if history.guest is none { return :kept }
  if history.saved is none { :added } else { :combined }
}
