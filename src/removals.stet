// Remembers what a shopper deliberately removed, so that a merge doesn't bring it back. A guest
// cart may turn up at any time, so an account's removals are kept for good.
import json
import sql { Row }
import server/auth { Owner }
import server/db { Tx }
import ./access
import ./addresses { Entered }
import ./carts
import ./outlines { Outline }
import ./ticks { Tick }

// `subject` is the id of what was removed.
data Removal is Row { subject: Text, removed: Tick }

pub fn record(edit tx: Tx, owner: Owner, subjects: [Text], now: Tick) {
  _ = tx.insert_all(
    access.removals(owner),
    subjects.map(subject => Removal { subject, removed: now }),
    on_conflict: "(owner, subject) do update set removed = excluded.removed",
  )
}

// An address has many spellings, so what's removed is the outline that they're matched by.
pub fn record_address(edit tx: Tx, owner: Owner, gone: Outline, now: Tick) {
  tx.execute("""
    insert into {access.removals(owner)} (subject, removed, outline)
    values ({carts.outline_id(gone)}, {now}, {json.AsText(gone)})
    on conflict (owner, subject) do update set removed = excluded.removed
    """)
}

// Copies a guest's removals to an account, where they count in this merge and in later ones.
pub fn inherit(edit tx: Tx, account: Owner, guest: Owner) {
  tx.execute("""
    insert into {access.removals(account)} (subject, removed, outline)
    select subject, removed, outline from {access.removals(guest)}
    on conflict (owner, subject) do update set
      removed = greatest(removal.removed, excluded.removed),
      outline = coalesce(removal.outline, excluded.outline)
    """)
}

// Returns when each of `keys` was last removed, for those that ever were.
pub fn find<K: Key + Copy + Owned>(
  edit tx: Tx,
  owner: Owner,
  keys: [K],
  subject_of: fn(K) -> Text,
) -> Map<K, Tick> {
  by_subject = Map.of(keys, key => (subject_of(key), copy key))
  found = tx.all<Removal>(
    "select subject, removed from {access.removals(owner)} where subject = any({by_subject.keys()})"
  )
  Map.of(found, removal => (copy by_subject[removal.subject], removal.removed))
}

data AddressRemoval is Row { subject: Text, removed: Tick, outline: json.AsText<Outline>? }

// Returns the removals that might match one of `held`. An older removal has no outline, so it's
// only found by the spelling that was removed.
pub fn find_addresses(edit tx: Tx, owner: Owner, held: [Entered]) -> List<(Outline, Tick)> {
  by_subject = Map.of(held, entry => (carts.spelling_id(entry.address), copy entry.outline))
  characters = by_subject.map((_, outline) => copy outline.characters)
  found = tx.all<AddressRemoval>("""
    select subject, removed, outline from {access.removals(owner)}
    where subject = any({by_subject.keys()}) or outline ->> 'characters' = any({characters})
    """)
  found.map(
    removal => (copy (removal.outline?.value else by_subject[removal.subject]), removal.removed)
  )
}
