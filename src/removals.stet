// Remembers what a shopper deliberately removed, so that a merge doesn't bring it back. A guest
// cart may turn up at any time, so an account's removals are kept for good.
import sql { Row }
import server/auth { Owner }
import server/db { Tx }
import ./access
import ./ticks { Tick }

// `subject` is the id of what was removed.
data Removal is Row { subject: Text, removed: Tick }

pub fn record(edit tx: Tx, owner: Owner, subjects: [Text], now: Tick) {
  _ = tx.insert_all(
    access.removals(owner),
    subjects.map(subject => Removal { subject, removed: now }),
    on_conflict: "(owner, subject) do update set removed = excluded.removed",
  )
}

// Copies a guest's removals to an account, where they count in this merge and in later ones.
pub fn inherit(edit tx: Tx, account: Owner, guest: Owner) {
  tx.execute("""
    insert into {access.removals(account)} (subject, removed)
    select subject, removed from {access.removals(guest)}
    on conflict (owner, subject) do update set removed = greatest(removal.removed, excluded.removed)
    """)
}

// Returns when each of `keys` was last removed, for those that ever were.
pub fn find<K: Key + Copy + Owned>(
  edit tx: Tx,
  owner: Owner,
  keys: [K],
  subject_of: fn(K) -> Text,
) -> Map<K, Tick> {
  by_subject = Map.of(keys, key => (subject_of(key), copy key))
  found = tx.all<Removal>(
    "select subject, removed from {access.removals(owner)} where subject = any({by_subject.keys()})"
  )
  Map.of(found, removal => (copy by_subject[removal.subject], removal.removed))
}
