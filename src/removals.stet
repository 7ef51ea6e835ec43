// Remembers what a shopper deliberately removed, so that a merge doesn't bring it back. A guest
// cart may turn up at any time, so an account's removals are kept for good.
import json
import sql { Row }
import server/auth { Owner }
import server/db { Tx }
import ./access
import ./addresses { Entered }
import ./carts { Cart }
import ./older_addresses
import ./outlines { Outline }
import ./ticks { Tick }

// `subject` is the id of what was removed.
data Removal is Row { subject: Text, removed: Tick }

pub fn record(edit tx: Tx, owner: Owner, subjects: [Text], now: Tick) {
  _ = tx.insert_all(
    access.removals(owner),
    subjects.map(subject => Removal { subject, removed: now }),
    on_conflict: "(owner, subject) do update set removed = excluded.removed",
  )
}

// An address has many spellings, so what's removed is the outline that they're matched by.
pub fn record_address(edit tx: Tx, owner: Owner, gone: Outline, now: Tick) {
  tx.execute("""
    insert into {access.removals(owner)} (subject, removed, outline)
    values ({gone.id()}, {now}, {json.AsText(gone)})
    on conflict (owner, subject) do update set removed = excluded.removed
    """)
}

// Copies a guest's removals to an account, where they count in this merge and in later ones.
pub fn inherit(edit tx: Tx, account: Owner, guest: Owner) {
  tx.execute("""
    insert into {access.removals(account)} (subject, removed, outline)
    select subject, removed, outline from {access.removals(guest)}
    on conflict (owner, subject) do update set
      removed = greatest(removal.removed, excluded.removed),
      outline = coalesce(removal.outline, excluded.outline)
    """)
}

data Addition is Row { subject: Text, added: Tick }

// A cart knows when something was added only while it holds it. This keeps that time for what a
// merge left out of `held`, so that an earlier removal isn't taken for the shopper's last word.
pub fn record_left_out(edit tx: Tx, account: Owner, held: Cart, merged: Cart) {
  lines = held.lines.by_key
    .filter((key, _) => not merged.lines.by_key.has(key))
    .map((key, line) => Addition { subject: carts.line_id(key), added: line.added })
  coupons = held.coupons
    .filter((code, _) => not merged.coupons.has(code))
    .map((code, added) => Addition { subject: carts.coupon_id(code), added })
  _ = tx.insert_all(
    access.left_out(account),
    lines + coupons,
    on_conflict: "(owner, subject) do update set added = greatest(left_out.added, excluded.added)",
  )
}

// Returns when each of `keys` was last removed, unless it has since been added again and left out.
pub fn find<K: Key + Copy + Owned>(
  edit tx: Tx,
  owner: Owner,
  keys: [K],
  subject_of: fn(K) -> Text,
) -> Map<K, Tick> {
  by_subject = Map.of(keys, key => (subject_of(key), copy key))
  found = tx.all<Removal>("""
    select subject, removed from {access.removals(owner)}
    where subject = any({by_subject.keys()}) and not exists (
      select 1 from {access.left_out(owner)}
      where left_out.subject = removal.subject and left_out.added > removal.removed)
    """)
  Map.of(found, removal => (copy by_subject[removal.subject], removal.removed))
}

data AddressRemoval is Row { subject: Text, removed: Tick, outline: json.AsText<Outline>? }

// Returns the removals that might match one of `held`, whichever build saved them.
pub fn find_addresses(edit tx: Tx, owner: Owner, held: [Entered]) -> List<(Outline, Tick)> {
  older = older_addresses.Lookup(held)
  characters = Set.of(held.map(entry => copy entry.outline.characters) + older.characters())
  rows = tx.all<AddressRemoval>("""
    select subject, removed, outline from {access.removals(owner)}
    where subject = any({older.subjects()}) or outline ->> 'characters' = any({characters.keys()})
    """)
  found = rows.map(removal => {
    gone = removal.outline?.value else older.outline_of(removal.subject)
    (copy gone, removal.removed)
  })

  found + older.restated(found)
}
