// Shipping addresses, and when two of them are the same. Folding two that differ would send a
// parcel to the wrong door, so this only overlooks differences that can't matter.
import json { Json }
import sql { Row }
import unicode
import ./outlines { Outline }
import ./ticks { Tick }
import ./wordings { Wording }

type Part = Text where it.char_count() <= 200
type NeededPart = Part where not unicode.trim(it).is_empty(), "can't be blank"

type Country = Text
  where it.size == 2 and it.bytes.all(c => c.is_letter()), "must be a two-letter code"

pub data Address is Json, Row {
  recipient: NeededPart,
  line1: NeededPart,
  line2: Part = "",
  city: NeededPart,
  region: Part = "",
  postal_code: Part = "",
  country: Country,
}

// Two addresses are duplicates if their outlines match.
pub fn Address.outline(self) -> Outline { @as_typed().standardized().outline() }

// Names an address within a cart. Addresses with equal ids are duplicates, but so are some others,
// such as "SW A St" and "S.W. A St", so compare their outlines.
pub fn Address.id(self) -> Text { @as_typed().standardized().id() }

pub fn Address.as_typed(self) -> Wording {
  Address { recipient, line1, line2, city, region, postal_code, country } = self
  Wording { recipient, street: "{line1}, {line2}", city, region, postal_code, country }
}

// An address in a cart, and when it was last entered.
pub type Entered { pub added: Tick, pub readonly address: Address, pub readonly outline: Outline }
  claim identical(@outline, @address.outline())
  claim @outline.matches(@outline)

pub fn Entered.new(address: Address, added: Tick) -> Entered {
  Entered { added, address, outline: address.outline() }
}

pub fn Entered.matches(self, other: Entered) -> Bool { @outline.matches(other.outline) }

pub spec fn Entered.is_in(self, entries: [Entered]) -> Bool {
  any entry in entries { identical(entry, self) }
}

pub spec fn Entered.is_spelled_as(self, other: Entered) -> Bool {
  @address == other.address and identical(@outline, other.outline)
}

// A cart that has this doesn't need `other` as well.
pub spec fn Entered.stands_for(self, other: Entered) -> Bool {
  @matches(other) and @added >= other.added
}

// One of `entries` has this spelling, and one that matches it has this time.
pub spec fn Entered.comes_from(self, entries: [Entered]) -> Bool {
  (any entry in entries { @is_spelled_as(entry) })
    and (any entry in entries { @matches(entry) and entry.added == @added })
}
