// Shipping addresses, and when two of them are the same. Folding two that differ would send a
// parcel to the wrong door, so this only overlooks differences that can't matter.
import json { Json }
import sql { Row }
import unicode
import ./ticks { Tick }

type Part = Text where it.char_count() <= 200
type NeededPart = Part where not unicode.trim(it).is_empty(), "can't be blank"

type Country = Text
  where it.size == 2 and it.bytes.all(c => c.is_letter()), "must be a two-letter code"

pub data Address is Json, Row {
  recipient: NeededPart,
  line1: NeededPart,
  line2: Part = "",
  city: NeededPart,
  region: Part = "",
  postal_code: Part = "",
  country: Country,
}

// An address in a cart, and when it was last entered.
pub data Entered is Row { address: Address, added: Tick }

// Two addresses are duplicates if their keys are equal.
pub data AddressKey is Json {
  recipient: List<Text>,
  street: List<Text>,
  city: List<Text>,
  region: List<Text>,
  postal_code: Text,
  country: Text,
}

pub fn Address.key(self) -> AddressKey {
  AddressKey {
    recipient: words(@recipient),
    street: words("{@line1} {@line2}").map(word => copy (abbreviation(word) else word)),
    city: words(@city),
    region: words(@region),
    postal_code: words(@postal_code).join("").replace("-", ""),
    country: @country.upper_ascii(),
  }
}

// Hyphens and slashes stay in their words, since 12-3, 12/3 and 123 are different houses.
fn words(text: Str) -> List<Text> {
  folded = unicode.name_key(text).replace(".", " ").replace(",", " ").replace("#", " ")
  unicode.words(folded).map(word => copy word)
}

// The points of the compass aren't here, since a town can have both E Street and East Street.
table abbreviation(word: Str) -> Str? {
  "apartment" => "apt"
  "avenue"    => "ave"
  "boulevard" => "blvd"
  "court"     => "ct"
  "drive"     => "dr"
  "lane"      => "ln"
  "road"      => "rd"
  "street"    => "st"
  "suite"     => "ste"
  else        => none
}
