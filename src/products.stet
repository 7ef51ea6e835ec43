// What merchandisers say about a product.
import json { Json }
import sql { Row }

const code_chars = ascii_set_where(c => c is 'a'..='z' | 'A'..='Z' | '0'..='9' | '-' | '_')

// A product's or a seller's id, as the store's other systems spell it, a coupon's code, a category
// or a group.
pub type Code = Text
  where 1 <= it.size <= 64 and it.bytes.all(c => code_chars.has(c)),
    "must be 1 to 64 letters, digits, hyphens or underscores"

pub type Name = Text where 1 <= it.char_count() <= 200
pub type Cents = Int where 0 <= it <= 1_000_000_000
pub type Units = Int where 0 <= it <= 9_999
pub type Categories = List<Code> where 1 <= it.size <= 20, "must list 1 to 20 categories"

// An add-on, such as a warranty or gift wrap, is only sold attached to an item.
pub type Kind = item | add_on
pub Kind is Json
pub Kind is Row

pub data Product is Json {
  id: Code,
  name: Name,
  kind: Kind,
  price_cents: Cents,
  purchase_limit: Units?,
  category: Code?,  // Only an item has this, and only an add-on has the next two.
  group: Code?,
  fits: Categories?,
}

pub Product is Row { group as "add_on_group" }
