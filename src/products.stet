// What merchandisers say about a product.
import json { Json }
import sql { Row }

const code_chars = ascii_set_where(c => c is 'a'..='z' | 'A'..='Z' | '0'..='9' | '-' | '_')

// A product's or a seller's id, as the store's other systems spell it, or a coupon's code.
pub type Code = Text
  where 1 <= it.size <= 64 and it.bytes.all(c => code_chars.has(c)),
    "must be 1 to 64 letters, digits, hyphens or underscores"

pub type Name = Text where 1 <= it.char_count() <= 200
pub type Cents = Int where 0 <= it <= 1_000_000_000
pub type Units = Int where 0 <= it <= 9_999

// An add-on, such as a warranty or gift wrap, is only sold attached to an item.
pub type Kind = item | add_on
pub Kind is Json
pub Kind is Row

pub data Product is Json, Row {
  id: Code,
  name: Name,
  kind: Kind,
  price_cents: Cents,
  purchase_limit: Units?,
}
