// Shipping addresses, and when two of them are the same. Folding two that differ would send a
// parcel to the wrong door, so this only overlooks differences that can't matter.
import json { Json }
import sql { Row }
import unicode
import ./ids
import ./outlines { Outline }
import ./ticks { Tick }

type Part = Text where it.char_count() <= 200
type NeededPart = Part where not unicode.trim(it).is_empty(), "can't be blank"

type Country = Text
  where it.size == 2 and it.bytes.all(c => c.is_letter()), "must be a two-letter code"

pub data Address is Json, Row {
  recipient: NeededPart,
  line1: NeededPart,
  line2: Part = "",
  city: NeededPart,
  region: Part = "",
  postal_code: Part = "",
  country: Country,
}

// An address in a cart, and when it was last entered.
pub type Entered { pub added: Tick, pub readonly address: Address, pub readonly outline: Outline }
  claim identical(@outline, @address.outline())
  claim @outline.matches(@outline)

pub fn Entered.new(address: Address, added: Tick) -> Entered {
  Entered { added, address, outline: address.outline() }
}

pub fn Entered.matches(self, other: Entered) -> Bool { @outline.matches(other.outline) }

pub spec fn Entered.is_in(self, entries: [Entered]) -> Bool {
  any entry in entries { identical(entry, self) }
}

pub spec fn Entered.is_spelled_as(self, other: Entered) -> Bool {
  @address == other.address and identical(@outline, other.outline)
}

// A cart that has this doesn't need `other` as well.
pub spec fn Entered.stands_for(self, other: Entered) -> Bool {
  @matches(other) and @added >= other.added
}

// One of `entries` has this spelling, and one that matches it has this time.
pub spec fn Entered.comes_from(self, entries: [Entered]) -> Bool {
  (any entry in entries { @is_spelled_as(entry) })
    and (any entry in entries { @matches(entry) and entry.added == @added })
}

// What an id is a hash of.
data AddressKey is Json {
  recipient: List<Text>,
  street: List<Text>,
  city: List<Text>,
  region: List<Text>,
  postal_code: Text,
  country: Text,
}

fn AddressKey.id(self) -> Text { ids.digest(json.encode(self)) }

// Names an address within a cart. Addresses with equal ids are duplicates, but so are some others,
// such as "SW A St" and "S.W. A St", so compare their outlines.
pub fn Address.id(self) -> Text { @standardized().key().id() }

// Two addresses are duplicates if their outlines match.
pub fn Address.outline(self) -> Outline { @standardized().outline() }

// ## Standard spellings

// An address's parts, with its street in one piece.
data Wording {
  recipient: Text,
  street: Text,
  city: Text,
  region: Text,
  postal_code: Text,
  country: Text,
}

fn Address.as_typed(self) -> Wording {
  Address { recipient, line1, line2, city, region, postal_code, country } = self
  Wording { recipient, street: "{line1}, {line2}", city, region, postal_code, country }
}

fn Address.standardized(self) -> Wording {
  typed = @as_typed()
  street = with_plain_punctuation(typed.street)
  Wording {
    recipient: with_plain_punctuation(typed.recipient),
    street: street.split_in(phrase_ends).map(abbreviate_at_punctuation).join(","),
    city: with_plain_punctuation(typed.city),
    region: with_plain_punctuation(typed.region),
    postal_code: with_plain_punctuation(typed.postal_code),
    country: typed.country,
  }
}

fn with_plain_punctuation(text: Str) -> Text {
  var plain = ""
  for c in text.chars {
    plain.push_char(match c {
      '\u{2010}'..='\u{2015}' => '-'
      '\u{2018}' | '\u{2019}' => '\''
      else => c
    })
  }

  plain
}

// Shortens the words in "(Suite 4)" or "(D.R.I.V.E.)". `key_by` does those that stand alone.
fn abbreviate_at_punctuation(phrase: Str) -> Text {
  may_have_one = phrase.bytes.any(byte => byte.is_letter()) and phrase.chars.any(is_punctuation)
  if not may_have_one { return phrase }

  text = words_and_breaks(phrase).join("")
  var written = "", rest = text[..]
  while not rest.is_empty() {
    (word, after) = unicode.split_prefix_where(rest, c => c != ' ' and not is_punctuation(c))
    (gap, next) = unicode.split_prefix_where(after, c => c == ' ' or is_punctuation(c))
    if abbreviation(word.replace(".", "")) is some(short) {
      written.add(short)
      if word.ends_with(".") { written.add(".") }
    } else {
      written.add(word)
    }

    written.add(gap)
    rest = next
  }

  if written == text { phrase } else { written }
}

// A period is a break, which may be inside a run of initials.
fn is_punctuation(c: Char) -> Bool { c != '.' and unicode.is_punctuation_or_symbol(c) }

// ## What older builds saved and gave out
// They didn't standardize an address, and only hashes of these were kept.

pub fn Address.older_id(self) -> Text { @as_typed().key().id() }

// Tells "P.O. Box" from "PO Box". The oldest removals are named by this.
pub fn Address.spelled_id(self) -> Text { @as_typed().key_by(words).id() }

pub fn Entered.older_outline(self) -> Outline {
  typed = @address.as_typed()
  if typed == @address.standardized() { @outline } else { typed.outline() }
}

// ## Words and initials
// Saved removals depend on all of this, and on `standardized`. If you change either, keep a way to
// work out the outlines that it gave, as `older_outline` does.

fn Wording.key(self) -> AddressKey {
  @key_by(text => phrases(text).flat_map(phrase => join_initials(phrase, "")))
}

fn Wording.outline(self) -> Outline {
  key = @key_by(words_and_breaks)
  parts = [key.recipient, key.street, key.city, key.region].map(part => part.join(""))
  Outline("{parts.join(",")},{key.postal_code},{key.country}")
}

fn Wording.key_by(self, split: fn(Str) -> List<Text>) -> AddressKey {
  AddressKey {
    recipient: split(@recipient),
    street: split(@street).map(word => copy (abbreviation(word.replace(".", "")) else word)),
    city: split(@city),
    region: split(@region),
    postal_code: words(@postal_code).join("").replace("-", ""),
    country: @country.upper_ascii(),
  }
}

// Hyphens and slashes stay in their words, since 12-3, 12/3 and 123 are different houses.
fn words(text: Str) -> List<Text> {
  folded = unicode.name_key(text).replace(".", " ").replace(",", " ").replace("#", " ")
  unicode.words(folded).map(word => copy word)
}

const phrase_ends = ascii_set(",#")

// Initials don't run from one of these into the next, since "4th Ave N #E" isn't on 4th Ave NE.
fn phrases(text: Str) -> List<List<Text>> { text.split_in(phrase_ends).map(words) }

// Makes one word of each run of initials.
fn join_initials(all: [Text], separator: Str) -> List<Text> {
  var joined = List<Text>()
  for run in all.chunks_by(word => is_initial(word)) {
    if is_initial(run[0]) { joined.push(run.join(separator)) } else { joined.extend(run) }
  }

  joined
}

// Between each two words is "." if another spelling may leave that break out, and otherwise " ".
fn words_and_breaks(text: Str) -> List<Text> {
  var written = List<Text>()
  for phrase in phrases(text) {
    var follows_initial = false
    for word in join_initials(phrase, ".") {
      pieces = split_at_punctuation(word)
      starts_with_punctuation = pieces[0].is_empty()
      is_optional = starts_with_punctuation or (follows_initial and is_initial(pieces[0]))
      follows_initial = is_initial(pieces[pieces.size - 1])

      if not written.is_empty() {
        written.push(if is_optional { "." } else { " " })
      }

      written.push(word)
    }
  }

  written
}

// Finds the initials in "(P" or "J-P". There are none in "12-A" or "O'Neil", so those stay whole.
fn split_at_punctuation(word: Str) -> List<Str> {
  pieces = unicode.split_where(word, unicode.is_punctuation_or_symbol)
  has_apostrophe = word.contains("'") or word.contains("’")
  is_name = has_apostrophe and pieces.any(piece => not piece.is_empty() and not is_initial(piece))
  if is_name or word.chars.any(unicode.is_digit) { [word] } else { pieces }
}

// A Chinese character or a Korean syllable is a whole word or number.
fn is_initial(word: Str) -> Bool {
  word.chars.first() is some(letter)
    and unicode.is_letter(letter)
    and unicode.script(letter) is not :han | :hangul
    and unicode.first_graphemes(word, 1) == word
}

// The points of the compass aren't here, since a town can have both E Street and East Street.
table abbreviation(word: Str) -> Str? {
  "apartment" => "apt"
  "avenue"    => "ave"
  "boulevard" => "blvd"
  "court"     => "ct"
  "drive"     => "dr"
  "lane"      => "ln"
  "road"      => "rd"
  "street"    => "st"
  "suite"     => "ste"
  else        => none
}
