// Matches two spellings of an address, where either may have put breaks between its initials.
//
// No key could do that. "S.O.A.K." is a spelling of both "S. Oak" and "Soak", which are different
// streets, so spellings have to be compared in pairs.
import bitset { BitSet }
import codec
import json { Json }
import sha256
import ./ids

// An address's characters, and the offsets at which they're broken up. A removal's is kept for
// good, so it has only a hash of the characters.
pub data Outline { characters: Text, word_breaks: BitSet, all_breaks: BitSet }
pub Outline is Json { is_saved = true }

// `text` has a period at a break that may be left out, and a space at any other, as in "p.o box 5".
pub fn Outline.new(text: Str) -> Outline {
  claim result.matches(result)

  var characters = List<u8>(), word_breaks = BitSet(), all_breaks = BitSet()
  for byte in text.bytes {
    if byte == ' ' { word_breaks.add(characters.size) }
    if byte is ' ' | '.' { all_breaks.add(characters.size) } else { characters.push(byte) }
  }

  Outline { characters: codec.hex(sha256.sha256(characters)), word_breaks, all_breaks }
}

// The subject of a removal of this address.
pub fn Outline.id(self) -> Text { ids.digest(json.encode(self)) }

// Each spelling has all the breaks that the other can't do without.
pub fn Outline.matches(self, other: Outline) -> Bool {
  @characters == other.characters
    and other.all_breaks.has_all(@word_breaks)
    and @all_breaks.has_all(other.word_breaks)
}
