// Makes addresses that are known to be the same, or to differ, from how they're made.
import random { Rng }
import ./addresses { Address, Entered }
import ./ticks { Tick }

const letters: List<Text> = ["A", "S", "T", "o", "É", "İ", "Ж"]
const words: List<Text> = ["Park", "Oak", "La", "St", "Street", "1", "23rd", "十"]

fn pick(edit rng: Rng, choices: [Text]) -> Text { choices[rng.below(choices.size)] }

fn draw_initials(edit rng: Rng) -> List<Text> {
  List.filled_by(1 + rng.below(6), _ => pick(edit rng, letters))
}

fn write(edit rng: Rng, initials: [Text]) -> Text {
  initials.join(pick(edit rng, ["", ".", ". "])) + pick(edit rng, ["", "."])
}

// The recipient, the street's two lines, the city and the region.
type Parts = List<Text>
const part_count = 5

fn address(parts: Parts) -> Address {
  Address {
    recipient: parts[0],
    line1: parts[1],
    line2: parts[2],
    city: parts[3],
    region: parts[4],
    country: "US",
  }
}

fn draw_parts(edit rng: Rng) -> (Parts, Parts) {
  var first: Parts = List.filled(part_count, ""), second: Parts = List.filled(part_count, "")
  for part in 0..part_count {
    for _ in 0..=rng.below(3) {
      piece: List<Text> = if rng.below(2) == 0 {
        draw_initials(edit rng)
      } else {
        [pick(edit rng, words)]
      }

      first[part] += "{write(edit rng, piece)} "
      second[part] += "{write(edit rng, piece)} "
    }
  }

  (first, second)
}

// One address, with its initials written in two ways.
pub fn same_pair(seed: u64) -> (Address, Address) {
  var rng = random.new(seed)
  (first, second) = draw_parts(edit rng)
  (address(first), address(second))
}

// The same, with initials that touch punctuation, as in "(J.-P.'s)".
pub fn punctuated_pair(seed: u64) -> (Address, Address) {
  var rng = random.new(seed)
  var (first, second) = draw_parts(edit rng)
  var initials = draw_initials(edit rng)
  for edit letter in initials[1..] { letter = pick(edit rng, ["", "", "-", "&", "/"]) + letter }
  opening = pick(edit rng, ["", "(", "\"", "“", "'", "Attn:", "Oak/"])
  closing = pick(edit rng, ["", ")", "\"", "”", "'", "'s", "’s", ";", "-Park"])

  part = rng.below(part_count)
  first[part] += opening + write(edit rng, initials) + closing
  second[part] += opening + write(edit rng, initials) + closing
  (address(first), address(second))
}

const street_words: List<(Text, Text)> = [
  ("Apartment", "Apt"),
  ("Avenue", "Ave"),
  ("Boulevard", "Blvd"),
  ("Court", "Ct"),
  ("Drive", "Dr"),
  ("Lane", "Ln"),
  ("Road", "Rd"),
  ("Street", "St"),
  ("Suite", "Ste"),
]

const marks: List<Text> = ` .,#()[]<>;:!?"'/&*+|_-“”‘’«»–…、（`.char_list().map(mark => "{mark}")

// One address, whose street has a word in full and then abbreviated, between any punctuation.
pub fn abbreviated_pair(seed: u64) -> (Address, Address) {
  var rng = random.new(seed)
  var (first, second) = draw_parts(edit rng)
  (word, short) = street_words[rng.below(street_words.size)]
  neighbors = ["", pick(edit rng, words), pick(edit rng, letters)]
  before = pick(edit rng, neighbors) + pick(edit rng, marks)
  after = pick(edit rng, ["", "."]) + pick(edit rng, marks) + pick(edit rng, neighbors)

  line = 1 + rng.below(2)
  first[line] += before + pick(edit rng, [word, word.upper_ascii()]) + after
  second[line] += before + short + after
  (address(first), address(second))
}

const hyphens: List<Text> = [
  "-",
  "\u{2010}",
  "\u{2011}",
  "\u{2012}",
  "\u{2013}",
  "\u{2014}",
  "\u{2015}",
]

const apostrophes: List<Text> = ["'", "\u{2018}", "\u{2019}"]

// One address, with each hyphen and apostrophe written in any two ways.
pub fn typeset_pair(seed: u64) -> (Address, Address) {
  var rng = random.new(seed)
  var (first, second) = draw_parts(edit rng)
  first.push("97301")  // The postal code.
  second.push("97301")
  for part in 0..first.size {
    for _ in 0..rng.below(3) {
      forms = if rng.below(2) == 0 { hyphens } else { apostrophes }
      next = ["", pick(edit rng, words), pick(edit rng, letters)]
      after = pick(edit rng, next) + pick(edit rng, ["", ".", " "])
      first[part] += pick(edit rng, forms) + after
      second[part] += pick(edit rng, forms) + after
    }
  }

  (
    Address { ..address(first), postal_code: first[part_count] },
    Address { ..address(second), postal_code: second[part_count] },
  )
}

// Two addresses, of which the second runs an ordinary word or a number into its neighbor.
pub fn different_pair(seed: u64) -> (Address, Address) {
  var rng = random.new(seed)
  var (first, second) = draw_parts(edit rng)
  others = [pick(edit rng, words), pick(edit rng, letters), draw_initials(edit rng).join("")]
  var neighbors = [pick(edit rng, words), pick(edit rng, others)]
  rng.shuffle(edit neighbors)

  part = rng.below(part_count)
  first[part] += neighbors.join(pick(edit rng, [" ", ".", ". "]))
  second[part] += neighbors.join("")
  (address(first), address(second))
}

// Two addresses, of which the second runs together letters that the first sets apart.
pub fn set_apart_pair(seed: u64) -> (Address, Address) {
  var rng = random.new(seed)
  var (first, second) = draw_parts(edit rng)
  (before, after) = (draw_initials(edit rng), draw_initials(edit rng))

  part = rng.below(part_count)
  first[part] += write(edit rng, before)
  if part == 1 and rng.below(2) == 0 {
    first[2] = "{write(edit rng, after)} {first[2]}"
  } else {
    first[part] += pick(edit rng, [",", ", ", "#", " #", " # ", ", #"]) + write(edit rng, after)
  }

  second[part] += (before + after).join("")
  (address(first), address(second))
}

// ## Many spellings at once
// Each of two parts is "S. Park", "Spark", or "S.P.A.R.K.", which could be either. That's enough
// for chains and rings of addresses in which only neighbors match.

pub table Way | written: Str {
  apart       | "S. Park"
  joined      | "Spark"
  either      | "S.P.A.R.K."
}

pub data Spelling { recipient: Way, street: Way }

pub fn all() -> List<Spelling> {
  Way.all.flat_map(recipient => Way.all.map(street => Spelling { recipient, street }))
}

pub fn Spelling.entered(self, at: Int) -> Entered {
  Entered(address([@recipient.written, @street.written, "", "Salem", ""]), Tick(at))
}

pub fn Spelling.is_plain(self) -> Bool { @recipient != :either and @street != :either }

pub fn Spelling.fits(self, other: Spelling) -> Bool {
  [(@recipient, other.recipient), (@street, other.street)].all(
    ((a, b)) => a == b or a == :either or b == :either
  )
}
