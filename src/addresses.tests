import ./spellings

fn are_duplicates(a: Address, b: Address) -> Bool { a.outline().matches(b.outline()) }

const home = Address {
  recipient: "Ann Lee",
  line1: "12 Main Street",
  line2: "Apartment 4",
  city: "Ottawa",
  region: "ON",
  postal_code: "K1A 0B1",
  country: "CA",
}

test "case, spacing, punctuation and abbreviations don't make another address" {
  for same in [
    Address { ..home, recipient: " ANN\u{a0} lee", country: "ca" },
    Address { ..home, line1: "12 Main St., Apt #4", line2: "" },
    Address { ..home, postal_code: "k1a-0b1" },
  ] {
    expect same.id() == home.id() and are_duplicates(same, home)
  }
}

test "any other difference does" {
  different = [
    home,
    Address { ..home, recipient: "Bo Lee" },
    Address { ..home, line1: "1-2 Main Street" },
    Address { ..home, line1: "1/2 Main Street" },
    Address { ..home, line1: "1, 2 Main Street" },
    Address { ..home, line1: "12 Main Road" },
    Address { ..home, line2: "Apartment 5" },
    Address { ..home, line2: "" },
    Address { ..home, city: "Hull" },
    Address { ..home, region: "QC" },
    Address { ..home, postal_code: "K1A 0B2" },
    Address { ..home, country: "US" },
  ]
  expect Set.of(different.map(address => address.id())).size == different.size
  for a in different { expect different.count(b => are_duplicates(a, b)) == 1 }
}

fn is_same_street(a: Text, b: Text) -> Bool {
  are_duplicates(Address { ..home, line1: a }, Address { ..home, line1: b })
}

test is_same_street {
  "9 NE M.L.K. Blvd", "9 N.E. MLK Boulevard" => true
  "P O Box 5", "po box 5"                    => true
  "1 D.R.I.V.E. Plaza", "1 DRIVE Plaza"      => true
  "Attn:İo.-Park", "Attn:İo-Park"            => true
  "Level -1", "Level-1"                      => false
  "100 S. Oak St", "100 Soak St"             => false
  "100 E. La Palma", "100 Ela Palma"         => false
  "100 W E St", "100 West"                   => false
  "12 A St", "12A St"                        => false
  "1.2. Oak St", "12 Oak St"                 => false
  "P.O. Box 5", "POBox 5"                    => false
  "12-A N Main St", "12-AN Main St"          => false
  "Block A B-12", "Block AB-12"              => false
  "1 N. A'ala St", "1 Na'ala St"             => false
  "1 (S. Park)", "1 (Spark)"                 => false
  "Unit A-B", "Unit AB"                      => false
  "1 Oak St (Suite4)", "1 Oak St (Ste4)"     => false
  "1 Oak St (Suite 4)", "1 Oak St [Ste 4]"   => false
  "1 (Broad) Way", "1 (Brd) Way"             => false
  "1 (S. Treet)", "1 (St)"                   => false
}

test "words are abbreviated only in the street" {
  expect not are_duplicates(
    Address { ..home, recipient: "Ann Lee-Lane" },
    Address { ..home, recipient: "Ann Lee-Ln" },
  )
}

test "initials don't run from one part of an address into the next" {
  expect not are_duplicates(
    Address { ..home, city: "A.B.", region: "C." },
    Address { ..home, city: "A.", region: "B.C." },
  )
}

test "drawn pairs match just when they're the same address" (seed: u64) {
  (a, same) = spellings.same_pair(seed)
  expect are_duplicates(a, same) and are_duplicates(same, a)
  (b, other) = spellings.different_pair(seed)
  expect not are_duplicates(b, other) and not are_duplicates(other, b) and b.id() != other.id()
}

test "letters that are set apart don't match the word that they'd spell" (seed: u64) {
  (a, other) = spellings.set_apart_pair(seed)
  expect not are_duplicates(a, other) and a.id() != other.id()
}

test "punctuation doesn't make an initial's period count" (seed: u64) {
  (a, same) = spellings.punctuated_pair(seed)
  expect are_duplicates(a, same)
}

test "punctuation doesn't stop a street word from being abbreviated" (seed: u64) {
  (a, same) = spellings.abbreviated_pair(seed)
  expect are_duplicates(a, same)
}

test "an address has the id of its standard spelling" {
  (typed, standard) = each(("(Suite 4)", "(Ste 4)"), ("O’Neil 4\u{2011}B", "O'Neil 4-B"))
  expect Address { ..home, line2: typed }.id() == Address { ..home, line2: standard }.id()
}

test "how hyphens and apostrophes are set doesn't make another address" (seed: u64) {
  (a, same) = spellings.typeset_pair(seed)
  expect are_duplicates(a, same)
}
