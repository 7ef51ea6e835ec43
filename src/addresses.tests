const home = Address {
  recipient: "Ann Lee",
  line1: "12 Main Street",
  line2: "Apartment 4",
  city: "Ottawa",
  region: "ON",
  postal_code: "K1A 0B1",
  country: "CA",
}

test "case, spacing, punctuation and abbreviations don't make another address" {
  for same in [
    Address { ..home, recipient: " ANN\u{a0} lee", country: "ca" },
    Address { ..home, line1: "12 Main St., Apt #4", line2: "" },
    Address { ..home, postal_code: "k1a-0b1" },
  ] {
    expect same.key() == home.key()
  }
}

test "any other difference does" {
  different = [
    home,
    Address { ..home, recipient: "Bo Lee" },
    Address { ..home, line1: "1-2 Main Street" },
    Address { ..home, line1: "1/2 Main Street" },
    Address { ..home, line1: "1, 2 Main Street" },
    Address { ..home, line1: "12 Main Road" },
    Address { ..home, line2: "Apartment 5" },
    Address { ..home, line2: "" },
    Address { ..home, city: "Hull" },
    Address { ..home, region: "QC" },
    Address { ..home, postal_code: "K1A 0B2" },
    Address { ..home, country: "US" },
  ]
  expect Set.of(different.map(address => address.key())).size == different.size
}
