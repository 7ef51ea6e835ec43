import ./spellings { Spelling }

const s_park = Spelling { recipient: :apart, street: :apart }
const spark = Spelling { recipient: :apart, street: :joined }
const either = Spelling { recipient: :apart, street: :either }

test "an older cart keeps two streets, though a spelling of both was entered between them" {
  expect fold([s_park.entered(1), either.entered(2), spark.entered(3)])
    == [s_park.entered(1), spark.entered(3)]
}

test "a spelling of two streets enters the later one again" {
  (earlier, later) = each((s_park, spark), (spark, s_park))
  expect fold([earlier.entered(1), later.entered(2), either.entered(3)])
    == [earlier.entered(1), later.entered(3)]
}

test "spellings match just when every part fits" {
  for one in spellings.all() {
    for other in spellings.all() {
      expect one.entered(1).matches(other.entered(2)) == one.fits(other)
    }
  }
}

test "each plain address stays apart, under an id of its own, and loading again changes nothing" (
  written: List<Spelling>,
) {
  kept = fold(List.filled_by(written.size, at => written[at].entered(at)))
  plain = spellings.all().filter(one => one.is_plain() and written.has(one))
  for entry in kept {
    expect plain.count(one => one.entered(0).matches(entry)) <= 1
  }

  expect Set.of(kept.map(entry => entry.address.id())).size == kept.size
  expect fold(kept) == kept
}
