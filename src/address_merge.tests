// What a merge does with addresses and their removals. Which spellings match is in
// address_matching.tests.
import keys
import server/scenarios
import ./shop {
  in_salem, new_guest, put_address, reasons, remove_address, sign_up, streets, with_shop,
}
import ./spellings { Spelling }

with scenarios
with Keys, keys.KeyChecks = shop.secrets()

// ## Removals

test "an address that was removed in one spelling doesn't come back in the other" {
  with_shop(() => {
    (ann, guest) = (sign_up("ann"), new_guest())
    _ = put_address(guest.client, in_salem("P.O. Box 5"))
    remove_address(ann, put_address(ann, in_salem("PO Box 5")))
    expect reasons(shop.merge(ann, guest)) == ["stays_removed"]
    expect streets(ann) == []
  })
}

test "removing a unit doesn't undo the removal of a street with the same letters" {
  with_shop(() => {
    (ann, laptop, phone) = (sign_up("ann"), new_guest(), new_guest())
    _ = put_address(laptop.client, in_salem("100 4th Ave NE"))
    for line1 in ["100 4th Ave N.E.", "100 4th Ave N #E"] {
      remover = if each(true, false) { ann } else { phone.client }
      remove_address(remover, put_address(remover, in_salem(line1)))
    }

    _ = shop.merge(ann, phone)
    expect reasons(shop.merge(ann, laptop)) == ["stays_removed"]
  })
}

test "an address that's entered again after its removal is kept, in either spelling" {
  with_shop(() => {
    (ann, guest) = (sign_up("ann"), new_guest())
    remove_address(ann, put_address(ann, in_salem("100 SW A St")))
    _ = put_address(guest.client, in_salem("100 S.W. A St."))
    expect reasons(shop.merge(ann, guest)) == ["added"]
  })
}

// ## Initials that could be either of two streets

const s_park: Str = "100 S. Park Ave"
const spark: Str = "100 Spark Ave"
const either: Str = "100 S.P.A.R.K. Ave"

test "a spelling that fits two streets doesn't fold them together" {
  (saved, entered): (List<Text>, List<Text>) = each(
    ([s_park, spark, either], []),
    ([s_park, spark], [either]),
    ([either], [s_park, spark]),
    ([either], [spark, s_park]),
  )
  with_shop(() => {
    (ann, guest) = (sign_up("ann"), new_guest())
    for line1 in saved { _ = put_address(ann, in_salem(line1)) }
    for line1 in entered { _ = put_address(guest.client, in_salem(line1)) }
    expect reasons(shop.merge(ann, guest)).size == entered.size
    expect streets(ann).sorted() == [s_park, spark]
  })
}

test "nor does it carry a removal from one street to the other" {
  with_shop(() => {
    (ann, guest) = (sign_up("ann"), new_guest())
    _ = (put_address(ann, in_salem(s_park)), put_address(guest.client, in_salem(either)))
    remove_address(ann, put_address(ann, in_salem(spark)))
    expect reasons(shop.merge(ann, guest)) == ["combined"] and streets(ann) == [s_park]
  })
}

test "nor does a saved one, in this merge or in the next" {
  with_shop(() => {
    (ann, guest) = (sign_up("ann"), new_guest())
    _ = (put_address(ann, in_salem(either)), put_address(guest.client, in_salem(s_park)))
    remove_address(guest.client, put_address(guest.client, in_salem(spark)))
    expect reasons(shop.merge(ann, guest)) == ["stays_removed", "added"]
    expect reasons(shop.merge(ann, new_guest())) == [] and streets(ann) == [s_park]
  })
}

test "the explanation says when it's the saved spelling that gave way" {
  with_shop(() => {
    (ann, guest) = (sign_up("ann"), new_guest())
    _ = put_address(ann, in_salem(either))
    for line1 in [s_park, spark] { _ = put_address(guest.client, in_salem(line1)) }
    expect shop.messages(shop.merge(ann, guest)) == [
      "Address Ann Lee, 100 S. Park Ave, Salem, US: added from the guest cart.",
      "Address Ann Lee, 100 Spark Ave, Salem, US: kept once, since the saved cart had it as Ann Lee, 100 S.P.A.R.K. Ave, Salem, US.",
    ]
  })
}

// ## Many spellings at once

fn entry(recipient: spellings.Way, street: spellings.Way, at: Int) -> Entered {
  Spelling { recipient, street }.entered(at)
}

test "a chain of spellings doesn't lose the saved address in its middle" {
  saved: List<Entered> = [
    entry(:apart, :either, 1),
    entry(:joined, :apart, 2),
    entry(:joined, :joined, 3),
  ]
  guest: List<Entered> = [entry(:either, :apart, 4), entry(:either, :joined, 5)]
  expect merge(Sources { saved, guest, removed: [] }).addresses
    == [entry(:apart, :either, 1), entry(:joined, :apart, 4), entry(:joined, :joined, 5)]
}

test "two duplicates stay removed if each has a removal of its own" {
  from = Sources {
    saved: [entry(:apart, :either, 1)],
    guest: [entry(:either, :apart, 2)],
    removed: [entry(:apart, :joined, 3), entry(:joined, :apart, 4)].map(
      gone => (copy gone.outline, gone.added)
    ),
  }

  expect merge(from).addresses == []
}

type Action = save | enter_as_guest | remove

fn after_steps(steps: [(Action, Spelling)]) -> Sources {
  var from = Sources { saved: [], guest: [], removed: [] }
  for at, (action, spelling) in steps {
    entered = spelling.entered(at)
    match action {
      :save => from.saved = duplicates.fold(from.saved + [entered])
      :enter_as_guest => from.guest = duplicates.fold(from.guest + [entered])
      :remove => from.removed.push((entered.outline, entered.added))
    }
  }

  from
}

test "plain addresses stay apart, and neither loading nor a later merge changes the result" (
  steps: List<(Action, Spelling)>,
) {
  from = after_steps(steps)
  once = merge(from).addresses
  live = (from.saved + from.guest).filter(held => not from.stays_removed(held))
  plain = spellings.all()
    .filter(one => one.is_plain())
    .map(one => one.entered(0))
    .filter(one => live.any(held => held.address == one.address))
  for kept in once { expect plain.count(one => one.matches(kept)) <= 1 }

  expect duplicates.fold(once) == once
  expect merge(Sources { ..from, saved: once, guest: [] }).addresses == once
}
