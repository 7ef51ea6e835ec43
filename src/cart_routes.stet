// Filling a cart. Each of these replies with the caller's whole cart.
import error
import json { Json }
import server/auth
import server/db { Tx }
import server/http { Anyone, SignedIn }
import server/rate
import server/verbs { Verbs }
import ./access { Editor }
import ./add_ons { Terms }
import ./addresses { Address, Entered }
import ./cart_view { CartView }
import ./carts { Cart }
import ./catalog
import ./coupons { Coupon }
import ./duplicates
import ./line_edit { Edit }
import ./line_swap { Swap }
import ./lines { Item, LineKey, Lines, Quantity, Refusal }
import ./older_addresses
import ./personalizations { WithoutNul }
import ./products { Code, Product }
import ./removals
import ./ticks { Tick }

pub fn add_routes(edit router: http.Router<Text>) {
  router.change("POST /guests", add_guest)

  // "_" is an account's session.
  router.with(http.Options { caller_kinds: ["_", "guest_cart"] }, group => {
    group.query("GET /cart", show_cart)
    group.change("PUT /cart/lines", set_line)
    group.change("DELETE /cart/lines/:id", remove_line)
    group.change("POST /cart/lines/:id/swap", swap_item)
    group.change("PUT /cart/coupons/:code", add_coupon)
    group.change("DELETE /cart/coupons/:code", remove_coupon)
    group.change("PUT /cart/addresses", add_address)
    group.change("DELETE /cart/addresses/:id", remove_address)
  })
}

type NewGuests {}

NewGuests is http.Limit {
  rate = rate.Rate { name: "new_guests", n: 3_600, per: 1h, burst: 3_600 }
}

fn add_guest(_: Anyone<NewGuests>, edit tx: Tx) -> http.Response {
  token = auth.new_token()
  access.add_guest(edit tx, token.hash)
  http.json_with_token(201, "token", token)
}

fn show_cart(shopper: SignedIn<Text>, edit tx: Tx) -> CartView {
  cart = carts.load(edit tx, shopper.owner())
  cart_view.show(edit tx, cart)
}

// ## Lines

data WantedLine is Json {
  product: Code,
  seller: Code,
  personalization: Text = "",
  add_on_to: Text?,  // The id of the item's line.
  quantity: Quantity,
  replace: Bool = false,
}

// Whether the cart shows this line with the very personalization that was sent, before that's
// normalized.
fn WantedLine.is_shown_in(self, held: Lines) -> Bool {
  held.by_key.any((key, _) => {
    key.item.product == @product
      and key.item.seller == @seller
      and key.item.personalization == @personalization
      and carts.parent_id(key) == @add_on_to
  })
}

fn set_line(shopper: Editor, edit tx: Tx, wanted: WantedLine) -> CartView {
  // Every add-on that's cut to nothing is remembered as this shopper's removal.
  claim if succeeds { removals.record returned _ }
  claim before removals.record(_, owner, subjects, _) {
    owner.id == shopper.owner().id
      and any Edit.apply(_, held) returned left {
        subjects == held.by_key.keys().filter(key => not left.by_key.has(key)).map(carts.line_id)
      }
  }

  change_lines(edit tx, shopper, (same, held, now) => {
    personalizations.check_length(wanted.personalization, wanted.is_shown_in(held))
    (product, terms) = look_up(edit same, held, wanted.product)
    if (product.kind is :add_on) != (wanted.add_on_to is not none) {
      fail error.new(
        422,
        "An add-on needs add_on_to, and an item can't have it.",
        code: "wrong_kind",
      )
    }

    key = LineKey {
      item: Item(wanted.product, wanted.seller, wanted.personalization),
      parent: wanted.add_on_to.map(id => find_item(held, id)),
    }

    change = Edit {
      key,
      quantity: wanted.quantity,
      now,
      replace: wanted.replace,
      limit: product.purchase_limit,
      terms,
    }

    change.apply(held)
  })
}

data WantedItem is Json { product: Code, seller: Code, personalization: WithoutNul = "" }

fn swap_item(shopper: Editor, edit tx: Tx, id: Str, wanted: WantedItem) -> CartView {
  // Just the lines that were swapped out are remembered as this shopper's removals.
  claim if succeeds { removals.record returned _ }
  claim before removals.record(_, owner, subjects, _) {
    owner.id == shopper.owner().id
      and any Swap.apply(_, held) returned left {
        subjects == held.by_key.keys().filter(key => not left.by_key.has(key)).map(carts.line_id)
      }
  }

  // A swap that's refused saves no removal and no cart.
  claim before carts.save(_, _, _, cart) {
    last Swap.apply returned left and identical(cart.lines, left)
  }

  change_lines(edit tx, shopper, (same, held, now) => {
    found = find_line(held, id)
    is_shown = found is some(key) and key.item.personalization == wanted.personalization
    personalizations.check_length(wanted.personalization, is_shown)
    line = error.found(found)
    (product, terms) = look_up(edit same, held, wanted.product)
    if line.parent is not none or product.kind is :add_on {
      fail error.new(422, "Only an item can be swapped, and only for an item.", code: "wrong_kind")
    }

    change = Swap {
      from: line.item,
      to: Item(wanted.product, wanted.seller, wanted.personalization),
      now,
      later: carts.next_ticks(edit same, held.add_ons_of(line.item).size),
      limit: product.purchase_limit,
      terms,
    }

    change.apply(held)
  })
}

// Gives the cart the lines that `change` returns. Any that it drops count as the shopper's
// removals.
fn change_lines(
  edit tx: Tx,
  shopper: Editor,
  change: fn(edit Tx, Lines, Tick) -> Lines fails error.Error | Refusal,
) -> CartView {
  saved = carts.update(edit tx, shopper.owner(), (same, cart, now) => {
    changed = change(edit same, cart.lines, now) catch Refusal(why) { fail line_error(why) }
    gone = cart.lines.by_key.keys().filter(key => not changed.by_key.has(key))
    removals.record(edit same, shopper.owner(), gone.map(carts.line_id), now)
    cart.lines = changed
  })

  cart_view.show(edit tx, saved)
}

// Returns the product that's asked for, with the terms of that and of the cart's products.
fn look_up(edit tx: Tx, held: Lines, id: Code) -> (Product, Terms) {
  known = catalog.load_for_edit(edit tx, held, id)
  product = known.products.get(id)
    else fail error.new(422, "There's no such product.", code: "unknown_product")
  (copy product, known.add_on_terms())
}

fn line_error(refusal: Refusal) -> error.Error {
  match refusal {
    :over_limit => error.conflict("That's over the product's purchase limit.", code: "over_limit")
    :more_add_ons_than_items =>
      error.conflict("Each add-on needs a unit of its item.", code: "more_add_ons_than_items")
    :cart_full => carts.too_many_lines()
    :does_not_fit => error.new(422, "That add-on doesn't fit this item.", code: "does_not_fit")
    :group_full =>
      error.conflict("With its alternatives, that would outnumber the item.", code: "group_full")
    :already_in_cart => error.conflict("The cart already has that item.", code: "already_in_cart")
  }
}

fn remove_line(shopper: Editor, edit tx: Tx, id: Str) -> CartView {
  // Every line that's taken is remembered as this shopper's removal.
  claim if succeeds { removals.record returned _ }
  claim before removals.record(_, owner, subjects, _) {
    owner.id == shopper.owner().id
      and last Lines.remove returned taken
      and subjects == taken.map(carts.line_id)
  }

  saved = carts.update(edit tx, shopper.owner(), (same, cart, now) => {
    gone = cart.lines.remove(error.found(find_line(cart.lines, id)))
    removals.record(edit same, shopper.owner(), gone.map(carts.line_id), now)
  })

  cart_view.show(edit tx, saved)
}

fn find_line(held: Lines, id: Str) -> LineKey? {
  for key, _ in held.by_key {
    if carts.line_id(key) == id { return key }
  }

  none
}

fn find_item(held: Lines, id: Str) -> Item {
  if find_line(held, id) is some(key) and key.parent is none { return key.item }
  fail error.new(422, "add_on_to isn't an item in this cart.", code: "unknown_item")
}

// ## Coupons

fn add_coupon(shopper: Editor, edit tx: Tx, code: Code) -> CartView {
  entered = code.upper_ascii()
  saved = carts.update(edit tx, shopper.owner(), (same, cart, now) => {
    cart.coupons[entered] = now
    usable = same.all<Coupon>(
      "select * from {access.all_coupons()} where code = any({cart.coupons.keys()})"
    ).filter(coupon => not coupon.has_expired(Clock.now()))
    if not usable.any(coupon => coupon.code == entered) {
      fail error.new(422, "That coupon doesn't exist, or has expired.", code: "unknown_coupon")
    }

    if not coupons.can_combine(usable) {
      fail error.conflict("That can't be combined with the cart's coupons.", code: "not_combinable")
    }
  })

  cart_view.show(edit tx, saved)
}

fn remove_coupon(shopper: Editor, edit tx: Tx, code: Code) -> CartView {
  claim if succeeds { removals.record returned _ }
  claim before removals.record(_, owner, subjects, _) {
    owner.id == shopper.owner().id and subjects == [carts.coupon_id(code.upper_ascii())]
  }

  entered = code.upper_ascii()
  saved = carts.update(edit tx, shopper.owner(), (same, cart, now) => {
    _ = error.found(cart.coupons.swap_remove(entered))
    removals.record(edit same, shopper.owner(), [carts.coupon_id(entered)], now)
  })

  cart_view.show(edit tx, saved)
}

// ## Addresses

// If the cart has a duplicate, this spelling replaces it.
fn add_address(shopper: Editor, edit tx: Tx, address: Address) -> CartView {
  saved = carts.update(edit tx, shopper.owner(), (_, cart, now) => {
    cart.addresses = duplicates.fold(cart.addresses + [Entered(address, now)])
  })

  cart_view.show(edit tx, saved)
}

fn remove_address(shopper: Editor, edit tx: Tx, id: Text) -> CartView {
  saved = carts.update(edit tx, shopper.owner(), (same, cart, now) => {
    at = error.found(find_address(cart, id))
    gone = cart.addresses.remove(at)
    removals.record_address(edit same, shopper.owner(), gone.outline, now)
  })

  cart_view.show(edit tx, saved)
}

// An id from an older reply or explanation still works, unless it's now another address's.
fn find_address(cart: Cart, id: Str) -> Int? {
  cart.addresses.find_where(entered => entered.address.id() == id)
    else cart.addresses.find_where(entered => older_addresses.had_id(entered.address, id))
}
