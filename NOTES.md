# Notes

## Open questions
None.

## Rules that must always hold
1. A line that's in both of my carts gets the larger quantity, never the sum. I lose nothing unless another rule takes it.
2. A merge never leaves me with more of a product than its purchase limit.
3. Repeating the merge changes nothing, and a guest cart goes into one account only.
4. What I removed after I last added it stays removed, whichever cart I removed it from.
5. I never have an add-on without the item it belongs to, or more add-ons than items.
6. A merge never leaves me with coupons that can't be combined, and keeps the ones that save me most.
7. Every change is explained. Only I see my cart, and only I and support agents see the explanation.

## Other rules
- Personalizations match apart from spaces at the ends and how accents are encoded. Case counts.
- A limit counts a product's units in one cart, over all sellers and personalizations. Past orders aren't counted.
- When lines compete for a limit, the one that was added last is served first. A merge also cuts saved lines that are over a limit which has been lowered.
- An edit that would raise a product past its limit is refused. A cart that a lowered limit has left over says `is_over_limit`, and can be lowered. A limit of 0 takes a product off sale.
- Raising a quantity is adding, and lowering it isn't.
- Different add-ons on one item are all kept, and any add-on fits any item.
- Lowering an item lowers its add-ons. Removing it also counts as removing the add-ons that it had in that cart, so they don't come back when the item is added again.
- A guest's removals pass to the account, and hold against guest carts that are merged later. What a merge leaves out doesn't count as removed by the shopper.
- A merge uses up the guest cart, and its token then gets 401. A repeat replies with the first explanation and the cart as it is now. Another account gets 404.
- An explanation doesn't list what only the saved cart had and the merge left alone. It's kept for good, as it was given.
- An exclusive coupon can't be combined with any other, and all the rest can be. The coupons that save most on the merged cart win, and the saved cart's win a tie. Codes ignore case.
- A coupon is worth its percentage of the whole subtotal, rounded down, plus its cents. Under its minimum spend it's worth nothing, but can stay in the cart.
- Entering a coupon that can't be combined is refused. If a cart's coupons expire or are made exclusive later, the best allowed choice has `is_applied`.
- Addresses are duplicates if they differ only in case, spacing, periods, commas, #, where the street's lines break, a postal code's hyphens, or common English abbreviations such as St and Apt. The recipient has to match too. A merge keeps the saved spelling.
- A product has one price, and sellers aren't checked.
- A product's kind can't change, and products and coupons aren't deleted.
- A cart holds 500 lines of up to 9,999 units, 100 coupons and 100 addresses. A text has up to 200 characters, and a price up to a billion cents. A merge that wouldn't fit gets 409 `cart_full`, and changes neither cart.
- On each server, a cart may make 2,000 changes at once and 5,000 more a day, and one IP address may open 3,600 guest carts at once and as many more an hour. Others get 429.
- A guest cart is deleted a year after its last change.
