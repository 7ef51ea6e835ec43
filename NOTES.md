# Notes

## Open questions
None.

## Rules that must always hold
1. A line that's in both of my carts gets the larger quantity, never the sum. I lose nothing unless another rule takes it.
2. A merge never leaves me with more of a product than its purchase limit.
3. Repeating the merge changes nothing, and a guest cart goes into one account only.
4. What I removed after I last added it stays removed, whichever cart I removed it from.
5. I never have an add-on without the item it belongs to, or more add-ons than items.
6. A merge never leaves me with coupons that can't be combined, and keeps the ones that save me most.
7. Every change is explained. Only I see my cart, and only I and support agents see the explanation.
8. Writing initials with or without periods never gives me a second copy of an address, apart from README.md's known limits in matching addresses.
9. An address that I removed after I last entered it stays removed, in every spelling that matches the one I removed. A removal that was stored under older rules for matching keeps out at least what it did then.
10. Different house numbers or street names are never folded together, apart from those same limits.
11. After a merge, every add-on fits its item, and no group outnumbers its item. No edit breaks that in a cart that kept it.
12. A merge takes an add-on away for an alternative only if alternatives that I added later cover all of the item's other units in the merged cart. It never takes both warranties because I chose two.
13. A swap never loses me a unit or an add-on, and never changes my other lines.
14. A refused swap changes nothing, in my cart or in any later merge.
15. An admin can take any other account's role away, nobody else can, and there's always an admin left.
16. The lines, coupons and addresses that I'm shown are those that my cart held at one moment, and I can lower any line by sending back what's shown.

## Other rules
These are the ones that neither SPEC.md nor README.md gives.

### Lines
- Personalizations match apart from spaces at the ends and how accents are encoded. Case counts.
- A personalization can be shown as more characters than were typed. One of over 200 is accepted only for setting or swapping a line that the cart shows with just that text. Otherwise it gets 400 before any other refusal, even for another seller, or if that line has gone.
- A limit counts a product's units in one cart, over all sellers and personalizations. Past orders aren't counted. A limit of 0 takes a product off sale.
- `replace` cuts alternatives even if the quantity isn't raised. A refused edit cuts nothing.
- Lowering an item lowers each of its add-ons to the new quantity before it cuts any group.

### Merging
- A merge serves add-ons one at a time, the one added last first. Each starts from its larger quantity, and is cut by a removal, by its item's units, by not fitting, by what its group has left and by what its limit has left, in that order. It uses up only what it finally gets, and its reason is the last cut that lowered it.
- A guest's removals pass to the account, and hold against guest carts that are merged later. What a merge leaves out doesn't count as removed by the shopper, even if they had once removed it and put it back. So another guest cart can still bring it.
- A merge uses up the guest cart, and its token then gets 401. Another account that tries to merge it gets 404.
- An explanation is kept for good, as it was given.
- Support finds a shopper by the name that they sign in with, in any case. That may be an email address, and nothing checks that it's theirs.

### Coupons
- An exclusive coupon can't be combined with any other, and all the rest can be. Codes ignore case.
- A merge compares coupons on the merged cart. The saved cart's win a tie, and after that, the first code in alphabetical order does.
- A coupon is worth its percentage of the whole subtotal, rounded down, plus its cents. Under its minimum spend it's worth nothing, but can stay in the cart.
- Entering a coupon that can't be combined is refused. If a cart's coupons expire or are made exclusive later, the best allowed choice has `is_applied`.

### Addresses
- Two addresses are duplicates if their recipient, street, city, region, postal code and country all match. Case doesn't count, apart from the Turkish İ and ı, and nor does how accents are encoded. These are the only other differences that are overlooked:
  - In the recipient, street, city and region, any run of spaces, periods, commas and # is one break between words, as is the step from `line1` to `line2`. A break at either end is ignored.
  - Initials that stand side by side match the word that they spell, so "PO", "P.O.", "P. O." and "P O" all match, as do "SW A St" and "S.W. A St". An initial is a word of one letter, with any accents. A digit, a Chinese character or a Korean syllable isn't one.
  - An initial may touch other punctuation, and a break just before such punctuation is overlooked. So "(P.O.)" matches "(PO)", "J.-P." matches "J-P", and "A.J.'s" matches "AJ's".
  - A comma, a # or the step to `line2` ends a run of initials, so "Ave N #E" isn't "Ave NE".
  - Every other break has to be in both addresses. "S. Park" isn't "Spark", "1.5" isn't "15", and "12 A" isn't "12A".
  - In the street, Apartment, Avenue, Boulevard, Court, Drive, Lane, Road, Street and Suite count as Apt, Ave, Blvd, Ct, Dr, Ln, Rd, St and Ste, whatever punctuation or symbol touches them. That comes before matching.
  - In every field, U+2010 to U+2015 count as a plain hyphen, and U+2018 and U+2019 as a plain apostrophe.
  - In a postal code, spaces, periods, commas, # and hyphens are ignored.
- A cart shows an address as it was last entered, even an older cart that holds two spellings. A merge keeps the saved spelling, unless that fits more of the two carts' addresses than the guest's does.
- If a spelling fits several different addresses in a cart, as "S.P.A.R.K." fits "S. Park" and "Spark", it's taken for the one that was entered last, in that one's spelling. The others stay.
- A removal takes only the spellings that it matches. So if "Spark" was removed last, a saved "S.P.A.R.K." stays removed, and the guest's "S. Park" is added.
- An address keeps its id when it's respelled, unless its words are divided differently. That can happen where initials stand beside others or touch punctuation, as in "S.W. A" or "J.-P.", and where a break before punctuation comes or goes, as from "St (rear)" to "St(rear)".

### Products
- A product has one price, and sellers aren't checked.
- Groups and categories are written like product ids, and case counts. Leaving one of a product's optional fields out, or sending null, clears it. A field that doesn't suit the `kind` that's sent gets `wrong_kind`, before that kind is compared with the stored one.
- A product's kind can't change, and products and coupons aren't deleted.

### Sizes and rates
- A cart holds 500 lines of up to 9,999 units, 100 coupons and 100 addresses. A text has up to 200 characters, and a price up to a billion cents. A merge that wouldn't fit gets 409 `cart_full`, and changes neither cart.
- On each server, a cart may make 2,000 changes at once and 5,000 more a day, and one IP address may open 3,600 guest carts at once and as many more an hour. Others get 429.
- A guest cart is deleted a year after its last change.
