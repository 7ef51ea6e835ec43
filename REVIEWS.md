# Reviews

## 2027-01-08, of ec33018

I found five small bugs, and none in a merge's or a swap's quantities, in money or in who may see what.

### What I tried
All of it was on the built program and Postgres.
- Swaps in the saved cart, the guest's and both, followed by a merge. Swaps with unfit add-ons, in a full cart, and of an item with 499 add-ons.
- 150 races over two servers, each of three merges into two accounts, two swaps and four readers. Every guest cart was merged once, with the one swap that had succeeded, if any.
- Killing a server 30 times around a merge and a swap, and repeating both. Nothing was lost or done twice.
- Strangers, guests and demoted staff on others' routes, bad tokens, paging and malformed bodies.
- Coupons that tie, at their minimum spend, worth more than the cart, and expiring in the years 0 to 10000.
- Odd personalizations, some 40 pairs of addresses, and the known limits in README.md, apart from the 100,000 look-alikes.

### Bugs, worst first
Each address is a `line1`, for Ann Lee, Salem, US.

1. **A street word that touches a bracket or a semicolon doesn't match its abbreviation, so a removed address comes back.**
   - Input: a guest enters "12 Oak St (Apt 4)". The account then enters "12 Oak St (Apartment 4)", removes it, and merges.
   - Right: no address, and `stays_removed`. NOTES.md says that Apartment counts as Apt in the street, with no exception, so rule 9 applies. That's the answer without the brackets.
   - Seen: the address is back, as `added`. If it isn't removed, the merge keeps both spellings. The same goes for "12 Oak St (Suite 4)" and "12 Oak St (Ste 4)", and for "12 Oak Street; Apt 4" and "12 Oak St; Apt 4". "12 Oak Street (rear)" and "12 Oak Street(rear)" also stay two, though with "St" they match.
2. **Initials after an elided word don't match without their periods.**
   - Input: the account has "Via dell'ONU 3", and merges a guest's "Via dell'O.N.U. 3".
   - Right: one address, `combined`, as for "Rue de l'ONU" and "Rue de l'O.N.U.". Neither of rule 8's exceptions applies. NOTES.md sets aside names such as "O'Neil" further down, but rule 8 and the known limits don't.
   - Seen: two addresses, and `added`. Removing one spelling doesn't keep the other out either.
3. **A guest's full cart can be shown as empty while it's merged.**
   - Input: a guest has two lines, a coupon and an address. It polls `GET /cart` while an account merges it.
   - Right: that cart, or 401 once it's used up, as NOTES.md says. It was never empty.
   - Seen: 30 of 300 pollers got a 200 with no lines, coupons or addresses. Nothing stored was lost.
4. **A line can be saved with a personalization that's then refused.**
   - Input: set 2 of a Mug, personalized with "\u095b" (a Hindi letter) and 199 of "a". Then lower it to 1, or swap its seller, sending the personalization that the cart shows.
   - Right: both succeed, or else the line is refused at first. NOTES.md says that a text has up to 200 characters, and that lowering is always allowed.
   - Seen: the cart shows 201 characters, and both get 400. A Hindi message of 200 characters came back as 215, and could be lowered only by sending it as it was first typed.
5. **Removing an address by its id can remove another one.** I found only contrived input for this.
   - Input: enter "1 L.A. N.E." and then "1 L, A, N, E". The cart shows two, with different ids. Delete the second's id.
   - Right: the first is left.
   - Seen: 200, and the second is left.

### For the owner to decide
I saw each of these. They follow the written rules, but could hurt a shopper.

- **Should a swap carry over to the other cart?** The account has 3 of TV55 with 3 of W2. A guest adds a TV55, and swaps only its seller. The merge gives 1 TV55 and no warranty, with `stays_removed` and `item_gone`. Likewise, correcting "Jhon" to "John" in the saved cart loses the Wrap that the guest's mug had. The ticket counts a swap as a removal, but also says that it never loses me a unit or an add-on.
- **Should a swap count as choosing its add-ons again?** The account has a TV55 with W2, and a guest then picks a TV65 with W3. The account swaps to TV65. The merge leaves out W3, "because W2 from acme was chosen later".
- **Should removals be capped, now that one swap saves 500?** With no account, and within one cart's limit on changes, 1,500 swaps of an item with 499 add-ons stored 750,000 removals, or 182 MB, in 93 s. Merging that cart took 11 s. One IP address may open 3,600 such carts an hour.
- **May an unfit add-on stop a swap, or be charged for after one?** This is the open question in NOTES.md. The refusal says "That add-on doesn't fit this item" and doesn't name it, though the request names none.
- **Should a curly apostrophe match a straight one?** "1 O’Neil St", as a phone types it, and "1 O'Neil St" stay two addresses, and removing one doesn't keep the other out.
- **Should a merge that's too large keep what fits?** 500 saved lines and one more of the guest's get 409 `cart_full`.

These known limits are settled already, and still behave as README.md says:
- "10 NE St" is folded into "10 N E St", which may be another street.
- "S. Park", "S.P.A.R.K." and "Spark", entered in turn, leave only "Spark".
- "12-MG Road" comes back after "12-M.G. Road" is removed.
- W3 replaces a W2 that was chosen later, if an earlier merge left that W2 out.

## 2027-01-08, a second review, of 4c201c9

I looked where the first review didn't, and found three more bugs. None is in quantities or money. The code hasn't changed, so the first five still stand.

### What I tried
All of it was on the built program and Postgres.
- 150 random histories, each with three guests open at once and terms that keep changing. Their 2,459 merges agreed with the shopper's last adding or removal in any merged cart, and with trying every set of coupons. Repeats and support got the first explanation.
- Crashing Postgres 12 times and restarting it once, under eight shoppers who retried. Each of 2,286 merges happened once, and lost nothing.
- The cleanup of 100,000 old guest carts, made by SQL, while 60 more were edited or merged. Each of those was kept whole or was gone. A saved cart and a guest's of 364 days stayed.
- Opening a database that the first finished version, 6116cc2, had filled with carts, removals and an explanation.
- Giving and taking roles, signing out, and support's search for odd names.
- Some 55 more pairs of addresses, in several scripts, and carts of 100 addresses that are slow to compare.

### Bugs, worst first
Each address is for Ann Lee, Salem, US.

1. **Nobody can take the admin role away.**
   - Input: the first admin sends `PUT /accounts/:id/role` for eve, with `admin` and then with `shopper`.
   - Right: eve is a shopper again. README.md lets an admin set an account's role, with no exception. Even if admins aren't meant to demote each other, an owner needs some way to undo a mistake, or to shut out someone who has left.
   - Seen: 403 `outranked`. Eve gets the same for herself, and so does a new admin made by restarting with another ADMIN_NAME. She can still read others' explanations, set a price of 0 and make more admins. No route disables an account or changes its password.
2. **A street's initials are taken for a whole word, so two streets are folded together.**
   - Input: the account has "12 Court Road", and merges a guest's "12 C.T. Road".
   - Right: two addresses, and `added`. Rule 10 folds different streets only if they can be read as the same initials, and "Court" can't be read as C.T. NOTES.md does match each of them with "Ct", but neither rule 10 nor the known limits allow for the two together.
   - Seen: `combined`, and only "12 Court Road" is left. In one cart the second replaces the first, and removing "12 Court Road" keeps the guest's "12 C.T. Road" out. The same goes for "12 Street Road" and "12 S.T. Road".
3. **A typeset hyphen in a postal code isn't ignored, so a removed address comes back.**
   - Input: a guest enters "1 Oak St" with the postal code "97301\u20111234", whose non-breaking hyphen could be pasted from a web page. The account then enters it with "97301-1234", removes it, and merges.
   - Right: no address, and `stays_removed`. NOTES.md says that hyphens in a postal code are ignored.
   - Seen: the address is back, as `added`. If it isn't removed, the merge keeps two that look the same. Unicode's plain hyphen, \u2010, does that too.

### For the owner to decide
I saw each of these.

- **Should a duplicate that was removed by hand take the other spelling with it?** On the version before initials matched, a guest enters "P.O. Box 5". The account then enters "PO Box 5" and "P.O. Box 5", and removes the second. After the upgrade, merging that guest leaves no address, and says that "PO Box 5" was removed. That follows rule 9, but it's the one that the shopper chose to keep.
- **Should invisible characters count in an address?** "1 Oak St" with a left-to-right mark (\u200e) after it, as pasted text may have, is a second address, and comes back after the plain one is removed.
- **Should Hindi initials match without their periods?** "एम.जी. रोड" and "एमजी रोड", which are M.G. Road and MG Road, stay two addresses, since the M is written with two letters.
- **Should reading a cart have a rate limit?** A guest with 100 addresses, each field filled with "é.é.é.", read its cart over 32 connections. Another shopper's edits went from 5 ms to 570 ms.
- **May a merge within the limits fail for its CPU time?** Two carts of 100 addresses, each field filled with the musical symbol U+1D160, got 500 on every try. The guest cart wasn't used up. Ordinary scripts passed, at the same size.
- **Should `/healthz` say when the database is down?** It gave 200 while carts and products got 503.

The known limit on look-alike addresses can be reached sooner than README.md says. I copied one removal by SQL. With a short address, a merge worked at 100,000 and got 500 at 500,000. With one whose five fields were 200 characters each, it got 500 at 100,000.
