# Notes

## Open questions
- **What does a price that she types during a sale mean?** The spec calls it a "new instruction". Here it's the new regular price, and it stands: the product sits out the promotions that were in effect at the last pass, and joins later ones. That includes one that has begun since, as the file she edited didn't show it, and she may have typed the price before it began. Discounting it at once would turn a sale price that she had only adjusted into a double discount. `rejoin` asks for that discount.
- **What if the price that she saves is one of the program's sale prices?** She may have typed it, or saved a window that was opened during the sale, or copied a row. The file can't say which, and either guess could break a rule below. So the price is held as it is, with no discount, until she answers with `keep` or `restore`, or types another.
- **Should a price that was ever any product's sale price be held for good?** Here it is in a new row, which is often a copy. The cost is that a new product at such a price needs `keep`, and `rejoin` too if it's to join a running sale. In a row that's already known it isn't, since in time most of her edits would be held. So rule 1 has a limit, which README.md gives: an earlier sale price that's pasted over another product's price counts as typed.
- **Is the minimum price per product, and does it rule a promotion out?** Here it's a column of the product file, and a promotion that would go below it stops at it.
- **Should `--all` answer for holds that she hasn't been told of yet?** Here it does, so `restore --all` can replace a price that she has just typed, if that matches a sale price. The change is printed. The alternative is to skip new holds, and have her run it twice.
- **Is a changed currency symbol an edit?** Here only the amount counts, so if she changes $80.00 to €80.00 during a sale, $100 comes back. The alternative is to hold that price.
- **Should a sale's end wait for a spreadsheet that keeps the file open for writing?** Here it does, for as long as the window is open, and the overdue prices are listed. Replacing the file anyway could lose her next save.
- **Should saving a window from before a sale take its products out of it?** Here it does, until `rejoin --all`, and she's told. It looks just like typing the regular prices. The alternative is to discount them again.

## Rules that must always hold
1. A sale price is never taken for my regular price, so discounts never compound.
2. The best promotion that a product is eligible for wins, worked out from its regular price.
3. A sale never goes below my minimum, gives a product away or raises its price.
4. Ending a sale never overwrites a price that I changed by hand.
5. When the sales are over my regular prices come back, whatever crashed, and I'm told which were late.
6. The storefront always sees a whole file, and nothing that I saved in it is lost.
7. Losing the minimum's column never takes a product below a minimum that it had.
8. Renaming a running promotion never discounts a price that was sitting it out.

## Other rules
- A percentage is rounded to the nearest cent, and a half goes up. Sale prices have two decimals, and a regular price comes back spelled as she wrote it.
- If promotions tie, the one that's listed first is named. One that would bring a price to zero or less is passed over, unless the product has a minimum.
- Categories, sizes and headings match in any case. SKUs match exactly, apart from spaces around them.
- A time that the clocks skip is moved later by the jump, and one that they repeat means its first occurrence.
- A product sits out a promotion by name. Changing its discount or its end doesn't bring the product back in. It also sits out any other row of that name that began before that promotion's end, and by the time that her edit was seen, but none that begins later. After a renaming, that goes for the new name as well as the old, even if the product's row is away or flawed.
- Promotions' names match exactly, so a change of case is a renaming. Starts match as times, however they're spelled.
- Reports use a renamed promotion's new name, except for changes that an earlier run made. If several rows match, they use the one most like the old row, until a pass has planned that price again.
- Retyping the price that's already shown can't be seen, so it isn't an edit. To make a sale price permanent, she types it after the sale and answers `keep`.
- A changed price is held if it was ever planned as that product's sale price, or is another product's sale price now and isn't its own regular price. A deleted row's sale price counts while that sale is in effect. A new row's price is also held if it was ever any product's sale price, though `restore` is only offered if that product's row still shows it or has gone. Any other new row joins the running sales.
- A row with no SKU, a repeated SKU, extra cells or an unreadable price is reported and left alone, even when its sale ends, and its overdue price is then listed. One with an unreadable minimum goes to its regular price.
- The minimum's column has something in it if any row's cell isn't blank, even a 0, an unreadable one or one in a row that's left alone. It may come back under any of its headings. `status` isn't a pass, so what it sees of the column isn't remembered.
- A price is called late if it changes more than a minute after its sale ended.
- A deleted row is remembered, and gets the right price if it's pasted back.
- While promotions.csv is missing or has a mistake, running sales end on time and no others start.
- With a missing or damaged ledger, no price is changed. Only `init` starts one.
- No price is changed while another program has the product file open for writing. `apply` gives up after five seconds, and `run` keeps trying.
- If she saves at the same instant as the program, her version is put back and repriced. If she has saved again by then, the earlier one is kept as `FILE.rescued-N`, and is mentioned until she deletes it.
- On a disk that can't exchange two names, such as NFS, a save of hers in the instant between the last check and the rename can be lost.
- `status` settles an interrupted save too. Stopping `run` leaves the prices as they are.
- If its output can't be written, `run` carries on, and any other command exits with 1 once its work is done. But they all wait for a reader that has only paused, such as a pager.
