# Notes

## Open questions
- **Should rule 8 reach two renamings that her rule for spotting one leaves out?** One is taking the name of another promotion that's in effect. The other is correcting just one of two rows that share a name and a start, with a pass before the second. Here each is a new sale, as her rule says, so it can discount a price that sat out the old name. README.md tells her.
- **Should rule 7 reach a minimum whose row is away?** Here only the column is remembered. If she cuts out every row that has a minimum, a pass sees it empty. If it's mistyped by the time that she pastes them back, they have no minimums. The alternative is to remember which products had one.

## Rules that must always hold
1. A sale price is never taken for my regular price, so discounts never compound.
2. The best promotion that a product is eligible for wins, worked out from its regular price.
3. A sale never goes below my minimum, gives a product away or raises its price.
4. Ending a sale never overwrites a price that I changed by hand.
5. When the sales are over my regular prices come back, whatever crashed, and I'm told which were late.
6. The storefront always sees a whole file, and nothing that I saved in it is lost.
7. Losing the minimum's column never takes a product below a minimum that it had.
8. Renaming a running promotion never discounts a price that was sitting it out.

## Other rules
- A price that she types during a sale is the new regular price. It sits out the promotions that were in effect at the last pass, until `rejoin`, and joins later ones, even one that has begun since.
- A saved price that looks like one of the program's sale prices is held as it is, with no discount, until she answers `keep` or `restore`, or types another.
- A new product at a price that was ever a sale price needs `keep`, and `rejoin` too if it's to join a running sale. But an earlier sale price that's pasted over another known product's price counts as typed.
- `--all` also answers for holds that the same pass finds. Any change that this makes is printed.
- Changing only a currency symbol isn't an edit.
- Saving a window from before a sale takes its products out of that sale until `rejoin`, and she's told.
- The minimum is per product, and a promotion that would go below it stops at it.
- A percentage is rounded to the nearest cent, and a half goes up. Sale prices have two decimals, and a regular price comes back spelled as she wrote it.
- If promotions tie, the one that's listed first is named. One that would bring a price to zero or less is passed over, unless the product has a minimum.
- Categories, sizes and headings match in any case. SKUs match exactly, apart from spaces around them.
- A time that the clocks skip is moved later by the jump, and one that they repeat means its first occurrence.
- A product sits out a promotion by name. Changing its discount or its end doesn't bring the product back in. It also sits out any other row of that name that began before that promotion's end, and by the time that her edit was seen, but none that begins later. After a renaming, that goes for the new name as well as the old, even if the product's row is away or flawed.
- Promotions' names match exactly, so a change of case is a renaming. Starts match as times, however they're spelled.
- Reports use a renamed promotion's new name, except for changes that an earlier run made. If several rows match, they use the one most like the old row, until a pass has planned that price again.
- Retyping the price that's already shown can't be seen, so it isn't an edit. To make a sale price permanent, she types it after the sale and answers `keep`.
- A changed price is held if it was ever planned as that product's sale price, or is another product's sale price now and isn't its own regular price. A deleted row's sale price counts while that sale is in effect. A new row's price is also held if it was ever any product's sale price, though `restore` is only offered if that product's row still shows it or has gone. Any other new row joins the running sales.
- A row with no SKU, a repeated SKU, extra cells or an unreadable price is reported and left alone, even when its sale ends, and its overdue price is then listed. One with an unreadable minimum goes to its regular price.
- The minimum's column has something in it if any row's cell isn't blank, even a 0, an unreadable one or one in a row that's left alone. It may come back under any of its headings. `status` isn't a pass, so what it sees of the column isn't remembered.
- A price is called late if it changes more than a minute after its sale ended.
- A deleted row is remembered, and gets the right price if it's pasted back.
- While promotions.csv is missing or has a mistake, running sales end on time and no others start.
- With a missing or damaged ledger, no price is changed. Only `init` starts one.
- No price is changed while another program has the product file open for writing, even if a sale has ended, and the overdue prices are then listed. `apply` gives up after five seconds, and `run` keeps trying.
- If she saves at the same instant as the program, her version is put back and repriced. If she has saved again by then, the earlier one is kept as `FILE.rescued-N`, and is mentioned until she deletes it.
- On a disk that can't exchange two names, such as NFS, a save of hers in the instant between the last check and the rename can be lost.
- `status` settles an interrupted save too. Stopping `run` leaves the prices as they are.
- If its output can't be written, `run` carries on, and any other command exits with 1 once its work is done. But they all wait for a reader that has only paused, such as a pager.
