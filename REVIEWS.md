# Reviews

## 2027-01-08, of 018a674

All of this was seen in the built program. Product rows are `sku,category,size,price,regular_price,min_price`, and Winter is 25% off everything, from 2020-01-01 to 2999-01-01, unless a case says otherwise.

### Bugs, worst first

**1. A product file that's cut short inside a price loses that product's regular price.**
- Input: `init` with `B,t,M,120.00,,` and apply Winter, which gives 90.00. Her next save fails partway, so the file ends at `B,t,M,9`, with no line end. A pass sees that. She saves the same window again, whole, and Winter is deleted. It happens with `apply`, and under `run` with a writer that really fails, where she gives no command at all.
- Right: B goes back to 120.00, at worst after `restore`. She never changed its price, and rule 5 brings regular prices back "whatever crashed". Rows after the cut do come back right.
- Did: listed 9.00 as her new regular price, and exited with 0. It then held 90.00 and offered "`restore` for 9.00", and `restore B` wrote `9`. No command shows or restores 120.00.
- Likewise, `B,t,M,100.00,120.00,100.00` cut to `B,t,M,100.00,12` is put on sale at 9.00, under its minimum of 100.00 (rule 3), with exit code 0. That one lasts until she saves the whole file.

**2. After `keep`, a sale price is forgotten for good, so discounts can compound.**
- Input: `init` with `A,t,M,100,,`, apply Winter, and keep a copy of the file, which shows 75.00. Delete Winter and apply. Type 75 and `keep A`. Type 100 and apply. Save the copy, apply, and start another sale of 25%.
- Right: 75.00 is held, with `restore` for 100. It's no longer her regular price, and NOTES.md holds a changed price "if it was ever planned as that product's sale price" (and see rule 1).
- Did: made 75.00 the regular price, exited with 0, and then sold A at 56.25. A new row at 75.00 isn't held either.

**3. `rejoin` is refused, or does nothing, in the pass that brings a sale back.**
- Input: `init` with `B,t,M,34.99,,`, and apply a Winter that ends soon. Type 30 and apply. Let Winter expire, and apply. Extend its end, and run `rejoin B`.
- Right: B gets 22.50, since it's sitting out a running sale. `status` says so, and `apply` leaves it at 30.
- Did: said "B: it isn't sitting out a sale", left 30 and exited with 3. The same command works the second time. If Winter's row was cut out for a pass and pasted back, `rejoin --all` prints nothing, exits with 0 and leaves B out.

**4. The late list is wrong if a sale's end was edited since the last pass.**
- Input: `init` with `A,t,M,100,100,` and apply Winter. With nothing running, bring Winter's end forward to a few seconds from now. Apply more than a minute after that end.
- Right: A is listed as late. SPEC.md has a restart list the prices that should have come back meanwhile.
- Did: listed it under "Changed", as "75.00 -> 100.00 (regular price)". The price itself is right.
- The other way round: apply a Winter that ends soon, wait a minute past its end, extend it and add `.99`. `apply` calls 74.99 late, as "Winter ended 2027-01-08 04:22; Winter until 2999-01-02 00:00".

### For the owner to decide

These could hurt, but may be what you want. README.md or NOTES.md names the first eight.

1. **An earlier sale price pasted over another product's becomes its regular price.** A goes from 75.00 to 70.00, and 75.00 is pasted over B, which was regularly 120 and has no `regular_price`. The next 25% sale gives B 56.25.
2. **A new row's `regular_price` is trusted even if it's a running sale price.** With A at 70.00 in a 30% sale, a new `D,t,M,70.00,70.00,` gets 49.00.
3. **A new row's left-over price is only recognized beside a `regular_price`.** After the ticket's case 6, save D at 74.99 with that cell empty. 74.99 replaces 200 as its regular price, and the next 25% sale gives 56.24.
4. **A mistyped `regular_price` heading gets no warning.** A price of 70 that would have been pinned then becomes the regular one, and the next sale gives 52.50, beside a cell that still says 100. A mistyped `round_to` heading turns rounding off, also with no warning.
5. **A price that you really typed is replaced if it looks left over.** Typing 100 beside a `regular_price` of 100, to take A out of Winter, gives the sale price again.
6. **Changing a sale's name and start together discounts a price that sat it out:** 30 became 22.50.
7. **`restore --all` replaces a price that you've just typed,** if it's another product's sale price: 74.99 became 89.99. `round_to` makes such matches likelier.
8. **A promotion that rounding cancels is passed over without a word,** as with 1% off 22.90 at `.99`, or 60% off 1.00 at `.00`. This is an open question in NOTES.md.
9. **One stray quote keeps every sale from ending.** A size typed as `32"` in a text editor has the whole product file refused, with its line number and exit code 1. Most other flaws cost only their row. A file that isn't UTF-8, or whose lines end in CR alone, is refused too.
10. **A stuck price isn't listed if you ended its sale by deleting the row.** With a repeated SKU or a refused file, you're told of the flaw, but not that the product is still at 75.00.
11. **A respelled SKU is a new product.** If a spreadsheet turns `001` into `1`, a typed price of 70 that was sitting Winter out goes to 52.50.
12. **A column headed `Minimum` is read as the minimum price,** which README.md doesn't say. With stock minimums of 18 and 12 there, Winter took 20 to 18.00 and left 10 alone, with no warning.

### Tried, with nothing found

- 1,500 random shops with overlapping promotions, `round_to` and minimums, against separately written arithmetic, byte for byte, into a sale and out again. They had four separators, both decimal marks, CRLF, byte-order marks, blank rows, and cells that look like CSV or formulas.
- 19 spellings of `round_to`, the largest price, years 0 and 9999, and six settings of `TZ`.
- The same window saved twice, and a pin, `rejoin` and `unpin` through a change of `round_to`.
- About 5,000 runs of `apply`, two at a time, of which 500 were killed, against 2,800 saves of hers, in place and by renaming. No save was lost, and every price came back.
- Linked files (refused), a linked folder, file modes and attributes, a ledger that's cut short or inconsistent (refused), and `run` under `nohup`.
- 100,000 products with 20 sales, at under a second a pass. 5,000 edits during 1,000 sales took 3 s, and left a 271 MB ledger, which grows as README.md warns.

Not tried: NFS, real power cuts and older builds' ledgers.

## 2027-01-08, a second review, of b0af60e

The code hasn't changed, so the bugs above stand. This looks where that review didn't, with the same rows and the same Winter. All of it was seen in the built program.

### Bugs, worst first

**5. If the shop's folder is restored while `run` is running in it, a sale never ends, and `run` says that it did.**
- Input: `init` with `A,t,M,100,100,` in the folder `shop`, with a Winter that ends in a minute. Start `run` there, as in README.md, which gives 75.00. From the folder above, do `cp -a shop backup; mv shop shop.old; mv backup shop`. README.md tells her to back up and restore the whole folder, and doesn't say to stop `run`.
- Right: shop/products.csv goes back to 100 when Winter ends (rule 5), as it does under `run --shop FOLDER`. At the least, she's told that `run` has lost the shop.
- Did: printed "A: 75.00 -> 100.00", with no warning, but changed shop.old/products.csv. The storefront's file still had 75.00 two minutes later.
- With `rm -r shop` in place of the first `mv`, it stays at 75.00 too. `run` carries on, having said once that there's no ledger and suggested `init`, though the ledger is there.

**6. `unpin` can give a new row another product's regular price.**
- Input: `init` with `A,t,M,100,,` and apply Winter. Add `D,t,M,75,,` and apply, which holds it. Change it to `D,t,M,60,75,`, apply, and `unpin D`. Empty D's `regular_price`, delete Winter and apply.
- Right: D stays at 60. NOTES.md has `unpin` refused "for a new row that has only been on hold". She never gave D a price of 100, or answered `restore`.
- Did: listed D as "pinned at 60.00, regularly 100.00", accepted `unpin`, and in the end wrote 100 for D, with exit code 0.

**7. Renaming many sales takes minutes, and locks other commands out.**
- Input: 5,000 products with no `regular_price`, in 1,000 categories, each with a running sale, named `Winter 0` to `Winter 999`, with the same start. Apply, save the window from before the sale, and apply. Replace `Winter` with `January` in the names, and apply.
- Right: seconds. The pass before took 3 s, and this one changes no price.
- Did: took 101 s, and two tries in a like shop were stopped at 150 s. Meanwhile `status` failed, with ".prices-back: it's busy". It takes 3 s with 200 sales, and 33 s with 500. With 100,000 products and no edits, renaming 1,000 sales took 67 s, against 5 s to start them.

**8. Prices are listed as overdue when they aren't.**
- Input: `init` with `A,t,M,100,,` and `B,t,M,40,,`, and apply a Winter that ends soon. Delete B's row and apply. Let Winter end, and apply. Then put a stray quote in the file, and apply.
- Right: just the quote is reported. B left the file two passes ago, and no sale price is showing.
- Did: also said "B: last seen at 30.00, regularly 40.00", as a price that should have come back.
- Or, before Winter ends, repeat A's SKU, extend Winter to 2999, and apply. After the old end, `apply` and `status` say that A is at 75.00 though Winter ended, while the same `status` shows it running. Unlike bug 4, a pass had seen the new end.

**9. A typed price is held for matching another product's sale that's over.**
- Input: `init` with `A,t,M,100,,` and `B,t,M,120,,`, and apply a Winter that ends soon. Delete A's row, let Winter end, and apply. Apply a later sale of 10%, also named Winter. Type 75 for B, and apply.
- Right: 75 is B's regular price. NOTES.md counts a deleted row's sale price "while that sale is in effect", and an earlier one "counts as typed".
- Did: held it, with exit code 3.
- It's also held with no sale running, if 75 was once pasted over B's price during Winter and she answered `restore`.

**10. An answer is reported as done when it wasn't saved.**
- Input: `init` with `A,t,M,70,100,`, and `unpin A` on a full disk (`strace -f -e inject=pwrite64:error=ENOSPC`).
- Right: it doesn't say that A is unpinned, since it isn't.
- Did: said "A: its price is no longer pinned", and then that the disk is full, with exit code 1. `status` shows A still pinned.

**11. Of two saves during a pass, the earlier can end up in the storefront.** This was only seen with the program slowed down.
- Input: `init` with `A,t,M,100,100,` and `B,t,M,40,,`. Apply Winter under `strace -f -e inject=renameat2:delay_enter=1000000:delay_exit=1000000:when=1..2`. Save B at 31 after 0.5 s, and at 32 after 2.5 s.
- Right: B is 32. NOTES.md has "the earlier one" kept as `FILE.rescued-N`.
- Did: left B at 31, and moved the version with 32 to products.csv.rescued-1. She's told of that file, but not that it's the newer one.

### For the owner to decide

README.md or NOTES.md names, or warns of, the first seven.

13. **A lost or older ledger compounds a running sale, with exit code 0.** With A at 75.00, put back a ledger from before Winter, and `apply` gives 56.25. So it does after deleting `.prices-back/` and running `init`, which doesn't warn that promotions.csv has a sale running.
14. **`keep --all` accepts holds that you haven't seen.** If you've just saved an old window, all of its sale prices become regular ones. It prints the SKUs, but no amounts.
15. **Raising a price in two saves keeps the product out of every later sale.** Type 120 as the price, and after a pass, as the `regular_price` too. It stays pinned, and Winter then starts without mentioning it.
16. **Renaming two sales that share a start can take a product out of one.** B sat out Winter at 36, and was in Flash at 18.00. Renaming both put it back to 36.
17. **A regular price comes back with its old decimal mark.** If your spreadsheet changes to `26,24` during a sale, `34.99` is still what's written.
18. **No sale ends while a program has the product file open for writing,** so an editor that keeps it open would prolong one. You're told.
19. **If promotions.csv counts as having a mistake, no sale starts.** That includes its being open for writing, which `apply` doesn't wait out, even for half a second. You're told, but under cron the sale waits for the next call.
20. **A row that's short of a cell gets no warning.** `A,t,M,100,100,80` without its size is read one column over. Winter wrote 60.00 over what had been its `regular_price`, under its minimum of 80.
21. **A promotion that's cut short can cover everything.** With `category` after the dates, a row cut off just before `coats` took 50% off tops too, with exit code 0. And a stray bar, as in `S|M|`, adds the products that have no size.
22. **Deleting `.prices-back.draft` after a crash can take products out of a sale.** The save counts as landed, so prices with no `regular_price` are listed as your edits, and sit it out.

### Tried, with nothing found

- A real kill, or a disk error, at each file system call of a sale's start and end: 4,584 runs, half with an edit before recovery, and about half with the exchange of names refused, as on NFS. Every price came back, and no stray file was left.
- Ledgers from four earlier builds, with a typed price, a hold, and a save killed at each of three points, carried on by this build through a renaming and `round_to`.
- 1,000 random histories of 40 passes, with edits, old windows, copied rows, renamings and answers. Nothing panicked, only price cells changed, and each change was printed. `status` foretold just what `apply` did, and a second pass did nothing.
- One save of hers just before or just after the exchange, in place and by renaming.
- `run --shop` through a replaced folder and a repointed link, `run` with its input and outputs closed, and `apply >> products.csv` (refused).
- 14 spellings of a time, sizes such as `1.5` and `2-4`, a SKU of `-5`, rows that end before a blank price, and a file name in the folder that isn't UTF-8.

Not tried: a real NFS disk, real power cuts, a clock that's reset, and running as anyone but root.

## Since these reviews

Bugs 1, 2, 5 and 6 are fixed, and so is the `init` half of case 13. The owner has settled the other cases as built. Bugs 3, 4 and 7 to 11 are still open.
