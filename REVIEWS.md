# Reviews

## 2027-01-08, of 018a674

All of this was seen in the built program. Product rows are `sku,category,size,price,regular_price,min_price`, and Winter is 25% off everything, from 2020-01-01 to 2999-01-01, unless a case says otherwise.

### Bugs, worst first

**1. A product file that's cut short inside a price loses that product's regular price.**
- Input: `init` with `B,t,M,120.00,,` and apply Winter, which gives 90.00. Her next save fails partway, so the file ends at `B,t,M,9`, with no line end. A pass sees that. She saves the same window again, whole, and Winter is deleted. It happens with `apply`, and under `run` with a writer that really fails, where she gives no command at all.
- Right: B goes back to 120.00, at worst after `restore`. She never changed its price, and rule 5 brings regular prices back "whatever crashed". Rows after the cut do come back right.
- Did: listed 9.00 as her new regular price, and exited with 0. It then held 90.00 and offered "`restore` for 9.00", and `restore B` wrote `9`. No command shows or restores 120.00.
- Likewise, `B,t,M,100.00,120.00,100.00` cut to `B,t,M,100.00,12` is put on sale at 9.00, under its minimum of 100.00 (rule 3), with exit code 0. That one lasts until she saves the whole file.

**2. After `keep`, a sale price is forgotten for good, so discounts can compound.**
- Input: `init` with `A,t,M,100,,`, apply Winter, and keep a copy of the file, which shows 75.00. Delete Winter and apply. Type 75 and `keep A`. Type 100 and apply. Save the copy, apply, and start another sale of 25%.
- Right: 75.00 is held, with `restore` for 100. It's no longer her regular price, and NOTES.md holds a changed price "if it was ever planned as that product's sale price" (and see rule 1).
- Did: made 75.00 the regular price, exited with 0, and then sold A at 56.25. A new row at 75.00 isn't held either.

**3. `rejoin` is refused, or does nothing, in the pass that brings a sale back.**
- Input: `init` with `B,t,M,34.99,,`, and apply a Winter that ends soon. Type 30 and apply. Let Winter expire, and apply. Extend its end, and run `rejoin B`.
- Right: B gets 22.50, since it's sitting out a running sale. `status` says so, and `apply` leaves it at 30.
- Did: said "B: it isn't sitting out a sale", left 30 and exited with 3. The same command works the second time. If Winter's row was cut out for a pass and pasted back, `rejoin --all` prints nothing, exits with 0 and leaves B out.

**4. The late list is wrong if a sale's end was edited since the last pass.**
- Input: `init` with `A,t,M,100,100,` and apply Winter. With nothing running, bring Winter's end forward to a few seconds from now. Apply more than a minute after that end.
- Right: A is listed as late. SPEC.md has a restart list the prices that should have come back meanwhile.
- Did: listed it under "Changed", as "75.00 -> 100.00 (regular price)". The price itself is right.
- The other way round: apply a Winter that ends soon, wait a minute past its end, extend it and add `.99`. `apply` calls 74.99 late, as "Winter ended 2027-01-08 04:22; Winter until 2999-01-02 00:00".

### For the owner to decide

These could hurt, but may be what you want. README.md or NOTES.md names the first eight.

1. **An earlier sale price pasted over another product's becomes its regular price.** A goes from 75.00 to 70.00, and 75.00 is pasted over B, which was regularly 120 and has no `regular_price`. The next 25% sale gives B 56.25.
2. **A new row's `regular_price` is trusted even if it's a running sale price.** With A at 70.00 in a 30% sale, a new `D,t,M,70.00,70.00,` gets 49.00.
3. **A new row's left-over price is only recognized beside a `regular_price`.** After the ticket's case 6, save D at 74.99 with that cell empty. 74.99 replaces 200 as its regular price, and the next 25% sale gives 56.24.
4. **A mistyped `regular_price` heading gets no warning.** A price of 70 that would have been pinned then becomes the regular one, and the next sale gives 52.50, beside a cell that still says 100. A mistyped `round_to` heading turns rounding off, also with no warning.
5. **A price that you really typed is replaced if it looks left over.** Typing 100 beside a `regular_price` of 100, to take A out of Winter, gives the sale price again.
6. **Changing a sale's name and start together discounts a price that sat it out:** 30 became 22.50.
7. **`restore --all` replaces a price that you've just typed,** if it's another product's sale price: 74.99 became 89.99. `round_to` makes such matches likelier.
8. **A promotion that rounding cancels is passed over without a word,** as with 1% off 22.90 at `.99`, or 60% off 1.00 at `.00`. This is an open question in NOTES.md.
9. **One stray quote keeps every sale from ending.** A size typed as `32"` in a text editor has the whole product file refused, with its line number and exit code 1. Most other flaws cost only their row. A file that isn't UTF-8, or whose lines end in CR alone, is refused too.
10. **A stuck price isn't listed if you ended its sale by deleting the row.** With a repeated SKU or a refused file, you're told of the flaw, but not that the product is still at 75.00.
11. **A respelled SKU is a new product.** If a spreadsheet turns `001` into `1`, a typed price of 70 that was sitting Winter out goes to 52.50.
12. **A column headed `Minimum` is read as the minimum price,** which README.md doesn't say. With stock minimums of 18 and 12 there, Winter took 20 to 18.00 and left 10 alone, with no warning.

### Tried, with nothing found

- 1,500 random shops with overlapping promotions, `round_to` and minimums, against separately written arithmetic, byte for byte, into a sale and out again. They had four separators, both decimal marks, CRLF, byte-order marks, blank rows, and cells that look like CSV or formulas.
- 19 spellings of `round_to`, the largest price, years 0 and 9999, and six settings of `TZ`.
- The same window saved twice, and a pin, `rejoin` and `unpin` through a change of `round_to`.
- About 5,000 runs of `apply`, two at a time, of which 500 were killed, against 2,800 saves of hers, in place and by renaming. No save was lost, and every price came back.
- Linked files (refused), a linked folder, file modes and attributes, a ledger that's cut short or inconsistent (refused), and `run` under `nohup`.
- 100,000 products with 20 sales, at under a second a pass. 5,000 edits during 1,000 sales took 3 s, and left a 271 MB ledger, which grows as README.md warns.

Not tried: NFS, real power cuts and older builds' ledgers.
