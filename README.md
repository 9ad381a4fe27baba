# Put the Prices Back

`prices-back` runs timed sales by editing the prices in a shop's product file, and puts the right prices back afterward, through overlapping promotions, your own edits and crashes. It's for Linux.

## Try it

Build it with `stet release -o out/prices-back`, and put out/ on your PATH. Then, in an empty folder:

```sh
cat > products.csv <<END
sku,name,category,size,price,min_price
TEE-M,Plain tee,tops,M,20.00,
COAT-XL,Wool coat,coats,XL,120.00,100.00
END
prices-back init    # once, while every price is a regular one

cat >> promotions.csv <<END
Winter,,,10%,$(date +%F),$(date +%F -d '+7 days')
Big sizes,coats|tops,XL|XXL,30.00 off,$(date +%F),$(date +%F -d tomorrow) 18:00
END
prices-back apply   # the tee is now 18.00, and the coat stops at its minimum of 100.00
prices-back status
prices-back run     # starts and ends sales on time, and follows your edits, until Ctrl-C
```

Prices change only while `run` is running, or when you or cron call `apply`. After a stop or a crash, either one settles any interrupted save, catches up, and lists the prices that came back late. Use `--shop FOLDER` from another folder, and `init NAME` if the product file has another name. The exit code is 1 for a failure, 2 for a wrong command line, and 3 if the work was done but something needs you.

## The files

Both are UTF-8 CSV, with their columns in any order.

- **The product file** needs `sku`, `category`, `size` and `price`, and may have `min_price`. Each row needs its own SKU. Only price cells are ever changed. Prices look like `20`, `19.99`, `$19.99` or `19,99 €`, with no thousands separator.
- **promotions.csv** has `name`, `category`, `size`, `discount`, `starts` and `ends`. A blank category or size means all. Times are local, and an end with no time includes that day. Delete a row to end its sale early.

Your regular prices are kept in `.prices-back/`, so back up and restore the whole folder together. Run the program as the product file's owner. The file is replaced whole, so it can't be a symbolic link, and the storefront should open it by name and not through a hard link.

## Editing during a sale

A price that you type is the product's new regular price. It stands through the sales that had begun, and later ones start from it. `prices-back rejoin SKU` has the running sales discount it too.

If the price that you save looks like a sale price, as after you copy a discounted row or save a window that was open since the sale, it's put **on hold**: neither changed nor discounted. Answer with `prices-back keep SKU` if it's yours, or `prices-back restore SKU` if it's left over, or type another price. All three commands take `--all`.

## What's proved, and what's tested

Proved, for one product's price, given its row and its record:

- Its regular price is never one of its remembered sale prices. Each sale price is remembered when it's planned, and seeing one in the file never changes the regular price, unless you answer `keep`.
- A sale price is one promotion's discount on the regular price, raised to your minimum, and no eligible promotion gives a lower one. It's above zero and below the regular price. With no promotion running, the regular price is the one called for, unless the product is on hold.
- After you change a price, it's still the one called for whichever of the sales that had begun then end.

It's also proved that a save replaces the product file only after a write of the ledger has succeeded.

Only tested: reading and rewriting the files, matching categories and sizes, that an edited product joins later sales, pairing rows with their records, spotting copied rows, the reports, `run`'s timing, and recovery. The tests simulate kills, power cuts and disk errors during a save, and an edit of yours at each of its file operations. The scripts in test/ try real kills and 100,000 products.
