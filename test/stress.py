#!/usr/bin/env python3
"""Runs the built program on a large shop, and against real kills."""
import os
import random
import shutil
import subprocess
import time
from pathlib import Path

PROGRAM = os.environ["PROGRAM"]
HEADER = "sku,category,size,price,min_price\n"


def make_shop(name, count):
    shop = Path(name)
    shop.mkdir()
    rows = "".join(f"P{n},kind{n % 50},{'SML'[n % 3]},{20 + n % 900}.99,15\n" for n in range(count))
    (shop / "products.csv").write_text(HEADER + rows)
    run(shop, "init")
    return shop, HEADER + rows


def schedule(shop, count, name="Sale", round_to=None):
    heading, cell = (",round_to", f",{round_to}") if round_to else ("", "")
    rows = "".join(f"{name} {n},kind{n % 50},,{5 + n % 40}%,2020-01-01,2999-01-01{cell}\n" for n in range(count))
    (shop / "promotions.csv").write_text(f"name,category,size,discount,starts,ends{heading}\n{rows}")


def start(shop, command):
    return subprocess.Popen([PROGRAM, "--shop", shop, *command.split()], stdout=subprocess.DEVNULL)


def run(shop, command, exit_code=0):
    assert start(shop, command).wait() == exit_code, command


def large_shop_gets_its_prices_back():
    shop, original = make_shop("large", 100_000)
    schedule(shop, 100)
    run(shop, "apply")
    assert "P99999,kind49,S,91.19,15\n" in (shop / "products.csv").read_text()  # 24% off 119.99
    run(shop, "status")

    # She types a price, renames every sale and mistypes a heading, and then corrects the heading.
    products = shop / "products.csv"
    on_sale = products.read_text().replace("P99999,kind49,S,91.19,", "P99999,kind49,S,5000,")
    original = original.replace("P99999,kind49,S,119.99,", "P99999,kind49,S,5000,")
    products.write_text(on_sale.replace("min_price", "min_prise"))
    schedule(shop, 100, name="Offer")
    run(shop, "apply", exit_code=3)
    assert products.read_text() == original.replace("min_price", "min_prise")
    products.write_text(original)
    run(shop, "apply")
    assert products.read_text() == on_sale

    schedule(shop, 0)
    run(shop, "apply")
    assert (shop / "products.csv").read_text() == original


def large_shop_states_its_prices():
    shop, original = make_shop("stating", 100_000)
    products = shop / "products.csv"
    rows = [line.split(",") for line in original.splitlines()[1:]]
    regular = [row[3] for row in rows]

    def stating(prices):
        lines = (f"{','.join(row[:3])},{price},15,{row[3]}\n" for row, price in zip(rows, prices))
        return HEADER.replace("\n", ",regular_price\n") + "".join(lines)

    def expect_pass(command, saved, expected):
        products.write_text(stating(saved))
        run(shop, command)
        assert products.read_text() == stating(expected), command

    # She adds the column during a sale, then saves the regular prices, and then empties them.
    schedule(shop, 100)
    run(shop, "apply")
    on_sale = [line.split(",")[3] for line in products.read_text().splitlines()[1:]]
    for saved in [on_sale, regular, [""] * len(rows)]:
        expect_pass("apply", saved, on_sale)

    pinned = ["5000"] * len(rows)
    expect_pass("apply", pinned, pinned)
    expect_pass("status", pinned, pinned)
    schedule(shop, 0)
    expect_pass("apply", pinned, pinned)
    expect_pass("unpin --all", pinned, regular)


def large_shop_rounds_its_prices():
    shop, original = make_shop("rounding", 100_000)
    products = shop / "products.csv"
    for round_to in [".99", ".95"]:
        schedule(shop, 100, round_to=round_to)
        run(shop, "apply")
        prices = [line.split(",")[3] for line in products.read_text().splitlines()[1:]]
        assert all(price.endswith(round_to) or price == "15.00" for price in prices)
        assert prices[-1] == f"90{round_to}"  # from 91.19

    schedule(shop, 0)
    run(shop, "apply")
    assert products.read_text() == original


def large_shop_outlasts_mishaps():
    shop, original = make_shop("mishaps", 100_000)
    products = shop / "products.csv"

    def expect_pass(command, saved, expected, exit_code=0):
        products.write_text(saved)
        run(shop, command, exit_code)
        assert products.read_text() == expected, command

    schedule(shop, 100)
    run(shop, "apply")
    on_sale = products.read_text()
    cut = on_sale.removesuffix("1.19,15\n")
    expect_pass("apply", cut, cut, exit_code=3)
    schedule(shop, 0)
    expect_pass("apply", on_sale, original)

    # She keeps every sale price, goes back to the regular ones, and saves the old window again.
    expect_pass("keep --all", on_sale, on_sale)
    expect_pass("apply", original, original)
    expect_pass("restore --all", on_sale, original)

    schedule(shop, 100)
    shutil.rmtree(shop / ".prices-back")
    run(shop, "init", exit_code=1)
    assert not (shop / ".prices-back").exists()


def kills_and_added_rows_lose_nothing():
    shop, expected = make_shop("small", 200)
    schedule(shop, 50)
    began = time.monotonic()
    run(shop, "apply")
    duration = time.monotonic() - began

    for turn in range(100):
        schedule(shop, random.choice([0, 50, 100]))
        process = start(shop, "apply")
        time.sleep(random.uniform(0, duration))
        process.kill()
        process.wait()
        row = f"NEW{turn},other,M,5000,\n"
        with open(shop / "products.csv", "a") as file:
            file.write(row)
        expected += row

    schedule(shop, 0)
    run(shop, "apply")
    assert (shop / "products.csv").read_text() == expected


large_shop_gets_its_prices_back()
large_shop_states_its_prices()
large_shop_rounds_its_prices()
large_shop_outlasts_mishaps()
kills_and_added_rows_lose_nothing()
