#!/usr/bin/env python3
"""Replaces a shop's folder under `run`, which has to keep to the path that it started with."""
import multiprocessing
import os
import shutil
import subprocess
import time
from concurrent.futures import ProcessPoolExecutor
from pathlib import Path

PROGRAM = os.environ["PROGRAM"]

# Where `run` is started, and its --shop. The shop is site/shop.
STARTS = [
    ("site/shop", None),
    ("site/shop", "."),
    ("site/shop", "../shop/"),
    ("site/shop/drafts", "./.."),
    ("site", "shop"),
    ("site/shop", "{top}/site/shop"),
]


def schedule(shop, discount=None):
    row = f"Winter,,,{discount},2020-01-01,2999-01-01\n" if discount else ""
    (shop / "promotions.csv").write_text(f"name,category,size,discount,starts,ends\n{row}")


def price(shop):
    return (shop / "products.csv").read_text().splitlines()[1].split(",")[3]


def move(top):
    (top / "site/shop").rename(top / "old")
    return top / "old"


def delete(top):
    subprocess.run(["rm", "-r", top / "site/shop"], check=True)


def move_parent(top):
    (top / "site").rename(top / "old")
    (top / "site").mkdir()
    return top / "old/shop"


def unlink(top):
    (top / "site/shop").unlink()
    return top / "linked"


def follows_the_path(top, folder, option, take_away, is_away_for_a_pass):
    case = (folder, option, take_away.__name__, is_away_for_a_pass)
    shop, backup, log = top / "site/shop", top / "backup", top / "log"

    # This gives up before a minute's recheck could make up for a watch that was lost.
    def wait_until(condition):
        deadline = time.monotonic() + 30
        while not condition():
            assert time.monotonic() < deadline, (case, log.read_text())
            time.sleep(0.02)

    def put_in_place(source):
        shop.symlink_to(source) if take_away is unlink else source.rename(shop)

    (top / "linked/drafts").mkdir(parents=True)
    (top / "elsewhere").mkdir()
    shop.parent.mkdir()
    put_in_place(top / "linked")
    (shop / "products.csv").write_text("sku,category,size,price,regular_price\nA,t,M,100,100\n")
    subprocess.run([PROGRAM, "init"], cwd=shop, stdout=subprocess.DEVNULL, check=True)
    shutil.copytree(shop, backup, ignore=shutil.ignore_patterns("drafts"))
    schedule(shop, "25%")
    schedule(backup, "50%")

    options = ["--shop", option.format(top=top)] if option else []
    with open(log, "w") as output:
        daemon = subprocess.Popen([PROGRAM, "run", *options], cwd=top / folder, stdout=output, stderr=output)
    try:
        wait_until(lambda: "100.00 -> 75.00" in log.read_text())
        old = take_away(top)
        if not is_away_for_a_pass:
            put_in_place(backup)
        if take_away in [move_parent, unlink]:
            schedule(old, "10%")  # Linux reports neither, so this saves waiting for the recheck.
        if is_away_for_a_pass:
            wait_until(lambda: "no such file or folder" in log.read_text())
            put_in_place(backup)

        wait_until(lambda: price(shop) == "50.00")
        schedule(shop)
        wait_until(lambda: price(shop) == "100")
        assert old is None or price(old) == "75.00", case
    finally:
        daemon.terminate()
    assert daemon.wait() == 0, case


cases = [(*start, take_away) for start in STARTS for take_away in [move, delete, move_parent]]
cases += [("elsewhere", "../site/shop", unlink), ("elsewhere", "{top}/site/shop", unlink)]
cases = [(*case, is_away) for case in cases for is_away in [False, True]]

# With threads, a child that one starts would briefly inherit a file that another is writing, and
# `init` would rightly refuse that file.
with ProcessPoolExecutor(8, multiprocessing.get_context("fork")) as pool:
    for job in [pool.submit(follows_the_path, Path.cwd() / str(n), *case) for n, case in enumerate(cases)]:
        job.result()
