#!/usr/bin/env python3
"""Lists all the links of many products on the built server, and times that against their own lists."""
import random, shutil, time
from harness import call, entry, psql, running_server, send_import

LIBRARIES = [f"lib{n}" for n in range(10_000)]
PRODUCTS = sorted(f"product{n}" for n in range(100))


def analyze():
    """Has Postgres take the tables' statistics now, and keep them until this is called again."""
    if shutil.which("psql"):
        for table in ["component", "part"]:
            psql(f"alter table {table} set (autovacuum_enabled = false); analyze {table}")


def enter_products(dev):
    """Leaves Postgres with the statistics and plans that it had when there was just one product."""
    rng = random.Random(1)
    send_import(dev, [entry(name, "borrowed") for name in LIBRARIES])
    for name in PRODUCTS:
        send_import(dev, [entry(name, "own", rng.sample(LIBRARIES, 2_500))])
        if name == PRODUCTS[0]:
            analyze()
            assert len(list(Reader(dev, ["/parts?"] * 10))) == 25_000


class Reader:
    """Follows `next` to the end of each of some lists, and adds up the time that their pages take."""

    def __init__(self, token, paths):
        self.token, self.paths, self.seconds = token, paths, 0

    def __iter__(self):
        for path in self.paths:
            page = {"next": ""}
            while "next" in page:
                began = time.time()
                page = call(self.token, "GET", f"{path}after={page['next']}")
                self.seconds += time.time() - began
                yield from page["items"]


def check_whole_list(dev):
    """The two readers take turns, so a busy machine slows them alike."""
    whole = Reader(dev, ["/parts?"])
    by_product = Reader(dev, [f"/parts?container={name}&" for name in PRODUCTS])
    alike = [link == expected for link, expected in zip(whole, by_product, strict=True)]
    assert alike == [True] * 2_500 * len(PRODUCTS)
    print(f"{whole.seconds:5.1f} s for the whole list, and {by_product.seconds:.1f} s by product", flush=True)
    assert whole.seconds <= 3 * by_product.seconds


def main():
    with running_server() as (_, _, dev):
        enter_products(dev)
        check_whole_list(dev)
        analyze()
        check_whole_list(dev)


main()
