#!/usr/bin/env python3
"""Real callers fetch through two emulated lines. All have one address, and the desk has to show who
shares which line."""
import os
import sys
import time

sys.dont_write_bytecode = True
import harness
from shop_line import Line

SHOPS = {"high-street": 3, "harbour": 2}


def shown():
    """The groups, by the files that their members are fetching. Each shop has a file of its own."""
    return sorted([member["who"]["file"] for member in group["members"]] for group in harness.groups())


def main():
    files = {shop: os.urandom(6_000_000) for shop in SHOPS}
    expected = sorted([shop] * count for shop, count in SHOPS.items())
    lines = {shop: Line(2_000, distance=0.01, buffer=0.3) for shop in SHOPS}
    with harness.server(files):
        started = time.monotonic()
        fetches = {(shop, n): harness.start_fetch(shop, lines[shop].port, f"{shop}-{n}")
                   for shop, count in SHOPS.items() for n in range(count)}
        try:
            while shown() != expected:
                assert time.monotonic() - started < 45, shown()
                time.sleep(0.25)
            print(f"grouped after {time.monotonic() - started:.1f} s")
            assert all(member["evidence"] for group in harness.groups() for member in group["members"])
            with open("desk.html", "wb") as page:
                page.write(harness.ask_desk("/"))

            # There's no need to wait for slow lines any longer.
            for line in lines.values():
                line.kilobits = 40_000
            for (shop, n), fetch in fetches.items():
                assert fetch.wait(90) == 0
                assert harness.read(f"{shop}-{n}") == files[shop]
        finally:
            for fetch in fetches.values():
                fetch.kill()


main()
