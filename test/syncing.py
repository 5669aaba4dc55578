#!/usr/bin/env python3
"""Real runs of `sync`: with links and odd names, with the most files, and killed partway."""
import glob
import os
import sys
import time

sys.dont_write_bytecode = True
import harness
from shop_line import Line


def sync(folder, into, port=harness.PORT):
    return harness.finish(harness.start_sync(folder, port, into))


def expect_fetch_fails(name, reason):
    with open("old-copy", "wb") as old:
        old.write(b"old")
    fetch = harness.call("fetch", name, "--out", "old-copy")
    assert fetch.returncode == 1 and reason in fetch.stderr and harness.read("old-copy") == b"old"


def try_a_link_that_leaves_and_comes_back():
    """It syncs all that's served, so it has to come first."""
    harness.publish("2027/spain.pdf", b"sun")
    os.symlink("../files/2027/spain.pdf", "files/latest.pdf")
    run = harness.call("sync", "--into", "all")
    assert (run.returncode, run.stdout) == (0, "saved 2027/spain.pdf\n1 saved, 0 unchanged, 0 failed\n")
    expect_fetch_fails("latest.pdf", "the server couldn't read the file, or it has changed")


def fetch_a_name_that_is_not_utf8():
    harness.publish("caf\udce9.pdf", b"coffee")
    expect_fetch_fails("caf\udce9.pdf", "there's no such file")


def try_links_and_odd_names():
    expected = {name: os.urandom(10) for name in ["a.pdf", "caf\udce9.pdf", "x" * 255, "deep/er/b.pdf"]}
    for name, contents in expected.items():
        harness.publish(f"odd/{name}", contents)
    harness.publish("shared", b"shared")
    with open("secret", "w") as secret:
        secret.write("x")
    for name, target in {"up": "../shared", "absolute": os.path.abspath("files/shared"), "folder": "deep",
                         "out": "../../secret", "far": os.path.abspath("secret"), "loop": "loop"}.items():
        os.symlink(target, f"files/odd/{name}")
    os.mkfifo("files/odd/pipe")

    assert sync("odd", "new/folders/odd") == (0, "6 saved, 0 unchanged, 0 failed")
    assert harness.tree("new/folders/odd") == {**expected, "up": b"shared", "absolute": b"shared"}

    os.makedirs("planted")
    os.makedirs("outside")
    os.symlink("../outside", "planted/deep")
    assert sync("odd", "planted") == (1, "5 saved, 0 unchanged, 1 failed") and not os.listdir("outside")


def try_the_most_files():
    expected = {f"{n % 7}/leaflet-{n}.pdf": os.urandom(100) for n in range(10_000)}
    for name, contents in expected.items():
        harness.publish(f"many/{name}", contents)
    for totals in ["10000 saved, 0 unchanged, 0 failed", "0 saved, 10000 unchanged, 0 failed"]:
        started = time.monotonic()
        assert sync("many", "many") == (0, totals)
        print(f"{totals} in {time.monotonic() - started:.1f} s")
    assert harness.tree("many") == expected

    harness.publish("many/one-more.pdf", b"x")
    assert sync("many", "refused") == (1, "error: the folder has over 10,000 files")
    assert not os.path.exists("refused")


def kill_a_run():
    """The line is noisy, so the part has gaps."""
    contents = os.urandom(8_000_000)
    harness.publish("big/brochure", contents)
    line = Line(20_000, loss=0.01)
    run = harness.start_sync("big", line.port, "big")
    try:
        while sum(map(os.path.getsize, glob.glob("big/.*.part"))) < 5_000_000:
            assert run.poll() is None
            time.sleep(0.002)
    finally:
        run.kill()
    run.wait()

    # It's a line of its own, since the killed run's download lingers.
    line = Line(20_000)
    assert sync("big", "big", line.port) == (0, "1 saved, 0 unchanged, 0 failed")
    print(f"{line.arrived} bytes arrived after the kill")
    assert line.arrived < 4_000_000 and harness.tree("big") == {"brochure": contents}

    line = Line(20_000)
    assert sync("big", "big", line.port) == (0, "0 saved, 1 unchanged, 0 failed") and line.sent < 20_000


with harness.server({}):
    try_a_link_that_leaves_and_comes_back()
    fetch_a_name_that_is_not_utf8()
    try_links_and_odd_names()
    try_the_most_files()
    kill_a_run()
