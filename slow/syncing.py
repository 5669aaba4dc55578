#!/usr/bin/env python3
"""Real runs of `sync` through emulated lines, against the clock. Run it as slow/flooding.py is run."""
import glob
import os
import shutil
import sys
import time

sys.dont_write_bytecode = True
sys.path.insert(0, os.path.join(os.path.dirname(__file__), "..", "test"))
import harness
from shop_line import Line


def sync_together(advisers, count, size, line):
    """Returns how long the slowest took, and the sizes of the groups that the desk showed."""
    files = {f"{n}.pdf": os.urandom(size) for n in range(count)}
    with harness.server({f"set/{name}": contents for name, contents in files.items()}):
        started, shown = time.monotonic(), []
        runs = [harness.start_sync("set", line.port, f"copies/{n}") for n in range(advisers)]
        try:
            while any(run.poll() is None for run in runs) and time.monotonic() < started + 120:
                shown.append([len(group["members"]) for group in harness.groups()])
                time.sleep(0.1)
        finally:
            for run in runs:
                run.kill()
        took = time.monotonic() - started
    for n, run in enumerate(runs):
        assert harness.finish(run) == (0, f"{count} saved, 0 unchanged, 0 failed")
        assert harness.tree(f"copies/{n}") == files
    shutil.rmtree("files")
    shutil.rmtree("copies")
    print(f"{advisers} x {count} files of {size} bytes: {took:.1f} s, {100 * line.dropped / line.sent:.2f}% dropped, "
          f"at most {max(groups[0] for groups in shown if groups)} in a group", flush=True)
    assert max(map(sum, shown)) == advisers
    return took, shown


def brochures():
    took, shown = sync_together(4, 20, 400_000, Line(20_000))
    assert took < 20 and [4] in shown


def leaflets():
    line = Line(4_000)
    took, shown = sync_together(4, 200, 25_000, line)
    assert took < 55 and [4] in shown and line.dropped < line.sent / 100


def crowd():
    """Fetched one by one, these lost 40%."""
    line = Line(2_000)
    sync_together(40, 20, 25_000, line)
    assert line.dropped < line.sent * 0.08


def other_lines():
    """On a far, a noisy and a policed line, a set takes about as long as one file."""
    for kind in [dict(distance=0.15), dict(loss=0.03), dict(buffer=0.05, is_policed=True)]:
        one, _ = sync_together(2, 1, 4_000_000, Line(4_000, **kind))
        many, _ = sync_together(2, 400, 10_000, Line(4_000, **kind))
        assert many < one * 1.25


def killed():
    for meanwhile in ["nothing", "damage", "new edition"]:
        contents = os.urandom(20_000_000)
        with harness.server({"set/big.pdf": contents}):
            os.makedirs("copy", exist_ok=True)
            with open("copy/big.pdf", "wb") as old:
                old.write(b"old")
            line = Line(8_000)
            run = harness.start_sync("set", line.port, "copy")
            while line.arrived < 12_000_000 and run.poll() is None:
                time.sleep(0.002)
            run.kill()
            run.wait()
            assert harness.read("copy/big.pdf") == b"old"

            if meanwhile == "damage":
                with open(glob.glob("copy/.*.part")[0], "r+b") as part:
                    part.write(bytes([contents[0] ^ 1]))
            if meanwhile == "new edition":
                contents = os.urandom(len(contents))
                harness.publish("set/big.pdf", contents)
            before = line.sent
            assert harness.finish(harness.start_sync("set", line.port, "copy"))[0] == 0
            print(f"after a kill and {meanwhile}, {line.sent - before} bytes were sent", flush=True)
            assert harness.tree("copy") == {"big.pdf": contents}
            assert meanwhile != "nothing" or line.sent - before < 10_000_000
        shutil.rmtree("files")


CASES = {case.__name__: case for case in [brochures, leaflets, crowd, other_lines, killed]}
for chosen in sys.argv[1:] or CASES:
    CASES[chosen]()
