#!/usr/bin/env python3
"""Real urgent fetches through emulated lines, against the clock. Run it as slow/flooding.py is run."""
import collections
import contextlib
import os
import sys
import time

sys.dont_write_bytecode = True
sys.path.insert(0, os.path.join(os.path.dirname(__file__), "..", "test"))
import harness
from scene import Scene, new_scene
from shop_line import Line

LINE_RATE = 500_000  # in bytes a second
SET = {f"set/{n}.pdf": os.urandom(500_000) for n in range(16)}


def scene_with(size):
    return new_scene({"brochure": os.urandom(size), **SET})


def busy_shop(scene):
    """Returns its line and its five runs."""
    line = Line(4_000)
    return line, [scene.sync("set", line) for _ in range(5)]


def fetch_urgently(scene, line):
    return scene.fetch("brochure", line, "--urgent")


def measure(scene, line, until):
    """Returns the share of the line that's used from now until then, and each caller's bytes."""
    began, before = scene.now(), collections.Counter(dict(line.carried))
    ended = scene.wait_for(until)
    carried = collections.Counter(dict(line.carried)) - before
    return sum(carried.values()) / (ended - began) / LINE_RATE, carried


def is_shown(ordinary, urgent):
    expected = [False] * ordinary + [True] * urgent
    return any([member["urgent"] for member in group["members"]] == expected for group in harness.groups())


def urgent_addresses():
    return [member["who"]["address"] for group in harness.groups() for member in group["members"] if member["urgent"]]


def one_urgent():
    with scene_with(6_000_000) as scene:
        line, runs = busy_shop(scene)
        scene.run_until(20)
        fetch = fetch_urgently(scene, line)
        scene.wait_for(lambda: is_shown(5, 1))
        with open("desk.html", "wb") as page:
            page.write(harness.ask_desk("/"))
        took, ended = scene.wait_for_end([fetch]) - 20, scene.wait_for_end(runs)
        print(f"it took {took:.1f} s, the runs ended at {ended:.1f} s, and {line.dropped} bytes were dropped")
        assert took < 30 and ended < 110 and line.dropped < line.sent / 100


def one_ordinary():
    with scene_with(6_000_000) as scene:
        line, _ = busy_shop(scene)
        scene.run_until(20)
        fetch = scene.fetch("brochure", line)
        scene.wait_for(lambda: is_shown(6, 0))
        took = scene.wait_for_end([fetch]) - 20
        print(f"an ordinary one took {took:.1f} s")
        assert took > 65


def two_urgent():
    with scene_with(4_000_000) as scene:
        line, _ = busy_shop(scene)
        scene.run_until(20)
        fetches = [fetch_urgently(scene, line) for _ in range(2)]
        scene.run_until(scene.wait_for(lambda: is_shown(5, 2)) + 3)
        addresses = urgent_addresses()
        _, carried = measure(scene, line, lambda: any(fetch.ended for fetch in fetches))
        less, more = sorted(carried[address] for address in addresses)
        print(f"two got {less} and {more} bytes of {sum(carried.values())}")
        assert less >= more * 0.85 and less + more >= sum(carried.values()) * 0.75
        scene.wait_for_end(fetches)


def all_urgent():
    with scene_with(5_000_000) as scene:
        line = Line(4_000)
        fetches = [fetch_urgently(scene, line) for _ in range(4)]
        scene.wait_for(lambda: is_shown(0, 4))
        first = scene.wait_for(lambda: any(fetch.ended for fetch in fetches))
        last = scene.wait_for_end(fetches)
        print(f"four ended between {first:.1f} and {last:.1f} s")
        assert first > 35 and last < 55


def second_shop():
    with scene_with(6_000_000) as scene:
        (line, _), (other, _), fetches = busy_shop(scene), busy_shop(scene), []
        scene.run_until(15)

        def is_over():
            if scene.now() >= 20 and not fetches:
                fetches.append(fetch_urgently(scene, line))
            return scene.now() >= 75

        used, carried = measure(scene, other, is_over)
        print(f"the other line was {used:.1%} used, with shares of {sorted(carried.values())}")
        assert used >= 0.9 and len(carried) == 5 and min(carried.values()) >= max(carried.values()) * 0.85
        scene.wait_for_end(fetches)


def killed():
    with scene_with(6_000_000) as scene:
        line, runs = busy_shop(scene)
        scene.run_until(20)
        fetch = fetch_urgently(scene, line)
        joined = scene.wait_for(lambda: is_shown(5, 1))
        scene.run_until(joined + 5)
        scene.kill(fetch)
        scene.run_until(joined + 14)
        used, _ = measure(scene, line, lambda: scene.now() >= joined + 16)
        print(f"ten seconds after the kill, the line was {used:.1%} used")
        assert used >= 0.8
        scene.wait_for_end(runs)


def long_urgent():
    """The runs are squeezed for well over the 30 seconds after which a caller gives up."""
    with scene_with(30_000_000) as scene:
        line, runs = busy_shop(scene)
        scene.run_until(60)
        took = scene.wait_for_end([fetch_urgently(scene, line)]) - 60
        print(f"30 MB took {took:.1f} s, and the runs ended at {scene.wait_for_end(runs):.1f} s")
        assert took < 80


def restart():
    with contextlib.ExitStack() as stack:
        brochure = os.urandom(8_000_000)
        with harness.server({"brochure": brochure}):
            fetch = harness.start_fetch("brochure", Line(4_000).port, "copy", "--urgent")
            stack.callback(fetch.kill)
            time.sleep(5)
        with harness.server({}):
            Scene({}).wait_for(lambda: is_shown(0, 1))
            assert fetch.wait(60) == 0 and harness.read("copy") == brochure
            print("it was urgent again after a restart")


CASES = {case.__name__: case
         for case in [one_urgent, one_ordinary, two_urgent, all_urgent, second_shop, killed, long_urgent, restart]}
for chosen in sys.argv[1:] or CASES:
    CASES[chosen]()
