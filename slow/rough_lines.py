#!/usr/bin/env python3
"""Real callers on lines with cuts, jitter, CoDel, noise, a full head office or a policer that's topped up at
intervals, against the clock. Run it as slow/flooding.py is run."""
import collections
import os
import sys

sys.dont_write_bytecode = True
sys.path.insert(0, os.path.join(os.path.dirname(__file__), "..", "test"))
from scene import new_scene, shop_groups
from shop_line import Budget, CoDel, HeadOffice, Line

BLOCK = 1232  # the size of its datagram
FILES = {"10": os.urandom(10_000_000), "one/15": os.urandom(15_000_000), "30": os.urandom(30_000_000),
         "long": bytes(200_000_000), **{f"set/{n}.pdf": os.urandom(500_000) for n in range(20)},
         **{f"small/{n}.pdf": os.urandom(250_000) for n in range(20)}}


def expect_ends_by(scene, second):
    scene.run_until(second)
    print("they ended at", *(f"{caller.ended or float('inf'):.1f}" for caller in scene.callers))
    assert all(caller.ended for caller in scene.callers)


def measure(scene, lines, start, end):
    """Returns the percentage of each line that's used, and of what it's sent that it drops."""
    scene.run_until(start)
    before = [(line.arrived, line.dropped, line.sent) for line in lines]
    scene.run_until(end)
    outcomes = [((line.arrived - arrived) * 0.8 / (end - start) / line.kilobits,
                 (line.dropped - dropped) * 100 / (line.sent - sent))
                for line, (arrived, dropped, sent) in zip(lines, before)]
    print(*(f"{used:.0f}% used and {dropped:.1f}% dropped" for used, dropped in outcomes), sep=", ")
    return outcomes


def cut_for_a_second(scene, lines, starts):
    for start in starts:
        scene.run_until(start)
        for line in lines:
            line.cut(1)


def one_cut(scene):
    lengths = [0.5, 1, 1.5, 2, 3]
    lines = [Line(4_000) for _ in lengths]
    for line in lines:
        scene.fetch("10", line)
    scene.run_until(8)
    for length, line in zip(lengths, lines):
        line.cut(length)
    expect_ends_by(scene, 35)


def many_cuts(scene):
    lines = [Line(4_000) for _ in range(6)]
    for line in lines[:3]:
        scene.fetch("one/15", line)
    for line in lines[3:]:
        scene.sync("one", line)
    cut_for_a_second(scene, lines, range(8, 90, 16))
    expect_ends_by(scene, 90)


def frequent_cuts(scene):
    lines = [Line(4_000) for _ in range(3)]
    for line in lines:
        scene.fetch("one/15", line)
    cut_for_a_second(scene, lines, range(8, 55, 8))
    expect_ends_by(scene, 55)


def policed_every(interval, kilobits=2_000):
    return Line(kilobits, jitter=0.001, budget=Budget(interval))


def start_policed(scene, shops):
    """Each shop is its interval, its kilobits and how many long fetches it has. Returns their lines."""
    lines = [policed_every(interval, kilobits) for interval, kilobits, _ in shops]
    for line, (_, _, count) in zip(lines, shops):
        for _ in range(count):
            scene.fetch("long", line)
    return lines


def expect_served_well(scene, lines, start, end):
    assert all(used >= 80 and dropped < 3 for used, dropped in measure(scene, lines, start, end))


def short_intervals(scene):
    shops = [(interval, 2_000, count) for interval in [0.05, 0.1, 0.125] for count in [1, 3]]
    expect_served_well(scene, start_policed(scene, [*shops, (0.125, 2_000, 6)]), 20, 70)


def long_intervals(scene):
    shops = [(interval, 2_000, count) for interval in [0.25, 0.5, 1] for count in [1, 3]]
    expect_served_well(scene, start_policed(scene, [*shops, (0.5, 2_000, 6)]), 20, 70)


def fast_intervals(scene):
    expect_served_well(scene, start_policed(scene, [(0.125, 4_000, 1), (0.125, 8_000, 5)]), 20, 70)


def policed_runs(scene):
    lines = [policed_every(0.125) for _ in range(3)]
    for line in lines * 3:
        scene.sync("small", line)
    expect_served_well(scene, lines, 20, 50)
    expect_ends_by(scene, 80)


def policed_cut(scene):
    lines = start_policed(scene, [(0.125, 2_000, 1), (0.125, 2_000, 3)])
    cut_for_a_second(scene, lines, [30])
    expect_served_well(scene, lines, 50, 90)


def jitter(scene):
    lines = [Line(4_000, jitter=most) for most in [0.03, 0.04] * 3]
    for line in lines:
        scene.fetch("10", line)
    expect_ends_by(scene, 30)
    assert all(line.dropped <= line.sent / 100 for line in lines)


def fast_jitter(scene):
    line = Line(20_000, jitter=0.03)
    scene.fetch("long", line)
    [(used, dropped)] = measure(scene, [line], 20, 70)
    assert used >= 80 and dropped <= 1


def jittery_shops(scene):
    lines = [Line(4_000, jitter=0.04) for _ in range(2)]
    for line in lines * 3:
        scene.fetch("long", line)
    while scene.now() < 60:
        scene.run_until(scene.now() + 0.25)
        assert all(len(set(group.values()) - {None}) <= 1 for group in shop_groups(lines))
    print("no group had callers of both shops")


def head_office(scene):
    shared = HeadOffice(6_000)
    ours, theirs = lines = [Line(4_000, head_office=shared) for _ in range(2)]
    for line in lines * 5:
        scene.sync("set", line)
    scene.run_until(30)
    neighbors = set(ours.carried)
    scene.fetch("30", ours, "--urgent")
    scene.run_until(31)
    [urgent] = set(ours.carried) - neighbors

    def its_group():
        return next((set(group) for group in shop_groups(lines) if urgent in group), set())

    while not neighbors < its_group():
        assert scene.now() < 60
        scene.run_until(scene.now() + 0.25)
    scene.run_until(scene.now() + 5)

    began, first, wholes, outside_bytes, outside_time = scene.now(), ours.carried[urgent], [], 0, 0
    while scene.now() < 100 and (group := its_group()):
        wholes.append(neighbors < group)
        since, before = scene.now(), collections.Counter(dict(theirs.carried))
        scene.run_until(since + 0.25)
        for address in set(before) - group:
            outside_bytes += theirs.carried[address] - before[address]
            outside_time += scene.now() - since
    whole = 100 * sum(wholes) / len(wholes)
    rate = (ours.carried[urgent] - first) / BLOCK / (scene.now() - began)
    outside_rate = outside_bytes / BLOCK / max(outside_time, 1)
    print(f"the shop was whole for {whole:.0f}% of the time, the urgent fetch had {rate:.0f} blocks a second, "
          f"and the other shop {outside_rate:.0f} each")
    assert whole >= 90 and rate >= 250 and outside_bytes / BLOCK >= 35 * outside_time


def codel(scene):
    lines = [Line(4_000, codel=CoDel()) for _ in range(3)]
    for line, count in zip(lines, [1, 5, 20]):
        for _ in range(count):
            scene.fetch("long", line)
    expect_served_well(scene, lines, 20, 80)


def noise(scene):
    for _ in range(6):
        scene.fetch("10", Line(4_000, loss=0.05))
    expect_ends_by(scene, 35)


CASES = {case.__name__: case
         for case in [one_cut, many_cuts, frequent_cuts, short_intervals, long_intervals, fast_intervals,
                      policed_runs, policed_cut, jitter, fast_jitter, jittery_shops, head_office, codel, noise]}
for chosen in sys.argv[1:] or ["one_cut", "one_cut", *CASES]:
    print(f"{chosen}: ", end="", flush=True)
    with new_scene(FILES) as its_scene:
        CASES[chosen](its_scene)
