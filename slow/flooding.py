#!/usr/bin/env python3
"""Real callers fetch through emulated lines, which mustn't be flooded or left idle. Each case takes a
minute. Run it in an empty folder, with PROGRAM and PORT set, and name cases to run only those."""
import collections
import os
import random
import sys

sys.dont_write_bytecode = True
sys.path.insert(0, os.path.join(os.path.dirname(__file__), "..", "test"))
from scene import new_scene, shop_groups
from shop_line import HeadOffice, Line

FROM, UNTIL = 15, 60

# `least_used` and `most_dropped` are percentages. `loss` is the chance of losing a datagram, each way.
Shop = collections.namedtuple("Shop", "kilobits downloads least_used most_dropped buffer is_policed loss",
                              defaults=(0, 3, 0.2, False, 0))
Case = collections.namedtuple("Case", "head_office shops groups", defaults=(None,))

CASES = {
    "slow-shop": Case(10_000, [Shop(16_000, 3), Shop(16_000, 3), Shop(1_000, 3, 80)]),
    "six-shops": Case(20_000, [Shop(k, 4) for k in (16_000, 16_000, 8_000, 8_000)]
                      + [Shop(2_000, 4, 80), Shop(1_000, 4, 80)]),
    "room": Case(100_000, [Shop(k, 3, 95, 1) for k in (4_000, 4_000, 1_000)], groups=3),
    "forty": Case(100_000, [Shop(2_000, 40, 85)]),
    "sixty": Case(100_000, [Shop(2_000, 60, 85)]),
    "backup": Case(100_000, [Shop(64, 3, 75, buffer=0.5)]),
    "twenty": Case(100_000, [Shop(2_000, 20, 95, 1)], groups=1),
    "policed": Case(100_000, [Shop(2_000, n, 80, buffer=0.05, is_policed=True) for n in (1, 3, 6)]),
    "noisy": Case(100_000, [Shop(4_000, 3, 95, loss=0.01), Shop(4_000, 3, 93, loss=0.03)], groups=2),
}


def percent_used(line, blocks):
    return blocks * 1232 * 8 / (line.kilobits * 10 * (UNTIL - FROM))


def totals(line):
    """The bytes that it has dropped and carried so far, and how many different blocks each caller has had."""
    blocks = collections.Counter({address: len(numbers) for address, numbers in dict(line.blocks).items()})
    return line.dropped, sum(dict(line.carried).values()), blocks


def outcome(before, after):
    """Between two totals, the percentage that a line dropped, and each caller's new blocks."""
    dropped, carried = after[0] - before[0], after[1] - before[1]
    return 100 * dropped / (dropped + carried), [count - before[2][address] for address, count in after[2].items()]


def watch(scene, shops, lines):
    """Starts the downloads within a second. Returns each line's outcome, and the shops of each group's
    members over time."""
    for start, at in sorted((random.random(), at) for at, shop in enumerate(shops) for _ in range(shop.downloads)):
        scene.run_until(start)
        scene.fetch("brochure", lines[at])
    scene.run_until(FROM)

    before, groupings = [totals(line) for line in lines], []
    while scene.now() < UNTIL:
        groupings.append([list(group.values()) for group in shop_groups(lines)])
        scene.run_until(min(scene.now() + 0.5, UNTIL))
        assert not any(fetch.ended for fetch in scene.callers)
    return [outcome(first, totals(line)) for first, line in zip(before, lines)], groupings


def run(name, case):
    head_office = HeadOffice(case.head_office)
    lines = [Line(shop.kilobits, buffer=shop.buffer, loss=shop.loss, is_policed=shop.is_policed, jitter=0.001,
                  head_office=head_office) for shop in case.shops]
    with new_scene({"brochure": bytes(50_000_000)}) as scene:
        outcomes, groupings = watch(scene, case.shops, lines)

    is_head_office_full = case.head_office < sum(shop.kilobits for shop in case.shops)
    for at, (shop, line, (dropped, blocks)) in enumerate(zip(case.shops, lines, outcomes)):
        used = percent_used(line, sum(blocks))
        mixed = sum(any(at in group and len(set(group)) > 1 for group in groups) for groups in groupings)
        mixed_for = mixed / len(groupings) * (UNTIL - FROM)
        print(f"{name}, shop {at}: {used:.0f}% used, {dropped:.1f}% dropped, {min(blocks)} to {max(blocks)} "
              f"blocks each, with other shops for {mixed_for:.1f} s", flush=True)
        assert used >= shop.least_used and dropped < shop.most_dropped
        assert len(blocks) == shop.downloads and min(blocks) >= 45
        if is_head_office_full and shop.least_used:
            assert min(blocks) * 2 >= max(blocks) and mixed_for <= 5

    if is_head_office_full:
        assert percent_used(head_office, sum(sum(blocks) for _, blocks in outcomes)) >= 90
        fast = sum(shop.downloads for shop in case.shops if not shop.least_used)
        assert sum(len(groups[0]) >= fast for groups in groupings) * 2 > len(groupings)
    assert case.groups in (None, len(groupings[-1]))


for chosen in sys.argv[1:] or CASES:
    run(chosen, CASES[chosen])
