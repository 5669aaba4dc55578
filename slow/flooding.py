#!/usr/bin/env python3
"""Real callers fetch through emulated lines, which mustn't be flooded or left idle. Each case takes a
minute. Run it in an empty folder, with PROGRAM and PORT set, and name cases to run only those."""
import collections
import heapq
import itertools
import os
import random
import selectors
import socket
import sys
import threading
import time

sys.dont_write_bytecode = True
sys.path.insert(0, os.path.join(os.path.dirname(__file__), "..", "test"))
import harness

DISTANCE, JITTER = 0.012, 0.001
FROM, UNTIL = 15, 60

# `least_used` and `most_dropped` are percentages. `loss` is the chance of losing a datagram, each way.
Shop = collections.namedtuple("Shop", "kilobits downloads least_used most_dropped buffer is_policed loss",
                              defaults=(0, 3, 0.2, False, 0))
Case = collections.namedtuple("Case", "head_office shops groups", defaults=(None,))

CASES = {
    "slow-shop": Case(10_000, [Shop(16_000, 3), Shop(16_000, 3), Shop(1_000, 3, 80)]),
    "six-shops": Case(20_000, [Shop(k, 4) for k in (16_000, 16_000, 8_000, 8_000)]
                      + [Shop(2_000, 4, 80), Shop(1_000, 4, 80)]),
    "room": Case(100_000, [Shop(k, 3, 95, 1) for k in (4_000, 4_000, 1_000)], groups=3),
    "forty": Case(100_000, [Shop(2_000, 40, 85)]),
    "sixty": Case(100_000, [Shop(2_000, 60, 85)]),
    "backup": Case(100_000, [Shop(64, 3, 75, buffer=0.5)]),
    "twenty": Case(100_000, [Shop(2_000, 20, 95, 1)], groups=1),
    "policed": Case(100_000, [Shop(2_000, n, 80, buffer=0.05, is_policed=True) for n in (1, 3, 6)]),
    "noisy": Case(100_000, [Shop(4_000, 3, 95, loss=0.01), Shop(4_000, 3, 93, loss=0.03)], groups=2),
}


class Line:
    def __init__(self, kilobits, buffer=0.2, is_policed=False, loss=0):
        self.kilobits, self.buffer, self.is_policed, self.loss = kilobits, buffer, is_policed, loss
        self.free_at = 0.0
        self.reached = self.dropped = 0

    def cross(self, datagram, now, is_counted):
        """Returns when the datagram has crossed, or None if it's dropped."""
        if random.random() < self.loss:
            return None
        self.reached += is_counted
        if self.free_at - now > self.buffer:
            self.dropped += is_counted
            return None
        self.free_at = max(self.free_at, now) + len(datagram) * 8 / (self.kilobits * 1000)
        return now if self.is_policed else self.free_at

    def percent_used(self, blocks):
        return blocks * 1232 * 8 / (self.kilobits * 10 * (UNTIL - FROM))


def udp_socket():
    result = socket.socket(socket.AF_INET, socket.SOCK_DGRAM)
    result.bind(("127.0.0.1", 0))
    return result


class Route:
    """One download's way through the relay."""

    def __init__(self, shop):
        self.shop, self.front, self.back = shop, udp_socket(), udp_socket()
        self.caller, self.last_arrival, self.seen, self.new_blocks = None, 0.0, set(), 0


class Relay(threading.Thread):
    def __init__(self, case):
        super().__init__(daemon=True)
        self.head_office = Line(case.head_office)
        self.lines = [Line(shop.kilobits, shop.buffer, shop.is_policed, shop.loss) for shop in case.shops]
        self.routes = [Route(at) for at, shop in enumerate(case.shops) for _ in range(shop.downloads)]
        self.started = time.monotonic()
        self.waiting, self.order = [], itertools.count()

    def run(self):
        selector = selectors.SelectSelector()
        for route in self.routes:
            for side in (route.front, route.back):
                selector.register(side, selectors.EVENT_READ, route)
        while time.monotonic() < self.started + UNTIL:
            while self.waiting and self.waiting[0][0] <= time.monotonic():
                _, _, side, datagram, to = heapq.heappop(self.waiting)
                side.sendto(datagram, to)
            for key, _ in selector.select(self.waiting[0][0] - time.monotonic() if self.waiting else 0.1):
                route, (datagram, sender) = key.data, key.fileobj.recvfrom(2048)
                if key.fileobj is route.back:
                    self.carry(route, datagram)
                elif random.random() >= self.lines[route.shop].loss:
                    route.caller = sender
                    self.send_at(time.monotonic() + DISTANCE, route.back, datagram, ("127.0.0.1", harness.PORT))

    def send_at(self, when, side, datagram, to):
        heapq.heappush(self.waiting, (when, next(self.order), side, datagram, to))

    def carry(self, route, datagram):
        when, is_block = time.monotonic(), datagram[:1] == b"b"
        is_counted = is_block and when >= self.started + FROM
        for line in (self.head_office, self.lines[route.shop]):
            when = line.cross(datagram, when, is_counted)
            if when is None:
                return
        if is_block and datagram[9:17] not in route.seen:
            route.seen.add(datagram[9:17])
            route.new_blocks += is_counted
        route.last_arrival = max(route.last_arrival, when + DISTANCE + random.uniform(0, JITTER))
        self.send_at(route.last_arrival, route.front, datagram, route.caller)


def watch(relay):
    """Starts the downloads within a second. Returns the shops of each group's members, over time."""
    shop_at = {route.back.getsockname()[1]: route.shop for route in relay.routes}
    fetches, groupings = [], []
    try:
        for start, n in sorted((random.random(), n) for n in range(len(relay.routes))):
            time.sleep(max(relay.started + start - time.monotonic(), 0))
            fetches.append(harness.start_fetch("brochure", relay.routes[n].front.getsockname()[1], f"copy-{n}"))
        time.sleep(relay.started + FROM - time.monotonic())
        while relay.is_alive():
            groupings.append([[shop_at[int(member["who"]["address"].split(":")[-1])] for member in group["members"]]
                              for group in harness.groups()])
            time.sleep(0.5)
        assert all(fetch.poll() is None for fetch in fetches)
    finally:
        for fetch in fetches:
            fetch.terminate()
            fetch.wait()
    return groupings


def run(name, case):
    with harness.server({"brochure": bytes(50_000_000)}):
        relay = Relay(case)
        relay.start()
        groupings = watch(relay)

    is_head_office_full = case.head_office < sum(shop.kilobits for shop in case.shops)
    for at, (shop, line) in enumerate(zip(case.shops, relay.lines)):
        blocks = [route.new_blocks for route in relay.routes if route.shop == at]
        used, dropped = line.percent_used(sum(blocks)), 100 * line.dropped / line.reached
        mixed = sum(any(at in group and len(set(group)) > 1 for group in groups) for groups in groupings)
        mixed_for = mixed / len(groupings) * (UNTIL - FROM)
        print(f"{name}, shop {at}: {used:.0f}% used, {dropped:.1f}% dropped, {min(blocks)} to {max(blocks)} "
              f"blocks each, with other shops for {mixed_for:.1f} s", flush=True)
        assert used >= shop.least_used and dropped < shop.most_dropped and min(blocks) >= 45
        if is_head_office_full and shop.least_used:
            assert min(blocks) * 2 >= max(blocks) and mixed_for <= 5

    if is_head_office_full:
        assert relay.head_office.percent_used(sum(route.new_blocks for route in relay.routes)) >= 90
        fast = sum(shop.downloads for shop in case.shops if not shop.least_used)
        assert sum(len(groups[0]) >= fast for groups in groupings) * 2 > len(groupings)
    assert case.groups in (None, len(groupings[-1]))


for chosen in sys.argv[1:] or CASES:
    run(chosen, CASES[chosen])
