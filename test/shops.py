#!/usr/bin/env python3
"""Real callers fetch through two emulated lines. All have one address, and the desk has to show who
shares which line."""
import heapq
import itertools
import os
import select
import socket
import sys
import threading
import time

sys.dont_write_bytecode = True
import harness

SHOPS = {"high-street": 3, "harbour": 2}
DISTANCE = 0.010
BUFFER = 0.300


def udp_socket():
    result = socket.socket(socket.AF_INET, socket.SOCK_DGRAM)
    result.bind(("127.0.0.1", 0))
    return result


class Relay(threading.Thread):
    """Passes datagrams on. Those for the callers of one shop wait in one queue."""

    def __init__(self):
        super().__init__(daemon=True)
        self.bytes_a_second = 250_000
        self.free_at = dict.fromkeys(SHOPS, 0.0)
        self.fronts = {udp_socket(): shop for shop in SHOPS}
        self.ports = {shop: front.getsockname()[1] for front, shop in self.fronts.items()}
        self.back_of = {}  # by caller
        self.route_of = {}  # by the socket that faces the server

    def run(self):
        waiting, order = [], itertools.count()
        while True:
            while waiting and waiting[0][0] <= time.monotonic():
                _, _, front, caller, datagram = heapq.heappop(waiting)
                front.sendto(datagram, caller)
            timeout = max(waiting[0][0] - time.monotonic(), 0) if waiting else None
            for ready in select.select([*self.fronts, *self.route_of], [], [], timeout)[0]:
                datagram, sender = ready.recvfrom(2048)
                if ready in self.fronts:
                    if sender not in self.back_of:
                        self.back_of[sender] = udp_socket()
                        self.route_of[self.back_of[sender]] = (ready, sender)
                    self.back_of[sender].sendto(datagram, ("127.0.0.1", harness.PORT))
                    continue
                front, caller = self.route_of[ready]
                shop, now = self.fronts[front], time.monotonic()
                if self.free_at[shop] - now <= BUFFER:
                    self.free_at[shop] = max(self.free_at[shop], now) + len(datagram) / self.bytes_a_second
                    heapq.heappush(waiting, (self.free_at[shop] + DISTANCE, next(order), front, caller, datagram))


def shown():
    """The groups, by the files that their members are fetching. Each shop has a file of its own."""
    return sorted([member["who"]["file"] for member in group["members"]] for group in harness.groups())


def main():
    files = {shop: os.urandom(6_000_000) for shop in SHOPS}
    expected = sorted([shop] * count for shop, count in SHOPS.items())
    relay = Relay()
    relay.start()
    with harness.server(files):
        started = time.monotonic()
        fetches = {(shop, n): harness.start_fetch(shop, relay.ports[shop], f"{shop}-{n}")
                   for shop, count in SHOPS.items() for n in range(count)}
        try:
            while shown() != expected:
                assert time.monotonic() - started < 45, shown()
                time.sleep(0.25)
            print(f"grouped after {time.monotonic() - started:.1f} s")
            assert all(member["evidence"] for group in harness.groups() for member in group["members"])
            with open("desk.html", "wb") as page:
                page.write(harness.ask_desk("/"))

            # There's no need to wait for slow lines any longer.
            relay.bytes_a_second = 5_000_000
            for (shop, n), fetch in fetches.items():
                assert fetch.wait(90) == 0
                assert harness.read(f"{shop}-{n}") == files[shop]
        finally:
            for fetch in fetches.values():
                fetch.kill()


main()
