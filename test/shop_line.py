"""One emulated line in front of the server, for any number of callers."""
import collections
import heapq
import itertools
import random
import select
import socket
import threading
import time

import harness


def udp_socket():
    result = socket.socket(socket.AF_INET, socket.SOCK_DGRAM)
    result.setsockopt(socket.SOL_SOCKET, socket.SO_RCVBUF, 1 << 22)
    result.bind(("127.0.0.1", 0))
    return result


class Line(threading.Thread):
    """Callers use `port`. `sent`, `dropped` and `arrived` count the server's bytes, and `carried` has
    those for each caller, by the address that the server sees."""

    def __init__(self, kilobits, distance=0.012, buffer=0.2, loss=0, is_policed=False):
        super().__init__(daemon=True)
        self.kilobits, self.distance, self.buffer, self.loss = kilobits, distance, buffer, loss
        self.is_policed = is_policed
        self.sent = self.dropped = self.arrived = 0
        self.carried = collections.Counter()
        self.front = udp_socket()
        self.port = self.front.getsockname()[1]
        self.start()

    def run(self):
        back_of, caller_of, waiting, order, free_at = {}, {}, [], itertools.count(), 0.0
        while True:
            while waiting and waiting[0][0] <= time.monotonic():
                _, _, side, datagram, to = heapq.heappop(waiting)
                side.sendto(datagram, to)
                self.arrived += len(datagram) * (side is self.front)
            timeout = max(waiting[0][0] - time.monotonic(), 0) if waiting else None
            for ready in select.select([self.front, *caller_of], [], [], timeout)[0]:
                (datagram, sender), now = ready.recvfrom(2048), time.monotonic()
                self.sent += len(datagram) * (ready is not self.front)
                if random.random() < self.loss:
                    continue
                if ready is self.front:
                    if sender not in back_of:
                        back_of[sender] = udp_socket()
                        caller_of[back_of[sender]] = sender
                    leaves, side, to = now, back_of[sender], ("127.0.0.1", harness.PORT)
                elif free_at - now > self.buffer:
                    self.dropped += len(datagram)
                    continue
                else:
                    free_at = max(free_at, now) + len(datagram) * 8 / (self.kilobits * 1000)
                    self.carried["%s:%d" % ready.getsockname()] += len(datagram)
                    leaves, side, to = now if self.is_policed else free_at, self.front, caller_of[ready]
                heapq.heappush(waiting, (leaves + self.distance, next(order), side, datagram, to))
