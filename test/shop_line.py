"""One emulated line in front of the server, for any number of callers."""
import collections
import heapq
import itertools
import random
import select
import socket
import threading
import time

import harness


def udp_socket():
    result = socket.socket(socket.AF_INET, socket.SOCK_DGRAM)
    result.setsockopt(socket.SOL_SOCKET, socket.SO_RCVBUF, 1 << 22)
    result.bind(("127.0.0.1", 0))
    return result


class HeadOffice:
    """A queue that the server's datagrams wait in before they come to any of several lines."""

    def __init__(self, kilobits, buffer=0.2):
        self.kilobits, self.buffer, self.free_at, self.lock = kilobits, buffer, 0.0, threading.Lock()

    def cross(self, datagram, now):
        """Returns when it has crossed, or None if it's dropped."""
        with self.lock:
            if self.free_at - now > self.buffer:
                return None
            self.free_at = max(self.free_at, now) + len(datagram) * 8 / (self.kilobits * 1000)
            return self.free_at


class CoDel:
    """As in RFC 8289, with a target of 5 ms and an interval of 100 ms."""

    def __init__(self):
        self.above_since, self.is_dropping, self.drop_at, self.count, self.first_count = None, False, 0.0, 0, 0

    def drops(self, wait, now):
        self.above_since = (self.above_since or now) if wait >= 0.005 else None
        if now - (self.above_since or now) < 0.1:
            self.is_dropping = False
            return False
        if not self.is_dropping:
            recent = self.count - self.first_count
            self.count = recent if recent > 1 and now - self.drop_at < 1.6 else 1
            self.is_dropping, self.first_count, self.drop_at = True, self.count, now
        elif now < self.drop_at:
            return False
        else:
            self.count += 1
        self.drop_at += 0.1 / self.count ** 0.5
        return True


class Budget:
    """A policer that's topped up at intervals. What was left of the last one is lost."""

    def __init__(self, interval):
        self.interval, self.offset, self.number, self.bytes = interval, random.uniform(0, interval), None, 0

    def spend(self, datagram, kilobits, now):
        if (number := (now + self.offset) // self.interval) != self.number:
            self.number, self.bytes = number, kilobits * 125 * self.interval
        if self.bytes < len(datagram):
            return False
        self.bytes -= len(datagram)
        return True


class Line(threading.Thread):
    """Callers use `port`. `sent`, `dropped` and `arrived` count the server's bytes. `carried` has those for
    each caller, and `blocks` the numbers of its blocks, by the address that the server sees. Jitter keeps
    each caller's datagrams in order."""

    def __init__(self, kilobits, distance=0.012, buffer=0.2, loss=0, is_policed=False,
                 jitter=0, codel=None, head_office=None, budget=None):
        super().__init__(daemon=True)
        self.kilobits, self.distance, self.buffer, self.loss = kilobits, distance, buffer, loss
        self.is_policed, self.jitter, self.codel, self.head_office = is_policed, jitter, codel, head_office
        self.budget, self.cut_until = budget, 0.0
        self.last_left = collections.defaultdict(float)
        self.sent = self.dropped = self.arrived = 0
        self.carried, self.blocks = collections.Counter(), collections.defaultdict(set)
        self.front = udp_socket()
        self.port = self.front.getsockname()[1]
        self.start()

    def cut(self, seconds):
        """Drops everything, both ways, for this long from now."""
        self.cut_until = time.monotonic() + seconds

    def drops(self, datagram, now, free_at):
        if self.budget:
            return not self.budget.spend(datagram, self.kilobits, now)
        return free_at - now > self.buffer or (self.codel and self.codel.drops(free_at - now, max(free_at, now)))

    def note_carried(self, address, datagram):
        self.carried[address] += len(datagram)
        if datagram[:1] == b"b":
            self.blocks[address].add(datagram[9:17])

    def run(self):
        back_of, caller_of, waiting, order, free_at = {}, {}, [], itertools.count(), 0.0
        while True:
            while waiting and waiting[0][0] <= time.monotonic():
                _, _, side, datagram, to = heapq.heappop(waiting)
                side.sendto(datagram, to)
                self.arrived += len(datagram) * (side is self.front)
            timeout = max(waiting[0][0] - time.monotonic(), 0) if waiting else None
            for ready in select.select([self.front, *caller_of], [], [], timeout)[0]:
                (datagram, sender), now = ready.recvfrom(2048), time.monotonic()
                self.sent += len(datagram) * (ready is not self.front)
                if now < self.cut_until or random.random() < self.loss:
                    continue
                if ready is self.front:
                    if sender not in back_of:
                        back_of[sender] = udp_socket()
                        caller_of[back_of[sender]] = sender
                    leaves, side, to = now, back_of[sender], ("127.0.0.1", harness.PORT)
                elif self.head_office and not (now := self.head_office.cross(datagram, now)):
                    continue
                elif self.drops(datagram, now, free_at):
                    self.dropped += len(datagram)
                    continue
                else:
                    free_at = max(free_at, now) + len(datagram) * 8 / (self.kilobits * 1000)
                    self.note_carried("%s:%d" % ready.getsockname(), datagram)
                    leaves, side, to = now if self.is_policed or self.budget else free_at, self.front, caller_of[ready]
                    leaves = self.last_left[to] = max(leaves + random.uniform(0, self.jitter), self.last_left[to])
                heapq.heappush(waiting, (leaves + self.distance, next(order), side, datagram, to))
