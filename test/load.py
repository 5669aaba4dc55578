#!/usr/bin/env python3
"""The built server with a link out of its folder, with a large file, and with as many downloads as it allows."""
import collections
import hashlib
import os
import select
import socket
import struct
import sys
import time

sys.dont_write_bytecode = True
import harness

MAX_DOWNLOADS = 2048
MAX_PER_ADDRESS = 1024
BUSY = 3


def crc_entry(crc):
    for _ in range(8):
        crc = crc >> 1 ^ (0x82F63B78 if crc & 1 else 0)
    return crc


CRC_TABLE = [crc_entry(byte) for byte in range(256)]


def frame(kind, ticket, body=b""):
    contents, crc = kind + struct.pack(">Q", ticket) + body, 0xFFFFFFFF
    for byte in contents:
        crc = CRC_TABLE[(crc ^ byte) & 0xFF] ^ crc >> 8
    return contents + struct.pack(">I", crc ^ 0xFFFFFFFF)


class Callers:
    """Many callers, written from PROTOCOL.md alone. They acknowledge blocks once `is_receiving`."""

    def __init__(self):
        self.sockets, self.answers, self.is_receiving = [], {}, False
        self.blocks = collections.defaultdict(dict)

    def socket_at(self, address):
        result = socket.socket(socket.AF_INET, socket.SOCK_DGRAM)
        result.bind((address, 0))
        result.connect(("127.0.0.1", harness.PORT))
        self.sockets.append(result)
        return result

    def ask(self, caller, ticket):
        """Returns the kind and the fields of the server's answer to a request."""
        token = bytes(8)
        while True:
            caller.send(frame(b"Q", ticket, token + b"small"))
            deadline = time.monotonic() + 0.5
            while ticket not in self.answers and time.monotonic() < deadline:
                self.receive()
            kind, fields = self.answers.pop(ticket, (None, None))
            if kind == b"c":
                token = fields
            elif kind:
                return kind, fields

    def receive(self):
        for caller in select.select(self.sockets, [], [], 0.1)[0]:
            datagram = caller.recv(2048)
            kind, ticket, fields = datagram[:1], struct.unpack(">Q", datagram[1:9])[0], datagram[9:-4]
            if kind != b"b":
                self.answers[ticket] = (kind, fields)
            elif self.is_receiving:
                self.blocks[ticket][fields[:8]] = fields[19:]
                stamp = struct.pack(">I", (time.monotonic_ns() // 1000 + ticket * 7_777_777) % 2**32)
                caller.send(frame(b"A", ticket, fields[:19] + stamp))


def fetch_large_file(contents):
    started = time.monotonic()
    assert harness.start_fetch("large", harness.PORT, "copy").wait(120) == 0
    print(f"{len(contents) // 10**6} MB in {time.monotonic() - started:.1f} s")
    assert harness.read("copy") == contents


def try_links_and_pipes():
    with open("secret", "w") as secret:
        secret.write("x")
    os.symlink("../secret", "files/link")
    os.mkfifo("files/pipe")
    for name in ["link", "pipe"]:
        assert harness.start_fetch(name, harness.PORT, "stolen").wait(20) == 1
    assert not os.path.exists("stolen")


def fill_the_server(contents):
    callers = Callers()
    offer = (b"o", struct.pack(">Q", len(contents)) + hashlib.sha256(contents).digest())
    refusal = (b"r", bytes([BUSY]))
    for shop, address in enumerate(["127.0.0.1", "127.0.0.2"]):
        sockets = [callers.socket_at(address) for _ in range(64)]
        for n in range(MAX_PER_ADDRESS):
            assert callers.ask(sockets[n % 64], shop * MAX_PER_ADDRESS + n) == offer
        assert callers.ask(sockets[0], MAX_DOWNLOADS + shop) == refusal
    assert callers.ask(callers.socket_at("127.0.0.3"), MAX_DOWNLOADS + 2) == refusal

    time.sleep(1)
    started = time.monotonic()
    assert b"2,048 downloads in" in harness.ask_desk("/")
    print(f"the desk's page took {time.monotonic() - started:.2f} s")

    callers.is_receiving, started = True, time.monotonic()
    block_count = -(-len(contents) // 1200)
    for ticket in range(MAX_DOWNLOADS):
        while len(callers.blocks[ticket]) < block_count:
            assert time.monotonic() - started < 120
            callers.receive()
        assert b"".join(block for _, block in sorted(callers.blocks[ticket].items())) == contents
    print(f"{MAX_DOWNLOADS} downloads in {time.monotonic() - started:.1f} s")


def main():
    files = {"large": os.urandom(1_000_003) * 200, "small": os.urandom(100_000)}
    with harness.server(files):
        try_links_and_pipes()
        fetch_large_file(files["large"])
        fill_the_server(files["small"])


main()
