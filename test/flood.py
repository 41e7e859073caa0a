#!/usr/bin/env python3
"""Brings up the largest chassis on the built controller, while terminals stream lines at it.

Work takes no time in a scene, so only the built program shows whether they delay the firmware.
"""
import re
import select
import time
from concurrent.futures import ThreadPoolExecutor

from bench import BAYS, TECHNICIAN_SIGN_IN
from bench import expect_orders, fill_with_terminals, new_controller, power_bays, prepare_bays
from bench import sign_in, sign_in_when_link_is_free

MAX_SIGN_IN_SECONDS = 2
MAX_TERMINALS = 335  # README.md gives this for `ulimit -n 1024`.


class Terminal:
    """Sends `lines` over and over. The answers to each round have to match a pattern."""

    def __init__(self, caller, lines, answers):
        self.caller = caller
        self.socket = caller.socket
        self.socket.setblocking(False)
        self.lines = lines
        self.rounds = re.compile(b"(?:%s)*" % answers)
        self.max_round_size = lines.count(b"\n") + lines.count(b"LIST") * BAYS
        self.unsent = b""

    def stream(self):
        self.unsent = self.unsent or self.lines * (16384 // len(self.lines))
        self.unsent = self.unsent[self.socket.send(self.unsent) :]

    def check_answers(self):
        self.caller.receive()
        rest = self.caller.unread[self.rounds.match(self.caller.unread).end() :]
        assert rest.count(b"\n") < self.max_round_size, f"a terminal got {rest[:200]}"
        self.caller.unread = rest


class Flood:
    def __init__(self, terminals):
        self.terminals = {terminal.socket.fileno(): terminal for terminal in terminals}
        self.poll = select.poll()
        for descriptor in self.terminals:
            self.poll.register(descriptor, select.POLLIN | select.POLLOUT)

    def step(self):
        for descriptor, events in self.poll.poll(5):
            if events & ~select.POLLOUT:
                self.terminals[descriptor].check_answers()
            if events & select.POLLOUT:
                self.terminals[descriptor].stream()


def sign_in_terminals(count, lines, answers):
    """With no count, it signs in as many as fit."""
    if count is None:
        callers = fill_with_terminals()
    else:
        callers = [sign_in(TECHNICIAN_SIGN_IN) for _ in range(count)]
    assert callers, "no terminal was let in"
    return [Terminal(caller, lines, answers) for caller in callers]


def try_flood(count, lines, answers, **variables):
    print(f"{count or 'all'} terminals send {lines[:40]}", flush=True)
    with ThreadPoolExecutor() as threads, new_controller(**variables):
        firmware = prepare_bays()
        flood = Flood(sign_in_terminals(count, lines, answers))
        work = threads.submit(play_firmware, firmware)
        while not work.done():
            flood.step()
        work.result()


def play_firmware(firmware):
    time.sleep(1)
    power_bays(firmware)
    for order in range(7, 12):
        firmware.socket.close()
        firmware = sign_in_again(order)


def sign_in_again(order):
    began = time.monotonic()
    firmware = sign_in_when_link_is_free(MAX_SIGN_IN_SECONDS)
    expect_orders(firmware, f"{order} discharge 2000")
    took = time.monotonic() - began
    assert took < MAX_SIGN_IN_SECONDS, f"the firmware waited {took:.1f} s for its orders"
    return firmware


BAD_LINE = b"ERR bad_line\n"
STATUS = rb"\d+ .*\n"

# One of each kind of line that leaves a seated bay alone, and its answer.
EXCHANGES = [
    (b"x\n", BAD_LINE),
    (b"\n", BAD_LINE),
    (b"\xff" * 256 + b"\n", BAD_LINE),
    (b"LIST\n", b"OK %d\n(?:%s){%d}" % (BAYS, STATUS, BAYS)),
    (b"SEAT 1\n", b"OK " + STATUS),
    (b"PULL 0\n", b"ERR no_such_bay\n"),
    (b"NEXT 1\n", b"ERR not_in_line\n"),
    (b"LIMIT 256\n", b"OK limit=256\n"),
    (b"LIMIT\n", b"OK limit=(?:none|256)\n"),
]

for count in [30, 100]:
    for line, answer in EXCHANGES[:2]:
        try_flood(count, line, answer)

for line, answer in EXCHANGES:
    try_flood(MAX_TERMINALS, line, answer)

# Mixed lines show whether the answers keep their order.
lines, answers = zip(*EXCHANGES)
try_flood(MAX_TERMINALS, b"".join(lines), b"".join(answers))

# A flood mustn't use up a small memory limit, however many terminals are let in under it.
try_flood(None, b"".join(lines), b"".join(answers), STET_MEMORY="16M")
