#!/usr/bin/env python3
"""Brings up the largest chassis on the built controller, while terminals stream lines at it.

Work takes no time in a scene, so only the built program shows whether they delay the firmware.
The test runner sets PROGRAM and PORT.
"""
import os
import re
import select
import socket
import subprocess
import tempfile
import time
from concurrent.futures import ThreadPoolExecutor

BAYS = 256
PORT = int(os.environ["PORT"])
TECHNICIAN_TOKEN = "technician-token-0123456789"
FIRMWARE_TOKEN = "firmware-token-0123456789"
PRECHARGE_SECONDS = 0.5
MAX_SIGN_IN_SECONDS = 2
MAX_TERMINALS = 335  # README.md gives this for `ulimit -n 1024`.


def start_controller(folder):
    options = f"--listen 127.0.0.1:{PORT} --data data --bays {BAYS}"
    options += " --window-low-mv 11400 --window-high-mv 12600"
    tokens = {
        "TECHNICIAN_TOKENS": f"ann:{TECHNICIAN_TOKEN}",
        "FIRMWARE_TOKENS": f"chassis:{FIRMWARE_TOKEN}",
    }
    controller = subprocess.Popen(
        [os.environ["PROGRAM"], *options.split()],
        cwd=folder,
        env=os.environ | tokens,
        stdout=subprocess.PIPE,
        stderr=subprocess.DEVNULL,
    )
    assert controller.stdout.readline().startswith(b"listening"), "the controller didn't start"
    return controller


class Caller:
    def __init__(self, sign_in):
        self.socket = socket.create_connection(("127.0.0.1", PORT), timeout=20)
        self.socket.setsockopt(socket.IPPROTO_TCP, socket.TCP_NODELAY, 1)
        self.unread = b""
        self.send([sign_in])
        self.greeting = self.read_line()

    def send(self, lines):
        self.socket.sendall("".join(f"{line}\n" for line in lines).encode())

    def send_for_each_bay(self, line):
        self.send(line.format(bay) for bay in range(1, BAYS + 1))

    def receive(self):
        arrived = self.socket.recv(1 << 20)
        assert arrived, "the controller closed a connection"
        self.unread += arrived

    def read_line(self):
        while b"\n" not in self.unread:
            self.receive()
        line, self.unread = self.unread.split(b"\n", 1)
        return line.decode()


class Terminal(Caller):
    """Sends `lines` over and over. The answers to each round have to match a pattern."""

    def __init__(self, lines, answers):
        super().__init__(f"TECHNICIAN {TECHNICIAN_TOKEN}")
        assert self.greeting == "OK", f"a terminal got {self.greeting}"
        self.socket.setblocking(False)
        self.lines = lines
        self.rounds = re.compile(b"(?:%s)*" % answers)
        self.max_round_size = lines.count(b"\n") + lines.count(b"LIST") * BAYS
        self.unsent = b""

    def stream(self):
        self.unsent = self.unsent or self.lines * (16384 // len(self.lines))
        self.unsent = self.unsent[self.socket.send(self.unsent) :]

    def check_answers(self):
        self.receive()
        self.unread = self.unread[self.rounds.match(self.unread).end() :]
        assert self.unread.count(b"\n") < self.max_round_size, f"a terminal got {self.unread[:200]}"


class Flood:
    def __init__(self, count, lines, answers):
        terminals = [Terminal(lines, answers) for _ in range(count)]
        self.terminals = {terminal.socket.fileno(): terminal for terminal in terminals}
        self.poll = select.poll()
        for descriptor in self.terminals:
            self.poll.register(descriptor, select.POLLIN | select.POLLOUT)

    def step(self):
        for descriptor, events in self.poll.poll(5):
            if events & ~select.POLLOUT:
                self.terminals[descriptor].check_answers()
            if events & select.POLLOUT:
                self.terminals[descriptor].stream()


def expect_orders(firmware, step):
    count = 0
    while count < BAYS:
        words = firmware.read_line().split()
        assert words[0] == "OK" or words[3:4] == [step], f"expected {step}, and got {words}"
        count += words[0] == "ORDER"


def prepare_bays():
    firmware = Caller(f"FIRMWARE {FIRMWARE_TOKEN}")
    expect_orders(firmware, "discharge")
    firmware.send_for_each_bay("TIMER {} 1 0")
    expect_orders(firmware, "released")
    technician = Caller(f"TECHNICIAN {TECHNICIAN_TOKEN}")
    technician.send_for_each_bay("SEAT {}")
    expect_orders(firmware, "shield_detect")
    technician.socket.close()
    firmware.send_for_each_bay("SHIELD {} closed")
    expect_orders(firmware, "discharge")
    return firmware


def power_bays(firmware):
    firmware.send_for_each_bay("TIMER {} 4 0")
    expect_orders(firmware, "precharge")
    time.sleep(PRECHARGE_SECONDS)
    firmware.send_for_each_bay("TIMER {} 5 12000")
    expect_orders(firmware, "power_enable")


def try_flood(count, lines, answers):
    print(f"{count} terminals send {lines[:40]}", flush=True)
    with tempfile.TemporaryDirectory(dir=".") as folder, ThreadPoolExecutor() as threads:
        controller = start_controller(folder)
        try:
            firmware = prepare_bays()
            flood = Flood(count, lines, answers)
            work = threads.submit(play_firmware, firmware)
            while not work.done():
                flood.step()
            work.result()
        finally:
            controller.kill()
            controller.wait()


def play_firmware(firmware):
    time.sleep(1)
    power_bays(firmware)
    for _ in range(5):
        firmware.socket.close()
        firmware = sign_in_again()


def sign_in_again():
    began = time.monotonic()
    while True:
        firmware = Caller(f"FIRMWARE {FIRMWARE_TOKEN}")
        if firmware.greeting != "ERR link_busy":
            break
        firmware.socket.close()
    assert firmware.greeting == "OK", f"the firmware got {firmware.greeting}"
    expect_orders(firmware, "discharge")
    took = time.monotonic() - began
    assert took < MAX_SIGN_IN_SECONDS, f"the firmware waited {took:.1f} s for its orders"
    return firmware


BAD_LINE = b"ERR bad_line\n"
STATUS = rb"\d+ .*\n"

# One of each kind of line that leaves a seated bay alone, and its answer.
EXCHANGES = [
    (b"x\n", BAD_LINE),
    (b"\n", BAD_LINE),
    (b"\xff" * 256 + b"\n", BAD_LINE),
    (b"LIST\n", b"OK %d\n(?:%s){%d}" % (BAYS, STATUS, BAYS)),
    (b"SEAT 1\n", b"OK " + STATUS),
    (b"PULL 0\n", b"ERR no_such_bay\n"),
    (b"NEXT 1\n", b"ERR not_in_line\n"),
    (b"LIMIT 256\n", b"OK limit=256\n"),
    (b"LIMIT\n", b"OK limit=(?:none|256)\n"),
]

for count in [30, 100]:
    for line, answer in EXCHANGES[:2]:
        try_flood(count, line, answer)

for line, answer in EXCHANGES:
    try_flood(MAX_TERMINALS, line, answer)

# Mixed lines show whether the answers keep their order.
lines, answers = zip(*EXCHANGES)
try_flood(MAX_TERMINALS, b"".join(lines), b"".join(answers))
