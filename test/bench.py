"""Helpers for the scripts that run the built controller. The test runner sets PROGRAM and PORT."""
import contextlib
import os
import re
import resource
import socket
import subprocess
import tempfile
import time

BAYS = 256
PORT = int(os.environ["PORT"])
TECHNICIAN_SIGN_IN = "TECHNICIAN technician-token-0123456789"
FIRMWARE_SIGN_IN = "FIRMWARE firmware-token-0123456789"
PRECHARGE_MS = 500


def new_folder():
    return tempfile.TemporaryDirectory(dir=".")


@contextlib.contextmanager
def launch(folder, bays=BAYS, options="", max_files=None, log=os.devnull, **variables):
    """Runs the controller on the data in that folder, and kills it at the end."""
    options += f" --listen 127.0.0.1:{PORT} --data data --bays {bays}"
    options += " --window-low-mv 11400 --window-high-mv 12600"
    tokens = {
        "TECHNICIAN_TOKENS": "ann:" + TECHNICIAN_SIGN_IN.split()[1],
        "FIRMWARE_TOKENS": "chassis:" + FIRMWARE_SIGN_IN.split()[1],
    }

    def limit_files():
        resource.setrlimit(resource.RLIMIT_NOFILE, (max_files, max_files))

    with open(log, "wb") as log_file, subprocess.Popen(
        [os.environ["PROGRAM"], *options.split()],
        cwd=folder,
        env=os.environ | tokens | variables,
        stdout=subprocess.PIPE,
        stderr=log_file,
        preexec_fn=limit_files if max_files else None,
    ) as controller:
        try:
            yield controller
        finally:
            controller.kill()


@contextlib.contextmanager
def start(folder, **settings):
    """The same, but it waits until the controller listens."""
    with launch(folder, **settings) as controller:
        assert controller.stdout.readline().startswith(b"listening"), "it didn't start"
        yield controller


@contextlib.contextmanager
def new_controller(**settings):
    with new_folder() as folder, start(folder, **settings) as controller:
        yield controller


def exit_code_of_start(folder, **settings):
    with launch(folder, **settings) as controller:
        return controller.wait(20)


def stop(controller):
    controller.terminate()
    assert controller.wait(20) == 0, "the controller didn't stop cleanly"


def count_log_lines(log, pattern):
    with open(log) as lines:
        return sum(bool(re.search(pattern, line)) for line in lines)


class Caller:
    def __init__(self, sign_in):
        self.socket = socket.create_connection(("127.0.0.1", PORT), timeout=20)
        self.socket.setsockopt(socket.IPPROTO_TCP, socket.TCP_NODELAY, 1)
        self.unread = b""
        self.send([sign_in])
        self.greeting = self.read_line()

    def send(self, lines):
        self.socket.sendall("".join(f"{line}\n" for line in lines).encode())

    def send_for_each_bay(self, line, bays=BAYS):
        self.send(line.format(bay) for bay in range(1, bays + 1))

    def stream_without_reading(self, lines, seconds):
        """Sends the bytes over and over, for that long or until the controller hangs up."""
        end = time.monotonic() + seconds
        with contextlib.suppress(socket.timeout, ConnectionError):
            while (left := end - time.monotonic()) > 0:
                self.socket.settimeout(left)
                self.socket.sendall(lines * (1 + 65536 // len(lines)))

    def receive(self):
        arrived = self.socket.recv(1 << 20)
        assert arrived, "the controller closed a connection"
        self.unread += arrived

    def read_line(self):
        while b"\n" not in self.unread:
            self.receive()
        line, self.unread = self.unread.split(b"\n", 1)
        return line.decode()

    def expect(self, lines):
        for expected in lines:
            line = self.read_line()
            assert line == expected, f"expected {expected!r}, and got {line!r}"

    def ask(self, line, *replies):
        self.send([line])
        self.expect(replies)


def sign_in(line):
    caller = Caller(line)
    assert caller.greeting == "OK", f"{line.split()[0]} got {caller.greeting}"
    return caller


def sign_in_when_link_is_free(seconds):
    """The firmware gets `link_busy` until the last link's end is saved, so it tries again."""
    end = time.monotonic() + seconds
    while (firmware := Caller(FIRMWARE_SIGN_IN)).greeting == "ERR link_busy":
        firmware.socket.close()
        assert time.monotonic() < end, f"the link was still busy after {seconds} s"
    assert firmware.greeting == "OK", f"the firmware got {firmware.greeting}"
    return firmware


def fill_with_terminals():
    """Signs in terminals until one is told that there's no room, and is closed."""
    terminals = []
    while (terminal := Caller(TECHNICIAN_SIGN_IN)).greeting == "OK":
        terminals.append(terminal)
    assert terminal.greeting == "BYE full", f"a full controller answered {terminal.greeting}"
    assert terminal.socket.recv(1) == b"", "a terminal that got BYE full wasn't closed"
    return terminals


def list_bays(bays=BAYS):
    """Returns each bay's status, without its number."""
    terminal = sign_in(TECHNICIAN_SIGN_IN)
    terminal.ask("LIST", f"OK {bays}")
    numbers, statuses = zip(*(terminal.read_line().split(" ", 1) for _ in range(bays)))
    assert [int(number) for number in numbers] == list(range(1, bays + 1)), numbers
    return list(statuses)


def expect_listing(status, bays=BAYS):
    statuses = set(list_bays(bays))
    assert statuses == {status}, statuses


def expect_orders(firmware, order, bays=BAYS):
    """Waits until every bay has got that order, and allows no refusal and no other order."""
    count = 0
    while count < bays:
        words = firmware.read_line().split()
        assert words[0] == "OK" or words[2:] == order.split(), f"expected {order}, and got {words}"
        count += words[0] == "ORDER"


def prepare_bays(bays=BAYS, terminals=None):
    """Takes a new chassis to order 4, and returns the firmware. The terminals share the seats."""
    firmware = sign_in(FIRMWARE_SIGN_IN)
    expect_orders(firmware, "1 discharge 2000", bays)
    firmware.send_for_each_bay("TIMER {} 1 0", bays)
    expect_orders(firmware, "2 released", bays)
    terminals = terminals or [sign_in(TECHNICIAN_SIGN_IN)]
    for index in range(bays):
        terminals[index % len(terminals)].send([f"SEAT {index + 1}"])
    expect_orders(firmware, "3 shield_detect", bays)
    firmware.send_for_each_bay("SHIELD {} closed", bays)
    expect_orders(firmware, "4 discharge 2000", bays)
    return firmware


def precharge_bays(firmware, bays=BAYS, ms=PRECHARGE_MS):
    firmware.send_for_each_bay("TIMER {} 4 0", bays)
    expect_orders(firmware, f"5 precharge {ms}", bays)


def power_bays(firmware, bays=BAYS):
    precharge_bays(firmware, bays)
    time.sleep(PRECHARGE_MS / 1000)
    firmware.send_for_each_bay("TIMER {} 5 12000", bays)
    expect_orders(firmware, "6 power_enable", bays)


def lose_link(firmware, log, order):
    """Closes the link, and waits until the log has the last bay's move to that order."""
    firmware.socket.close()
    end = time.monotonic() + 20
    while not count_log_lines(log, f"moved bay={BAYS} .* order={order} .*link_lost"):
        assert time.monotonic() < end, "the link's end wasn't logged"
        time.sleep(0.1)


def run(scene, *arguments):
    """Names the scene first, so that the output shows which one failed."""
    print(scene.__name__, *(repr(argument)[:40] for argument in arguments), flush=True)
    scene(*arguments)
