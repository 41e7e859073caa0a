"""Helpers for the scripts that run the built controller. The test runner sets PROGRAM and PORT."""
import contextlib
import os
import socket
import subprocess
import tempfile
import time

BAYS = 256
PORT = int(os.environ["PORT"])
TECHNICIAN_TOKEN = "technician-token-0123456789"
FIRMWARE_TOKEN = "firmware-token-0123456789"
PRECHARGE_SECONDS = 0.5


@contextlib.contextmanager
def new_controller(bays=BAYS, **variables):
    options = f"--listen 127.0.0.1:{PORT} --data data --bays {bays}"
    options += " --window-low-mv 11400 --window-high-mv 12600"
    tokens = {
        "TECHNICIAN_TOKENS": f"ann:{TECHNICIAN_TOKEN}",
        "FIRMWARE_TOKENS": f"chassis:{FIRMWARE_TOKEN}",
    }
    with tempfile.TemporaryDirectory(dir=".") as folder, subprocess.Popen(
        [os.environ["PROGRAM"], *options.split()],
        cwd=folder,
        env=os.environ | tokens | variables,
        stdout=subprocess.PIPE,
        stderr=subprocess.DEVNULL,
    ) as controller:
        try:
            assert controller.stdout.readline().startswith(b"listening"), "it didn't start"
            yield controller
        finally:
            controller.kill()


class Caller:
    def __init__(self, sign_in):
        self.socket = socket.create_connection(("127.0.0.1", PORT), timeout=20)
        self.socket.setsockopt(socket.IPPROTO_TCP, socket.TCP_NODELAY, 1)
        self.unread = b""
        self.send([sign_in])
        self.greeting = self.read_line()

    def send(self, lines):
        self.socket.sendall("".join(f"{line}\n" for line in lines).encode())

    def send_for_each_bay(self, line, bays):
        self.send(line.format(bay) for bay in range(1, bays + 1))

    def stream_without_reading(self, lines, seconds):
        """Sends the bytes over and over, for that long or until the controller hangs up."""
        end = time.monotonic() + seconds
        with contextlib.suppress(socket.timeout, ConnectionError):
            while (left := end - time.monotonic()) > 0:
                self.socket.settimeout(left)
                self.socket.sendall(lines * (1 + 65536 // len(lines)))

    def receive(self):
        arrived = self.socket.recv(1 << 20)
        assert arrived, "the controller closed a connection"
        self.unread += arrived

    def read_line(self):
        while b"\n" not in self.unread:
            self.receive()
        line, self.unread = self.unread.split(b"\n", 1)
        return line.decode()


def sign_in_when_link_is_free(seconds):
    """The firmware gets `link_busy` until the last link's end is saved, so it tries again."""
    end = time.monotonic() + seconds
    while (firmware := Caller(f"FIRMWARE {FIRMWARE_TOKEN}")).greeting == "ERR link_busy":
        firmware.socket.close()
        assert time.monotonic() < end, f"the link was still busy after {seconds} s"
    assert firmware.greeting == "OK", f"the firmware got {firmware.greeting}"
    return firmware


def list_bays(bays=BAYS):
    terminal = Caller(f"TECHNICIAN {TECHNICIAN_TOKEN}")
    terminal.send(["LIST"])
    assert terminal.read_line() == f"OK {bays}"
    return [terminal.read_line().split(" ", 1)[1] for _ in range(bays)]


def expect_orders(firmware, step, bays=BAYS):
    count = 0
    while count < bays:
        words = firmware.read_line().split()
        assert words[0] == "OK" or words[3:4] == [step], f"expected {step}, and got {words}"
        count += words[0] == "ORDER"


def prepare_bays(bays=BAYS):
    firmware = Caller(f"FIRMWARE {FIRMWARE_TOKEN}")
    expect_orders(firmware, "discharge", bays)
    firmware.send_for_each_bay("TIMER {} 1 0", bays)
    expect_orders(firmware, "released", bays)
    technician = Caller(f"TECHNICIAN {TECHNICIAN_TOKEN}")
    technician.send_for_each_bay("SEAT {}", bays)
    expect_orders(firmware, "shield_detect", bays)
    technician.socket.close()
    firmware.send_for_each_bay("SHIELD {} closed", bays)
    expect_orders(firmware, "discharge", bays)
    return firmware


def power_bays(firmware, bays=BAYS):
    firmware.send_for_each_bay("TIMER {} 4 0", bays)
    expect_orders(firmware, "precharge", bays)
    time.sleep(PRECHARGE_SECONDS)
    firmware.send_for_each_bay("TIMER {} 5 12000", bays)
    expect_orders(firmware, "power_enable", bays)
