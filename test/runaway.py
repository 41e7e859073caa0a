#!/usr/bin/env python3
"""Has firmware stream lines at the built controller and read nothing.

A scene has no memory limit, and far smaller network buffers.
"""
import contextlib
import time

from bench import FIRMWARE_TOKEN, Caller, list_bays, new_controller, power_bays, prepare_bays

SMALLEST_MEMORY = "16M"  # The controller doesn't start with less.
READING = b"RAIL 2 6 12000\n"
FAULT = b"RAIL 1 6 3000\n"


@contextlib.contextmanager
def two_powered_bays():
    with new_controller(bays=2, STET_MEMORY=SMALLEST_MEMORY):
        firmware = prepare_bays(2)
        power_bays(firmware, 2)
        yield firmware


def expect_lost_link(goals):
    bays = list_bays(len(goals))
    assert bays == [f"discharge waiting=firmware goal={goal} rail=unknown" for goal in goals], bays
    firmware = Caller(f"FIRMWARE {FIRMWARE_TOKEN}")
    assert firmware.greeting == "OK", f"the firmware got {firmware.greeting}"
    for bay in range(1, len(goals) + 1):
        assert firmware.read_line() == f"ORDER {bay} 7 discharge 2000"


with two_powered_bays() as firmware:
    firmware.stream_without_reading(READING, 8)
    firmware.socket.close()
    time.sleep(2)
    expect_lost_link(["power", "power"])

for ahead in [0, 20_000]:
    with two_powered_bays() as firmware:
        with contextlib.suppress(ConnectionError):
            firmware.socket.sendall(b"?\n" + READING * ahead + FAULT + READING * (400_000 - ahead))
        time.sleep(2)
        expect_lost_link(["hold:rail_outside_window", "power"])
