#!/usr/bin/env python3
"""Has firmware stream lines at the built controller and read nothing.

A scene has no memory limit, and far smaller network buffers.
"""
import contextlib
import random
import time

from bench import BAYS, FIRMWARE_TOKEN, TECHNICIAN_TOKEN, Caller
from bench import expect_orders, list_bays, new_controller, power_bays, prepare_bays
from bench import sign_in_when_link_is_free

SMALLEST_MEMORY = "16M"  # The controller doesn't start with less.
READING = b"RAIL 2 6 12000\n"
FAULT = b"RAIL 1 6 3000\n"


@contextlib.contextmanager
def two_powered_bays():
    with new_controller(bays=2, STET_MEMORY=SMALLEST_MEMORY):
        firmware = prepare_bays(2)
        power_bays(firmware, 2)
        yield firmware


def expect_lost_link(goals):
    bays = list_bays(len(goals))
    assert bays == [f"discharge waiting=firmware goal={goal} rail=unknown" for goal in goals], bays
    firmware = Caller(f"FIRMWARE {FIRMWARE_TOKEN}")
    assert firmware.greeting == "OK", f"the firmware got {firmware.greeting}"
    for bay in range(1, len(goals) + 1):
        assert firmware.read_line() == f"ORDER {bay} 7 discharge 2000"


with two_powered_bays() as firmware:
    firmware.stream_without_reading(READING, 8)
    firmware.socket.close()
    time.sleep(2)
    expect_lost_link(["power", "power"])

for ahead in [0, 20_000]:
    with two_powered_bays() as firmware:
        with contextlib.suppress(ConnectionError):
            firmware.socket.sendall(b"?\n" + READING * ahead + FAULT + READING * (400_000 - ahead))
        time.sleep(2)
        expect_lost_link(["hold:rail_outside_window", "power"])

with new_controller(bays=1):
    firmware = prepare_bays(1)
    firmware.send(["TIMER 1 4 0"])
    expect_orders(firmware, "precharge", 1)
    firmware.stream_without_reading(b"RAIL 1 5 6000\n", 2.5)
    bays = list_bays(1)
    assert bays == ["discharge waiting=discharge_timer goal=hold:precharge_overdue rail=unknown"], bays


def sign_in_crowd():
    """Takes all places but one with terminals that ask for more than they read."""
    crowd = []
    while (terminal := Caller(f"TECHNICIAN {TECHNICIAN_TOKEN}")).greeting == "OK":
        crowd.append(terminal)
    crowd.pop().socket.close()
    for terminal in crowd:
        terminal.send(["LIST"] * 10_000)
    return crowd


def draw_stream(kinds):
    """Returns 2 MB of lines of those kinds. None is for bay 1."""
    rng = random.Random(0)
    stream = bytearray()
    while len(stream) < 2 << 20:
        stream += rng.choice(kinds).format(
            bay=rng.randint(2, BAYS), good=rng.randint(11400, 12600), any=rng.randint(1000, 10**9)
        ).encode()
    return bytes(stream)


def wait_for_goals():
    end = time.monotonic() + 10
    while not (bays := list_bays())[0].startswith("discharge waiting=firmware "):
        assert time.monotonic() < end, f"the link's end wasn't saved, and bay 1 is in {bays[0]}"
        time.sleep(0.1)
    return [bay.split()[2].removeprefix("goal=") for bay in bays]


# Each kind of line, and the goal that it leaves a bay with.
STREAMS = [
    (["RAIL {bay} 6 {good}\n"], "power"),
    (["RAIL {bay} 6 {any}\n"], "hold:rail_outside_window"),
    (["RAIL {bay} {any} 0\n", "TIMER {bay} {any} 0\n", "TIMER {bay} 6 {any}\n"], "power"),
    (["SHIELD {bay} closed\n", "SHIELD {bay} open\n"], "hold:shield_lost"),
    (["SHIELD {any} open\n", "RAIL {any} 6 0\n"], "power"),
    (["PING\n"], "power"),
    (["\n"], "power"),
    (["x" * 1000], "power"),
]

for kinds, goal in STREAMS:
    stream = draw_stream(kinds)
    for opening in [b"", b"?\n"]:
        print(f"the firmware sends {opening} and then {kinds[0][:30]!r}", flush=True)
        with new_controller(STET_MEMORY=SMALLEST_MEMORY):
            firmware = prepare_bays()
            power_bays(firmware)
            crowd = sign_in_crowd()
            firmware.socket.sendall(opening + FAULT)
            firmware.stream_without_reading(stream, 1)
            firmware.socket.close()
            assert wait_for_goals() == ["hold:rail_outside_window"] + [goal] * (BAYS - 1)
            sign_in_when_link_is_free(2)

# A deadline has the controller answer all that it has read ahead, which takes the most memory.
with new_controller(STET_MEMORY=SMALLEST_MEMORY):
    firmware = prepare_bays()
    crowd = sign_in_crowd()
    firmware.send_for_each_bay("TIMER {} 4 0", BAYS)
    expect_orders(firmware, "precharge")
    firmware.stream_without_reading(b"RAIL 256 5 11000\n", 2.5)
    bays = set(list_bays())
    assert bays == {"discharge waiting=discharge_timer goal=hold:precharge_overdue rail=unknown"}, bays
