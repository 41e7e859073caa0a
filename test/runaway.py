#!/usr/bin/env python3
"""Has firmware stream lines at the built controller and read nothing.

A scene has no memory limit, and far smaller network buffers.

Run this by `stet test --thorough --scripts`. Without --thorough the program is a development build,
whose larger code leaves too little of the smallest memory limit for the last scene.
"""
import contextlib
import functools
import random
import time

from bench import BAYS, FIRMWARE_SIGN_IN
from bench import expect_listing, fill_with_terminals, list_bays, new_controller, power_bays
from bench import precharge_bays, prepare_bays, run, sign_in, sign_in_when_link_is_free

SMALLEST_MEMORY = "16M"  # The controller doesn't start with less.
READING = b"RAIL 2 6 12000\n"
FAULT = b"RAIL 1 6 3000\n"
BAD_LINE = b"?\n"
OVERDUE = "discharge waiting=discharge_timer goal=hold:precharge_overdue rail=unknown"

# Each kind of line, and the goal that it leaves a bay with.
STREAMS = [
    (["RAIL {bay} 6 {good}\n"], "power"),
    (["RAIL {bay} 6 {any}\n"], "hold:rail_outside_window"),
    (["RAIL {bay} {any} 0\n", "TIMER {bay} {any} 0\n", "TIMER {bay} 6 {any}\n"], "power"),
    (["SHIELD {bay} closed\n", "SHIELD {bay} open\n"], "hold:shield_lost"),
    (["SHIELD {any} open\n", "RAIL {any} 6 0\n"], "power"),
    (["PING\n"], "power"),
    (["\n"], "power"),
    (["x" * 1000], "power"),
]


# Helpers


@contextlib.contextmanager
def powered_bays(bays):
    with new_controller(bays=bays, STET_MEMORY=SMALLEST_MEMORY):
        firmware = prepare_bays(bays)
        power_bays(firmware, bays)
        yield firmware


def expect_lost_link(goals):
    bays = list_bays(len(goals))
    assert bays == [f"discharge waiting=firmware goal={goal} rail=unknown" for goal in goals], bays
    firmware = sign_in(FIRMWARE_SIGN_IN)
    firmware.expect(f"ORDER {bay} 7 discharge 2000" for bay in range(1, len(goals) + 1))


@contextlib.contextmanager
def crowd():
    """Takes all places but one with terminals that ask for more than they read."""
    terminals = fill_with_terminals()
    terminals.pop().socket.close()
    for terminal in terminals:
        terminal.send(["LIST"] * 10_000)
    yield


@functools.cache
def draw_stream(*kinds):
    """Returns 2 MB of lines of those kinds. None is for bay 1."""
    rng = random.Random(0)
    stream = bytearray()
    while len(stream) < 2 << 20:
        stream += rng.choice(kinds).format(
            bay=rng.randint(2, BAYS), good=rng.randint(11400, 12600), any=rng.randint(1000, 10**9)
        ).encode()
    return bytes(stream)


def wait_for_goals():
    end = time.monotonic() + 10
    while not (bays := list_bays())[0].startswith("discharge waiting=firmware "):
        assert time.monotonic() < end, f"the link's end wasn't saved, and bay 1 is in {bays[0]}"
        time.sleep(0.1)
    return [bay.split()[2].removeprefix("goal=") for bay in bays]


# Scenes


def good_readings_end_only_the_link():
    with powered_bays(2) as firmware:
        firmware.stream_without_reading(READING, 8)
        firmware.socket.close()
        time.sleep(2)
        expect_lost_link(["power", "power"])


def a_fault_is_found_in_the_stream_behind_a_bad_line(readings_ahead):
    stream = READING * readings_ahead + FAULT + READING * (400_000 - readings_ahead)
    with powered_bays(2) as firmware:
        with contextlib.suppress(ConnectionError):
            firmware.socket.sendall(BAD_LINE + stream)
        time.sleep(2)
        expect_lost_link(["hold:rail_outside_window", "power"])


def a_precharge_is_held_in_time_behind_a_stream():
    with new_controller(bays=1):
        firmware = prepare_bays(1)
        precharge_bays(firmware, 1)
        firmware.stream_without_reading(b"RAIL 1 5 6000\n", 2.5)
        expect_listing(OVERDUE, 1)


def no_kind_of_line_loses_a_fault_or_locks_anyone_out(opening, kinds, goal):
    stream = draw_stream(*kinds)
    with powered_bays(BAYS) as firmware, crowd():
        firmware.socket.sendall(opening + FAULT)
        firmware.stream_without_reading(stream, 1)
        firmware.socket.close()
        assert wait_for_goals() == ["hold:rail_outside_window"] + [goal] * (BAYS - 1)
        sign_in_when_link_is_free(2)


def every_bay_is_held_in_time_beside_a_crowd():
    """A deadline has the controller answer all that it has read, which takes the most memory."""
    with new_controller(STET_MEMORY=SMALLEST_MEMORY):
        firmware = prepare_bays()
        with crowd():
            precharge_bays(firmware)
            firmware.stream_without_reading(b"RAIL 256 5 11000\n", 2.5)
            expect_listing(OVERDUE)


run(good_readings_end_only_the_link)
for readings_ahead in [0, 20_000]:
    run(a_fault_is_found_in_the_stream_behind_a_bad_line, readings_ahead)
run(a_precharge_is_held_in_time_behind_a_stream)
for kinds, goal in STREAMS:
    for opening in [b"", BAD_LINE]:
        run(no_kind_of_line_loses_a_fault_or_locks_anyone_out, opening, kinds, goal)
run(every_bay_is_held_in_time_beside_a_crowd)
