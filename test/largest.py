#!/usr/bin/env python3
"""Takes the largest chassis through a crash, a single slot and a LIMIT, on the built controller."""
from bench import BAYS, FIRMWARE_SIGN_IN, TECHNICIAN_SIGN_IN
from bench import count_log_lines, exit_code_of_start, expect_listing, expect_orders, lose_link
from bench import new_controller, new_folder, precharge_bays, prepare_bays
from bench import run, sign_in, start, stop

# The precharge is long, so that a busy machine doesn't make it overdue.
LONG_PRECHARGE = "--precharge-time 60s"
POWERED = "power_enable waiting=nothing goal=power rail=unknown"
INTERRUPTED = "discharge waiting=firmware goal=hold:precharge_interrupted rail=unknown"


def line_up(firmware, bays, order):
    """Ends those bays' discharges in turn. The first gets the only slot, and the rest wait."""
    first, *rest = bays
    firmware.ask(
        f"TIMER {first} {order} 0",
        f"OK {first} precharge waiting=precharge_timer goal=power rail=unknown",
        f"ORDER {first} {order + 1} precharge 60000",
    )
    firmware.send(f"TIMER {bay} {order} 0" for bay in rest)
    firmware.expect(
        f"OK {bay} discharge waiting=turn:{turn} goal=power rail=0"
        for turn, bay in enumerate(rest, 1)
    )


def end_precharge(firmware, bay):
    firmware.ask(f"TIMER {bay} 5 12000", f"OK {bay} {POWERED}", f"ORDER {bay} 6 power_enable")


def a_crash_in_precharge_holds_every_bay_until_it_is_seated_again():
    with new_folder() as folder:
        with start(folder, options=LONG_PRECHARGE, max_files=1024) as controller:
            technicians = [sign_in(TECHNICIAN_SIGN_IN) for _ in range(BAYS)]
            firmware = prepare_bays(terminals=technicians)
            precharge_bays(firmware, ms=60000)
            controller.kill()

        assert exit_code_of_start(folder, bays=8) == 2, "a start would forget bays that are in use"

        with start(folder, options=LONG_PRECHARGE, log="log") as controller:
            expect_listing(INTERRUPTED)
            firmware = sign_in(FIRMWARE_SIGN_IN)
            expect_orders(firmware, "6 discharge 2000")
            terminal = sign_in(TECHNICIAN_SIGN_IN)
            terminal.send_for_each_bay("SEAT {}")
            expect_orders(firmware, "7 discharge 2000")
            firmware.send_for_each_bay("SHIELD {} closed")
            firmware.send_for_each_bay("TIMER {} 7 0")
            expect_orders(firmware, "8 precharge 60000")
            firmware.send_for_each_bay("TIMER {} 8 12000")
            expect_orders(firmware, "9 power_enable")
            expect_listing(POWERED)
            stop(controller)

    assert count_log_lines("log", 'from="precharge" to="discharge".*event="restart"') == BAYS


def take_turns(firmware, terminal):
    """The bays become ready from the last to the first, and bay 1 is then put first."""
    line_up(firmware, range(BAYS, 0, -1), 4)
    terminal.ask("NEXT 1", "OK 1 discharge waiting=turn:1 goal=power rail=0")
    end_precharge(firmware, BAYS)
    for bay in [1, *range(BAYS - 1, 1, -1)]:
        firmware.expect([f"ORDER {bay} 5 precharge 60000"])
        end_precharge(firmware, bay)
    expect_listing(POWERED)


def start_the_whole_line(firmware, terminal):
    """After a lost link the bays line up behind bay 1, until a technician makes room for all."""
    expect_orders(firmware, "7 discharge 2000")
    firmware.send_for_each_bay("SHIELD {} closed")
    firmware.expect(
        f"OK {bay} discharge waiting=discharge_timer goal=power rail=unknown"
        for bay in range(1, BAYS + 1)
    )
    waiting = range(BAYS, 1, -1)
    line_up(firmware, [1, *waiting], 7)

    terminal.ask(f"LIMIT {BAYS}", f"OK limit={BAYS}")
    firmware.expect(f"ORDER {bay} 8 precharge 60000" for bay in waiting)
    terminal.ask(f"LIMIT {BAYS - 1}", "ERR slots_in_use")

    firmware.send_for_each_bay("TIMER {} 8 12000")
    expect_orders(firmware, "9 power_enable")
    terminal.ask("LIMIT 1", "OK limit=1")
    expect_listing(POWERED)


def every_bay_shares_one_slot_until_a_limit_starts_them_all():
    with new_controller(options=f"{LONG_PRECHARGE} --max-precharging 1", log="log") as controller:
        firmware = prepare_bays()
        terminal = sign_in(TECHNICIAN_SIGN_IN)
        take_turns(firmware, terminal)
        lose_link(firmware, "log", 7)
        start_the_whole_line(sign_in(FIRMWARE_SIGN_IN), terminal)
        stop(controller)


run(a_crash_in_precharge_holds_every_bay_until_it_is_seated_again)
run(every_bay_shares_one_slot_until_a_limit_starts_them_all)
