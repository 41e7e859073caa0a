#!/usr/bin/env python3
"""Runs the built controller with few open files, and on a port that's in use."""
import time

from bench import BAYS, FIRMWARE_SIGN_IN, TECHNICIAN_SIGN_IN
from bench import exit_code_of_start, expect_orders, fill_with_terminals, lose_link
from bench import new_controller, new_folder, run, sign_in, stop


def the_firmware_gets_into_a_full_controller():
    with new_controller(max_files=128, log="log") as controller:
        terminals = []
        for order in [1, 2]:
            terminals += fill_with_terminals()
            firmware = sign_in(FIRMWARE_SIGN_IN)
            expect_orders(firmware, f"{order} discharge 2000")
            lose_link(firmware, "log", order + 1)

        # No terminal was dropped, and one that leaves frees its place.
        for terminal in terminals:
            terminal.ask("LIST", f"OK {BAYS}")
        terminals.pop().socket.close()
        time.sleep(1)
        sign_in(TECHNICIAN_SIGN_IN)
        stop(controller)


def a_start_on_a_port_in_use_exits_with_1():
    with new_controller(), new_folder() as folder:
        assert exit_code_of_start(folder) == 1


run(the_firmware_gets_into_a_full_controller)
run(a_start_on_a_port_in_use_exits_with_1)
