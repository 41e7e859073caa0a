#!/usr/bin/env python3
"""Cuts the firmware's cable while an answer is on its way, on the built controller.

A scene's network doesn't tell the controller about bytes that haven't been acknowledged.
"""
import ctypes
import socket
import struct
import time

from bench import FIRMWARE_SIGN_IN
from bench import expect_listing, list_bays, new_controller, power_bays, prepare_bays, sign_in

SO_ATTACH_FILTER = 26
BPF_RETURN = 6


def drop_incoming_packets(caller):
    return_0 = ctypes.create_string_buffer(struct.pack("HBBI", BPF_RETURN, 0, 0, 0))
    program = struct.pack("HP", 1, ctypes.addressof(return_0))
    caller.socket.setsockopt(socket.SOL_SOCKET, SO_ATTACH_FILTER, program)


with new_controller():
    firmware = prepare_bays()
    power_bays(firmware)
    drop_incoming_packets(firmware)
    firmware.send(["RAIL 1 6 12000"])
    time.sleep(3)
    assert list_bays()[0] == "power_enable waiting=nothing goal=power rail=12000"

    time.sleep(3)
    expect_listing("discharge waiting=firmware goal=power rail=unknown")
    sign_in(FIRMWARE_SIGN_IN).expect(["ORDER 1 7 discharge 2000"])
