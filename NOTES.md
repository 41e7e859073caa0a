# Notes

## Open questions
- **Does a bay come up again by itself after a restart?** SPEC.md says that it's "sent to discharge, never resumed". Here the technician's request still stands, so after a whole new discharge the bay goes through a whole new precharge. The other reading would hold it in discharge until someone asks again.
- **What does the chassis do while there's no controller?** A controller that has crashed can't discharge anything. The protocol therefore requires the firmware to discharge every latched bay when its link ends. The controller can't check that it does.

## Rules that must always hold
1. My board is never powered until its precharge has finished with the rail inside the configured window.
2. A bay moves only to the next step in its sequence, or back to discharge. It never skips ahead.
3. After a restart, a bay that was in precharge or power enable is sent to discharge, never resumed.
4. When I pull a board, its discharge is complete before the latch is released.
5. Whatever the controller has told me or the firmware is still known after a crash or a power loss.
6. A half-charged bay is never left alone: a precharge ends in power enable or in discharge.
