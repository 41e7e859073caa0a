# Notes

## Open questions
- **Does a bay come up again by itself after a restart?** SPEC.md says that it's "sent to discharge, never resumed". Here the technician's request still stands, so after a whole new discharge the bay goes through a whole new precharge. The other reading would hold it in discharge until someone asks again.
- **What does the chassis do while there's no controller?** A controller that has crashed can't discharge anything. The protocol therefore requires the firmware to discharge every latched bay when its link ends. The controller can't check that it does.
- **Should a bay whose precharge was cut short be held?** Here it's brought up again, through a new discharge. So a faulty board is precharged again if its fault's report can't be saved or is lost with the link, and a short that resets the firmware is retried each time the link comes back. Holding the bay would stop all of those, but a technician would have to seat it again.
- **Should a charge that appears after a discharge has ended stop anything?** Here it doesn't. A high reading that quotes the finished discharge is refused as stale, even if it arrives with the timer's report, so the latch still opens or the precharge begins. One for a released bay is only shown in its status. Discharging a released bay again would close its latch, perhaps while someone is taking the board out.
- **Should a powered bay be discharged if its readings stop?** Here it stays powered for as long as the firmware sends anything, even only `PING`.

## Rules that must always hold
1. My board is never powered until its precharge has finished with the rail inside the configured window.
2. A bay moves only to the next step in its sequence, or back to discharge. It never skips ahead.
3. After a restart, a bay that was in precharge or power enable is sent to discharge, never resumed.
4. When I pull a board, its discharge is complete before the latch is released.
5. Whatever the controller has told me or the firmware is still known after a crash or a power loss.
6. A half-charged bay is never left alone: a precharge ends in power enable or in discharge.
7. Only a technician's seat or pull decides where a bay is heading, and a held bay stays held until one of those.

## Other rules
- A new bay may hold a charged board, so it begins in discharge, and can be seated once it has been released.
- A bay that's dropped by `--bays` and added again is new, so its orders begin again at 1.
- A pull can't be called off, and it begins a whole new discharge unless the bay is already being released.
- Repeating a seat or a pull that's under way or done changes nothing.
- A discharge is complete when its timer has expired and the rail is within `--discharged-mv` of zero, on either side. It waits for as long as that takes, and then ends at once, unless the bay is held or needs shield contact to go up.
- The window includes both of its ends.
- These are faults: an open shield contact in discharge or later on the way up, a rail above the window in precharge, a rail outside the window as precharge ends or from then on, even if the reading still quotes the precharge's order, and a precharge timer that's a second late.
- After a fault a bay stays latched in discharge, even through a restart, until a technician seats or pulls it. Nothing retries into a short once its report has been saved.
- A lost link is treated as a restart is, so powered boards go down and come up again. The chassis may have lost power meanwhile.
- The link ends if the firmware is silent for 5 s, leaves the network's buffers full for 5 s, sends a line that can't be read, or sends a report that can't be saved. The reports ahead of a line that can't be read, or is too long, are still taken.
- A technician's session survives a mistyped line, and ends after an hour of silence or a line that's too long.
- The controller exits with 1 if it can't save its restart. It exits with 2 if `--bays` would drop a bay that has been seated and not yet released, or if one token is given to both roles.
