# Notes

## Open questions
None.

## Rules that must always hold
1. My board is never powered until its precharge has finished with the rail inside the configured window.
2. A bay moves only to the next step in its sequence, or back to discharge. It never skips ahead.
3. After a restart, a bay that was in precharge or power enable is sent to discharge, never resumed.
4. When I pull a board, its discharge is complete before the latch is released.
5. Whatever the controller has told me or the firmware is still known after a crash or a power loss.
6. A half-charged bay is never left alone: a precharge ends in power enable or in discharge.
7. Only a technician's seat or pull decides where a bay is heading, and a held bay stays held until one of those.
8. A precharge that didn't end in power enable is never followed by another in that bay until a technician has seated it again.
9. Terminals never keep the firmware from signing in.
10. With a limit of N, from `--max-precharging` or `LIMIT`, no more than N bays ever have a slot, and the firmware, obeying its orders as they come, never has more than N in precharge.
11. No ready bay waits while a slot is free, and only `NEXT` puts a waiting bay ahead of another.
12. A bay enters precharge only if it's ready at that moment, however long it waited.
13. `LIMIT` never switches off a powered board, and never opens a latch.
14. Only a technician's `LIMIT` or a start changes the limit.
15. Nothing that terminals send makes a precharge overdue, or ends the firmware's link.
16. No board is powered on a timer report that was first read after its deadline.
17. While the controller keeps running, a fault that has reached it is never forgotten.
18. Nothing that the firmware sends leaves the controller unable to answer terminals or to take a new link.
19. On a healthy disk, a running controller holds an overdue precharge within a second of its deadline.

## Other rules
- A new bay may hold a charged board, so it begins in discharge, and can be seated once it has been released.
- A bay that's dropped by `--bays` and added again is new, so its orders begin again at 1.
- A pull can't be called off, and it begins a whole new discharge unless the bay is already being released.
- Repeating a seat or a pull that's under way or done changes nothing.
- A discharge is complete when its timer has expired and the rail is within `--discharged-mv` of zero, on either side. It waits for as long as that takes, and then ends at once, unless the bay is held, or needs shield contact or its turn to go up.
- A bay that finds a slot free as it becomes ready never joins the line, so its move is logged with its own report, and not as a turn.
- A waiting bay is judged by its latest reading, however old that is. One that crosses with its turn quotes the discharge's order, so it's refused as `stale_order` even if it's high. The precharge's own checks still guard that board.
- The report that ends a precharge with a fault doesn't free its slot, even if it's a `TIMER`. A fault or a pull after power enable takes no slot.
- `NEXT` for the bay that's already first is accepted and logged, and changes nothing.
- `LIMIT` with the limit that's already set is accepted and logged, and changes nothing. `LIMIT` alone isn't logged.
- Slots are taken and freed without a limit too. So a first `LIMIT` counts the bays in precharge, and those whose precharge ended in a fault or a pull and whose rail hasn't been reported since.
- If the firmware's link has ended and that isn't saved yet, `LIMIT n` waits for it, so that it starts no bay that would then be held. After 5 s it gets `ERR storage`.
- With a limit, of the orders that are sent together, those for precharge come last, in the order that the bays got their slots. Otherwise they go by bay number.
- The window includes both of its ends.
- These are faults: an open shield contact in discharge or later on the way up, a rail in precharge that's above the window or more than `--discharged-mv` below zero, a rail outside the window as precharge ends or from then on, even if the reading still quotes the precharge's order, a precharge timer that's a second late, and a precharge that's cut short.
- Only a `RAIL` faults a powered board's reading. A `TIMER` for a powered bay is refused, whatever its reading.
- A precharge's deadline counts from when its order is sent, even if that's stuck behind unread answers. A timer report for another order doesn't call it off. A timer report that's first read after the deadline is late, whenever it was sent. One that's read in time stays good, however long saving it takes.
- Unread answers don't delay the end of a precharge. Once its timer report is read or its deadline passes, that's saved, after the reports that were read before it. The link isn't ended for this. The bay's order follows the answers, so a bay can be listed in discharge before the firmware has heard. But if the link is already ending, for a bad line or an unsaved report, its last answers are dropped if the network has no room for them.
- A bay that's in precharge when the link ends, or when the controller stops or crashes, begins a whole new discharge and is held as `precharge_interrupted`. That's so for any cause but a fault that it had reported, and it doesn't matter whether the firmware had read the order.
- After a fault a bay stays latched in discharge under that fault's name, through restarts and lost links, until a technician seats or pulls it.
- Any other seated bay that isn't held comes up again by itself after a restart or a lost link, through a whole new discharge and precharge. The chassis may have lost power meanwhile.
- The firmware must discharge every latched bay when its link ends. The controller can't check that it does.
- A charge that's reported after a discharge has ended stops nothing. A latch must not close on a board that someone is taking out.
- A powered bay stays powered if its readings stop while the link lives.
- The link ends if the firmware is silent for 5 s, whatever the controller still has to send. It also ends if the firmware leaves the network's buffers full for 5 s, sends a line that can't be read, or sends a report that can't be saved. The reports ahead of a line that can't be read, or is too long, are still taken.
- When a link ends, the reports that had reached the controller and weren't saved are searched for faults, even those behind a line that can't be read. If the firmware was streaming, so is what arrives in the next 100 ms. Each fault holds its bay under its own name, as soon as the disk allows and before another link begins, unless the bay has been pulled. Nothing else in those reports is taken, and they get no answer.
- A technician's session survives a mistyped line, and ends after an hour of silence or a line that's too long. A terminal that pauses for 30 s partway through a line is closed.
- Terminals that send without a pause share the controller a line at a time. They may be slowed, but stay signed in, and each line is answered in order.
- When every connection is taken, one that has gone 100 ms without signing in is closed to make room for a new one.
- After its last line to a caller, the controller closes the connection within half a second, even if the caller is still sending.
- The controller exits with 1 if it can't save its restart. It exits with 2 if `--bays` would drop a bay that has been seated and not yet released, or if one token is given to both roles.
