# Notes

## Open questions
None.

## Rules that must always hold
1. A board is never powered until its precharge has finished with the rail inside the window, on a timer report that was first read before its deadline.
2. A bay moves only to the next step in its sequence, or back to discharge. It never skips ahead.
3. After a restart, a bay that was in precharge or power enable is sent to discharge, never resumed.
4. A pulled board's discharge is complete before its latch is released.
5. Whatever the controller has told a caller is still known after a crash or a power loss.
6. A half-charged bay is never left alone. A precharge ends in power enable or in discharge, and on a healthy disk a running controller holds an overdue one within a second of its deadline.
7. Only a technician's seat or pull decides where a bay is heading, or ends a hold. A precharge that didn't end in power enable is never followed by another in that bay until a seat.
8. While the controller keeps running, a fault that has reached it is never forgotten.
9. With a limit of N, no more than N bays ever have a slot, and the firmware, obeying its orders as they come, never has more than N in precharge.
10. A bay enters precharge only if it's ready at that moment. No ready bay waits while a slot is free, and only `NEXT` puts a waiting bay ahead of another.
11. Only a start or a technician's `LIMIT` changes the limit, and `LIMIT` never switches off a powered board or opens a latch.
12. Terminals never keep the firmware from signing in, make a precharge overdue, or end the link.
13. Nothing that the firmware sends leaves the controller unable to answer terminals or to take a new link.

## Other rules
**Bays and turns**
- A bay that's dropped by `--bays` and added again is new, so its orders begin again at 1.
- A pull begins a whole new discharge, and can't be called off. Repeating a seat or a pull that's under way or done changes nothing.
- A fault or a pull after power enable takes no slot.
- A reading that crosses with its bay's turn quotes the discharge's order, so it's refused as `stale_order` even if it's high. The precharge's own checks still guard that board.
- A bay that finds a slot free as it becomes ready is logged with its own report, and not as a turn.
- `NEXT` for the bay that's already first, and `LIMIT` with the limit that's already set, are accepted and logged. `LIMIT` alone isn't logged.
- If a link has ended and that isn't saved yet, `LIMIT n` waits for it, so that it starts no bay that would then be held. After 5 s it gets `ERR storage`.

**The link**
- Orders that are sent together go by bay number. But with a limit, those for precharge come last, in the order that the bays got their slots.
- A precharge's deadline counts from when its order is sent, and a lost link interrupts it, even if the firmware hasn't read that order. A timer report for another order doesn't call the deadline off.
- Unread answers don't delay the end of a precharge. Once its timer report is read or its deadline passes, that's saved, after the reports that were read before it, and the link stays up. The bay's order follows the answers, so it can be listed in discharge before the firmware has heard. If the link is already ending, for a bad line or an unsaved report, its last answers are dropped if the network has no room for them.
- The reports ahead of a line that can't be read are still taken. Those behind it, and any others that weren't saved when the link ended, get no answer, and only their faults are taken. If the firmware was streaming, that includes what arrives in the next 100 ms.

**Other connections**
- A technician's session survives a mistyped line. It ends after a line that's too long, an hour of silence, or a pause of 30 s partway through a line.
- Terminals that send without a pause share the controller a line at a time. They may be slowed, but stay signed in.
- When every connection is taken, one that has gone 100 ms without signing in is closed to make room for a new one.
- After its last line to a caller, the controller closes the connection within half a second, even if the caller is still sending.
