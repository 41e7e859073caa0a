# Reviews

## 2027-01-07, at 30039a1
Two bugs. Neither powers a board without its precharge, or opens a latch on a charged one.

Tried on the built program, with a window of 11400 to 12600:
- 256 bays against firmware with real timers, beside random seats, pulls, `NEXT`s, `LIMIT`s and failed precharges. No step was skipped, and no limit was passed.
- Odd numbers, spacing and bytes, lines of 256 and 257 bytes, half a line before a close, and extreme options.
- Wrong and swapped tokens, crowds of silent and dripping strangers, 335 terminals, and floods from up to 300.
- Firmware that's silent, slow to read or cut off. A kill, a full disk, a second controller on the same folder (also through a link), the folder removed or replaced while in use, and its files cut short or damaged.

### Bug 1: terminals that stream bad lines stall the firmware's link, and good boards are held as faulty
It takes 20 or more signed-in terminals that send without a pause, as a runaway script might.

**Input.** Start with `--bays 256` and the default times. Prepare every bay (`TIMER n 1 0`, `SEAT n`, `SHIELD n closed`). Have 30 terminals send the line `x` as fast as they can for 12 s, while reading their answers. A second in, the firmware sends `TIMER n 4 0` for all 256 bays in one write. It answers each order for precharge with `TIMER n 5 12000`, 500 ms after it gets it.

**Right answer.** All 256 bays are powered in about half a second. The firmware reported each timer on time, with a good rail, and a line that's refused should change no bay.

**What it did.** The firmware's answers and orders came 2.9 s late, and all 256 bays ended as `hold:precharge_overdue`, so each needs a new `SEAT`. With 20 terminals the delay was 1.5 s, with the same end. With 100, the link stood still until the flood ended, 11 s later. That's past the 5 s after which README.md has the firmware discharge every board, powered ones too.

It's the same with the log sent to /dev/null. All the bays came up with 10 such terminals, and with 300 that streamed `LIST`. A single report, and some bursts of 256, were answered at once during a flood.

### Bug 2: a link that's cut with an answer on its way lasts 12 s, not 5
**Input.** Power bay 1. The firmware sends `RAIL 1 6 12000` and then nothing, and its answer is never acknowledged, as when the cable comes out or the chassis loses power just then. To do that on loopback, give the firmware's socket a filter that drops all incoming packets (`SO_ATTACH_FILTER`, with the one instruction `ret 0`) just before that line. About 6 s later, sign in as the firmware on a new connection, and send `LIST` from a terminal.

**Right answer.** NOTES.md says that the link ends if the firmware is silent for 5 s. So the sign-in gets `OK`, and bay 1 is in discharge. By README.md, the firmware has already discharged it and is connecting again.

**What it did.** The sign-in got `ERR link_busy`, and `LIST` showed `1 power_enable waiting=nothing goal=power rail=12000`. The link ended 12 s after the last line, in every run. A cut with no answer on its way is noticed in 5 s.

Firmware that sent nothing after signing in, and read the orders for 256 bays at about 240 bytes a second through a 1 KB receive buffer, kept its link for 33 s.

### For the owner to decide
Each of these was seen. They look deliberate, but could hurt.
1. **A powered board's fault is forgotten if its report can't be saved.** On a full disk, `RAIL 1 6 3000` got `ERR storage` and ended the link. Once there was room, the board was precharged again with no `SEAT`. Should a bay be held if the controller has read its fault?
2. **The limit can't be lowered while any bay waits.** With a limit of 2 and bays in line, `LIMIT 1` got `ERR slots_in_use`, and again after a precharge had ended. So someone who notices a short while a chassis comes up can't switch to one board at a time. This is the open question in NOTES.md.
3. **The line stands still if a faulted bay's rail is never reported.** With `PING`s alone, two held bays kept both slots, and the next bay stayed at `turn:1`. `LIST` doesn't show which bays have the slots.
4. **A powered board stays powered on `PING`s alone,** with no readings at all.
5. **A bad reading in a `TIMER` doesn't stop a powered board.** For a bay powered under order 6, `TIMER 1 5 20000` got `ERR stale_order`, and `TIMER 1 6 20000` got `ERR no_timer`. Only a `RAIL` makes that a fault, though NOTES.md says any reading does. Firmware that follows README.md sends neither line.
6. **A charge that's reported after a release raises no warning.** `RAIL` with 9000 mV for a released bay got `OK`, and the latch stayed open. Only `rail=9000` in its status shows it.
7. **Lost data can release a seated board with no `PULL`.** That happens if the folder is missing and `DATA_THERE=1` isn't set. It also happens, even with that set, if a crashed controller's journal is cut short, as by a bad copy. The controller then starts from an earlier state, and only logs the bytes that it dropped. A cut file from a clean stop is refused.
8. **A terminal that pauses for 30 s partway through a line gets `BYE idle`.** NOTES.md gives only the hour of silence. It affects terminals that send each key as it's typed.

## 2027-01-07, second review, at 6d13af5
One new bug, which needs the disk or the controller to stall. The code hasn't changed since the first review, so its two bugs are still open. They weren't tried again.

Tried on the built program, with a window of 11400 to 12600 and firmware with real timers:
- A disk whose syncs take 10 to 500 ms, with up to 256 bays and regular readings. Every board came up. Also single stalls of 1.2 to 6 s, and syncs that fail once or for good.
- Four minutes of random seats, pulls and `NEXT`s on 256 bays, beside 10 million reports. Memory stayed near 6 MB, and the data folder under 4 MB. Also 3,000 lost links, and 60 kills while busy.
- Upgrades from the builds before `--max-precharging` and before `LIMIT`, and going back, after a clean stop and after a kill. They went as README.md says.
- A log that's blocked, closed, full or slow. Floods of wrong tokens, and of `SEAT`, `NEXT` and `LIMIT` from 300 terminals.
- A fault just ahead of a SIGTERM or a close, half a line from the firmware, and requests just ahead of an overlong line.

Not tried: `ERR try_later`, which needs a public address, and a real power loss.

### Bug 3: during a disk stall, a precharge whose timer is 2 s late is powered
**Input.** Start with `--bays 1` and the default times. Prepare the bay (`TIMER 1 1 0`, `SEAT 1`, `SHIELD 1 closed`) and send `TIMER 1 4 0`. Counting from `ORDER 1 5 precharge 500`:
- At 1.0 s, the firmware sends `RAIL 1 5 11000`.
- At 1.2 s, a technician repeats `SEAT 1`, and the disk takes 1.5 s to sync that.
- At 2.5 s, the firmware sends `TIMER 1 5 12000`.

To stall that one sync, run the controller under `strace -f -e trace=fdatasync -e inject=fdatasync:delay_exit=1500000:when=K`. Find K in a run with no stall, and note that strace counts each thread's calls separately.

**Right answer.** `ERR stale_order`, an order to discharge, and `hold:precharge_overdue`, as happens without the stall. NOTES.md makes a timer that's a second late a fault, and this one was sent a second after that deadline. A board that reaches the window only after five times its precharge time hasn't passed.

**What it did.** It answered `OK 1 power_enable waiting=nothing goal=power rail=unknown` and sent `ORDER 1 6 power_enable`, in five runs of five. The log then had `refused bay=1 reason="stale_order" event="overdue(5)"`, and the board stayed powered. README.md says that noticing a late timer can lag, but here the fault is dropped for good.

A timer that was 3 s late was also taken during a 4 s stall, and after the controller had been paused for about 4 s by SIGSTOP with a healthy disk.

### For the owner to decide
Each of these was seen, and the numbers go on from the first review's list.

9. **A powered board's fault can be lost without a trace while the disk hangs.** With 256 powered bays and a 6 s stall, the firmware sent a round of good readings and then `RAIL 1 6 3000`. It closed after 5 s with no answer, as README.md asks. The fault was never logged, and bay 1 was powered again with no `SEAT`. Without that round of readings ahead of it, the fault was kept. README.md allows for a lost report, as in item 1, but this one was sent seconds before the close, on a working network.
10. **One disk stall of 2 s can hold every board that's in precharge.** The firmware sent its readings, and each timer on time with a good rail. All 8 bays ended as `hold:precharge_overdue`, which blames the timer, and each needs a new `SEAT`. A stall of 1.2 s did no harm.
11. **A slow terminal as the log stalls the link.** With standard error on a terminal that takes 11,520 bytes a second, like a serial console, bringing up 256 bays left the firmware unanswered for 5 s. All 256 were held as `precharge_overdue`. With 64 bays, or a pipe that nobody read, all came up. This is the library's way of logging, but README.md's example leaves the log on the terminal.
12. **A stranger can grow the log by about 4 MB a second** with wrong tokens from a local address. The link didn't suffer. But if the log shares a disk with the data, filling that disk ends the link, and so switches off every board.
13. **A short that shows just after the timer passes its slot on at once.** With a limit of 1 and bay 2 waiting, `TIMER 1 5 12000` and `RAIL 1 5 300` in one write brought `ORDER 1 7 discharge 2000` and `ORDER 2 5 precharge 500` together. NOTES.md says that a fault after power enable takes no slot. But the firmware never got that order, so for the hardware a fault ended the precharge, and the board may still be drawing current.
14. **Two alarming readings stop nothing.** A bay in shield detect that reports 9000 mV isn't discharged, even by a restart, though README.md says that a restart discharges every bay that may hold a charge. And -12000 mV in precharge is no fault, so a good timer report then powered that board.
15. **A start that fails counts as a crash for an upgrade.** After a clean stop, a start that exited for a port in use, or for too few `--bays`, left data that another build refused. Starting the same build again and stopping it with SIGTERM is the way out, as the error says.
