# Backplane Hot Swap Bays

This is a controller for a chassis of hot-swap bays. A bay is a socket for one board, with a latch and a power rail of its own. A board draws a spark unless it's brought up slowly, and a half-charged one is a hazard, so the controller takes each bay up and back down one step at a time.

Two kinds of caller connect to it over TCP. Technicians ask to seat or pull a board. The chassis firmware carries out the controller's orders, and reports shield contact, rail voltages and timers. Its connection is called the link. Every change is on disk before anyone hears of it.

    released → shield_detect → discharge → precharge → power_enable
    released ← discharge ← any later step

| Step | What it does to the board | When it ends |
|-|-|-|
| `released` | The latch is open, so the board can go in or come out. In every other step it's closed. | A technician seats the board. |
| `shield_detect` | The board stays unpowered while the firmware looks for its shield. | The shield makes contact. |
| `discharge` | The rail is drained. | Its timer has expired and the rail is near zero. A pulled board is then released. A seated one goes on once it has shield contact and it's that bay's turn. |
| `precharge` | The rail is charged slowly. | Its timer expires with the rail inside the voltage window. |
| `power_enable` | The board has full power. | A technician pulls the board. |

A [fault](#faults), a restart or a lost link also takes a charged board back to discharge. A new bay may hold a charged board, so it begins in discharge too, and can be seated once it has been released.

## Running it

Build the controller, and start it with one bay:

    stet build
    export TECHNICIAN_TOKENS=ann:demo-technician-token FIRMWARE_TOKENS=chassis:demo-firmware-token
    tmp/main --listen 127.0.0.1:9000 --data data --bays 1 --window-low-mv 11400 --window-high-mv 12600

To bring a board up, play both callers from bash in another terminal. Paste these lines all at once, since the controller won't wait for slow firmware. They expect a new `data` folder.

    exec 3<> /dev/tcp/127.0.0.1/9000 4<> /dev/tcp/127.0.0.1/9000
    technician() { echo "$1" >&3; sleep 0.2; }
    firmware() { echo "$1" >&4; sleep 0.2; }
    technician 'TECHNICIAN demo-technician-token'
    firmware 'FIRMWARE demo-firmware-token'
    firmware 'TIMER 1 1 0'       # The first discharge ends at 0 mV, and the latch opens.
    technician 'SEAT 1'
    firmware 'SHIELD 1 closed'
    firmware 'TIMER 1 4 0'       # The discharge ends, and the precharge begins.
    firmware 'TIMER 1 5 12000'   # The precharge ends at 12 V, and the board is powered.
    technician LIST
    timeout 1 cat <&3

That prints what the technician was told. A few seconds later the silent link ends, and the board is discharged.

    OK
    OK 1 shield_detect waiting=shield_contact goal=power rail=unknown
    OK 1
    1 power_enable waiting=nothing goal=power rail=unknown

| Option | What it gives | Default |
|-|-|-|
| `--listen` | the address that callers connect to | required |
| `--data` | the folder that holds the bays' state | required |
| `--bays` | how many bays there are, from 1 to 256 | required |
| `--window-low-mv`, `--window-high-mv` | the voltage window, which includes both ends | required |
| `--discharged-mv` | how far from zero, on either side, a rail counts as near zero | 500 |
| `--discharge-time` | the timer for a discharge | 2s |
| `--precharge-time` | the timer for a precharge | 500ms |
| `--max-precharging` | how many bays may [precharge at once](#taking-turns), from 1 to 256 | no limit |

For a real chassis:
- Make each token from 16 random bytes. Each of the two variables holds `name:token` pairs, with commas between them.
- After the first start, set `DATA_THERE=1`. Without it, a missing data folder is taken for a new chassis, so every bay is discharged and released.
- Send the log to a file on another disk than the data, as with `2>> FILE`. It has each move and refusal, with the event and the name of whoever sent it.

SIGTERM stops the controller, which then exits with 0. It exits with 1 if it can't listen, or can't save its restart. It exits with 2 for a bad option, for a token that's given to both roles, or if `--bays` would drop a bay that has been seated and not yet released.

## The protocol
A line is words with spaces between them, up to 256 bytes. A caller's first line is `TECHNICIAN token` or `FIRMWARE token`. Each line is answered, in order, with `OK …` or `ERR reason`. The controller may send `BYE idle`, `BYE full` or `BYE shutting_down` before it closes a connection.

| A technician sends | To | The answer |
|-|-|-|
| `SEAT bay` | bring a board up, or try again after a fault | `OK status` |
| `PULL bay` | discharge a board and release its latch | `OK status` |
| `NEXT bay` | put a bay that's waiting for its turn first in line | `OK status` |
| `LIMIT n` | let n bays precharge at once, from 1 to 256 | `OK limit=n` |
| `LIMIT` | see the limit | `OK limit=n` or `OK limit=none` |
| `LIST` | see every bay | `OK n`, and then n statuses |

A status looks like `3 discharge waiting=rail_to_fall goal=release rail=900`. It begins with the bay and its step.
- `waiting` is `nothing`, `shield_contact`, `discharge_timer`, `rail_to_fall`, `turn:K`, `precharge_timer`, `technician`, or `firmware` if there's no link.
- `goal` is `power`, `release`, or `hold:` and the name of a fault.
- `rail` is this step's latest reading in millivolts, or `unknown`.

The firmware is sent `ORDER bay number step` for every bay when it signs in, and again whenever a bay begins a step. Each new order for a bay has the next number, which the firmware's reports quote. An order for `discharge` or `precharge` ends with the milliseconds for its timer.

| The firmware sends | When | The answer |
|-|-|-|
| `SHIELD bay closed` or `SHIELD bay open` | after each `shield_detect` or `discharge` order, and when the debounced contact changes | `OK status` |
| `TIMER bay number millivolts` | when that order's timer expires, with the rail's voltage at that moment | `OK status` |
| `RAIL bay number millivolts` | regularly while a bay is latched, quoting its current order | `OK status` |
| `PING` | if it has sent nothing else for a second or two | `OK` |

The controller ends the link if the firmware is silent for 5 s, leaves the network's buffers full for 5 s, sends a line that can't be read, or sends a report that can't be saved. **The firmware must discharge every latched bay when its link ends,** or when a line goes unanswered for 5 s. It should then close the connection, and connect again.

| Reason | Meaning |
|-|-|
| `no_such_bay` | The chassis has no bay with that number. |
| `being_released` | The bay can't be seated until its latch has been released. |
| `stale_order` | The report isn't for the bay's current order. |
| `no_timer` | The bay's step has no timer. |
| `not_in_line` | `NEXT` names a bay that isn't waiting for its turn. |
| `slots_in_use` | `LIMIT n` asks for fewer slots than bays now have. |
| `storage` | The disk failed or is full. The request may still take effect, and it's safe to repeat. |
| `link_busy` | Firmware is already connected, or the last link's end isn't saved yet. Try again. |
| `bad_line` | The line can't be read. |
| `bad_token` | The token is wrong. |
| `try_later` | This address has sent too many wrong tokens. |

## Taking turns
A limit of N gives the chassis N slots, so that the supply takes the inrush of at most N boards at once. With no limit, no bay waits for another, though slots are still counted.

**A bay takes a slot as it enters precharge,** and gives it back on entering power enable. If a fault or a pull ends the precharge, the board may still be drawing current. So the bay keeps its slot until a later `RAIL` or `TIMER` for it is accepted, whatever the reading.

**A bay is ready** when it's heading for power, its discharge is complete and it has shield contact. If no slot is free, it joins the back of a line. It stays in discharge, gets no new order, and shows `waiting=turn:K`, where K is its position, counted from 1. Waiting has no time limit and is no fault.

When a slot comes free, the first bay in line enters precharge at once, and the rest move up. Its timer counts from then, and its move is logged with `event="turn" by="controller"`. The firmware is always sent the order that ends a precharge before the one that passes its slot on. If one report both frees a bay's slot and makes that bay ready, it goes behind those already waiting. An answer shows its own bay as it is after all this.

A waiting bay keeps its position through more good reports and a repeated `SEAT`. It leaves the line when it stops being ready, through a fault, a pull or a reading that isn't near zero. After such a reading, it joins at the back once the rail has fallen again. A restart or a lost link frees every slot and empties the line.

**`NEXT bay` moves a waiting bay to the front,** and the others keep their order. It's logged as `put first in line`.

**`LIMIT n` makes n the limit,** whether or not there was one, and is logged as `set limit=n`. It works with no firmware connected, and lasts through a lost link. **Each start takes its limit from `--max-precharging`, so change that option too if the limit is meant to last.** When the limit goes up, waiting bays take the new slots at once.

Neither request cuts a precharge short, so `LIMIT n` is refused while more than n bays have a slot. To lower the limit, wait until the line has emptied and enough precharges have ended, and ask again.

## Faults
A fault begins a whole new discharge, and holds the bay there under the fault's name. The bay stays latched, through restarts and lost links, until a technician seats or pulls it.

| Fault | What causes it |
|-|-|
| `shield_lost` | The shield opens in discharge, precharge or power enable, while the bay is heading for power. |
| `rail_outside_window` | During precharge, the rail is above the window, or more than `--discharged-mv` below zero. As precharge ends, or from then on, the rail is outside the window. |
| `precharge_overdue` | The precharge's timer isn't reported by its deadline, a second after it should have expired. The controller goes by when it first reads the report, so one that's read in time stays good, however long saving it takes. |
| `precharge_interrupted` | The link ends, or the controller stops or crashes, during precharge. A short may have been the cause. |

Once a bay is powered, only a `RAIL` can report a bad reading. It counts even if it still quotes the precharge's order.

After a restart or a lost link, every bay in discharge, precharge or power enable begins a new discharge. Those that aren't held then carry on by themselves.

A fault that reaches the controller holds its bay, even if the disk is full or hung and the link ends first. It's saved as soon as the disk allows, and before another link begins. [Limits](#limits) lists the ways that a report can still be lost.

## What's proved
The rules for bays and turns are proved of the controller's own record of the chassis, for every request, report, restart and lost link. Keeping that record in step with the callers and the disk is only tested, so the hardware can lag behind it, and any request can still get `ERR storage`. Only a report that's accepted and saved counts, or a fault that's saved with its link's end. One that's refused or lost is no fault, however bad its reading, and isn't a bay's latest reading.

**The bays** (src/bay.stet and src/chassis.stet, in the terms of src/rules.stet and src/promises.stet).
- A bay moves only to its next step, or to discharge.
- A bay enters power enable only from precharge, on that precharge's own timer report, with a reading inside the window.
- A bay leaves discharge, for precharge or for a released latch, only once that discharge's timer has been reported and its latest reading is near zero.
- Only a seat heads a bay for power, and only a pull heads it for release, though a new bay begins that way. No report or restart seats a released board, opens the latch of one that hasn't been pulled, or ends a hold.
- A precharge that ends in anything but power enable leaves its bay held or being pulled, so there's no other until a seat.
- A bay that's being pulled is never charged again before its latch is released. No bay is in precharge or power enable with a fault, or without reported shield contact.
- Faults, restarts and lost links move and hold bays as "Faults" says, and nothing else holds one. A fault that's saved with its link's end holds its bay if that was heading for power. A restart never drops a bay that has been seated and not yet released.
- Bays do move. Unless a bay is held, each step ends as soon as the table of steps says, in whatever order its conditions are met. A precharge also ends when its timer is found to be late.
- A bay begins a discharge only for shield contact in shield detect, a pull, a fault, a seat after a fault, a restart or a lost link.
- A request or a report for a bay is refused only as `no_such_bay`, `being_released`, `stale_order`, `no_timer` or `not_in_line`, and then changes nothing. All that an accepted one can do to other bays is to move them along the line, and start the first one's precharge.
- A status has its own bay's step, goal and reading, a reason for waiting that fits them, and its true position in the line.

**The turns** (the same files).
- With a limit of N, no more than N bays have a slot, and every bay in precharge has one. Without a limit, no bay waits for its turn.
- A bay is in line exactly when it's ready, and only while every slot is taken. While any bay waits, bays enter precharge only from the front of the line, and each is ready at that moment.
- Slots are taken and freed, and bays join, leave and move along the line, exactly as "Taking turns" says. So only `NEXT` puts a waiting bay ahead of another.
- Only a restart or `LIMIT` changes the limit. `LIMIT n` is refused exactly when more than n bays have a slot, and then changes nothing. Nor does asking for the limit that's already set.
- All that `LIMIT` does to the bays is to start those at the front of the line, in order, until the slots are full or the line is empty. So it never switches off a powered board or opens a latch.

**The connections** (src/main.stet, src/talk.stet, src/terminal.stet, src/places.stet, src/firmware.stet and src/link.stet).
- A seat, a pull, a `NEXT` or a new limit comes only from a connection whose token passed the check for technicians. That connection can send a bay nothing else, and the firmware's can send none of those.
- Nobody can connect until the restart has been carried out, with `--bays`, `--max-precharging` and the three voltages as they were given. The two times reach the code that uses them unchanged, but how it uses them is only tested.
- Only a connection that has become the link is given orders, or has its reports taken or searched for faults. No other can take over until the bays have been sent to discharge.
- Terminals share a fixed number of places, and one is let in only if a place is free. The places are fewer than three quarters of the connections that fit, and there are at least 256 if 448 connections fit.

## What's only tested
`stet prove --thorough` checks the proofs, and `stet test --thorough --scripts` runs the tests. Those in src/ run on a simulated network, disk and clock, and the scripts in test/ run the built program.

| What's tested | Where |
|-|-|
| Each line is read as the right request or report, and the answers, the orders and the log are written rightly. | src/model.tests compares them with a plain model. |
| The saved chassis gets each command unchanged, and survives a crash, a power loss and a bad disk. Through those, no board is powered without a finished precharge, no latch opens on a charged board, and no board has more failed precharges than seats. | src/rig.tests checks a model of the hardware at every step. |
| Firmware that obeys its orders as they come never has more than N bays in precharge. The sort that puts those orders last is proved, but sending them isn't. | src/rig.tests |
| `LIMIT` starts no bay between a link's end and the saving of that. | src/turns.tests |
| A lost link is noticed in time. | src/silence.tests and test/cut_cable.py |
| An overdue precharge is held in time, and a board is powered just if its timer was read in time. That holds through stalls, and however slowly the firmware reads. | src/watchdog.tests and src/unread.tests |
| The faults among a link's unsaved reports are all found. | src/unsaved.tests and src/sieve.tests |
| The log has every move through a lost link or a shutdown, and every refusal of a signed-in caller's line. | src/engine.tests |
| Each role's tokens come from its own variable, and no token reaches the log, the disk or a reply. | src/main.tests |
| Data from earlier builds loads. | src/main.tests, src/chassis.tests and src/saved.tests |
| The places follow the listener's real limit, and leave the firmware a way in. No terminal is dropped for room, and each holds its place for just its session. | src/terminal.tests and test/no_room.py, with callers on a local address |
| Terminals can't hold up the firmware. | test/flood.py streams from up to 335, with the log thrown away. |
| The firmware can't use up the memory or lock anyone out. | test/runaway.py |
| A chassis of 256 bays comes through a crash, shares one slot, and starts 255 bays on one `LIMIT`. | test/largest.py |

`ERR try_later` is neither proved nor tested.

## Limits
**The controller believes the firmware.**
- It can't check that a timer ran for its full time, or that the bays are discharged when a link ends.
- It doesn't check that readings keep coming. So a powered board stays powered without them, a waiting bay is ready by its latest one, and the line stands still if a faulted bay's rail is never reported.
- A bay that's released or in shield detect isn't discharged for its reading, even by a restart or a lost link. A latch must not close on a board that someone is taking out.

**A report can be lost.**
- That happens if the network drops it, or if the controller stops or crashes before it can be saved. It also happens to one that's more than 6 MB behind what had been read when its link ended.
- If the controller runs out of memory, the link can be stopped, and its unsaved faults are lost. Nothing that the firmware sends does that, since a link takes about 5 MB at most. But under the smallest limit, `STET_MEMORY=16M`, that leaves little to spare if every terminal is streaming too.
- The controller can't know which powered board, if any, took the link down. So a board that fails only after power enable, and whose report is lost, is brought up again.

**The disk and the log have to keep up.**
- A long stall, of the controller or of a write to its disk or its log, can hold good boards as `precharge_overdue`. After a stall there's no telling when a timer report was sent.
- An overdue precharge is held within a second of its deadline, even if the firmware reads nothing. Behind firmware that streams, that needs a disk that syncs in about 50 ms or less.
- A slow log, such as a serial console, delays the firmware. A large one can fill the data's disk, which ends the link, and each bad line from a terminal adds to it.
- A crash can lose the log lines of the last moves, but not the moves. An event that's logged as `couldn't save` may still take effect, with no line for its move.
- The data folder has to be whole, as the proofs assume. If it's lost or cut short, a restart can forget a seat, a pull or a hold.

**Only so many callers fit.**
- The limit on open files decides how many terminals can be signed in: 35 with `ulimit -n 128`, and 335 with `ulimit -n 1024`. To fit more, raise the hard limit. A small memory limit lowers the number too, as each connection is allowed 64 KB out of half of it.
- Terminals get just under three quarters of the connections, and the rest are kept for the firmware and for callers that are signing in. One terminal too many gets `BYE full` in place of `OK`, and is closed.
- Nobody is known until their first line, so a burst of new connections can turn any caller away for that moment. The firmware should then connect again.

**The network has to be trusted.** Nothing is encrypted. Wrong tokens are limited only from public addresses, and only for tokens under 16 bytes.

## Upgrading
Stop the controller with SIGTERM, and copy its data folder, before you start another build. After a crash, only the build that wrote the data will load it. Don't override that with `DATA_NEW_RULES=1`, since another build's rules may leave the bays in other steps.

This build loads what any earlier one saved at a clean stop. Going back depends on the earlier build:
- One without `--max-precharging` can't load this build's data, even if that option isn't used. It exits with 4.
- One without `LIMIT` normally loads it. It doesn't if a bay had a slot at the stop with no limit set, as may happen after a disk failure.
- One with `LIMIT` loads it.
