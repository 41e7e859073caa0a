# Backplane Hot Swap Bays

A controller for a chassis of hot-swap bays. Technicians and the chassis firmware connect to it over TCP, and it steps each bay up and back down:

    released → shield_detect → discharge → precharge → power_enable
    released ← discharge ← any later step

Each change is on disk before anyone hears of it. After a restart, or when the firmware's link ends, every bay in discharge, precharge or power enable is sent to a new discharge. One that was in precharge is then held until a technician seats or pulls it, since a short may have been the cause. The others carry on by themselves. A restart doesn't discharge a bay that's released or in shield detect, whatever its reading, and nor does a lost link.

A fault that reaches the controller holds its bay, even if the disk is full or hung and the link ends first. It's saved as soon as the disk allows, and before another link begins. But a report is still lost if the network drops it, or if the controller stops or crashes before it can be saved. So is one that's more than 6 MB behind what had been read when its link ended. And if the controller runs out of memory, the link can be stopped, and its unsaved faults are then lost. Nothing that the firmware sends does that, since a link takes about 5 MB at most. But under the smallest limit, `STET_MEMORY=16M`, that leaves little to spare if every terminal is streaming too.

The controller can't know which powered board, if any, took the link down. So a board that fails only after power enable, and whose report is lost, is brought up again.

A precharge's timer may be reported up to a second late. The controller goes by when it first reads the report, since after a stall it can't know when that was sent. So a long stall, of the controller or of a write to its disk or its log, can hold good boards as `precharge_overdue`. A report that's read in time stays good, however long saving it takes. An overdue precharge is held within a second of its deadline, even if the firmware reads nothing. Behind firmware that streams, that needs a disk that syncs in about 50 ms or less.

## Running it

    stet build
    export TECHNICIAN_TOKENS=ann:demo-technician-token FIRMWARE_TOKENS=chassis:demo-firmware-token
    tmp/main --listen 127.0.0.1:9000 --data data --bays 1 --window-low-mv 11400 --window-high-mv 12600

To bring a board up by hand, play both parts from bash in another terminal:

    exec 3<> /dev/tcp/127.0.0.1/9000 4<> /dev/tcp/127.0.0.1/9000
    say() { echo "$2" >&$1; sleep 0.2; }
    say 3 'TECHNICIAN demo-technician-token'; say 4 'FIRMWARE demo-firmware-token'
    say 4 'TIMER 1 1 0'; say 3 'SEAT 1'; say 4 'SHIELD 1 closed'
    say 4 'TIMER 1 4 0'; say 4 'TIMER 1 5 12000'; say 3 LIST
    timeout 1 cat <&3   # ends with: 1 power_enable waiting=nothing goal=power rail=unknown

- `--bays` is from 1 to 256. The other options are `--discharged-mv` (500), `--discharge-time` (2s), `--precharge-time` (500ms) and `--max-precharging` (no limit, see [Taking turns](#taking-turns)).
- Each token variable holds `name:token` pairs, with commas between them. Make real tokens from 16 random bytes. Nothing is encrypted, so listen only on a network that you trust.
- Moves and refusals are logged to standard error, with the event and the name of whoever sent it. A crash can lose the log lines of the last moves, but not the moves. If the disk fails or hangs, an event that's logged as `couldn't save` may still take effect, with no line for its move.
- Send the log to a file on another disk than the data, as with `2>> FILE`. A slow log, such as a serial console, delays the firmware, and a large one fills the disk, which ends the link. Each bad line from a terminal adds to it.
- After the first start, set `DATA_THERE=1`. Without it, a missing data folder is taken for a new chassis, so every bay is discharged and released.
- The limit on open files decides how many terminals can be signed in: 35 with `ulimit -n 128`, and 335 with `ulimit -n 1024`. To fit more, raise the hard limit. A small memory limit lowers the number too, as each connection is allowed 64 KB out of half of it. Terminals get just under three quarters of the connections that fit, and the rest are kept for the firmware and for callers that are signing in.
- Stop it with SIGTERM before an upgrade. After a crash, only the build that wrote the data will load it. Don't override that with `DATA_NEW_RULES=1`, since another build's rules may leave the bays in other steps.
- Data from a build without `--max-precharging` loads. But that build can't load what this one saves, even if the option isn't used, and exits with 4.
- Data from a build without `LIMIT` loads too. That build normally loads what this one saves at a clean stop, but not if a bay then had a slot with no limit set, as it may after a disk failure. So copy the data folder before an upgrade.
- Data from the first build with `LIMIT` loads, and that build loads what this one saves at a clean stop.

## Taking turns
`--max-precharging N`, from 1 to 256, gives the chassis N slots, so that the supply takes the inrush of at most N boards at once. Any other value exits with 2. It may differ at each start, and `LIMIT` changes it without one. With no limit, no bay waits for another.

**A bay takes a slot as it enters precharge,** and gives it back on entering power enable. If a fault or a pull ends the precharge, the board may still be drawing current. So the bay keeps its slot until a later `RAIL` or `TIMER` for it is accepted, whatever the reading. A refused report, a `SHIELD` or a technician's request doesn't free it.

**A bay is ready** when it's heading for power, its discharge is complete and it has shield contact. If no slot is free, it joins the back of a line. It stays in discharge, gets no new order, and shows `waiting=turn:K`, where K is its position, counted from 1. Waiting has no time limit and is no fault.

When a slot comes free, the first bay in line enters precharge at once, and the rest move up. Its timer and its deadline count from then, and its move is logged with `event="turn" by="controller"`. If one report both frees a bay's slot and makes that bay ready, it goes behind those already waiting. An answer shows its own bay as it is after all this. The firmware is always sent the order that ends a precharge before the one that gives its slot to another bay.

A waiting bay keeps its position through more good reports and a repeated `SEAT`. It leaves the line when it stops being ready:
- After a reading that isn't near zero it shows `waiting=rail_to_fall`, and it joins at the back once the rail has fallen again.
- An open shield holds it, and `PULL` begins a whole new discharge. A release never waits for a slot.
- A restart or a lost link frees every slot and empties the line. A bay that was only waiting begins a whole new discharge, keeps `goal=power`, and isn't held.

**`NEXT bay` moves a waiting bay to the front,** and the others keep their order. It never cuts a precharge short. It's logged as `put first in line`, with the technician's name.

**`LIMIT n` makes n the limit,** from 1 to 256, whether or not `--max-precharging` was given. It's logged as `set limit=n`, with the technician's name. It works with no firmware connected, and lasts through a lost link. **Each start takes its limit from `--max-precharging`, so change that option too if the limit is meant to last.**
- When the limit goes up, waiting bays take the new slots at once, from the front of the line, and each move is logged as a turn.
- It's refused as `slots_in_use` while more than n bays have a slot, and never cuts a precharge short. Slots are counted even while there's no limit. A freed slot goes to the next in line, so to lower the limit, wait until the line has emptied and enough precharges have ended, and ask again.

## The protocol
A line is words with spaces between them, up to 256 bytes. The first is `TECHNICIAN token` or `FIRMWARE token`. Each line is answered, in order, with `OK …` or `ERR reason`. The controller may send `BYE idle`, `BYE full` or `BYE shutting_down` before it closes a connection.

A terminal that would take the firmware's room gets `BYE full` in place of `OK`, and is closed. No terminal that's signed in is dropped to make room, and one that leaves frees its place. Nobody is known until their first line, so a burst of new connections that fills the remaining room can turn any caller away for that moment. The firmware should then connect again.

| A technician sends | To | The answer |
|-|-|-|
| `SEAT bay` | bring a board up, or try again after a fault | `OK status` |
| `PULL bay` | discharge a board and release its latch | `OK status` |
| `NEXT bay` | put a bay that's waiting for its turn first in line | `OK status` |
| `LIMIT n` | let n bays precharge at once, until the next start | `OK limit=n` |
| `LIMIT` | see the limit | `OK limit=n` or `OK limit=none` |
| `LIST` | see every bay | `OK n`, and then n statuses |

A status looks like `3 discharge waiting=rail_to_fall goal=release rail=900`.
- `waiting` is `nothing`, `shield_contact`, `discharge_timer`, `rail_to_fall`, `turn:K`, `precharge_timer`, `technician`, or `firmware` if there's no link.
- `goal` is `power`, `release`, or after a fault `hold:shield_lost`, `hold:rail_outside_window`, `hold:precharge_overdue` or `hold:precharge_interrupted`.
- `rail` is this step's latest reading in millivolts, or `unknown`.

The firmware is sent `ORDER bay number step` for every bay when it signs in, and again whenever a bay begins a step. An order for `discharge` or `precharge` ends with the milliseconds for its timer. The latch is closed in every step but `released`.

| The firmware sends | When | The answer |
|-|-|-|
| `SHIELD bay closed` or `SHIELD bay open` | after each `shield_detect` or `discharge` order, and when the debounced contact changes | `OK status` |
| `TIMER bay number millivolts` | when that order's timer expires, with the rail's voltage at that moment | `OK status` |
| `RAIL bay number millivolts` | regularly while a bay is latched, quoting its current order | `OK status` |
| `PING` | if it has sent nothing else for a second or two | `OK` |

**The firmware must discharge every latched bay when its link ends,** or when a line goes unanswered for 5 s. It should then close the connection, and connect again.

| Reason | Meaning |
|-|-|
| `no_such_bay` | The chassis has no bay with that number. |
| `being_released` | The bay can't be seated until its latch has been released. |
| `stale_order` | The report isn't for the bay's current order. But a powered bay takes a `RAIL` outside the window that quotes its precharge's order, as a fault. |
| `no_timer` | The bay's step has no timer. |
| `not_in_line` | `NEXT` names a bay that isn't waiting for its turn. |
| `slots_in_use` | `LIMIT n` asks for fewer slots than bays now have. Nothing has changed. |
| `storage` | The disk failed or is full. The request may still take effect, and it's safe to repeat. |
| `link_busy` | Firmware is already connected, or the last link's end isn't saved yet. Try again. |
| `bad_line`, `bad_token`, `try_later` | The line can't be read, the token is wrong, or this address has sent too many wrong ones. Only public addresses are limited, and only for tokens under 16 bytes. |

## What's proved
The rules for bays and turns are proved of the controller's own record of the chassis, for every request, report, restart and lost link. They share three limits:
- Reading the lines, saving the record, noticing a lost link or a late timer, and sending the orders and answers are only tested. So the hardware can lag behind the record, and any request can still get `ERR storage`.
- Only a report that's accepted and saved counts, or a fault that's saved with its link's end. Finding those faults among the unsaved reports is only tested. A report that's refused or lost is no fault, however bad its reading, and isn't a bay's latest reading.
- The data folder has to be whole. If it's lost or cut short, a restart can forget a seat, a pull or a hold.

**The bays** (src/rules.stet, src/bay.stet and src/chassis.stet).
- A bay enters power enable only from precharge, on that precharge's own timer report, with a reading inside the window.
- A bay moves only to its next step, or to discharge.
- A bay leaves discharge, for precharge or for a released latch, only once that discharge's timer has been reported and its latest reading is near zero.
- Only a seat heads a bay for power, and only a pull heads it for release, though a new bay begins that way. No report or restart seats a released board, opens the latch of one that hasn't been pulled, or ends a hold.
- A precharge that ends in anything but power enable leaves its bay held or being pulled, so there's no other until a seat.
- A bay that's being pulled is never charged again before its latch is released. No bay is in precharge or power enable with a fault, or without reported shield contact.
- Each fault in NOTES.md begins a whole new discharge and holds the bay under that fault's name, and nothing else holds one. Once a bay is powered, only a `RAIL` can report a bad reading.
- A restart or a lost link sends every bay in discharge, precharge or power enable to a new discharge. A lost link also holds each bay that was heading for power and has an unsaved fault, under that fault's name. Any other that was in precharge is held as interrupted, and the rest keep their goals. A restart never drops a bay that has been seated and not yet released.
- Bays do move: a seat, a pull, shield contact or a good timer report takes a bay that's ready for it to its next step, unless that's precharge and it has to wait for its turn. A precharge ends when its timer is reported, or is found to be late.
- Unless the bay is held, a discharge ends as soon as its timer has expired, its rail is near zero, it has shield contact and it's that bay's turn. Those may come in any order. A pull needs neither the contact nor a turn.
- A bay begins a discharge only for shield contact in shield detect, a pull, a fault, a seat after a fault, a restart or a lost link.
- A request or a report for a bay is refused only as `no_such_bay`, `being_released`, `stale_order`, `no_timer` or `not_in_line`, and then changes nothing.
- All that it can do to other bays is to move them along the line, and start the first one's precharge.
- A status has its own bay's step, goal and reading, and a reason for waiting that fits them, and its true position in the line.

**The turns** (the same files).
- With a limit of N, no more than N bays have a slot, and every bay in precharge has one. So no more than N are in precharge. Without a limit, no bay waits for its turn.
- A bay is in line exactly when it's ready, and only while every slot is taken.
- While any bay waits, bays enter precharge only from the front of the line, and each is ready at that moment.
- Slots are taken and freed, and bays join, leave and move along the line, exactly as "Taking turns" says. So only `NEXT` puts a waiting bay ahead of another.
- A restart or a lost link frees every slot and empties the line. Only a restart or `LIMIT` changes the limit.
- `LIMIT n` is refused exactly when more than n bays have a slot, and otherwise makes n the limit. All that it does to the bays is to start those at the front of the line, in order, until the slots are full or the line is empty. So it never switches off a powered board or opens a latch. Asking for the limit that's already set changes nothing.

**The connections** (src/main.stet, src/talk.stet, src/terminal.stet, src/places.stet, src/firmware.stet and src/link.stet).
- A seat, a pull, a `NEXT` or a new limit comes only from a connection whose token passed the check for technicians. That connection can send a bay nothing else, and the firmware's can send none of those.
- Nobody can connect until the restart has been carried out, with `--bays`, `--max-precharging` and the three voltages as they were given. The two times reach the code that uses them unchanged, but how it uses them is only tested.
- Only a connection that has become the firmware's link is given orders, or has its reports taken or searched for faults. No other can take over until the bays have been sent to discharge.
- Terminals share a fixed number of places, and one is let in only if a place is free. The places are fewer than three quarters of the connections that fit, and there are at least 256 if 448 connections fit. That this leaves the firmware a way in is only tested.

## What's only tested
- Reading a line as the right event for the right bay, or as the right limit, and writing orders, statuses, the limit and the log, including the times in an order. src/model.tests compares all of that with a plain model, through generated requests, reports, new limits, lost links and restarts, with and without a limit on precharges.
- That the firmware, obeying its orders as they come, never has more than N bays in precharge. Under a limit, the sort that puts the orders for precharge last is proved, but sending them is only tested. src/rig.tests counts the boards that are drawing current at each such order, through failures and beside technicians who reorder the line or change the limit.
- That `LIMIT` starts no bay between a link's end and the saving of that (src/turns.tests).
- That data from before `--max-precharging` or `LIMIT` loads (src/main.tests and src/chassis.tests).
- That each role's tokens come from its own variable, and that no token reaches the log, the disk or a reply.
- Noticing a lost link or an overdue precharge, and how soon. src/watchdog.tests tries up to 256 precharges at once on a slow disk. src/unread.tests has them end while the firmware streams and reads at any pace, or not at all. src/silence.tests has the firmware fall silent with answers left to read, and test/cut_cable.py cuts its cable.
- That no board is powered on a timer that was first read after its deadline, and that one that's read in time stays good. src/watchdog.tests pauses the controller and stalls the disk at generated times.
- That no fault is forgotten when its link ends. src/unsaved.tests compares generated reports on a healthy link with the same ones on a full, failing or hung disk, or behind a bad line. src/sieve.tests checks that the few unsaved reports that are kept show the same faults as all of them.
- That the firmware can't use up the memory or lock anyone out. test/runaway.py streams each kind of line at the built program, and reads nothing, under the smallest memory limit.
- That terminals can't hold up the firmware. test/flood.py brings up 256 bays on the built program while up to 335 terminals stream each kind of line, and again under a small memory limit. Its log isn't kept.
- That the log has every move through a lost link or a shutdown, and every refusal of a signed-in caller's line (src/engine.tests).
- That the server runs each command, unchanged, on the saved chassis, and that state survives a crash, a power loss and a bad disk. src/rig.tests runs the real controller against a model of the hardware while those happen, and checks at every step that no bay is powered without a finished precharge, that no latch opens on a charged board, and that no board has more failed precharges than seats.
- That the places are worked out from the listener's real limit, that the firmware does get in, that no terminal is dropped for room, and that a place is held for just as long as its session. src/terminal.tests tries crowds that arrive together, leave, stay silent or go on sending. All of its callers are on a local address.
- The largest chassis with 256 terminals at `ulimit -n 1024`, 256 bays that share one slot, a `LIMIT` that starts 255 at once, the firmware's sign-in to a full controller at `ulimit -n 128`, and a port that's already in use, on the built program (test/largest.py and test/no_room.py).

`ERR try_later` is neither proved nor tested.

The controller believes what the firmware reports, including that a timer ran for its full time. It doesn't check that readings keep coming, so a waiting bay is ready by its latest one, and the line stands still if a faulted bay's rail is never reported.
