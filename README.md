# Backplane Hot Swap Bays

A controller for a chassis of hot-swap bays. Technicians and the chassis firmware connect to it over TCP, and it steps each bay up and back down:

    released → shield_detect → discharge → precharge → power_enable
    released ← discharge ← any later step

Each change is on disk before anyone hears of it. After a restart, or when the firmware's link ends, every bay that may hold a charge is sent to discharge.

## Running it

    stet build
    export TECHNICIAN_TOKENS=ann:demo-technician-token FIRMWARE_TOKENS=chassis:demo-firmware-token
    tmp/main --listen 127.0.0.1:9000 --data data --bays 1 --window-low-mv 11400 --window-high-mv 12600

To bring a board up by hand, play both parts from bash in another terminal:

    exec 3<> /dev/tcp/127.0.0.1/9000 4<> /dev/tcp/127.0.0.1/9000
    say() { echo "$2" >&$1; sleep 0.2; }
    say 3 'TECHNICIAN demo-technician-token'; say 4 'FIRMWARE demo-firmware-token'
    say 4 'TIMER 1 1 0'; say 3 'SEAT 1'; say 4 'SHIELD 1 closed'
    say 4 'TIMER 1 4 0'; say 4 'TIMER 1 5 12000'; say 3 LIST
    timeout 1 cat <&3   # ends with: 1 power_enable waiting=nothing goal=power rail=unknown

- `--bays` is from 1 to 256. The other options are `--discharged-mv` (500), `--discharge-time` (2s) and `--precharge-time` (500ms).
- Each token variable holds `name:token` pairs, with commas between them. Make real tokens from 16 random bytes. Nothing is encrypted, so listen only on a network that you trust.
- Moves and refusals are logged to standard error, with the event and the name of whoever sent it. A crash can lose the log line of the last move, but not the move.
- Stop it with SIGTERM before an upgrade. After a crash, only the build that wrote the data will load it.

## The protocol
A line is words with spaces between them, up to 256 bytes. The first is `TECHNICIAN token` or `FIRMWARE token`. Each line is answered, in order, with `OK …` or `ERR reason`. The controller may send `BYE idle`, `BYE full` or `BYE shutting_down` before it closes a connection.

| A technician sends | To | The answer |
|-|-|-|
| `SEAT bay` | bring a board up, or try again after a fault | `OK status` |
| `PULL bay` | discharge a board and release its latch | `OK status` |
| `LIST` | see every bay | `OK n`, and then n statuses |

A status looks like `3 discharge waiting=rail_to_fall goal=release rail=900`.
- `waiting` is `nothing`, `shield_contact`, `discharge_timer`, `rail_to_fall`, `precharge_timer`, `technician`, or `firmware` if there's no link.
- `goal` is `power`, `release`, or after a fault `hold:shield_lost`, `hold:rail_outside_window` or `hold:precharge_overdue`.
- `rail` is this step's latest reading in millivolts, or `unknown`.

The firmware is sent `ORDER bay number step` for every bay when it signs in, and again whenever a bay begins a step. An order for `discharge` or `precharge` ends with the milliseconds for its timer. The latch is closed in every step but `released`.

| The firmware sends | When | The answer |
|-|-|-|
| `SHIELD bay closed` or `SHIELD bay open` | after each `shield_detect` or `discharge` order, and when the debounced contact changes | `OK status` |
| `TIMER bay number millivolts` | when that order's timer expires, with the rail's voltage at that moment | `OK status` |
| `RAIL bay number millivolts` | regularly while a bay is latched, quoting its current order | `OK status` |
| `PING` | if it has sent nothing else for a second or two | `OK` |

**The firmware must discharge every latched bay when its link ends,** or when a line goes unanswered for 5 s. It should then close the connection, and connect again.

| Reason | Meaning |
|-|-|
| `no_such_bay` | The chassis has no bay with that number. |
| `being_released` | The bay can't be seated until its latch has been released. |
| `stale_order` | The report isn't for the bay's current order. |
| `no_timer` | The bay's step has no timer. |
| `storage` | The disk failed or is full. The request may still take effect, and it's safe to repeat. |
| `link_busy` | Firmware is already connected, or the last link's end isn't saved yet. Try again. |
| `bad_line`, `bad_token`, `try_later` | The line can't be read, the token is wrong, or this address has sent too many wrong ones. |

## What's proved
These hold for every command that the saved chassis runs (src/rules.stet, with the claims in src/bay.stet and src/chassis.stet).
- A bay enters power enable only from precharge, on that precharge's own timer report, with a reading inside the window.
- A bay moves only to its next step, or to discharge.
- A bay leaves discharge, for precharge or for a released latch, only once that discharge's timer has been reported and its latest reading is near zero.
- A bay that's being pulled is never charged again before its latch is released. No bay is in precharge or power enable with a fault, or without reported shield contact.
- The commands for a restart and for a lost link send every bay in discharge, precharge or power enable to a new discharge. The restart's command succeeds before the controller listens.
- Bays do move: a seat, a pull, shield contact or a good timer report takes a bay that's ready for it to its next step. A precharge ends when its timer is reported, or is declared overdue.
- An event changes no other bay, and a refused command changes nothing.

## What's only tested
- Reading lines, writing orders and statuses, signing in and logging.
- Noticing a lost link or an overdue precharge.
- That state survives a crash, a power loss and a bad disk. src/rig.tests runs the real controller against a model of the hardware while those happen, and checks at every step that no bay is powered without a finished precharge, and that no latch opens on a charged board.
- The largest chassis, with 256 terminals, on the built program (test/run.sh).

The controller believes what the firmware reports, including that a timer ran for its full time.
