# reviver

A tiny management board that revives a home server while its owner is away. It watches a simulated server's progress codes, power draw and heartbeat, and tells slow progress from a hang. Then it waits, asks for a shutdown, presses reset, cuts the power or selects a spare boot image. All that it remembers fits in a 512-byte EEPROM.

    stet build                                              # writes tmp/main
    tmp/main run scenarios/vacation.txt --eeprom tmp/board  # plays two weeks, and prints a timeline
    tmp/main history tmp/board                              # prints the board's own account

Part of that account:

    4d 00:01:55  No heartbeat for 2m, and the power draw was flat. Asked the server to shut down.
    4d 00:03:55  No heartbeat for 2m, and the power draw was flat. Pressed reset.
    4d 00:09:31  After 5m, the disk check (code 0x61) was still making progress. Waited.

Each run begins with a healthy server. With `--eeprom`, the board carries on with the history, timings and limit that it had. The exit code is 1 for a scenario or an EEPROM file that can't be used, and 2 for a bad command line or a file that can't be read or saved.

## What the board does

| It sees | It waits for progress |
|-|-|
| A stage of a boot | Three times the stage's usual time, plus 30 seconds. Each higher code starts the wait again |
| A stage that it hasn't learned, a second attempt, or the spare image | At least 10 minutes |
| A disk check | An hour. Any change of code, swing in power draw or heartbeat starts the wait again |
| No heartbeat | 2 minutes |
| A shutdown or a reboot that isn't the owner switching off | 5 minutes |

A server whose power draw shows work gets 30 minutes more. One that restarts through three boots without becoming healthy counts as stuck.

For a stuck server it tries, in order: asking for a shutdown (if it was running), reset, cutting the power, and the other image (unless it's stuck in the firmware). It goes on with the last two while the limit allows, which is three power cuts and three power-ons in any 24 hours.

## Scenarios

A scenario has a line for each event, in order of time, and `#` begins a comment. A time looks like `90s` or `2d4h30m`, up to `36500d`. A simulated year takes about a second.

    printf '1h break main kernel\n1h reboot\n' | tmp/main run -

| Event | What happens |
|-|-|
| `reboot`, `shutdown` | The owner types the command |
| `tap-button`, `hold-button` | The owner presses the power button on the case |
| `hang services`, `hang kernel`, `hang hardware` | The server hangs, and needs a shutdown, a reset or a power cut |
| `overload TIME` | It's too busy to send a heartbeat |
| `trip` | Its power supply switches off |
| `outage TIME` | The mains fails, for the board too |
| `stall STAGE` | It hangs the next time that it's in that stage |
| `slow STAGE TIME` | That stage takes this long, until it has finished once |
| `usual STAGE TIME` | That stage takes this long from now on |
| `break IMAGE STAGE`, `loop IMAGE STAGE` | That image hangs, or restarts, in that stage every time |
| `repair IMAGE` | Undoes `break` and `loop` |
| `board-restart`, `board-off TIME` | The board loses power |
| `brownout N` | The board loses power as it writes a byte to its EEPROM, after N more |
| `corrupt ADDRESS`, `wear-out` | The EEPROM's byte at 0 to 511 is flipped, or it stops taking writes |
| `end` | The run ends. Otherwise it ends a day after the last event |

An IMAGE is `main`, `spare` or `both`. A STAGE is `firmware`, `loader`, `kernel`, `disk-check`, `services`, `running`, `stopping` (for a reboot or the button) or `halting` (for `shutdown`). A boot only checks its disks if an event has named that stage, as in `slow disk-check 5h`.

## What's proved

These are proved of each second of the firmware, for any readings.

- The board presses nothing in a second when a disk check shows progress, nor until its count of still seconds reaches an hour. Progress or a restart sets that count to zero, and it can't run ahead.
- It presses nothing while there's a sign of a deliberate shutdown, nor afterward while the server stays off. It never switches on a server whose signs an outage has wiped.
- The timings only change on a heartbeat after five minutes of steady running, and only toward those of the boot being timed. That boot is forgotten if the server loses power or restarts, or the board presses anything.
- A cut or a power-on is only allowed once the third before it is 24 hours old by the board's clock, which gains at most a second each second. Encoding, decoding and starting up don't alter that record or the clock, and a damaged memory counts as having used the whole limit.
- The board presses at most one thing each second, and only after it has saved that decision.
- The firmware never panics or uses the heap.

## What's only tested

- The EEPROM gives back what was last saved, after a loss of power at any byte or any one flipped bit. The limit's survival across restarts rests on this, and so does remembering a shutdown.
- The board revives what can be revived, by the gentlest remedy, and leaves a healthy server alone.
- The rules above hold over whole runs by real time, in 200 random runs that mix every kind of event.
- The simulator, the scenario reader and the account's wording.

The simulated server holds still while the board reads, saves and presses. On real hardware it could change in between.

## The code

src/board.stet is the firmware's entry point. It reaches the world only through two ports: `Wires`, in src/signals.stet with the progress codes, and `Eeprom`, in src/storage.stet. src/memory.stet has the layout of the saved bytes, and src/sim/ has the simulator.
