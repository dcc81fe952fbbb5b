# reviver

reviver is the firmware for a tiny management board that revives a home server while its owner is away. The board watches the server's boot codes, power draw and heartbeat, and tells slow progress from a hang before it presses any buttons. The command runs that board against a simulated server, so you can see what it would do about any trouble that you describe.

## A first run

A *scenario* says what happens to a healthy server, and `run` plays it and prints a timeline. In this one, the kernel freezes after an hour.

    $ stet build
    $ rm -f tmp/board
    $ printf '1h hang kernel\n2h end\n' | tmp/main run - --eeprom tmp/board
     0d 00:00:00  board   Started with a blank memory.
     0d 01:00:00  event   hang kernel
     0d 01:00:00  server  hung
     0d 01:01:55  board   No heartbeat for 2m, and the power draw was flat. Asked the server to shut down.
     0d 01:03:55  board   No heartbeat for 2m, and the power draw was flat. Pressed reset.
     0d 01:03:56  server  booting the main image
     0d 01:04:56  server  running the main image
     0d 01:09:55  board   The server is healthy again. The boot took 1m.
     0d 02:00:00  event   end

    The server is running the main image.
    Shutdown requests: 1. Resets: 1. Power cuts: 0. Power-ons: 0.

All that the board remembers fits in a 512-byte EEPROM. `--eeprom` keeps that in a file, and the next run carries on from it. The board sums up each spell of trouble there as an *incident*:

    $ tmp/main incidents tmp/board
    Incidents: 1, lasting 8m in all.

     0d 01:01:55  No heartbeat for 2m, and the power draw was flat. Asked the server to shut down.
                  Shutdown requests: 1. Resets: 1. Power cuts: 0. Power-ons: 0. Image changes: 0.
                  Healthy again after 8m, with the main image selected.

It keeps four incidents: the first, the latest and the two longest between them. Add `--clear` before a trip, to print the report and then forget those that have finished. `tmp/main history tmp/board` prints the board's latest 16 entries and the boot times that it has learned.

The exit code is 1 if a scenario or an EEPROM file can't be used, or the file was changed meanwhile. It's 2 for a bad command line, or a file that can't be read or saved.

## Writing a scenario

Write a time and an event on each line, in order of time. A time looks like `90s` or `2d4h30m`, up to `36500d`, and `#` begins a comment. For a longer sample, run `tmp/main run scenarios/vacation.txt`. A simulated year takes about a second.

| Event | What happens |
|-|-|
| `reboot`, `shutdown` | The owner types the command |
| `tap-button`, `hold-button` | The owner presses the power button on the case |
| `hang services`, `hang kernel`, `hang hardware` | The server hangs, and needs a shutdown, a reset or a power cut |
| `overload TIME` | It's too busy to send a heartbeat |
| `trip` | Its power supply switches off |
| `outage TIME` | The mains fails, for the board too |
| `stall STAGE` | It hangs the next time that it's halfway through that stage |
| `slow STAGE TIME` | That stage takes this long, until it has finished once |
| `usual STAGE TIME` | That stage takes this long from now on |
| `break IMAGE STAGE`, `loop IMAGE STAGE` | That image hangs, or restarts, halfway through that stage every time |
| `repair IMAGE` | Undoes `break` and `loop`, in that image and in the firmware that both share |
| `board-restart`, `board-off TIME` | The board loses power |
| `brownout N` | The board loses power as it writes a byte to its EEPROM, after N more |
| `corrupt ADDRESS`, `wear-out` | The EEPROM's byte at 0 to 511 is flipped, or it stops taking writes |
| `end` | The run ends. Otherwise it ends a day after the last event |

An IMAGE is `main`, `spare` or `both`. A STAGE is `firmware`, `loader`, `kernel`, `disk-check`, `services`, `running`, `stopping` (for a reboot or the button) or `halting` (for `shutdown`).

A boot only checks its disks if an event has named that stage, as in `slow disk-check 5h`. Faults in `running` strike a minute after a boot, since that stage counts as 2 minutes long. Faults add up, except that a stage has one length, and one `break` or `loop` for each image, so the later line wins.

## What the board does

| It sees | It waits for progress |
|-|-|
| A stage of a boot | Three times the stage's usual time, plus 30 seconds. Each higher code starts the wait again |
| A stage that it hasn't learned, a second attempt, or the spare image | At least 10 minutes |
| A disk check | An hour. Any change of code, swing in power draw or heartbeat starts the wait again |
| No heartbeat | 2 minutes |
| A shutdown or a reboot that isn't the owner switching off | 5 minutes |

A server whose power draw shows work gets 30 minutes more. One is *healthy* after five minutes of steady heartbeat, and is stuck if it restarts through three boots without that.

**For a stuck server** the board tries, in order: asking for a shutdown (if it was running), reset, cutting the power, and the other image (unless it's stuck in the firmware). It goes on with the last two while *the limit* allows, which is three power cuts and three power-ons in any 24 hours. A server that loses power is switched on 30 seconds after the last sign that it was on.

**An image that keeps hanging** gives way to the other, since the third reset for a lost heartbeat selects that too. The count begins again after 30 minutes of steady heartbeat, a change of image, your shutdown or a restart of the board.

**If you shut the server down,** the board leaves it alone. A server that restarts instead of switching off has *come back*, and is only watched again once it's healthy. Otherwise, if the server is still on after an hour, the board cuts the power and leaves it off. That's one of the day's three cuts. A disk check that's running when the hour is up earns the server 10 minutes more.

**A board whose memory is damaged** forgets its history, incidents, timings and choice of image, and makes no power cycles for 24 hours. It leaves the server off until it has seen it on, since it may have been shut down.

NOTES.md has the finer points.

## What's proved

These hold for each second of the firmware, whatever it reads. They're about what the board has seen and still remembers.

- **Disk checks.** The board presses nothing during a check until that has shown no progress for an hour.
- **Shutdowns.** It doesn't revive a server that you shut down until it has seen it healthy, or off and on again, which the button's latch can show too. It makes the cut exactly when the shutdown has had its hour, and neither a disk check nor the limit forbids it. It never switches on a server that it finds off after an outage or a lost memory.
- **Waits.** A server that's on gets the whole wait in the table before any remedy, unless it keeps restarting. When the wait is over, or a server has been without power for 30 seconds, the board acts unless the limit forbids it or it's leaving the server alone. It tries no remedy in a second when a running server's heart beats, and none that takes the server down unless it may switch it on again.
- **Remedies.** Until the server is healthy or shut down, the board asks once at most, tries a plain reset once at most, and tries nothing rougher before that reset. The third reset changes the image, which otherwise only changes as a remedy or at your shutdown.
- **Timings.** They only change when a boot ends in health with the main image selected, and only toward that boot's.
- **Presses.** The board presses one thing at most, and only after it has saved that decision in its history. It carries out each decision whose save succeeds. It saves each step of a shutdown in the second that it sees it, and its clock every 10 minutes.
- **Incidents.** Each entry begins, adds to or ends an incident by the rules in NOTES.md, in the same save, and dropping one takes nothing from the totals.

These are proved too:

- **The limit** holds by real time over a run of any length, however often the board restarts.
- **Saving.** The EEPROM holds two copies of the memory, and a save doesn't touch the second until the first has read back. Every memory reads back as it was encoded. One damaged byte loses nothing, and one in each copy is noticed. A start presses nothing and keeps all that it loaded.
- **Clearing** can only remove the finished incidents. `incidents` writes no file without `--clear`, nor before it has printed the report.
- **The firmware** never panics or uses the heap, and no other code uses the wires or writes to the EEPROM.

## What's only tested

- Over whole runs, a server stays off through restarts of the board, after a shutdown or a lost memory.
- The remedies do revive the server, and come in the rest of their order. A good boot is learned, and a server that keeps hanging ends up on its good image.
- A loss of power at any byte of a save leaves the old memory or the new one. The timeline still has every press, and the incidents agree with a plain model.
- In over 800 random runs, the rules hold against what the simulated server really did, by real time.
- The simulator, the scenario reader, the command line and the reports are only tested. So are keeping the EEPROM in a file, opening one from an earlier program, and that clearing does save.

## Limits

**A shutdown can still be undone** if the server comes back and the board doesn't remember the shutdown. That happens if the board had no power for all of it, lost power before it could save it, or loses its memory while the server is still on.

**A server that should be running can be left off.** If you start it before the board has seen it off, it has an hour to become healthy, and is cut if it hangs first. If it's off when the board loses its memory, it stays off, even if it tripped or the board was about to switch it on.

**The spare isn't tried** for an image that gives 30 minutes of steady heartbeat between hangs, restarts by itself once it's healthy, or is cured by asking for a shutdown. Three unrelated hangs close together do change the image. If both images keep hanging, the board goes back and forth between them, since resets aren't limited.

**A working server can still be cut** to finish a shutdown. The 10 minutes after its disk check may not be enough. A check that ends just before the hour is up earns none, and nor does a later one, so the cut can come in the second that such a check ends. A second tap of the button earns no time.

**A shutdown that hangs can outlast its hour.** The cut waits for as long as a disk check shows progress, and up to a day for the limit, or longer if the board restarts. It never comes if the board can't save, or restarts and finds a hung reboot.

**A board that keeps restarting** begins its waits and its count of resets again each time. So it may never revive a server, try the spare or finish a shutdown.

**A press may count as made though it wasn't,** if the board loses power as it saves the decision. So it can cut the power without having pressed reset, or use up a power-on.

**A failed boot's time can be learned** with the boot that follows, if it restarts without changing its code, since that looks like a slow boot.

**The memory can be lost.** A damaged byte is mended by the next save, but if it's in the second copy, a loss of power during that save can spoil both. A chip whose first copy is spoiled and whose second is erased looks new. A copy that's half written, or damaged in several bytes, could pass its CRC-32, by a chance of about one in four billion.

**The EEPROM file is only saved when a run ends.** If a run is interrupted or its output is closed, as by `| head`, the next one doesn't count its power cycles.

**Files from earlier programs still open,** though those programs may take a newer file for damaged. A *version 1* file is from before there were incidents, and opens with its latest 16 entries. An *early version 2* file is from before the board saved what it had seen of a shutdown or after a lost memory. In both, a shutdown counts as seen off unless the server came back, so one that was saved partway can be undone. A memory that such a program lost also doesn't keep the server off.

**The proofs make some assumptions.** The chip has to keep a byte that has read back, and a write mustn't harm another. The simulated server holds still while the board reads, saves and presses, which real hardware wouldn't. The limit's proof supposes that the board ticks at most once a second, and that a restart finds either damage or a memory that's no older than the latest press. That last point follows from the rules on saving by an argument in src/limit.stet, and not by a proof.

## The code

src/board.stet is the firmware's entry point, and reaches the world only through the ports `Wires` and `Eeprom`. src/board/shutdown.stet follows a shutdown from start to end, and src/board/rules.stet has the claims for each rule in NOTES.md. The simulator is in src/sim/, with the audit of random runs. The tests of whole runs are in src/stories/, and those of all that the command prints are in src/timelines/.
