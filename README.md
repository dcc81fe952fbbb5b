# reviver

A tiny management board that revives a home server while its owner is away. It watches a simulated server's progress codes, power draw and heartbeat, and tells slow progress from a hang. Then it waits, asks for a shutdown, presses reset, cuts the power or selects a spare boot image. All that it remembers fits in a 512-byte EEPROM.

    stet build                                              # writes tmp/main
    tmp/main run scenarios/vacation.txt --eeprom tmp/board  # plays two weeks, and prints a timeline
    tmp/main history tmp/board                              # prints the board's own account
    tmp/main incidents tmp/board                            # prints each incident, from its cause to its end

Part of that account:

    4d 00:01:55  No heartbeat for 2m, and the power draw was flat. Asked the server to shut down.
    4d 00:03:55  No heartbeat for 2m, and the power draw was flat. Pressed reset.
    4d 00:09:31  After 5m, the disk check (code 0x61) was still making progress. Waited.

Each run begins with a healthy server. With `--eeprom`, the board carries on with the history, incidents, timings and limit that it had. The exit code is 1 for a scenario or an EEPROM file that can't be used or was changed meanwhile, and 2 for a bad command line or a file that can't be read or saved.

## Incidents

The history keeps only its latest 16 entries, so the board also sums up each incident as it goes:

    Incidents: 1, lasting 8m in all.

     0d 02:01:55  No heartbeat for 2m, and the power draw was flat. Asked the server to shut down.
                  Shutdown requests: 1. Resets: 1. Power cuts: 0. Power-ons: 0. Image changes: 0.
                  Healthy again after 8m, with the main image selected.

An incident begins with a press, a wait for the limit, or a server found off after an outage or a loss of the board's memory. It ends with five minutes of health or a deliberate shutdown. Four are kept: the first, the latest and the two longest between them. The heading counts them all.

Before a trip, run `incidents FILE --clear`. It prints the report, and then forgets every incident that has finished.

A file from before there were incidents still opens, with its latest 16 entries and no incidents. Once it has been saved again, the older program takes it for damaged.

## What the board does

| It sees | It waits for progress |
|-|-|
| A stage of a boot | Three times the stage's usual time, plus 30 seconds. Each higher code starts the wait again |
| A stage that it hasn't learned, a second attempt, or the spare image | At least 10 minutes |
| A disk check | An hour. Any change of code, swing in power draw or heartbeat starts the wait again |
| No heartbeat | 2 minutes |
| A shutdown or a reboot that isn't the owner switching off | 5 minutes |

A server whose power draw shows work gets 30 minutes more. One that restarts through three boots without becoming healthy counts as stuck.

For a stuck server it tries, in order: asking for a shutdown (if it was running), reset, cutting the power, and the other image (unless it's stuck in the firmware). It goes on with the last two while the limit allows, which is three power cuts and three power-ons in any 24 hours.

An image may also hang soon after each recovery. So the third plain reset for a lost heartbeat selects the other image too. That count begins again after 30 minutes of steady heartbeat, a change of image, the owner's shutdown or a restart of the board.

## A shutdown that never ends

If the server is still on an hour after its owner shut it down, by the command or the button, the board cuts the power and leaves it off. That includes one that restarted instead, unless it has been healthy for five minutes.

    0d 02:00:00  The server was still on 1h after it was shut down. Cut the power, and left it off.

This is no incident, but it's one of the day's three cuts. It waits for that limit, and for a disk check that's showing progress. If the server is in a disk check when the hour is up, it gets 10 more minutes from that check's end. A board that restarts begins the hour again.

The board only takes a start for the owner's once it has seen the server off. So if it restarts during a shutdown, and finds the server booting or running, that counts as a restart instead of switching off.

Older files still open, and a plain shutdown in one counts as seen off. An older program may take a newer file for damaged.

## A lost memory

A board whose memory is damaged can't tell a server that tripped from one that it cut for its owner. So it leaves the server off until it has seen it on, which takes someone at the button.

    0d 03:00:01  The server was off when the board lost its memory. Left it alone.

A server that it finds on is watched as usual, with no power cycles for 24 hours.

## What these rules leave

**A shutdown can still be undone** if the server restarts instead of switching off, and the board doesn't remember the shutdown. That happens if the board had no power for all of it, lost power before it could save it, or loses its memory while the server is still on. It also happens if an older file was saved partway through a plain shutdown. A server that comes back and is healthy for five minutes stays on.

**A server that should be running can be left off.**
- If you start it before the board has seen it off, it has an hour to become healthy. If it hangs first, it's cut and not revived.
- If it's off when the board loses its memory, it stays off, even if it tripped or the board was about to switch it on. That doesn't go for a memory that was lost under an older program, whose file doesn't say whether the board has since seen the server on.

**The spare isn't tried** for an image that gives 30 minutes of steady heartbeat between hangs, or if the board restarts before each third reset. Nor is it for one that restarts by itself after five minutes of health. A hang that's cured by asking for a shutdown isn't counted. Three unrelated hangs close together do change the image, and if both images keep hanging, the board goes back and forth between them, since resets aren't limited.

**A working server can still be cut.** It may need more than the 10 minutes after its disk check. A check that ends just before the hour is up earns none, and nor does a later one, so the cut can come in the second that such a check ends. A second tap of the button doesn't begin the hour again, though a second `shutdown` command does.

**A shutdown that hangs can draw power for longer than its hour.** The cut waits up to a day for the limit, or longer if the board restarts, and for as long as a disk check shows progress. It never comes if the board restarts every hour, can't save, or comes back to a hung reboot.

## Scenarios

A scenario has a line for each event, in order of time, and `#` begins a comment. A time looks like `90s` or `2d4h30m`, up to `36500d`. A simulated year takes about a second.

    printf '1h break main kernel\n1h reboot\n' | tmp/main run -

| Event | What happens |
|-|-|
| `reboot`, `shutdown` | The owner types the command |
| `tap-button`, `hold-button` | The owner presses the power button on the case |
| `hang services`, `hang kernel`, `hang hardware` | The server hangs, and needs a shutdown, a reset or a power cut |
| `overload TIME` | It's too busy to send a heartbeat |
| `trip` | Its power supply switches off |
| `outage TIME` | The mains fails, for the board too |
| `stall STAGE` | It hangs the next time that it's halfway through that stage |
| `slow STAGE TIME` | That stage takes this long, until it has finished once |
| `usual STAGE TIME` | That stage takes this long from now on |
| `break IMAGE STAGE`, `loop IMAGE STAGE` | That image hangs, or restarts, halfway through that stage every time |
| `repair IMAGE` | Undoes `break` and `loop`, in that image and in the firmware that both share |
| `board-restart`, `board-off TIME` | The board loses power |
| `brownout N` | The board loses power as it writes a byte to its EEPROM, after N more |
| `corrupt ADDRESS`, `wear-out` | The EEPROM's byte at 0 to 511 is flipped, or it stops taking writes |
| `end` | The run ends. Otherwise it ends a day after the last event |

An IMAGE is `main`, `spare` or `both`. A STAGE is `firmware`, `loader`, `kernel`, `disk-check`, `services`, `running`, `stopping` (for a reboot or the button) or `halting` (for `shutdown`). A boot only checks its disks if an event has named that stage, as in `slow disk-check 5h`. `running` never ends, but counts as 2 minutes long, so its faults strike a minute after a boot. Faults add up, except that a stage has one length, and one `break` or `loop` for each image, so the later line wins.

## What's proved

These rules are about what the board has seen and still remembers. "What these rules leave" and "Where the proofs stop" say what it can miss or forget.

**Each second of the firmware,** for any readings:

- The board presses nothing in a second when a disk check shows progress, nor until the check has been still for an hour.
- The board doesn't revive a server that shows a sign of a deliberate shutdown, or that has stayed off since one. It never switches on a server that it finds off after an outage.
- Once it has seen a shutdown, it doesn't revive that server until it has seen it healthy for five minutes, or off and on again. That goes for a board that has just restarted too. If the case's button was pressed, seeing its latch clear counts as off and on again.
- It cuts the power to finish a shutdown exactly when the server has stayed on for the whole hour, the board hasn't gone back to watching it, and neither a disk check nor the limit forbids it. A check that's running when the hour is up also forbids it for 10 minutes from its end. The hour begins again if the board restarts, or if a server that restarted gets a second `shutdown` command.
- That cut begins no incident. Once the board has seen it work, it makes no entry and presses nothing while the server stays off.
- A board that has lost its memory presses nothing until it has seen the server on.
- Any other server that's off with no deliberate shutdown or outage to explain it is switched on 30 seconds after the last sign that it was on, if the limit allows. As a remedy, a server is never asked to shut down or cut unless the limit allows a power-on too.
- Before any remedy, a server that's on gets the whole wait in the table above, unless it's starting a fourth boot without having been healthy. When the wait is over, the board presses something unless the limit is reached or it's leaving the server to its owner. It tries no remedy in a second when a running server's heart beats.
- Until the server is healthy or its owner shuts it down, the board asks for a shutdown once at most, and tries a plain reset once at most. No rougher remedy comes before that reset. It selects the other image too exactly when it's the third for a lost heartbeat, by the count above. The image only changes as a remedy, or at the owner's shutdown.
- The timings only change on a heartbeat after five minutes of steady running, with the main image selected, and only toward those of the boot being timed. That boot is forgotten if the server loses power, shuts down, restarts or falls back a stage, or the board presses anything.
- The board presses at most one thing, and only after it has saved that decision as the newest entry in its history. It carries out each decision whose save succeeds, and only stops deciding if a save fails. It saves a shutdown, a restart on the way down, or the server going off after either, in the second that it sees it, and its clock every 10 minutes.
- The firmware never panics or uses the heap. No other code uses the wires or writes to the EEPROM.

**Incidents,** for each entry that the board makes:

- It begins, adds to or ends an incident by the rules in NOTES.md, in the same save as the entry. Nothing else in a second or a start changes the incidents, unless the memory is lost.
- An open one ends when the board sees five minutes of health, or takes in a new shutdown, and at no other time.
- Making room for a fifth keeps the first, drops the shortest of the other three, and takes nothing from the totals.
- Clearing can only save the memory that it loaded, less its finished incidents and their totals. `incidents` writes no file without `--clear`, nor before it has printed the report.

**Saving and restarting,** with two copies of the memory in the EEPROM:

- Every memory reads back as it was encoded. One in the older layout reads back with its latest 16 entries, no incidents and the rest as it was, though loading it from an older file is only tested. A save only succeeds if both copies read back, and doesn't touch the second until the first has.
- A load finds the saved memory in a whole first copy, or in a whole second one if the first fails its checksum. One damaged byte loses nothing. One in each copy is noticed, and isn't taken for a new chip.
- A start presses nothing, keeps all that it loaded, and mends one copy from the other, without writing to the good one, before it saves anything new. A damaged memory counts as having used the whole limit.

**The limit, over a run of any length:** the board never makes four cuts or four power-ons in 24 hours of real time, however often it restarts.

### Where the proofs stop

- That a server stays off through restarts of the board, after a shutdown or a lost memory, is proved for each second, each save and each start, but only tested over a whole run.
- The proofs end at the simulated chip. Keeping it in the `--eeprom` file is only tested, and happens when a run ends. A run that's interrupted saves nothing, so the next one doesn't count its power cycles.
- The proof of the limit supposes that the board ticks at most once a second. It also supposes that after the first press, a restart finds either damage or a memory that's no older than the latest press. That follows from the rules on saving, but by an argument in src/limit.stet and not by a proof.
- A copy that's half written, or damaged in several bytes, could pass its CRC-32 by a chance of about one in four billion. The proofs also take it that the chip keeps a byte that has read back, and that a write harms no other byte.
- If the board loses power as it saves a decision, the press may count as made though it wasn't. So it can cut the power without having pressed reset, or use up a power-on.
- A damaged byte is mended by the next save, within 10 minutes. If it's in the second copy and the board loses power during that save, the memory is lost, with its history, incidents, timings and choice of image.
- A boot that restarts without changing its code can't be told from a slow one, so the failed attempt's time is learned with the boot that follows.
- A chip whose first copy is spoiled and whose second is all erased looks new.
- The board counts each wait in the table from the last progress, its last press or its own restart. So one that keeps restarting may never revive a server, or finish a shutdown.

## What's only tested

- A loss of power at any byte of a save, and again at any byte of the next start, leaves the old memory or the new one. So does one as an older file is carried on, even if it has a spoiled copy.
- Over whole runs, the saved incidents agree with a plain model that keeps every entry. That's checked in the random runs below, and with a loss of power at each write of five incidents.
- A loss of power at any write as the board saves the cut that finishes a shutdown still leaves the server off in the end. Once it's off, it stays off through restarts and outages, and is watched when its owner starts it.
- In random runs, no restart or brownout has the board undo a shutdown that it has saved, or switch on a server that it hasn't seen on since it lost its memory.
- In random runs, a server that keeps hanging within 30 minutes ends up on its good image, and the cut after a disk check comes in the right second.
- The timeline has every press, with a loss of power at each write of five kinds of trouble.
- Clearing does save, and gives way to a run that changed the file meanwhile.
- The remedies do revive the server, and come in the rest of their order. A good boot is learned.
- The rules hold against what the simulated server really did, by real time, in 800 random runs that mix every kind of event. They check the wait before each press, that a shutdown is finished on time, the learned timings and the account's times for boots and hangs, and 400 of them that the server comes back.
- The simulator, whose boots are compared with a model of the table of events, the scenario reader, the command line, which waits the account records, and the wording of the account and of the incidents.

Nothing in the firmware is left to a check at run time. The simulated server holds still while the board reads, saves and presses. On real hardware it could change in between.

## The code

src/board.stet is the firmware's entry point. It reaches the world only through two ports: `Wires`, in src/signals.stet with the progress codes, and `Eeprom`, in src/storage.stet. src/incidents.stet sums up the incidents, src/memory.stet has the layout of the saved bytes, and src/sim/ has the simulator. src/waits.stet and src/limit.stet are only for the proofs, and aren't built.
