# Reviews

## 2027-01-08, at 70da549

I tried the given cases, and 30,000 random scenarios against a checker of my own, for disk checks, shutdowns, the hour, the limit and the incidents. Two thirds had restarts and outages, and one third had brownouts. By hand I tried the edges of the hour, a brownout at each write around a restart on the way down and around its cut, and each case below. I also tried files from the two older programs, links, files cut short, four runs at once, odd scenario text and a run of 100 years (98 seconds). Nothing panicked, interrupted a disk check or broke the limit.

Below, `;` separates the lines of a scenario for `tmp/main run -`. BACK stands for these three, in which the server restarts instead of switching off, at 01:00:08, and then hangs:

    1h loop main halting
    1h break main kernel
    1h shutdown

### Bugs

1. **One brownout, as the board saves a restart on the way down, undoes the owner's shutdown.**
   - Input: `BACK; 1h1s brownout 0`. Any count from 0 to 10 does it. So does `BACK; 1h7s board-restart`, where the board is back a second before the server restarts.
   - Right answer: one cut, an hour after the board's first reading, and the server ends off, as it does with `brownout 11` or `1h6s board-restart`. SPEC.md says that a deliberate shutdown is never undone, and the ticket says that a board that restarts begins the hour again. NOTES.md excuses a board that had no power at the restart, or has lost its memory. This is close to that gap, but the board had power and kept its memory: `history` still has "Someone shut the server down on purpose", and the server was never off.
   - What it did: "The server was on again. Went back to watching it." Then it pressed reset, cut the power, switched the server on and chose the spare image. The run ends with "The server is running the spare image."
2. **Minor: the timeline can leave out the cut that finishes a shutdown.**
   - Input: `BACK; 1h59m brownout 35`. Any count from 30 to 39 does it.
   - Right answer: the timeline has "The server was still on 1h after it was shut down. Cut the power, and left it off." at 02:00:00. The board saved that entry and made the cut, and `history` shows it.
   - What it did: printed only "Lost power while saving.", and then "server off" with no cause. The last line counts a power cut that's nowhere in the timeline.

### Known gaps, for the owner to decide

README.md or NOTES.md names each of these, and I saw each one happen.

A server that you shut down is running again:
- `BACK; 3h1m corrupt 300; 3h1m brownout 0; 3d end`. One damaged byte and one brownout lose the memory after the cut. A day later the board says that "nobody had shut it down", and switches it on. The ticket says that it must stay off.
- `BACK; 1h8s board-restart`. The board misses the restart and revives the server, as in bug 1.
- `BACK; 1h30m repair main; 1h30m outage 1m`. It comes back with the mains, becomes healthy and stays on.

The power is cut on a server that's working:
- `1h slow disk-check 5h; 1h reboot; 1h10m tap-button`. It's cut in the second that the check ends, about 40 seconds before it would have switched off cleanly.
- `1h loop main halting; 1h slow disk-check 57m; 1h shutdown; 1h59m50s tap-button`. The tap makes a new entry for a shutdown, which is cut 10 seconds into its 15.
- `1h stall halting; 1h shutdown; 1h58m hold-button; 1h58m tap-button`. You switched it off and on within one second. It boots, and is cut at 02:00:00 and left off.
- `BACK; 1h30m end`, and then `1m hang kernel` with the same `--eeprom`. The second run begins with a healthy server, but its hang is cut and left off, and not revived. A server that you start while the board has no power can be cut in the same way.

A shutdown that hangs keeps drawing power:
- `1h break both firmware; 1h reboot; 4h tap-button`. The remedies have used the day's cuts, so this one comes after 21 hours, and its entry says "1h". A lost memory delays it by 24 hours.
- It's never cut if the EEPROM has worn out, or if the board restarts every 50 minutes.

A server that needs reviving is left:
- `1h hang services; 1h2m20s outage 1m`. The board asked it to shut down, and after the outage leaves it off for good.
- `1h shutdown; 2h board-off 2d; 3h tap-button; 1d stall stopping; 1d reboot; 9d end`. It stays hung for good, with no entry and no incident.

Saved data is lost or wrong:
- `--eeprom` overwrites any other file of exactly 512 bytes.
- A long run that's piped into `head` saves nothing, so the next run doesn't count its power cycles.
- `1h usual firmware 1s; 1h loop both firmware; 1h reboot; 1h9m repair both`. The failed attempts are learned, so a firmware that takes 1s is usually "8m46s".

## 2027-01-08, second review, at d115142

I found no new bug. The code hasn't changed, so the two above are still open. That review was mostly about shutdowns, so I tried these:

- 4,000 chains of six random runs on one file, with `--clear` or a damaged byte between some of them. `history` and `incidents` matched my own model of the timelines, and the limit held across runs.
- 8,000 random scenarios with no shutdown, outage or brownout, each ending with one image repaired. Each printed just what the program from before the ticket does. The server recovered and stayed up in all but six, which are the first gap below.
- A brownout at each write of seven kinds of recovery, and of a tap of the button during one. None changed how the server ended up.
- 3,000 files with odd fields and a right checksum, and a clock that runs to its end. Nothing panicked.
- 300 races of `--clear` with two runs. Each command saved its work or exited with 1.
- By hand: each spelling of the options, odd file names, pipes as files, closed or full output, line endings, overloads, very slow stages, and going to the spare image and back.

### More known gaps, for the owner to decide

Each follows from a rule in README.md or NOTES.md, and I saw each one happen.

A server isn't revived, though it could be:
- `1h usual running 12m; 1h break main running; 1h reboot; 14d end`. The main image hangs six minutes after each boot, which counts as a recovery. So the board resets it 1,827 times, and never tries the good spare. With `11m` and `loop`, the server boots about 3,000 times, nothing is pressed, and the report is "No incidents."
- `1h trip; 2h trip; 3h trip; 4h trip; 20h outage 1s; 14d end`. An outage of one second, during the 21-hour wait for the limit, leaves the server off for good. The board had already saved that it was off and waiting.
- The same four trips, and then a `board-restart` every 9 minutes. The board's clock never gains, so the limit never lifts. Two weeks later the server is still off, and its incident is "Still open after 0s."
- `1h hang services; 2h hang services; 3h hang services; 4h stall firmware; 4h hang kernel`. It's left hung for 21 hours, though a second reset would revive it, and resets aren't limited.
- `1h trip; 2h trip; 3h trip; 3h1s brownout 30`. The third power-on is counted but not made, so the server is off for 22 hours.

A server that's only slow is interrupted:
- `1h usual services 3h; 1h reboot`. Its code rises every 11 minutes, and the board waits 10. It gets four resets and all three cuts, and ends on the spare image.
- `1h overload 33m`. It's asked to shut down a minute before it would have finished.

The report hides trouble:
- `1h wear-out; 2h hang kernel; 14d end`. The server is hung for two weeks, and the report is "No incidents." The only sign in `history` is that its clock stopped at 00:50:00.
- `1h hang kernel; 2h1m corrupt 300; 2h1m brownout 0`. The report is "No incidents.", with no word that the memory was lost.

### Small things that I didn't count as bugs

- `1h overload 20m; 1h15m hang kernel`. The incident's cause is "No heartbeat for 15m32s, and the power draw was flat", though it was flat for only the last 30 seconds.
- `1h loop main kernel; 1h reboot`. The timeline never says "booting the spare image", and that boot's time is left out.
- A scenario whose lines end in a bare carriage return is read as one line. If it begins with a comment, it plays no events and exits with 0.
- Saving replaces the EEPROM file, so another hard link to it keeps the old memory.
