# Reviews

## 2027-01-08, at 70da549

I tried the given cases, and 30,000 random scenarios against a checker of my own, for disk checks, shutdowns, the hour, the limit and the incidents. Two thirds had restarts and outages, and one third had brownouts. By hand I tried the edges of the hour, a brownout at each write around a restart on the way down and around its cut, and each case below. I also tried files from the two older programs, links, files cut short, four runs at once, odd scenario text and a run of 100 years (98 seconds). Nothing panicked, interrupted a disk check or broke the limit.

Below, `;` separates the lines of a scenario for `tmp/main run -`. BACK stands for these three, in which the server restarts instead of switching off, at 01:00:08, and then hangs:

    1h loop main halting
    1h break main kernel
    1h shutdown

### Bugs

1. **One brownout, as the board saves a restart on the way down, undoes the owner's shutdown.**
   - Input: `BACK; 1h1s brownout 0`. Any count from 0 to 10 does it. So does `BACK; 1h7s board-restart`, where the board is back a second before the server restarts.
   - Right answer: one cut, an hour after the board's first reading, and the server ends off, as it does with `brownout 11` or `1h6s board-restart`. SPEC.md says that a deliberate shutdown is never undone, and the ticket says that a board that restarts begins the hour again. NOTES.md excuses a board that had no power at the restart, or has lost its memory. This is close to that gap, but the board had power and kept its memory: `history` still has "Someone shut the server down on purpose", and the server was never off.
   - What it did: "The server was on again. Went back to watching it." Then it pressed reset, cut the power, switched the server on and chose the spare image. The run ends with "The server is running the spare image."
2. **Minor: the timeline can leave out the cut that finishes a shutdown.**
   - Input: `BACK; 1h59m brownout 35`. Any count from 30 to 39 does it.
   - Right answer: the timeline has "The server was still on 1h after it was shut down. Cut the power, and left it off." at 02:00:00. The board saved that entry and made the cut, and `history` shows it.
   - What it did: printed only "Lost power while saving.", and then "server off" with no cause. The last line counts a power cut that's nowhere in the timeline.

### Known gaps, for the owner to decide

README.md or NOTES.md names each of these, and I saw each one happen.

A server that you shut down is running again:
- `BACK; 3h1m corrupt 300; 3h1m brownout 0; 3d end`. One damaged byte and one brownout lose the memory after the cut. A day later the board says that "nobody had shut it down", and switches it on. The ticket says that it must stay off.
- `BACK; 1h8s board-restart`. The board misses the restart and revives the server, as in bug 1.
- `BACK; 1h30m repair main; 1h30m outage 1m`. It comes back with the mains, becomes healthy and stays on.

The power is cut on a server that's working:
- `1h slow disk-check 5h; 1h reboot; 1h10m tap-button`. It's cut in the second that the check ends, about 40 seconds before it would have switched off cleanly.
- `1h loop main halting; 1h slow disk-check 57m; 1h shutdown; 1h59m50s tap-button`. The tap makes a new entry for a shutdown, which is cut 10 seconds into its 15.
- `1h stall halting; 1h shutdown; 1h58m hold-button; 1h58m tap-button`. You switched it off and on within one second. It boots, and is cut at 02:00:00 and left off.
- `BACK; 1h30m end`, and then `1m hang kernel` with the same `--eeprom`. The second run begins with a healthy server, but its hang is cut and left off, and not revived. A server that you start while the board has no power can be cut in the same way.

A shutdown that hangs keeps drawing power:
- `1h break both firmware; 1h reboot; 4h tap-button`. The remedies have used the day's cuts, so this one comes after 21 hours, and its entry says "1h". A lost memory delays it by 24 hours.
- It's never cut if the EEPROM has worn out, or if the board restarts every 50 minutes.

A server that needs reviving is left:
- `1h hang services; 1h2m20s outage 1m`. The board asked it to shut down, and after the outage leaves it off for good.
- `1h shutdown; 2h board-off 2d; 3h tap-button; 1d stall stopping; 1d reboot; 9d end`. It stays hung for good, with no entry and no incident.

Saved data is lost or wrong:
- `--eeprom` overwrites any other file of exactly 512 bytes.
- A long run that's piped into `head` saves nothing, so the next run doesn't count its power cycles.
- `1h usual firmware 1s; 1h loop both firmware; 1h reboot; 1h9m repair both`. The failed attempts are learned, so a firmware that takes 1s is usually "8m46s".
