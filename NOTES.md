# Notes

## Rules that must always hold
1. A disk check that is still showing progress is never interrupted.
2. If I shut the server down, it stays down until I start it, even if the board had to cut its power. While the board remembers that shutdown, no restart or brownout of the board undoes it.
3. Failed boots don't change the learned timings.
4. My server's power is cut at most three times in any 24 hours, and switched on at most three times, even if the board restarts, loses power as it saves, or finds its memory damaged.
5. The board presses nothing that it hasn't first saved in its history, and every press is in the timeline.
6. A healthy server is left alone, and a hung one that the buttons can revive is revived. Where the board can't rule out a shutdown, rule 2 wins.
7. A kept incident's cause, counts and length, and the totals, agree exactly with what the board recorded, however much has since left the history, and through restarts and a loss of power during any save.
8. Neither clearing the incidents nor carrying on from a file that an earlier program wrote gives back a power cycle, changes the timings or the image, or undoes a shutdown.
9. A shutdown that finishes within its hour is never cut short.
10. A board that lost its memory never switches on a server that it hasn't since seen on.

## Other rules that a user would notice

### Waits and remedies
- A stuck disk check whose disks keep seeking is waited on forever.
- A boot code that falls back isn't progress, unless it's the firmware's, it follows a disk check, or it's the first move after the board pressed something.
- My shutdown, or the server becoming healthy, makes the board begin again from the gentlest remedy.
- The spare image stays selected until I next shut the server down, or it fails too.
- A reset for a lost heartbeat counts toward the third whether the power draw was flat or showed work. A reboot, a trip, a shutdown that the board asked for and a reset during a boot neither add to that count nor clear it. After the third, the remedies follow as after a plain reset.
- Switching on a server that lost power, or that shut down at the board's request, counts toward the limit.

### Timings
- The first good boot sets the timings, and each later one moves them a quarter of the way.
- A boot isn't learned if it's from the spare image, the board missed its start, its codes fell back to an earlier stage, or a stage took over an hour. A disk check's time is never learned, though the account includes it in the boot's.

### My shutdown
- A shutdown is deliberate if the server posts a halting code, or someone presses the case's button.
- Once the board has seen the server off, a start is mine, even across restarts of the board.
- If I shut the server down and start it again while the board has no power, and the board next finds it off or showing a reboot's codes, it leaves it alone, with no cut, even if it has tripped or that reboot has hung. That includes a run that begins with `0s trip`, after one that ended in a shutdown.
- A server that the board finds booting or running before it has seen it off has come back, even if I started it while the board had no power, or within a second of it halting. After the case's button it hasn't, if the board is awake to see the button's latch clear.
- A server that came back isn't revived, even if it hangs or loses power. It's cut when its time is up, even if its heart has begun to beat.
- The hour begins with the shutdown's entry, and is dropped if the board sees the server off or goes back to watching it. Only two things begin it again: a second `shutdown` command to a server that came back, and a restart of the board. After a restart it runs from the board's first reading, except that a board which finds a reboot's codes waits for the boot before it begins the hour.
- The 10 minutes that a disk check earns run from its end, however it ends. An hour that begins again can earn them again.
- The cut needs no power-on to be left. It makes no entry while it waits for the limit or a disk check. Its entry says "1h" however late it comes, and takes the place of any other in that second. The server going off makes no entry.

### Outages and a lost memory
- A mains outage wipes the signs of a deliberate shutdown, so the board leaves off a server that it then finds off, even if it had switched it off itself, or was waiting for the limit. A server that was on before the outage starts by itself.
- A board that has lost its memory makes one entry on finding the server off, which is the one for a shutdown or an outage if there are signs of either. An outage makes no entry while the board is already leaving the server off after a lost memory. If it finds the server on, it saves that in the same second, with no entry.

### The history and the clock
- Restarts in a row share one entry in the history.
- The board has no calendar. Its clock counts the time that it's awake, and a restart sets it back by up to 10 minutes. So the history's times can lag the timeline's, and the limit can last longer than 24 hours, but never less. After 136 years the clock stops.
- A board that can't save presses nothing until it restarts and can.
- A press that was saved but never made counts in its incident too. If it was a third power-on, the server stays off for up to a day. If it was the cut that finishes a shutdown, it's made again an hour later.
- An entry whose own save lost power isn't in the timeline. If the board loses power as it saves that a finishing cut has worked, the timeline has the cut's entry and then "Lost power while saving.", in the same second.

### Incidents
- An incident begins, if none is open, with an entry that records a press, a wait for the limit, or a server found off after an outage or a loss of memory. The cut that finishes a shutdown begins none.
- It ends with "The server is healthy again", or with a deliberate shutdown. With one open, five minutes of health always makes that entry, even if the board pressed nothing.
- An incident's length runs from its first entry to its last, by the board's clock. An open one runs to the last saved time, and carries on into the next run.
- An incident counts the presses recorded in it, including the first. A change of image is a reset too. Each count stops at 255, and from then on reads "at least 255".
- When a fifth incident begins, the older goes if two tie for the shortest. The heading counts every incident and all their time. Its count stops at 65535, and from then on reads "at least 65535".
- `incidents --clear` takes the finished incidents out of the totals too. An open one stays whole, and becomes the first.

### The EEPROM file
- `--eeprom` takes any file of exactly 512 bytes that isn't the board's for a damaged chip, and overwrites it. `incidents` never writes one that's blank, damaged, missing or the wrong size.
- If another run or a `--clear` changed the file meanwhile, it's left as that one saved it.
- A version 1 file opens with no incident, even if the server was in trouble at the time. A run or a `--clear` saves it as version 2.
