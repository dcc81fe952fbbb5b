# Notes

## Open questions about the spec
- Should a board that restarts during my shutdown, and finds a reboot's codes, begin the hour? The ticket only names booting and running. So it waits for the boot, and a reboot that hangs is never cut.
- Should an outage make an entry if it comes after "The server was off when the board lost its memory"? It doesn't, since the board is already leaving the server off, and has said why.

## Rules that must always hold
1. A disk check that is still showing progress is never interrupted.
2. If I shut the server down, it stays down until I start it.
3. Failed boots don't change the learned timings.
4. My server's power is cut at most three times in any 24 hours, and switched on at most three times, even if the board restarts, loses power as it saves, or finds its memory damaged.
5. The board presses nothing that it hasn't first saved in its history.
6. A healthy server is left alone, and a hung one that the buttons can revive is revived. Where the board can't rule out a shutdown, rule 2 wins.
7. A kept incident's cause, counts and length, and the totals, agree exactly with what the board recorded, however much has since left the history, and through restarts and a loss of power during any save.
8. Neither clearing the incidents nor carrying on from an older file gives back a power cycle, changes the timings or the image, or undoes a shutdown.
9. A shutdown that finishes within its hour is never cut short.
10. A server whose power is cut to finish a shutdown stays off until I start it.
11. While the board remembers my shutdown, no restart or brownout of the board makes it undo that shutdown.
12. A board that lost its memory never switches on a server that it hasn't since seen on.
13. Every press that the board makes is in the timeline.

## Other rules that a user would notice
- Switching on a server that lost power, or that shut down at the board's request, counts toward the limit. Resets don't.
- A stuck disk check whose disks keep seeking is waited on forever.
- A mains outage wipes the signs of a deliberate shutdown, so the board leaves off a server that it then finds off, even if it had switched it off itself, or was waiting for the limit. A server that was on before the outage comes back by itself.
- If I shut the server down and start it again while the board has no power, and the board next finds it off or showing a reboot's codes, it leaves it alone, with no cut, even if it has tripped or that reboot has hung. That includes a run that begins with `0s trip`, after one that ended in a shutdown. After an outage, only a server that's found off is left.
- A server that restarts instead of switching off isn't revived, even if it hangs or loses power, and it's cut when its time is up, even if its heart has begun to beat. Once the board has seen it healthy for five minutes, it revives it again. A board that has lost its memory since, and finds it on, takes it that I started the server.
- If the board restarts after my shutdown without having seen the server off, and finds it booting or running, hung or not, it takes it that the server restarted instead of switching off, even if I started it. The hour runs from that reading. A reboot's codes are waited out first.
- Once the board has seen the server off, a start is mine, even across restarts. It saves that in the same second, with no entry. A plain shutdown in an older file counts as seen off.
- A boot has failed unless it ends in five minutes of steady heartbeat. Firmware that keeps restarting on one code looks like slow firmware, so if it then boots, that time is learned.
- A press counts as made, in the limit and in its incident, even if the board loses power between saving it and making it. A lost reset means that the next remedy is a power cut, and a lost third power-on leaves the server off for up to a day. A lost cut that was to finish a shutdown is made again an hour later.
- `--eeprom` takes any file of exactly 512 bytes that isn't the board's for a damaged chip, and overwrites it.
- A shutdown is deliberate if the server posts a halting code, or someone presses the case's button. If the server is still on an hour after the entry for that, the board cuts the power and leaves it off. That begins no incident, and the server going off makes no entry.
- A second `shutdown` command, on a server that restarted instead of switching off, gets a whole hour. A second tap or a restart of the server doesn't begin that hour again. A restart of the board does, from its first reading. The hour is dropped if the board sees the server off, or goes back to watching it. So if a server that restarted on the way down goes off and is started while the board has no power, it has an hour to become healthy.
- If the server is in a disk check when the shutdown's hour is up, it gets 10 more minutes from that check's end, however it ends. Later checks in that shutdown earn no such minutes, unless the hour begins again.
- The cut that finishes a shutdown counts toward the limit. It waits, with no entry, until the limit allows a cut, and until a disk check has ended or been still for an hour. Its entry says "1h" however late it comes, and takes the place of any other in that second.
- Starting the server within a second of it halting looks like a restart on the way down, so the board doesn't revive that boot, and the shutdown's hour runs on. After the case's button it doesn't, if the board is awake to see the button's latch clear.
- A server that loses power with no such sign is switched on 30 seconds after the last sign that it was on.
- The board doesn't cut the power or ask for a shutdown unless the limit also lets it switch the server on again. Finishing my shutdown needs no power-on.
- The spare image stays selected until the owner next shuts the server down, or it fails too.
- The third plain reset for a lost heartbeat selects the other image too, whether the power draw was flat or showed work. Later remedies follow as after a plain reset. The count begins again after 30 minutes of steady heartbeat, a change of image, my shutdown or a restart of the board. A reboot, a trip, a shutdown that the board asked for and a reset during a boot neither add to it nor clear it.
- The first good boot sets the timings, and each later one moves them a quarter of the way.
- A boot isn't learned if it's from the spare image, the board missed its start, its codes fell back to an earlier stage, or a stage took over an hour. A disk check's time is never learned, though the account includes it in the boot's.
- The board has no calendar. Its clock counts the time that it's awake, and a restart sets it back by up to 10 minutes. So the history's times can lag the timeline's, and the limit can last longer than 24 hours, but never less. After 136 years the clock stops.
- A boot code that falls back isn't progress, unless it's the firmware's, it follows a disk check, or it's the first move after the board pressed something.
- The owner's shutdown, or five minutes of health, makes the board begin again from the gentlest remedy.
- A board that restarts begins its current wait again, so one that restarts every 100 seconds never revives a hung server.
- If the board loses power as it saves that a finishing cut has worked, the timeline has the cut's entry and then "Lost power while saving.", in the same second. An entry whose own save lost power isn't in the timeline, and its press isn't made.
- The history keeps the latest 16 entries, and restarts in a row share one. A press is recorded before it's made, so one that's followed at once by a restart may not have happened.
- A board whose memory is damaged in both copies forgets its history, incidents, timings and choice of image, and makes no power cycles for 24 hours.
- Until that board has seen the server on, it leaves it off, even if it tripped or the board had switched it off, and even across restarts. It makes one entry on finding it off, which is the one for a shutdown or an outage if there are signs of either. If it finds it on, it saves that in the same second, with no entry.
- A board that can't save presses nothing until it restarts and can.
- The EEPROM file is saved when a run ends, so not if it's interrupted or its output is closed, as by `| head`. If another run or a `--clear` changed it meanwhile, it's left as that one saved it, and this one exits with 1.
- An incident begins, if none is open, with an entry that records a press, a wait for the limit, or a server found off after an outage or a loss of memory. It ends with "The server is healthy again", or with a deliberate shutdown. With one open, five minutes of health always makes that entry, even if the board pressed nothing.
- An incident's length runs from its first entry to its last, by the board's clock. An open one runs to the last saved time, and carries on into the next run.
- An incident counts the presses recorded in it, including the first. A change of image is a reset too. Each count stops at 255, and from then on reads "at least 255".
- Four incidents are kept. When a fifth begins, the first stays, and the shortest of the other three goes, the older on a tie. The heading counts every incident and all their time. Its count stops at 65535, and from then on reads "at least 65535".
- `incidents --clear` prints the report, and then forgets every finished incident, in the totals too. An open one stays whole, and becomes the first. If the report can't be printed, nothing is cleared. If a run changed the file meanwhile, it's left as that run saved it, and the exit code is 1.
- `incidents` never writes the file without `--clear`, nor one that's blank, damaged, missing or the wrong size.
- A file from before there were incidents opens with its latest 16 entries and no incidents, even if the server was in trouble at the time. A run or a `--clear` saves it in the new layout, which the older program takes for damaged.
