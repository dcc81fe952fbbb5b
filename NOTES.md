# Notes

## Open questions about the spec
- **What is the limit on power cycles?** The spec gives no number. It's three in any 24 hours. Switching on a server that lost power, or that shut down at the board's request, counts too. Resets don't.
- **When has a disk check stopped showing progress?** After a whole hour with no change of code, no swing in power draw and no heartbeat. A stuck check whose disks keep seeking is waited on forever.
- **What if the server is off and there's no sign of why?** A mains outage wipes the signs of a deliberate shutdown, so the board leaves such a server off, even if it had switched it off itself, or was waiting up to a day for the limit. It then stays off for the rest of the vacation. The alternative is to switch it on if the board owed it a power-on, which would undo a shutdown made while the board had no power. A server that was on before the outage comes back by itself.
- **What if I start the server again while the board has no power?** If the board next finds it off, or showing a reboot's codes, it can't be sure that I started it, since it may have restarted by itself on the way down. It leaves the server alone, even if it has tripped or that reboot has hung, so rule 2 wins over rule 6. That includes a run that begins with `0s trip`, after one that ended in a shutdown. The alternative is to trust any code but a halting one. After an outage, only a server that's found off is left.
- **What if the server restarts instead of switching off?** The board leaves it alone, even if it hangs or loses power. If the board sees it stay healthy for five minutes, it takes it that the shutdown failed, and revives it from then on. The alternative is to leave it until it has been off, which leaves it unprotected if I carry on using it. A board that had no power at the restart, or has lost its memory since, takes it that I started the server.
- **When has a boot failed?** Whenever it doesn't end in five minutes of steady heartbeat. Firmware that keeps restarting on one code looks like slow firmware, so if it then boots, that time is learned.
- **What if the board loses power between saving a press and making it?** The press counts as made. A lost reset means that the next remedy is a power cut, and a lost third power-on leaves the server off for up to a day. The alternative is to try it again, which for a cut or a power-on could pass the limit.
- **What if the board keeps restarting?** Each restart begins its wait again, so a board that restarts every 100 seconds never revives a hung server. The alternative is to save the wait, which wears the EEPROM.
- **Should `--eeprom` refuse a file that doesn't look like the board's?** Any file of exactly 512 bytes is taken for a damaged chip and overwritten, even a boot sector or the scenario itself. The alternative is to refuse it, along with a chip that was left damaged in both copies.

## Rules that must always hold
1. A disk check that is still showing progress is never interrupted.
2. If I shut the server down, it stays down until I start it.
3. Failed boots don't change the learned timings.
4. My server's power is cut at most three times in any 24 hours, and switched on at most three times, even if the board restarts, loses power as it saves, or finds its memory damaged.
5. The board presses nothing that it hasn't first saved in its history.
6. A healthy server is left alone, and a hung one that the buttons can revive is revived.

## Other rules that a user would notice
- A shutdown is deliberate if the server posts a halting code, or someone presses the case's button. The board leaves it alone even if it then hangs.
- Starting the server within a second of it halting looks like a restart on the way down, so the board leaves that boot alone.
- A server that loses power with no such sign is switched on 30 seconds after the last sign that it was on.
- The board doesn't cut the power or ask for a shutdown unless the limit also lets it switch the server on again.
- The spare image stays selected until the owner next shuts the server down, or it fails too.
- The first good boot sets the timings, and each later one moves them a quarter of the way.
- A boot isn't learned if it's from the spare image, the board missed its start, its codes fell back to an earlier stage, or a stage took over an hour. A disk check's time is never learned, though the account includes it in the boot's.
- The board has no calendar. Its clock counts the time that it's awake, and a restart sets it back by up to 10 minutes. So the history's times can lag the timeline's, and the limit can last longer than 24 hours, but never less. After 136 years the clock stops.
- A boot code that falls back isn't progress, unless it's the firmware's, it follows a disk check, or it's the first move after the board pressed something.
- The owner's shutdown, or five minutes of health, makes the board begin again from the gentlest remedy.
- A board that restarts begins its current wait again.
- The history keeps the latest 26 entries, and restarts in a row share one. A press is recorded before it's made, so one that's followed at once by a restart may not have happened.
- A board whose memory is damaged in both copies forgets its history, timings and choice of image, and makes no power cycles for 24 hours.
- A board that can't save presses nothing until it restarts and can.
- The EEPROM file is saved when a run ends, so not if it's interrupted or its output is closed, as by `| head`. If another run changed it meanwhile, it's left as that run saved it, and this one exits with 1.
