# Notes

## Open questions about the spec
- **What is the limit on power cycles?** The spec gives no number. It's three in any 24 hours. Switching on a server that lost power, or that shut down at the board's request, counts too. Resets don't.
- **When has a disk check stopped showing progress?** After a whole hour with no change of code, no swing in power draw and no heartbeat. A stuck check whose disks keep seeking is waited on forever.
- **What if the server is off and there's no sign of why?** A mains outage wipes the signs of a deliberate shutdown, so the board leaves such a server off, even if it was about to switch it on. A server that was on before the outage comes back by itself.
- **When has a boot failed?** Whenever it doesn't end in five minutes of steady heartbeat.

## Rules that must always hold
1. A disk check that is still showing progress is never interrupted.
2. If I shut the server down, it stays down until I start it.
3. Failed boots don't change the learned timings.
4. My server's power is cut at most three times in any 24 hours, and switched on at most three times, even if the board restarts, loses power as it saves, or finds its memory damaged.
5. The board presses nothing that it hasn't first saved in its history.
6. A healthy server is left alone, and a hung one that the buttons can revive is revived.
