# Nothing can revive this server, and the board's own power is shaky too.
1h      break both firmware
1h      hang hardware
3h      board-restart
5h      outage 2m
7h      brownout 3
2d      end
