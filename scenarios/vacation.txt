# Two weeks away. Before leaving, the owner reboots once, and the board learns the timings.
1h      reboot

# A backup swamps the server for a while.
2d3h    overload 20m

# The kernel freezes, and the unclean restart sets off a long disk check.
4d      slow disk-check 5h
4d      hang kernel
4d2h    board-restart

# An automatic update breaks the main image.
9d4h    break main kernel
9d4h    reboot

# Back home, the owner shuts the server down.
14d     shutdown
14d1h   outage 10m
