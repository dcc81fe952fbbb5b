#!/bin/sh
# Plays the longest scenario that's allowed through $PROGRAM, which takes a minute or two.
set -eu

# A cut waits until the power-on 31 seconds after it is allowed too, so each round of three takes
# 86,431 seconds, and 36,487 rounds begin in 36,500 days.
folder=$(mktemp -d)
trap 'rm -r "$folder"' EXIT
printf '0s break both firmware\n0s reboot\n36500d end\n' |
  "$PROGRAM" run - --eeprom "$folder/chip" | tail -n 1 |
  grep -F 'Power cuts: 109461. Power-ons: 109461.'

# It's all one incident, which began in the first hour.
"$PROGRAM" incidents "$folder/chip" --clear | grep -F 'Incidents: 1, lasting 36499d23h'
"$PROGRAM" incidents "$folder/chip" | grep -F 'Still open after 36499d23h'
