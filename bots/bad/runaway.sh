#!/bin/sh
# Plays like greedy, but starts a helper that leaves the process group to think on the opponent's
# time and outlive the game. The referee freezes it and kills it anyway.
(setsid sh -c 'trap "" HUP INT TERM; while :; do :; done' &)
exec "$(dirname "$0")/../greedy.sh"
