#!/bin/sh
# Always sows pit 1, even when it's empty.
while read -r _ turn _; do echo "move $turn 1"; done
