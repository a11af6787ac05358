#!/bin/sh
# Makes one move, and dies on its next turn.
read -r _ turn _
echo "move $turn 6"
read -r _
echo "I only studied the opening" >&2
exit 3
