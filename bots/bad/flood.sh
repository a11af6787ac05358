#!/bin/sh
# Prints without end, and never gets around to a move.
exec yes "still thinking"
