#!/bin/sh
# Never answers, and ignores polite requests to leave.
trap '' HUP INT TERM
sleep 3600
