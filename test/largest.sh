#!/bin/sh
# Runs the largest study that's allowed through the built server, and restarts it.
cd "$(dirname "$0")/.." || exit
exec node test/support/largest.mjs "$PROGRAM"
