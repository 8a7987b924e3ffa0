#!/bin/sh
# Starts the built server on data that was saved when a correction had one mark.
cd "$(dirname "$0")/.." || exit
exec node test/support/older_data.mjs "$PROGRAM"
