#!/bin/sh
# Starts the built server on data that was saved when names could differ only in their apostrophe.
cd "$(dirname "$0")/.." || exit
exec node test/support/older_names.mjs "$PROGRAM"
