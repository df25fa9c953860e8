#!/bin/sh
# Runs the built server with a list far larger than a magazine's, and checks its suggestions.
exec node "$(dirname "$0")/support/large_list.mjs" "$PROGRAM"
