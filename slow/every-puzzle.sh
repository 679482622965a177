#!/bin/sh
# Every number still gives the puzzle that links and saved work name. This takes a few minutes.
exec "$(dirname "$0")/../pins/check.sh" 1
