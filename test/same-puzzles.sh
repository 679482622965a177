#!/bin/sh
# A tenth of each level still gives the puzzles that links and saved work name.
exec pins/check.sh 10
