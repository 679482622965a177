#!/usr/bin/env bash
# A player who only follows hints finishes every puzzle with no fault. This takes a few minutes.
set -euo pipefail
cd "$(dirname "$0")/.."
work=$(mktemp -d)
trap 'rm -rf "$work"' EXIT
stet build slow/follow_hints.stet -o "$work/follow_hints"
printf '%s\n' turbine dynamo coil spark lesson | xargs -P 4 -n 1 "$work/follow_hints"
