#!/usr/bin/env bash
# Sets puzzles again, a hundred at a time, and compares their clues and batteries with digests.txt.
# `pins/check.sh 10` tries every tenth hundred of each level, and `pins/check.sh 1` tries them all.
set -euo pipefail
cd "$(dirname "$0")/.."
work=$(mktemp -d)
trap 'rm -rf "$work"' EXIT
stet build pins/list.stet -o "$work/list"

check_range() {
  found=$("$work/list" "$1" "$2" "$3" | sha256sum | cut -c1-16)
  [ "$found" = "$4" ] || { echo "A puzzle from $1-$2 to $1-$3 has changed." >&2; return 1; }
}
export -f check_range
export work

awk -v step="$1" '!/^#/ && ($2 - 1) / 100 % step == step - 1' pins/digests.txt > "$work/ranges"
xargs -P 4 -L 1 bash -c 'check_range "$@"' _ < "$work/ranges"
awk '{ count += $3 - $2 + 1 } END { print count " puzzles are as they were." }' "$work/ranges"
