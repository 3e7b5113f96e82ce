#!/bin/bash
# Runs stress/thread_memory.stet under real memory limits that 254 threads wouldn't fit in.
set -e
work=$(mktemp -d)
trap 'rm -rf "$work"' EXIT
stet build stress/thread_memory.stet -o "$work/thread_memory"
cd "$work"

failures=0
fail() { echo "$1" >&2; failures=$((failures + 1)); }
try() {
  STET_MEMORY=$1 ./thread_memory "${@:2}" > out 2> log || fail "$*: $(tail -n 1 log)"
}

try 30M stand_ins
try 24M target
[[ $(env -u STET_MEMORY ./thread_memory stand_ins) == 254 ]] || fail "no limit: not 254 workers"
((failures == 0))
