#!/bin/bash
# Runs stress/memory.stet, whose workers can't get a job for 2 s, and checks that they don't spin.
set -e
work=$(mktemp -d)
trap 'rm -rf "$work"' EXIT
stet build stress/memory.stet -o "$work/memory"
cd "$work"

fail() { echo "$1" >&2; tail -n 20 log >&2; exit 1; }

TIMEFORMAT='%3U %3S'
{ time STET_MEMORY=100M ./memory > out 2> log; } 2> times || fail "the job didn't run"
grep -q '^1 waiting' out || fail "the job wasn't held up, so this tested nothing"
used_ms=$(awk '{ print int(($1 + $2) * 1000) }' times)
((used_ms < 1000)) || fail "the pool used $used_ms ms of processor time while it couldn't run a job"
