#!/bin/bash
# Runs stress/no_spinning.stet, whose worker has no memory for 2 s, and checks that it doesn't spin.
source test/common.bash
build_stress no_spinning

TIMEFORMAT='%3U %3S'
{ time STET_MEMORY=100M ./no_spinning > out 2> log; } 2> times || fail "the job didn't run"
grep -q '^1 waiting' out || fail "the job wasn't held up, so this tested nothing"
used_ms=$(awk '{ print int(($1 + $2) * 1000) }' times)
((used_ms < 1000)) || fail "the pool used $used_ms ms of processor time while it couldn't run a job"
