#!/bin/bash
# Runs each case of stress/short_of_memory.stet under a real memory limit.
source test/common.bash
build_stress short_of_memory

failures=0
try() {
  STET_MEMORY=100M ./short_of_memory "$@" 2> log && return
  echo "$*: $(tail -n 1 log)" >&2
  failures=$((failures + 1))
}

try three-large
try behind 70
try behind 75
for percent in 60 75 82 86 89 92 95 99 105 115; do try squeeze $percent; done
try shut-down
try flood
((failures == 0))
