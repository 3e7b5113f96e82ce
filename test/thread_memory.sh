#!/bin/bash
# Runs stress/thread_memory.stet under real memory limits that 254 threads wouldn't fit in.
source test/common.bash
build_stress thread_memory

touch failures
try() {
  log=$(STET_MEMORY=$1 ./thread_memory "${@:2}" 2>&1) || echo "$*: ${log##*$'\n'}" >> failures
}

expect_workers() {
  most=$("${@:2}") && [[ $most == "$1" ]] || echo "${*:2}: $most workers, and not $1" >> failures
}

try 30M stand_ins &
try 24M target &
unset STET_MEMORY
expect_workers 254 ./thread_memory stand_ins
wait

# A sixth of 215 MB is just enough for 254 threads.
expect_workers 253 env STET_MEMORY=214M ./thread_memory target
expect_workers 254 env STET_MEMORY=215M ./thread_memory target

# The rest of the program takes its memory before the threads start, or after a first burst has
# started them. Its jobs only sleep, so these can run side by side.
for growth in stand_ins target lateness; do
  for limit in 16M 40M 100M; do
    for percents in 0 55 80 "0 68"; do try $limit $growth $percents & done
  done
done
wait

cat failures >&2
[[ ! -s failures ]]
