#!/bin/bash
# Runs stress/thread_memory.stet under real memory limits that 254 threads wouldn't fit in.
set -e
work=$(mktemp -d)
trap 'rm -rf "$work"' EXIT
stet build stress/thread_memory.stet -o "$work/thread_memory"
cd "$work"

touch failures
try() {
  log=$(STET_MEMORY=$1 ./thread_memory "${@:2}" 2>&1) || echo "$*: ${log##*$'\n'}" >> failures
}

try 30M stand_ins &
try 24M target &
most=$(env -u STET_MEMORY ./thread_memory stand_ins) || true
[[ $most == 254 ]] || echo "no limit: the pool had $most workers" >> failures
wait

# The rest of the program takes its memory before the threads start, or after a first burst has
# started them. Its jobs only sleep, so these can run side by side.
for growth in stand_ins target lateness; do
  for limit in 16M 40M 100M; do
    for percents in 0 55 80 "0 68"; do try $limit $growth $percents & done
  done
done
wait

cat failures >&2
[[ ! -s failures ]]
