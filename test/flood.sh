#!/bin/bash
# Runs stress/flood.stet under a real memory limit, with each shape of job, from `body` and from a
# job. A number is the size of the memory that each job owns.
source test/common.bash
build_stress flood

failures=0
for shape in small large huge 200 10000 1000000; do
  for source in body job; do
    for ending in drain shut_down; do
      STET_MEMORY=100M timeout 60 ./flood $shape $source $ending 2> log && continue
      echo "$shape $source $ending: $(tail -n 1 log)" >&2
      failures=$((failures + 1))
    done
  done
done
((failures == 0))
