#!/bin/bash
# Adds the package to a new program, as a user would, and runs stress/main.stet on real threads.
source test/common.bash
new_program
copy_in stress/main.stet src/main.stet
cp "$package"/stress/{ledger,rules}.stet src
stet build -o stress

# By the system's own count, there are at most 15 threads: 12 workers, the supervisor, main, and one
# that the runtime starts in any program that isolates panics.
./stress 2> log &
pid=$!
most=0
while threads=$(awk '/^Threads:/ { print $2 }' "/proc/$pid/status" 2> /dev/null); do
  if ((threads > most)); then most=$threads; fi
  sleep 0.02
done
wait "$pid" || fail "the pool broke a rule"
((4 < most && most <= 15)) || fail "the process had $most threads at its peak"

# Each thread needs two file descriptors, so here the system refuses most of the workers.
(ulimit -n 16 && exec ./stress) 2> log || fail "the pool broke a rule when threads were refused"
