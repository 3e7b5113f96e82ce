#!/bin/bash
# Checks what README.md says of a job that panics while it changes shared state, from a program that
# has added the package.
source test/common.bash
new_program
copy_in stress/shared_panic.stet src/main.stet
stet build -o shared_panic

for way in in_a_draft beforehand; do
  out=$(./shared_panic $way 2> log) || fail "$way: the program didn't end normally"
  [[ $out == '104 completed, 1 panicked, Tally { jobs: 104, total: 208 }' ]] || fail "$way: $out"
done

# This is Stet's rule. If it changes, so should README.md and NOTES.md.
code=0
./shared_panic in_the_method 2> log || code=$?
((code == 101)) || fail "a panic in a locked port's method gave the exit code $code"
