#!/bin/bash
# Prints and logs the pool's values from a program that has added the package. The compiler lets
# this project print types that such a program can't, so no test in here would notice.
set -e
source test/new_program.bash
echo 'fn main() {}' > src/main.stet
copy_in test/printing/printing.tests src/main.tests

stet test
