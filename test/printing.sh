#!/bin/bash
# Prints and logs the pool's values from a program that has added the package. The compiler lets
# this project print types that such a program can't, so no test in here would notice.
source test/common.bash
new_program

# Lists the public types of a module and its parts, so that one that's added later is tried too.
# Only the Controller, and the Pool, which is a port, aren't for reading.
readable_types() {
  (cd "$package" && cat "$1.stet" $(grep -lx "part of $1" *.stet steps/*.stet)) |
    sed -nE 's/^pub (data|type) ([[:alnum:]<>]+).*/\2/p' | grep -vx Controller
}

cat > src/main.stet <<EOF
import acme/pool
import acme/pool/controller

unique type Job { id: Int }  // A refusal has to print even if its job can't.

fn main() {}
EOF

for module in $(cd "$package" && basename -s .stet $(grep -lx 'pub module' *.stet)); do
  types=$(readable_types "$module")
  for type in $types; do
    name=${type%<*}
    cat >> src/main.stet <<EOF

pub fn show_${module}_${name,,}(value: $module.$type, list: List<$module.$type>) {
  Console.print("{value} {list}")
  Log.line("{value} {list}")
}
EOF
  done
done

copy_in test/printing/printing.tests src/main.tests
stet test
