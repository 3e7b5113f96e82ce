#!/bin/bash
# Runs README.md's first example as a new user would, and compares what it prints.
source test/common.bash
new_program

first_block() { sed -n "/^\`\`\`$1\$/,/^\`\`\`\$/{ /^\`\`\`\$/q; /^\`/!p; }" "$package/README.md"; }

first_block stet > src/main.stet
stet run > out 2> log || fail "the example didn't run"
diff <(first_block text | sort) <(sort out) || fail "the example printed something else"
