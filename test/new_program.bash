# For the scripts to source. Moves to a new program that has added the package, as a user would.
package=$PWD
work=$(mktemp -d)
trap 'rm -rf "$work"' EXIT
cd "$work"

mkdir src
head -n 1 "$package/package.stet" > package.stet
# This exits with a failure until the package is trusted, which is the next step.
stet add "$package" acme/pool > add.log 2>&1 || grep -q 'NOT TRUSTED' add.log
sed -i '/^package acme\/pool /s/$/ trusted/' package.stet

# Copies a file of this project's into the program, where the package has another name.
copy_in() { sed 's|^import pool |import acme/pool |' "$package/$1" > "$2"; }
