# For the scripts to source. Each then calls `build_stress` or `new_program`, which moves it to a
# temporary folder.
set -e
package=$PWD
work=$(mktemp -d)
trap 'rm -rf "$work"' EXIT

# Ends the script with a message, and with the last of what the program wrote to `log`.
fail() { echo "$1" >&2; tail -n 20 log >&2; exit 1; }

# Builds stress/NAME.stet as ./NAME.
build_stress() {
  stet build "stress/$1.stet" -o "$work/$1"
  cd "$work"
}

# Makes an empty program that has added the package, as a user would.
new_program() {
  cd "$work"
  mkdir src
  head -n 1 "$package/package.stet" > package.stet
  # This exits with a failure until the package is trusted, which is the next step.
  stet add "$package" acme/pool > add.log 2>&1 || grep -q 'NOT TRUSTED' add.log
  sed -i '/^package acme\/pool /s/$/ trusted/' package.stet
}

# Copies a file of this project's into that program, where the package has another name.
copy_in() { sed 's|^import pool |import acme/pool |' "$package/$1" > "$2"; }
