#!/bin/sh
# Does what README.md tells a user to: adds the package to a new program, pastes the example into
# it, and expects the output that the README shows. From inside the project, an import could reach
# a file that `stet add` leaves out, or a name that a package doesn't export.
set -eu
package=$PWD
scratch=$(mktemp -d)
trap 'rm -rf "$scratch"' EXIT

# Prints the README's first block of code in this language.
readme_block() {
  awk -v fence="\`\`\`$1" '$0 == fence { inside = 1; next } inside && /^```/ { exit } inside' \
    "$package/README.md"
}

# A user's program shouldn't get so much as a warning from using the package.
check_cleanly() {
  stet check > "$scratch/checked" 2>&1 && ! grep -q 'warning:' "$scratch/checked" && return
  cat "$scratch/checked"
  exit 1
}

cd "$scratch"
stet new app tool empty
cd app
grep -qF '`stet add PATH-TO-THIS-FOLDER local/inspector`' "$package/README.md"
stet add "$package" local/inspector

readme_block stet > src/main.stet
readme_block text > "$scratch/expected"
test -s "$scratch/expected"
check_cleanly
stet run > "$scratch/printed"
diff "$scratch/expected" "$scratch/printed"

cp "$package/test/added/every_call.stet.txt" src/main.stet
check_cleanly
stet run > "$scratch/printed"
diff "$package/test/added/every_call.out" "$scratch/printed"

# A `proved require` on any `pub` function in the package would have every user's release prove the
# whole package again, which takes most of a minute. This program has no claims of its own.
stet release > "$scratch/released" 2>&1 || { cat "$scratch/released"; exit 1; }
if grep '^Proved' "$scratch/released"; then exit 1; fi
out/main | diff "$package/test/added/every_call.out" -
