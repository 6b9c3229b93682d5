#!/bin/sh
# In a project that has added the package, README.md's first example has to print what's shown, and
# its hang-up code has to compile.
set -e
package=$PWD
project=$(mktemp -d)
trap 'rm -rf "$project"' EXIT

# Prints README.md's first block of code that has this text.
block() {
  awk -v text="$1" '
    /^```/ { if (inside && index(code, text)) { printf "%s", code; exit }; inside = !inside; code = ""; next }
    { code = code $0 "\n" }
  ' "$package/README.md"
}

# Other scripts write in tmp/ as this one runs, so it adds a copy that has just the source.
mkdir "$project/gather"
cp -R ./*.stet proofs "$project/gather"
cd "$project"
stet new app tool empty
cd app
stet add ../gather local/gather

block 'fn main' > src/main.stet
block 'canceled: true' > ../shown
test -s ../shown
stet run src/main.stet > ../printed
diff ../shown ../printed

block 'fn hang_up' > src/connection.stet
test -s src/connection.stet
stet check src/connection.stet
