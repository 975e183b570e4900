#!/bin/sh
# Follows README.md as a new user would: adds the package to an empty program, releases the example,
# and checks that it prints what its comments say. It runs in the package's folder.
set -eu

package=$PWD
program=$(mktemp -d)
trap 'rm -rf "$program"' EXIT
cd "$program"

stet new . tool empty > /dev/null
stet add "$package" layout/flexlength

sed -n '/^```stet$/,/^```$/p' "$package/README.md" | grep -v '^```' > src/main.stet
stet release
sed -n 's|.*Console.print.*  // ||p' src/main.stet > expected.txt
out/main | diff expected.txt -

# No call makes its user prove the package's claims again, which would take minutes.
sed 's|^import flexlength|import layout/flexlength|' "$package/importers/every_call.stet" \
  > src/main.stet
stet release > release.txt
if grep '^Proved' release.txt; then exit 1; fi
out/main > /dev/null
